// Why a region that has no rim is a whole connected part, with no walls.
part of surfaces

// Whether a node is the lowest in a region that has no rim.
spec fn Surface.is_lone(self, node: Int, regions: Regions) -> Bool {
  require 0 <= node < @node_count(), regions.lists_faces_of(self)

  region = @region_at(node, regions.forest)
  regions.list[region].rims.size == 0
    and every earlier in 0..node { @region_at(earlier, regions.forest) != region }
}

// A node that has no edges is alone in its region.
proof fn a_bare_node_is_alone(surface: Surface, is_wall: [Bool], forest: Forest, node: Size) {
  require forest.spans(surface.faces, is_wall)
  require node < surface.node_count(), surface.darts_at(node).size == 0

  spec region = surface.region_at(node, forest)
  claim every dart: Dart {
    if surface.has(dart) { forest.visits[surface.right_face(dart)].tree != region }
  }

  claim every other in 0..surface.node_count() {
    if surface.region_at(other, forest) == region { other == node }
  }

  bare_rings_are_alone(forest, surface.faces, is_wall)
}

// A wall has a rim on each side, so no edge leads out of a region that has none.
proof fn no_edge_leaves_a_rimless_region(
  surface: Surface,
  is_wall: [Bool],
  regions: Regions,
  region: Size,
) {
  require regions.are_of(surface, is_wall), region < regions.list.size
  require regions.list[region].rims.size == 0

  spec labels = regions.forest.visits.map(visit => Int(visit.tree == region))
  claim every dart: Dart {
    if surface.has(dart) {
      is_within = regions.region_of(surface.right_face(dart)) == region
      is_within == (surface.region_at(surface.tail(dart), regions.forest) == region)
        and is_within == (surface.region_at(surface.head(dart), regions.forest) == region)
        and not (is_within and is_wall[dart.edge])
    }
  } by {
    corners_share_a_label(surface, labels, dart)
    corners_share_a_label(surface, labels, dart.reversed())
  }

  prove every dart: Dart {
    if surface.is_wall_dart(dart, is_wall) { labels[surface.right_face(dart)] == 0 }
  } by {
    a_wall_is_in_a_rim_of_its_region(surface, is_wall, regions, dart)
  }

  prove every dart: Dart {
    if surface.has(dart) {
      labels[surface.right_face(dart)] == labels[surface.left_face(dart)]
    }
  }
}

proof fn no_wall_touches_a_rimless_node(
  surface: Surface,
  is_wall: [Bool],
  regions: Regions,
  node: Size,
) {
  require regions.are_of(surface, is_wall), node < surface.node_count()
  require regions.list[surface.region_at(node, regions.forest)].rims.size == 0
  claim every dart in surface.darts_at(node) { not is_wall[dart.edge] }

  no_edge_leaves_a_rimless_region(
    surface,
    is_wall,
    regions,
    surface.region_at(node, regions.forest),
  )
}

// A node in a face's region, which has no rim.
spec fn Surface.node_in_region(self, is_wall: [Bool], regions: Regions, face: Size) -> Size {
  opaque

  require regions.are_of(self, is_wall), face < @face_count()
  require regions.list[regions.region_of(face)].rims.size == 0
  claim result < @node_count() and @region_at(result, regions.forest) == regions.region_of(face)

  if @boundary(face).first() is some(dart) {
    proof no_edge_leaves_a_rimless_region(self, is_wall, regions, regions.region_of(face))
    return @tail(dart)
  }

  proof a_bare_face_has_a_node(self, face)
  Size(range_list(0, @node_count()).find_where(node => @face_at(node) == face) else 0)
}

proof fn a_region_is_in_one_part(
  surface: Surface,
  is_wall: [Bool],
  forest: Forest,
  parts: Forest,
  node: Size,
  dart: Dart,
) {
  require forest.spans(surface.faces, is_wall), node < surface.node_count(), surface.has(dart)
  require parts.spans(surface.nodes, List.filled(surface.edge_count(), false))
  require forest.visits[surface.right_face(dart)].tree == surface.region_at(node, forest)
  claim parts.visits[surface.tail(dart)].tree == parts.visits[node].tree

  if surface.darts_at(node).first() is some(first) {
    root_is_in_same_tree(surface.nodes, surface.faces, parts, forest, is_wall, dart)
    root_is_in_same_tree(surface.nodes, surface.faces, parts, forest, is_wall, first)
  } else {
    a_bare_node_is_alone(surface, is_wall, forest, node)
  }
}

proof fn a_rimless_region_is_a_part(
  surface: Surface,
  is_wall: [Bool],
  regions: Regions,
  parts: Forest,
  node: Size,
) {
  require regions.are_of(surface, is_wall), node < surface.node_count()
  require parts.spans(surface.nodes, List.filled(surface.edge_count(), false))

  spec region = surface.region_at(node, regions.forest)

  require regions.list[region].rims.size == 0

  claim every other, visit in parts.visits {
    (surface.region_at(other, regions.forest) == region) == (visit.tree == parts.visits[node].tree)
  } by {
    if surface.region_at(other, regions.forest) == region {
      if surface.darts_at(other).first() is some(dart) {
        a_region_is_in_one_part(surface, is_wall, regions.forest, parts, node, dart)
      } else {
        a_bare_node_is_alone(surface, is_wall, regions.forest, other)
      }
    }
  }

  no_edge_leaves_a_rimless_region(surface, is_wall, regions, region)
  labels = range_list(0, surface.node_count())
    .map(each => Int(surface.region_at(each, regions.forest) == region))
  trees_share_a_label(parts, surface.nodes, List.filled(surface.edge_count(), false), labels)
}

proof fn a_lone_node_is_lowest_of_its_part(
  surface: Surface,
  erased: [Int],
  is_wall: [Bool],
  regions: Regions,
  node: Size,
) {
  require regions.are_of(surface, is_wall), node < surface.node_count()
  require every edge, stays in is_wall { stays == not erased.has(edge) }
  claim surface.is_lone(node, regions) == surface.is_lowest_of_erased_part(node, erased)

  parts = Forest.of(surface.nodes)
  regions_are_what_can_be_joined(
    surface.dual(),
    [],
    parts,
    List.filled(surface.edge_count(), false),
  )
  prove every other, visit in parts.visits {
    surface.can_reach(node, other) == (visit.tree == parts.visits[node].tree)
  }

  region = surface.region_at(node, regions.forest)
  if regions.list[region].rims.first() is some(rim) {
    prove surface.is_rim(rim, is_wall)
    prove surface.is_wall_dart(rim[0].reversed(), is_wall)
    a_region_is_in_one_part(surface, is_wall, regions.forest, parts, node, rim[0])
    prove surface.can_reach(node, surface.tail(rim[0]))
    prove surface.darts_at(surface.tail(rim[0])).has(rim[0]) and not erased.has(rim[0].edge)
  } else {
    a_rimless_region_is_a_part(surface, is_wall, regions, parts, node)
    no_edge_leaves_a_rimless_region(surface, is_wall, regions, region)
    prove every other in 0..surface.node_count() {
      surface.can_reach(node, other) == (surface.region_at(other, regions.forest) == region)
    }
  }
}
