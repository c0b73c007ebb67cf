// Why erasing changes neither the number of parts nor the number of handles.
part of surfaces

// Whether the old faces are mapped onto the new ones, with one new face for each region.
spec fn Erasure.has_regions_as_faces(
  self,
  before: Surface,
  is_wall: [Bool],
  forest: Forest,
) -> Bool {
  @has_walls_of(before, is_wall)
    and forest.spans(before.faces, is_wall)
    and @new_faces.size == before.face_count()
    and uses_each_label(@new_faces, @surface.face_count())
    and group_alike(@new_faces, forest.trees())
    and every dart: Dart {
      if @surface.has(dart) {
        @surface.right_face(dart) == @new_faces[before.right_face(old_dart(@edges, dart))]
      }
    }
}

// An edge that's erased has one new face on both sides, and any other still joins its faces.
proof fn no_part_comes_apart(
  before: Surface,
  is_wall: [Bool],
  forest: Forest,
  erasure: Erasure,
  new_parts: Forest,
) {
  require erasure.has_regions_as_faces(before, is_wall, forest)
  require new_parts.spans(erasure.surface.faces, List.filled(erasure.surface.edge_count(), false))

  spec labels = erasure.new_faces.map(new => Int(new_parts.visits[new].tree))
  claim labels_agree(before.faces, List.filled(before.edge_count(), false), labels)

  prove every dart: Dart {
    if before.has(dart) {
      labels[before.right_face(dart)] == labels[before.left_face(dart)]
    }
  } by {
    if is_wall[dart.edge] {
      new = erasure.new_dart(dart)
      prove erasure.surface.has(new) and old_dart(erasure.edges, new) == dart
      prove old_dart(erasure.edges, new.reversed()) == dart.reversed()
    }
  }
}

// Each new face lies in one old part, and so do the two sides of each edge that's left.
proof fn no_parts_are_joined(
  before: Surface,
  is_wall: [Bool],
  forest: Forest,
  erasure: Erasure,
  parts: Forest,
  new_parts: Forest,
) {
  require erasure.has_regions_as_faces(before, is_wall, forest)
  require parts.spans(before.faces, List.filled(before.edge_count(), false))
  require new_parts.spans(erasure.surface.faces, List.filled(erasure.surface.edge_count(), false))
  claim every a, new_a in erasure.new_faces {
    every b, new_b in erasure.new_faces {
      if new_parts.visits[new_a].tree == new_parts.visits[new_b].tree {
        parts.visits[a].tree == parts.visits[b].tree
      }
    }
  }

  after = erasure.surface
  trees_share_a_label(forest, before.faces, is_wall, parts.trees())
  labels =
    range_list(0, after.face_count()).map(new => parts.trees()[first_with(erasure.new_faces, new)])
  prove every face, new in erasure.new_faces { labels[new] == parts.visits[face].tree }
  prove every dart: Dart {
    if after.has(dart) {
      labels[after.right_face(dart)] == labels[after.left_face(dart)]
    }
  }

  trees_share_a_label(new_parts, after.faces, List.filled(after.edge_count(), false), labels)
}

proof fn the_parts_are_as_many(before: Surface, is_wall: [Bool], forest: Forest, erasure: Erasure) {
  require erasure.has_regions_as_faces(before, is_wall, forest)
  claim erasure.surface.components == before.components

  (parts, new_parts) = (Forest.of(before.faces), Forest.of(erasure.surface.faces))
  labels = erasure.new_faces.map(new => Int(new_parts.visits[new].tree))
  no_part_comes_apart(before, is_wall, forest, erasure, new_parts)
  trees_share_a_label(parts, before.faces, List.filled(before.edge_count(), false), labels)
  no_parts_are_joined(before, is_wall, forest, erasure, parts, new_parts)
  prove every tree, root in new_parts.roots { labels.has(tree) } by {
    prove labels[first_with(erasure.new_faces, root)] == tree
  }

  labels_are_as_many(parts.trees(), parts.roots.size, labels, new_parts.roots.size)
}

// Says of each region whether it has no rim.
spec fn rimless(regions: Regions) -> [Bool] { regions.list.map(region => region.rims.size == 0) }

// Each region with no rim has one lone node, which no wall touches.
proof fn staying_nodes_are_counted(surface: Surface, is_wall: [Bool], regions: Regions) {
  require regions.are_of(surface, is_wall)
  claim surface.staying_nodes(is_wall, regions).count(is_set => is_set)
    == surface.inland_nodes(is_wall, regions.forest).count_of(-1)
      + rimless(regions).count(is_set => is_set)

  nodes = range_list(0, surface.node_count())
  is_lone = nodes.map(node => surface.is_lone(node, regions))
  homes = nodes.map(node => Int(surface.region_at(node, regions.forest)))
  pairing_bounds_count(is_lone, rimless(regions), homes)

  prove every region, is_rimless in rimless(regions) {
    if is_rimless { homes.has(region) }
  } by {
    if is_rimless {
      prove homes[surface.node_in_region(is_wall, regions, regions.forest.roots[region])] == region
    }
  }

  lowest = range_list(0, regions.list.size).map(region => Int(homes.find(region) else 0))
  pairing_bounds_count(rimless(regions), is_lone, lowest)

  prove every node in 0..surface.node_count() {
    not (is_lone[node] and surface.has_wall(node, is_wall))
  } by {
    if is_lone[node] {
      no_wall_touches_a_rimless_node(surface, is_wall, regions, node)
    }
  }
}

// How many nodes, edges or faces are labeled with the regions below a number.
spec fn count_below(labels: [Int], limit: Int) -> Int {
  labels.count(region => 0 <= region < limit)
}

proof fn one_more_region_is_counted(labels: [Int], last: Int) {
  require last >= 0
  claim count_below(labels, last + 1) == count_below(labels, last) + labels.count_of(last)
}

// A disc counts for one face, and a sphere for a face and its lone node.
proof fn the_regions_add_up(
  nodes: [Int],
  edges: [Int],
  faces: [Int],
  is_rimless: [Bool],
  limit: Int,
) {
  require 0 <= limit <= is_rimless.size
  require every region, is_sphere in is_rimless {
    nodes.count_of(region) - edges.count_of(region) + faces.count_of(region) == 1 + Int(is_sphere)
  }

  claim count_below(nodes, limit) - count_below(edges, limit) + count_below(faces, limit)
    == limit + is_rimless[..limit].count(is_set => is_set)
  decreases limit

  if limit > 0 {
    the_regions_add_up(nodes, edges, faces, is_rimless, limit - 1)

    one_more_region_is_counted(nodes, limit - 1)  // This adds the last region's nodes,
    one_more_region_is_counted(edges, limit - 1)  // then its edges,
    one_more_region_is_counted(faces, limit - 1)  // and then its faces.
  }
}

proof fn the_rest_are_inland(labels: [Int], limit: Int) {
  require every region in labels { -1 <= region < limit }
  claim count_below(labels, limit) == labels.size - labels.count_of(-1)
}

proof fn the_characteristic_is_the_same(
  before: Surface,
  is_wall: [Bool],
  regions: Regions,
  erasure: Erasure,
) {
  require erasure.is_made_from(before, is_wall, regions)
  require erasure.has_regions_as_faces(before, is_wall, regions.forest)
  require regions.counts_handles_of(before, is_wall)

  spec after = erasure.surface
  claim after.node_count() - after.edge_count() + after.face_count()
    == before.node_count() - before.edge_count() + before.face_count()

  count = regions.list.size
  each_tree_has_a_ring(regions.forest, before.faces, is_wall)
  labels_are_as_many(erasure.new_faces, after.face_count(), regions.forest.trees(), count)
  prove every region, is_sphere in rimless(regions) {
    before.open_characteristic(is_wall, regions.forest, region) == 1 + Int(is_sphere)
  } by {
    face = regions.forest.roots[region]
    prove regions.region_of(face) == region and before.can_merge(face, regions)
  }

  nodes = before.inland_nodes(is_wall, regions.forest)
  edges = before.inland_edges(is_wall, regions.forest)
  the_regions_add_up(nodes, edges, regions.forest.trees(), rimless(regions), count)
  staying_nodes_are_counted(before, is_wall, regions)
  the_rest_are_inland(nodes, count)
  the_rest_are_inland(edges, count)
  prove count_below(regions.forest.trees(), count) == before.face_count()
}
