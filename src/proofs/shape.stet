// Why erasing changes neither the number of parts nor the number of handles.
part of surfaces

// Whether the old faces are mapped onto the new ones, with one new face for each region.
spec fn Remains.has_regions_as_faces(
  self,
  before: Surface,
  is_wall: [Bool],
  regions: Forest,
  new_faces: [Int],
) -> Bool {
  @are_left_of(before, is_wall)
    and regions.spans(before.faces, is_wall)
    and new_faces.size == before.face_count()
    and uses_each_label(new_faces, @surface.face_count())
    and group_alike(new_faces, regions.trees())
    and every dart: Dart {
      if @surface.has(dart) {
        @surface.right_face(dart) == new_faces[before.right_face(lifted(@edges, dart))]
      }
    }
}

// An edge that's erased has one new face on both sides, and any other still joins its faces.
proof fn no_part_comes_apart(
  before: Surface,
  is_wall: [Bool],
  remains: Remains,
  regions: Forest,
  new_faces: [Int],
  new_parts: Forest,
) {
  require remains.has_regions_as_faces(before, is_wall, regions, new_faces)
  require new_parts.spans(remains.surface.faces, List.filled(remains.surface.edge_count(), false))

  spec labels = new_faces.map(new => Int(new_parts.visits[new].tree))
  claim labels_agree(before.faces, List.filled(before.edge_count(), false), labels)

  prove every dart: Dart {
    if before.has(dart) {
      labels[before.right_face(dart)] == labels[before.left_face(dart)]
    }
  } by {
    if is_wall[dart.edge] {
      new = renumbered(dart, remains.new_edges)
      prove remains.surface.has(new) and lifted(remains.edges, new) == dart
      prove lifted(remains.edges, new.reversed()) == dart.reversed()
    }
  }
}

// Each new face lies in one old part, and so do the two sides of each edge that's left.
proof fn no_parts_are_joined(
  before: Surface,
  is_wall: [Bool],
  remains: Remains,
  regions: Forest,
  new_faces: [Int],
  parts: Forest,
  new_parts: Forest,
) {
  require remains.has_regions_as_faces(before, is_wall, regions, new_faces)
  require parts.spans(before.faces, List.filled(before.edge_count(), false))
  require new_parts.spans(remains.surface.faces, List.filled(remains.surface.edge_count(), false))
  claim every a, new_a in new_faces {
    every b, new_b in new_faces {
      if new_parts.visits[new_a].tree == new_parts.visits[new_b].tree {
        parts.visits[a].tree == parts.visits[b].tree
      }
    }
  }

  after = remains.surface
  trees_share_a_label(regions, before.faces, is_wall, parts.trees())
  labels = range_list(0, after.face_count()).map(new => parts.trees()[first_with(new_faces, new)])
  prove every face, new in new_faces { labels[new] == parts.visits[face].tree }
  prove every dart: Dart {
    if after.has(dart) {
      labels[after.right_face(dart)] == labels[after.left_face(dart)]
    }
  }

  trees_share_a_label(new_parts, after.faces, List.filled(after.edge_count(), false), labels)
}

proof fn the_parts_are_as_many(
  before: Surface,
  is_wall: [Bool],
  remains: Remains,
  regions: Forest,
  new_faces: [Int],
) {
  require remains.has_regions_as_faces(before, is_wall, regions, new_faces)
  claim remains.surface.components == before.components

  (parts, new_parts) = (Forest.of(before.faces), Forest.of(remains.surface.faces))
  labels = new_faces.map(new => Int(new_parts.visits[new].tree))
  no_part_comes_apart(before, is_wall, remains, regions, new_faces, new_parts)
  trees_share_a_label(parts, before.faces, List.filled(before.edge_count(), false), labels)
  no_parts_are_joined(before, is_wall, remains, regions, new_faces, parts, new_parts)
  prove every tree, root in new_parts.roots { labels.has(tree) } by {
    prove labels[first_with(new_faces, root)] == tree
  }

  labels_are_as_many(parts.trees(), parts.roots.size, labels, new_parts.roots.size)
}

// Whether the nodes that stay are those with a wall and the lone ones, and the edges are the walls.
spec fn Remains.is_counted(self, before: Surface, is_wall: [Bool], regions: Forest) -> Bool {
  require regions.spans(before.faces, is_wall)

  @nodes.size == before.inland_nodes(is_wall, regions).count_of(-1) + lone_count(@lone_nodes)
    and @edges.size == before.inland_edges(is_wall, regions).count_of(-1)
}

spec fn lone_count(lone_nodes: [Size?]) -> Int { lone_nodes.count(lone => lone is not none) }

// How many nodes, edges or faces are inland in the regions below a number.
spec fn count_below(regions: [Int], limit: Int) -> Int {
  regions.count(region => 0 <= region < limit)
}

proof fn one_more_region_is_counted(regions: [Int], last: Int) {
  require last >= 0
  claim count_below(regions, last + 1) == count_below(regions, last) + regions.count_of(last)
}

// A disc counts for one face, and a sphere for a face and its lone node.
proof fn the_regions_add_up(
  nodes: [Int],
  edges: [Int],
  faces: [Int],
  lone_nodes: [Size?],
  limit: Int,
) {
  require 0 <= limit <= lone_nodes.size
  require every region, lone in lone_nodes {
    nodes.count_of(region) - edges.count_of(region) + faces.count_of(region)
      == 1 + Int(lone is not none)
  }

  claim count_below(nodes, limit) - count_below(edges, limit) + count_below(faces, limit)
    == limit + lone_count(lone_nodes[..limit])
  decreases limit

  if limit > 0 {
    the_regions_add_up(nodes, edges, faces, lone_nodes, limit - 1)

    // The last region's nodes, edges and faces are added in the same way.
    one_more_region_is_counted(nodes, limit - 1)
    one_more_region_is_counted(edges, limit - 1)
    one_more_region_is_counted(faces, limit - 1)
  }
}

proof fn the_rest_are_inland(regions: [Int], limit: Int) {
  require every region in regions { -1 <= region < limit }
  claim count_below(regions, limit) == regions.size - regions.count_of(-1)
}

proof fn the_characteristic_is_kept(
  before: Surface,
  is_wall: [Bool],
  remains: Remains,
  regions: Regions,
  new_faces: [Int],
) {
  require before.is_merged_to(is_wall, remains, regions, new_faces)
  require remains.has_regions_as_faces(before, is_wall, regions.forest, new_faces)
  require regions.counts_handles_of(before, is_wall),
    remains.is_counted(before, is_wall, regions.forest)

  spec after = remains.surface
  claim after.node_count() - after.edge_count() + after.face_count()
    == before.node_count() - before.edge_count() + before.face_count()

  count = regions.list.size
  each_tree_has_a_ring(regions.forest, before.faces, is_wall)
  labels_are_as_many(new_faces, after.face_count(), regions.forest.trees(), count)
  prove every region, lone in remains.lone_nodes {
    before.open_characteristic(is_wall, regions.forest, region) == 1 + Int(lone is not none)
  } by {
    face = regions.forest.roots[region]
    prove regions.region_of(face) == region and before.can_merge(face, regions)
    prove 0 <= new_faces[face] and (lone is none) == (regions.list[region].rims.size == 1)
  }

  nodes = before.inland_nodes(is_wall, regions.forest)
  edges = before.inland_edges(is_wall, regions.forest)
  the_regions_add_up(nodes, edges, regions.forest.trees(), remains.lone_nodes, count)
  the_rest_are_inland(nodes, count)
  the_rest_are_inland(edges, count)
  prove count_below(regions.forest.trees(), count) == before.face_count()
}
