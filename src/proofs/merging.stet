// Why the faces after erasing are the regions that the remaining edges wall in.
part of surfaces

// Whether each face is now that of its region's lone node, or else is on the right of its first
// rim.
spec fn Surface.are_new_faces(self, new_faces: [Int], remains: Remains, regions: Regions) -> Bool {
  require regions.lists_faces_of(self), remains.lone_nodes.size == regions.list.size

  new_faces.size == @face_count() and every face, new in new_faces {
    rims = regions.list[regions.region_of(face)].rims
    match remains.lone_nodes[regions.region_of(face)] {
      some(node) => node < remains.surface.node_count() and new == remains.surface.face_at(node)
      none => rims.size > 0 and rims[0].size > 0 and remains.is_beside(new, rims[0][0])
    }
  }
}

// Whether a new face is on the right of an old dart.
spec fn Remains.is_beside(self, face: Int, dart: Dart) -> Bool {
  dart.edge < @new_edges.size
    and @surface.has(renumbered(dart, @new_edges))
    and @surface.right_face(renumbered(dart, @new_edges)) == face
}

// The next dart at a new node was the next one there that's kept.
proof fn the_next_dart_is_the_next_wall(
  before: Surface,
  is_wall: [Bool],
  remains: Remains,
  dart: Dart,
) {
  require remains.are_left_of(before, is_wall), remains.surface.has(dart)
  claim before.is_next_wall(
    lifted(remains.edges, dart),
    lifted(remains.edges, remains.surface.next_at_node(dart)),
    is_wall,
  )

  node = remains.nodes[remains.surface.tail(dart)]
  wall_darts_are_in_turn(before, is_wall, node, remains.surface.nodes.position_of(dart))
}

proof fn wall_darts_are_in_turn(before: Surface, is_wall: [Bool], node: Size, at: Int) {
  require is_wall.size == before.edge_count(), node < before.node_count()
  require 0 <= at < before.wall_darts_at(node, is_wall).size

  spec kept = before.wall_darts_at(node, is_wall)
  claim before.is_next_wall(kept[at], kept[if at + 1 < kept.size { at + 1 } else { 0 }], is_wall)
}

proof fn a_new_face_is_in_one_region(
  before: Surface,
  is_wall: [Bool],
  remains: Remains,
  regions: Forest,
  face: Size,
  at: Int,
) {
  require remains.are_left_of(before, is_wall), regions.spans(before.faces, is_wall)
  require face < remains.surface.face_count(), 0 <= at < remains.surface.boundary(face).size

  spec boundary = remains.surface.boundary(face)
  claim regions.visits[before.right_face(lifted(remains.edges, boundary[at]))].tree
    == regions.visits[before.right_face(lifted(remains.edges, boundary[0]))].tree

  decreases at

  if at > 0 {
    a_new_face_is_in_one_region(before, is_wall, remains, regions, face, at - 1)
    back = boundary[at - 1].reversed()
    prove boundary[at] == remains.surface.next_at_node(back)
    the_next_dart_is_the_next_wall(before, is_wall, remains, back)
    next = lifted(remains.edges, boundary[at])
    a_wedge_is_in_one_region(before, regions, is_wall, lifted(remains.edges, back), next, next)
  }
}

proof fn a_rim_is_in_one_new_face(
  before: Surface,
  is_wall: [Bool],
  remains: Remains,
  rim: [Dart],
  face: Int,
  at: Int,
) {
  require remains.are_left_of(before, is_wall), before.is_rim(rim, is_wall)
  require remains.is_beside(face, rim[0]), 0 <= at < rim.size
  claim remains.is_beside(face, rim[at])
  decreases at

  if at > 0 {
    a_rim_is_in_one_new_face(before, is_wall, remains, rim, face, at - 1)
    prove before.is_next_wall(rim[at - 1].reversed(), rim[at], is_wall)
    previous = renumbered(rim[at - 1], remains.new_edges)
    next = remains.surface.next_in_face(previous)
    the_next_dart_is_the_next_wall(before, is_wall, remains, previous.reversed())
    prove next == remains.surface.next_at_node(previous.reversed())
    prove lifted(remains.edges, next) == rim[at]
  }
}

proof fn a_wall_is_in_a_rim_of_its_region(
  surface: Surface,
  is_wall: [Bool],
  regions: Regions,
  dart: Dart,
) {
  require is_wall.size == surface.edge_count(), regions.lists_faces_of(surface)
  require regions.lists_rims_of(surface, is_wall), surface.is_wall_dart(dart, is_wall)
  claim any rim in regions.list[regions.region_of(surface.right_face(dart))].rims { rim.has(dart) }

  if regions.list.find_where(region => listings_of(dart, region.rims) > 0) is some(number) {
    prove any rim in regions.list[number].rims { rim.has(dart) }
  }
}

// All that's known of the new faces, once they've been found.
spec fn Surface.is_merged_to(
  self,
  is_wall: [Bool],
  remains: Remains,
  regions: Regions,
  new_faces: [Int],
) -> Bool {
  remains.has_lone_nodes(self, is_wall, regions)
    and (every face in 0..@face_count() { @can_merge(face, regions) })
    and @are_new_faces(new_faces, remains, regions)
}

proof fn a_dart_keeps_its_face(
  before: Surface,
  is_wall: [Bool],
  remains: Remains,
  regions: Regions,
  new_faces: [Int],
  dart: Dart,
) {
  require before.is_merged_to(is_wall, remains, regions, new_faces), remains.surface.has(dart)
  claim remains.surface.right_face(dart)
    == new_faces[before.right_face(lifted(remains.edges, dart))]

  was = lifted(remains.edges, dart)
  face = before.right_face(was)
  a_wall_is_in_a_rim_of_its_region(before, is_wall, regions, was)
  prove before.can_merge(face, regions) and remains.lone_nodes[regions.region_of(face)] is none
  rim = regions.list[regions.region_of(face)].rims[0]
  prove rim.has(was)
  if rim.find(was) is some(at) {
    a_rim_is_in_one_new_face(before, is_wall, remains, rim, new_faces[face], at)
    prove renumbered(was, remains.new_edges) == dart
  }
}

// The first dart of an old face's new one has the old face's region on its right.
proof fn a_face_keeps_its_region(
  before: Surface,
  is_wall: [Bool],
  remains: Remains,
  regions: Regions,
  new_faces: [Int],
  face: Size,
) {
  require before.is_merged_to(is_wall, remains, regions, new_faces)
  require face < before.face_count(), remains.lone_nodes[regions.region_of(face)] is none

  spec boundary = remains.surface.boundary(new_faces[face])
  claim boundary.size > 0
    and regions.region_of(before.right_face(lifted(remains.edges, boundary[0])))
      == regions.region_of(face)

  rim = regions.list[regions.region_of(face)].rims[0]
  prove before.is_rim(rim, is_wall)
  prove before.is_wall_dart(rim[0].reversed(), is_wall)
  prove regions.region_of(before.right_face(rim[0])) == regions.region_of(face)
  dart = renumbered(rim[0], remains.new_edges)
  prove lifted(remains.edges, dart) == rim[0]
  a_new_face_is_in_one_region(
    before,
    is_wall,
    remains,
    regions.forest,
    new_faces[face],
    remains.surface.faces.position_of(dart),
  )
}

proof fn a_lone_node_is_bare(
  before: Surface,
  is_wall: [Bool],
  remains: Remains,
  regions: Regions,
  region: Size,
  node: Size,
) {
  require remains.has_lone_nodes(before, is_wall, regions)
  require region < regions.list.size, remains.lone_nodes[region] == node
  claim node < remains.surface.node_count() and remains.surface.darts_at(node).size == 0

  no_wall_touches_a_rimless_node(before, is_wall, regions, remains.nodes[node])
}

proof fn a_new_face_has_an_old_one(
  before: Surface,
  is_wall: [Bool],
  remains: Remains,
  regions: Regions,
  new_faces: [Int],
  new: Size,
) {
  require before.is_merged_to(is_wall, remains, regions, new_faces)
  require new < remains.surface.face_count()
  claim new_faces.has(new)

  after = remains.surface
  if after.boundary(new).first() is some(dart) {
    a_dart_keeps_its_face(before, is_wall, remains, regions, new_faces, dart)
  } else {
    a_bare_face_has_a_node(after, new)
    if range_list(0, after.node_count()).first_where(node => after.face_at(node) == new)
        is some(node) {
      prove after.darts_at(node).size == 0
      prove before.wall_darts_at(remains.nodes[node], is_wall).size == 0
      prove new_faces[before.face_at(remains.nodes[node])] == new
    }
  }
}

proof fn a_new_face_has_one_region(
  before: Surface,
  is_wall: [Bool],
  remains: Remains,
  regions: Regions,
  new_faces: [Int],
  a: Size,
  b: Size,
) {
  require before.is_merged_to(is_wall, remains, regions, new_faces)
  require a < before.face_count(), b < before.face_count(), new_faces[a] == new_faces[b]
  claim regions.region_of(a) == regions.region_of(b)

  if remains.lone_nodes[regions.region_of(a)] is some(node) {
    a_lone_node_is_bare(before, is_wall, remains, regions, regions.region_of(a), node)
    if remains.lone_nodes[regions.region_of(b)] is some(other) {
      bare_nodes_have_their_own_faces(remains.surface, node, other)
    } else {
      a_face_keeps_its_region(before, is_wall, remains, regions, new_faces, b)
    }
  } else {
    a_face_keeps_its_region(before, is_wall, remains, regions, new_faces, a)
    if remains.lone_nodes[regions.region_of(b)] is some(other) {
      a_lone_node_is_bare(before, is_wall, remains, regions, regions.region_of(b), other)
    } else {
      a_face_keeps_its_region(before, is_wall, remains, regions, new_faces, b)
    }
  }
}

proof fn a_bare_face_stays_bare(
  before: Surface,
  is_wall: [Bool],
  remains: Remains,
  regions: Regions,
  new_faces: [Int],
  face: Size,
) {
  require before.is_merged_to(is_wall, remains, regions, new_faces), before.is_bare_face(face)
  claim remains.surface.is_bare_face(new_faces[face])

  if remains.lone_nodes[regions.region_of(face)] is some(node) {
    a_lone_node_is_bare(before, is_wall, remains, regions, regions.region_of(face), node)
  } else {
    a_face_keeps_its_region(before, is_wall, remains, regions, new_faces, face)
    bare_rings_are_alone(regions.forest, before.faces, is_wall)
  }
}

proof fn faces_are_the_regions(
  before: Surface,
  is_wall: [Bool],
  remains: Remains,
  regions: Regions,
  new_faces: [Int],
) {
  require before.is_merged_to(is_wall, remains, regions, new_faces)

  spec after = remains.surface
  claim every dart: Dart {
    if after.has(dart) {
      after.right_face(dart) == new_faces[before.right_face(lifted(remains.edges, dart))]
    }
  } by {
    a_dart_keeps_its_face(before, is_wall, remains, regions, new_faces, dart)
  }

  claim every face, new in new_faces {
    0 <= new < after.face_count() and if before.is_bare_face(face) { after.is_bare_face(new) }
  } by {
    if before.is_bare_face(face) {
      a_bare_face_stays_bare(before, is_wall, remains, regions, new_faces, face)
    }
  }

  claim every new in 0..after.face_count() { new_faces.has(new) } by {
    a_new_face_has_an_old_one(before, is_wall, remains, regions, new_faces, new)
  }

  claim every a in 0..before.face_count() {
    every b in 0..before.face_count() {
      (new_faces[a] == new_faces[b]) == (regions.region_of(a) == regions.region_of(b))
    }
  } by {
    if new_faces[a] == new_faces[b] {
      a_new_face_has_one_region(before, is_wall, remains, regions, new_faces, a, b)
    }
  }
}
