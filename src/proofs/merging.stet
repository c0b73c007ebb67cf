// Why the faces after erasing are the regions that the remaining edges wall in.
part of surfaces

// Where a region's lone node is among these, if it has one.
spec fn Surface.find_lone(self, nodes: [Int], regions: Regions, region: Int) -> Int? {
  require regions.lists_faces_of(self), is_rising_below(nodes, @node_count())

  nodes.find_where(node => @region_at(node, regions.forest) == region and @is_lone(node, regions))
}

proof fn lone_nodes_are_found(
  before: Surface,
  is_wall: [Bool],
  regions: Regions,
  lone_nodes: [Size?],
  nodes: Numbering,
) {
  require regions.are_of(before, is_wall), nodes.is_of(before.staying_nodes(is_wall, regions))
  require before.are_lone_nodes(lone_nodes, regions, before.node_count())
  claim every region, lone in lone_nodes {
    found = before.find_lone(nodes.old_numbers, regions, region)
    match lone {
      some(node) => found == nodes.new_numbers[node]
      none => found is none
    }
  } by {
    if lone is some(node) { prove nodes.old_numbers.has(node) }
  }
}

// Whether each face is now that of its region's lone node, or else is on the right of its first
// rim.
spec fn Erasure.has_faces_of(self, before: Surface, regions: Regions) -> Bool {
  require regions.lists_faces_of(before), is_rising_below(@nodes, before.node_count())

  @new_faces.size == before.face_count() and every face, new in @new_faces {
    rims = regions.list[regions.region_of(face)].rims
    match before.find_lone(@nodes, regions, regions.region_of(face)) {
      some(node) => node < @surface.node_count() and new == @surface.face_at(node)
      none => rims.size > 0 and rims[0].size > 0 and @is_beside(new, rims[0][0])
    }
  }
}

// The dart that an old one is now.
spec fn Erasure.new_dart(self, dart: Dart) -> Dart {
  require @edges.has(dart.edge)

  Dart { ..dart, edge: first_with(@edges, dart.edge) }
}

// Whether a new face is on the right of an old dart.
spec fn Erasure.is_beside(self, face: Int, dart: Dart) -> Bool {
  @edges.has(dart.edge)
    and @surface.has(@new_dart(dart))
    and @surface.right_face(@new_dart(dart)) == face
}

// The next dart at a new node was the next one there that's a wall.
proof fn the_next_dart_is_the_next_wall(
  before: Surface,
  is_wall: [Bool],
  erasure: Erasure,
  dart: Dart,
) {
  require erasure.has_walls_of(before, is_wall), erasure.surface.has(dart)
  claim before.is_next_wall(
    old_dart(erasure.edges, dart),
    old_dart(erasure.edges, erasure.surface.next_at_node(dart)),
    is_wall,
  )

  node = erasure.nodes[erasure.surface.tail(dart)]
  wall_darts_are_in_turn(before, is_wall, node, erasure.surface.nodes.position_of(dart))
}

proof fn wall_darts_are_in_turn(before: Surface, is_wall: [Bool], node: Size, at: Int) {
  require is_wall.size == before.edge_count(), node < before.node_count()
  require 0 <= at < before.wall_darts_at(node, is_wall).size

  spec walls = before.wall_darts_at(node, is_wall)
  claim before.is_next_wall(walls[at], walls[if at + 1 < walls.size { at + 1 } else { 0 }], is_wall)
}

proof fn a_new_face_is_in_one_region(
  before: Surface,
  is_wall: [Bool],
  erasure: Erasure,
  forest: Forest,
  face: Size,
  at: Int,
) {
  require erasure.has_walls_of(before, is_wall), forest.spans(before.faces, is_wall)
  require face < erasure.surface.face_count(), 0 <= at < erasure.surface.boundary(face).size

  spec boundary = erasure.surface.boundary(face)
  claim forest.visits[before.right_face(old_dart(erasure.edges, boundary[at]))].tree
    == forest.visits[before.right_face(old_dart(erasure.edges, boundary[0]))].tree

  decreases at

  if at > 0 {
    a_new_face_is_in_one_region(before, is_wall, erasure, forest, face, at - 1)
    back = boundary[at - 1].reversed()
    prove boundary[at] == erasure.surface.next_at_node(back)
    the_next_dart_is_the_next_wall(before, is_wall, erasure, back)
    next = old_dart(erasure.edges, boundary[at])
    a_wedge_is_in_one_region(before, forest, is_wall, old_dart(erasure.edges, back), next, next)
  }
}

proof fn a_rim_is_in_one_new_face(
  before: Surface,
  is_wall: [Bool],
  erasure: Erasure,
  rim: [Dart],
  face: Int,
  at: Int,
) {
  require erasure.has_walls_of(before, is_wall), before.is_rim(rim, is_wall)
  require erasure.is_beside(face, rim[0]), 0 <= at < rim.size
  claim erasure.is_beside(face, rim[at])
  decreases at

  if at > 0 {
    a_rim_is_in_one_new_face(before, is_wall, erasure, rim, face, at - 1)
    prove before.is_next_wall(rim[at - 1].reversed(), rim[at], is_wall)
    previous = erasure.new_dart(rim[at - 1])
    next = erasure.surface.next_in_face(previous)
    the_next_dart_is_the_next_wall(before, is_wall, erasure, previous.reversed())
    prove next == erasure.surface.next_at_node(previous.reversed())
    prove old_dart(erasure.edges, next) == rim[at]
  }
}

// All that's known of an erasure, once it's been made.
spec fn Erasure.is_made_from(self, before: Surface, is_wall: [Bool], regions: Regions) -> Bool {
  @is_left_of(before, is_wall, regions)
    and (every face in 0..before.face_count() { before.can_merge(face, regions) })
    and @has_faces_of(before, regions)
}

proof fn a_dart_keeps_its_face(
  before: Surface,
  is_wall: [Bool],
  regions: Regions,
  erasure: Erasure,
  dart: Dart,
) {
  require erasure.is_made_from(before, is_wall, regions), erasure.surface.has(dart)
  claim erasure.surface.right_face(dart)
    == erasure.new_faces[before.right_face(old_dart(erasure.edges, dart))]

  was = old_dart(erasure.edges, dart)
  face = before.right_face(was)
  a_wall_is_in_a_rim_of_its_region(before, is_wall, regions, was)
  prove before.can_merge(face, regions)
    and before.find_lone(erasure.nodes, regions, regions.region_of(face)) is none
  rim = regions.list[regions.region_of(face)].rims[0]
  prove rim.has(was)
  if rim.find(was) is some(at) {
    a_rim_is_in_one_new_face(before, is_wall, erasure, rim, erasure.new_faces[face], at)
    prove erasure.new_dart(was) == dart
  }
}

// The first dart of an old face's new one has the old face's region on its right.
proof fn a_face_keeps_its_region(
  before: Surface,
  is_wall: [Bool],
  regions: Regions,
  erasure: Erasure,
  face: Size,
) {
  require erasure.is_made_from(before, is_wall, regions)
  require face < before.face_count(),
    before.find_lone(erasure.nodes, regions, regions.region_of(face)) is none

  spec boundary = erasure.surface.boundary(erasure.new_faces[face])
  claim boundary.size > 0
    and regions.region_of(before.right_face(old_dart(erasure.edges, boundary[0])))
      == regions.region_of(face)

  rim = regions.list[regions.region_of(face)].rims[0]
  prove before.is_rim(rim, is_wall)
  prove before.is_wall_dart(rim[0].reversed(), is_wall)
  prove regions.region_of(before.right_face(rim[0])) == regions.region_of(face)
  dart = erasure.new_dart(rim[0])
  prove old_dart(erasure.edges, dart) == rim[0]
  a_new_face_is_in_one_region(
    before,
    is_wall,
    erasure,
    regions.forest,
    erasure.new_faces[face],
    erasure.surface.faces.position_of(dart),
  )
}

proof fn a_lone_node_is_bare(
  before: Surface,
  is_wall: [Bool],
  regions: Regions,
  erasure: Erasure,
  region: Size,
  node: Size,
) {
  require erasure.is_left_of(before, is_wall, regions)
  require region < regions.list.size, before.find_lone(erasure.nodes, regions, region) == node
  claim node < erasure.surface.node_count() and erasure.surface.darts_at(node).size == 0

  no_wall_touches_a_rimless_node(before, is_wall, regions, erasure.nodes[node])
}

proof fn a_new_face_has_an_old_one(
  before: Surface,
  is_wall: [Bool],
  regions: Regions,
  erasure: Erasure,
  new: Size,
) {
  require erasure.is_made_from(before, is_wall, regions)
  require new < erasure.surface.face_count()
  claim erasure.new_faces.has(new)

  after = erasure.surface
  if after.boundary(new).first() is some(dart) {
    a_dart_keeps_its_face(before, is_wall, regions, erasure, dart)
  } else {
    a_bare_face_has_a_node(after, new)
    if range_list(0, after.node_count()).first_where(node => after.face_at(node) == new)
        is some(node) {
      prove after.darts_at(node).size == 0
      prove before.wall_darts_at(erasure.nodes[node], is_wall).size == 0
      was = erasure.nodes[node]
      prove erasure.nodes.has(was) and before.staying_nodes(is_wall, regions)[was]
      prove not before.has_wall(was, is_wall)
      prove before.is_lone(was, regions)
      prove before.find_lone(erasure.nodes, regions, before.region_at(was, regions.forest)) == node
      prove erasure.new_faces[before.face_at(was)] == new
    }
  }
}

proof fn a_new_face_has_one_region(
  before: Surface,
  is_wall: [Bool],
  regions: Regions,
  erasure: Erasure,
  a: Size,
  b: Size,
) {
  require erasure.is_made_from(before, is_wall, regions)
  require a < before.face_count(),
    b < before.face_count(),
    erasure.new_faces[a] == erasure.new_faces[b]
  claim regions.region_of(a) == regions.region_of(b)

  if before.find_lone(erasure.nodes, regions, regions.region_of(a)) is some(node) {
    a_lone_node_is_bare(before, is_wall, regions, erasure, regions.region_of(a), node)
    if before.find_lone(erasure.nodes, regions, regions.region_of(b)) is some(other) {
      bare_nodes_have_their_own_faces(erasure.surface, node, other)
    } else {
      a_face_keeps_its_region(before, is_wall, regions, erasure, b)
    }
  } else {
    a_face_keeps_its_region(before, is_wall, regions, erasure, a)
    if before.find_lone(erasure.nodes, regions, regions.region_of(b)) is some(other) {
      a_lone_node_is_bare(before, is_wall, regions, erasure, regions.region_of(b), other)
    } else {
      a_face_keeps_its_region(before, is_wall, regions, erasure, b)
    }
  }
}

proof fn a_bare_face_stays_bare(
  before: Surface,
  is_wall: [Bool],
  regions: Regions,
  erasure: Erasure,
  face: Size,
) {
  require erasure.is_made_from(before, is_wall, regions), before.is_bare_face(face)
  claim erasure.surface.is_bare_face(erasure.new_faces[face])

  if before.find_lone(erasure.nodes, regions, regions.region_of(face)) is some(node) {
    a_lone_node_is_bare(before, is_wall, regions, erasure, regions.region_of(face), node)
  } else {
    a_face_keeps_its_region(before, is_wall, regions, erasure, face)
    bare_rings_are_alone(regions.forest, before.faces, is_wall)
  }
}

proof fn faces_are_the_regions(
  before: Surface,
  is_wall: [Bool],
  regions: Regions,
  erasure: Erasure,
) {
  require erasure.is_made_from(before, is_wall, regions)

  spec after = erasure.surface
  claim every dart: Dart {
    if after.has(dart) {
      after.right_face(dart) == erasure.new_faces[before.right_face(old_dart(erasure.edges, dart))]
    }
  } by {
    a_dart_keeps_its_face(before, is_wall, regions, erasure, dart)
  }

  claim every face, new in erasure.new_faces {
    0 <= new < after.face_count() and if before.is_bare_face(face) { after.is_bare_face(new) }
  } by {
    if before.is_bare_face(face) {
      a_bare_face_stays_bare(before, is_wall, regions, erasure, face)
    }
  }

  claim every new in 0..after.face_count() { erasure.new_faces.has(new) } by {
    a_new_face_has_an_old_one(before, is_wall, regions, erasure, new)
  }

  claim every a in 0..before.face_count() {
    every b in 0..before.face_count() {
      (erasure.new_faces[a] == erasure.new_faces[b])
        == (regions.region_of(a) == regions.region_of(b))
    }
  } by {
    if erasure.new_faces[a] == erasure.new_faces[b] {
      a_new_face_has_one_region(before, is_wall, regions, erasure, a, b)
    }
  }
}
