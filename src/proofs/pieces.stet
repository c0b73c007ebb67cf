// Why the pieces of a cut along walls are its regions, and are connected.
part of surfaces

// Whether each face is in the piece that has its region's number.
spec fn has_regions_in(pieces: [Piece], forest: Forest) -> Bool {
  pieces.size == forest.roots.size and every face, visit in forest.visits {
    visit.tree < pieces.size and pieces[visit.tree].faces.has(:original(face))
  }
}

proof fn a_face_has_one_place(surface: Surface, walls: [Int], pieces: [Piece], face: Size) {
  require surface.is_cut_by_walls_into(pieces, walls), face < surface.face_count()
  claim every p, piece in pieces {
    every q, other in pieces {
      if piece.has_face(face) and other.has_face(face) { p == q }
    }
  } by {
    if piece.has_face(face) and other.has_face(face) {
      only_one_term_counts(pieces, each => each.faces.count_of(:original(face)), p, q)
    }
  }

  claim every piece in pieces {
    every i, a in piece.faces {
      every j, b in piece.faces {
        if a == :original(face) and b == a { i == j }
      }
    }
  } by {
    if a == :original(face) and b == a {
      prove piece.faces.count_of(:original(face)) <= face_copies(pieces, face)
    }
  }
}

proof fn pieces_are_the_regions(surface: Surface, walls: [Int], pieces: [Piece], forest: Forest) {
  require surface.is_cut_by_walls_into(pieces, walls), has_regions_in(pieces, forest)
  require forest.spans(surface.faces, surface.marks_of(walls))
  claim every face in 0..surface.face_count() {
    every at, piece in pieces { piece.has_face(face) == (forest.visits[face].tree == at) }
  } by {
    // Its region's piece has the face, so no other does.
    a_face_has_one_place(surface, walls, pieces, face)
  }
}

proof fn a_piece_is_connected(
  surface: Surface,
  walls: [Int],
  pieces: [Piece],
  forest: Forest,
  at: Size,
) {
  require surface.is_cut_by_walls_into(pieces, walls),
    has_regions_in(pieces, forest),
    at < pieces.size
  require forest.spans(surface.faces, surface.marks_of(walls))
  claim pieces[at].surface.component_count() == 1

  piece = pieces[at]
  inner = Forest.of(piece.surface.faces)
  prove piece.is_true_to(surface) and piece.is_capped_at(walls)
  if piece.faces.find(:original(forest.roots[at])) is some(root) {
    prove every face, visit in inner.visits { visit.tree == inner.visits[root].tree } by {
      if not piece.is_cap(face) {
        a_face_reaches_its_root(surface, walls, pieces, forest, at, inner, root, face)
      } else if piece.surface.boundary(face).first() is some(dart) {
        beside = piece.surface.left_face(dart)
        a_face_reaches_its_root(surface, walls, pieces, forest, at, inner, root, beside)
      }
    }

    if inner.roots.size > 1 {
      prove inner.is_root(0, inner.roots[0]) and inner.is_root(1, inner.roots[1])
    }
  }
}

// The original face that a piece's face is.
spec fn Surface.source_of(self, piece: Piece, face: Size) -> Size {
  require piece.is_true_to(self), face < piece.faces.size, not piece.is_cap(face)
  claim result < @face_count() and piece.faces[face] == :original(result)

  if piece.surface.boundary(face).first() is some(dart) {
    @right_face(old_dart(piece.edges, dart))
  } else {
    if piece.faces[face] is :original(was) { was } else { 0 }
  }
}

// The region's tree crosses no wall, so the piece has all of it.
proof fn a_face_reaches_its_root(
  surface: Surface,
  walls: [Int],
  pieces: [Piece],
  forest: Forest,
  at: Size,
  inner: Forest,
  root: Size,
  face: Size,
) {
  require surface.is_cut_by_walls_into(pieces, walls),
    has_regions_in(pieces, forest),
    at < pieces.size
  require forest.spans(surface.faces, surface.marks_of(walls))

  spec piece = pieces[at]

  require inner.spans(piece.surface.faces, List.filled(piece.surface.edge_count(), false))
  require root < piece.faces.size, piece.faces[root] == :original(forest.roots[at])
  require face < piece.faces.size, not piece.is_cap(face)

  claim inner.visits[face].tree == inner.visits[root].tree

  decreases forest.visits[surface.source_of(piece, face)].depth

  was = surface.source_of(piece, face)
  a_face_has_one_place(surface, walls, pieces, was)
  if forest.visits[was].up is some(up) {
    a_face_keeps_its_edge(surface, walls, pieces, at, face, up)
    if piece.surface.boundary(face).first_where(dart => old_dart(piece.edges, dart) == up)
        is some(dart) {
      parent = piece.surface.left_face(dart)
      prove piece.keeps_dart(surface, dart.reversed()) and not piece.is_cap(parent)
      a_face_reaches_its_root(surface, walls, pieces, forest, at, inner, root, parent)
    }
  }
}

proof fn a_face_keeps_its_edge(
  surface: Surface,
  walls: [Int],
  pieces: [Piece],
  at: Size,
  face: Size,
  dart: Dart,
) {
  require surface.is_cut_by_walls_into(pieces, walls),
    at < pieces.size,
    face < pieces[at].faces.size
  require surface.has(dart), not walls.has(dart.edge)
  require pieces[at].faces[face] == :original(surface.right_face(dart))
  claim any kept in pieces[at].surface.boundary(face) { old_dart(pieces[at].edges, kept) == dart }

  a_face_has_one_place(surface, walls, pieces, surface.right_face(dart))
  if pieces.find_where(piece => piece.edges.count_of(dart.edge) > 0) is some(holder)
      and pieces[holder].edges.find(dart.edge) is some(edge) {
    piece = pieces[holder]
    kept = Dart { ..dart, edge }
    prove piece.is_true_to(surface) and piece.is_capped_at(walls)
    prove piece.keeps_dart(surface, kept) and not piece.is_cap(piece.surface.right_face(kept))
  }
}
