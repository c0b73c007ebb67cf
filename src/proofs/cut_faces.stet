// Why each face is in exactly one piece. Going around a face of a piece goes around a face of the
// original, so it comes to that face's first dart. Only one piece has that dart, and only once.
part of surfaces

spec fn Surface.is_on_right(self, opening: Opening, source: FaceSource, dart: Dart) -> Bool {
  require opening.is_within(self), opening.has(dart)

  if source is :original(face) {
    not opening.caps.has(dart) and face == @right_face(old_dart(opening.edges, dart))
  } else {
    opening.caps.has(dart)
  }
}

// Whether a face of a piece has the source that its first dart shows.
spec fn Surface.labels_face(
  self,
  opening: Opening,
  component: Component,
  boundary: [Dart],
  source: FaceSource,
) -> Bool {
  require opening.is_within(self)

  match boundary.first() {
    none => component.nodes.first() is some(node)
      and 0 <= node < opening.nodes.size
      and source == :original(opening.faces_at_nodes[opening.nodes[node]])
    some(dart) => dart.edge < component.edges.size
      and 0 <= component.edges[dart.edge] < opening.edges.size
      and @is_on_right(opening, source, old_dart(component.edges, dart))
  }
}

// Whether a piece's surface goes around its nodes as the opened one does, under these edge numbers.
spec fn Surface.is_laid_over(self, opening: Opening, edges: [Int], piece: Surface) -> Bool {
  opening.is_within(self)
    and piece.edge_count() == edges.size
    and is_rising_below(edges, opening.edges.size)
    and every dart: Dart {
      if piece.has(dart) {
        opening.may_follow(self, old_dart(edges, dart), old_dart(edges, piece.next_at_node(dart)))
      }
    }
}

proof fn piece_is_laid_over(
  whole: Surface,
  opening: Opening,
  component: Component,
  piece: Surface,
) {
  require opening.is_within(whole), opening.is_in_order(whole)
  require component.is_taken_from(opening.rings), piece.nodes.lists == component.orders

  spec edges = component.edges
  claim whole.is_laid_over(opening, edges, piece)
  claim every dart: Dart {
    if piece.has(dart) {
      opening.nodes[component.nodes[piece.tail(dart)]]
        == whole.tail(old_dart(opening.edges, old_dart(edges, dart)))
    }
  }

  opened = opening.rings
  if piece.edge_count() > 0 {
    a_dart_keeps_its_place(opened, component, piece, Dart.forward(piece.edge_count() - 1))
  }

  if edges.size > 0 {
    last = Dart.forward(edges[edges.size - 1])
    if component.nodes.find(opened.ring_of(last)) is some(node) {
      prove piece.darts_at(node)[opened.position_of(last)].edge == edges.size - 1
    }
  }

  prove piece.edge_count() == edges.size
  prove every dart: Dart {
    if piece.has(dart) {
      opening.may_follow(whole, old_dart(edges, dart), old_dart(edges, piece.next_at_node(dart)))
        and opening.nodes[component.nodes[piece.tail(dart)]]
          == whole.tail(old_dart(opening.edges, old_dart(edges, dart)))
    }
  } by {
    a_dart_keeps_its_place(opened, component, piece, dart)
  }
}

proof fn a_dart_keeps_its_place(opened: Rings, component: Component, piece: Surface, dart: Dart) {
  require component.is_taken_from(opened), piece.nodes.lists == component.orders, piece.has(dart)
  claim dart.edge < component.edges.size and piece.next_at_node(dart).edge < component.edges.size
  claim opened.ring_of(old_dart(component.edges, dart)) == component.nodes[piece.tail(dart)]
  claim opened.position_of(old_dart(component.edges, dart)) == piece.nodes.position_of(dart)
  claim opened.after(old_dart(component.edges, dart))
    == old_dart(component.edges, piece.next_at_node(dart))

  (node, at) = (piece.tail(dart), piece.nodes.position_of(dart))
  prove component.orders[node][at] == dart
}

// A step around a face of a piece stays on a cap, or is a step around a face of the original.
proof fn step_is_kept(whole: Surface, opening: Opening, edges: [Int], piece: Surface, dart: Dart) {
  require whole.is_laid_over(opening, edges, piece), piece.has(dart)

  spec from = old_dart(edges, dart)
  spec to = old_dart(edges, piece.next_in_face(dart))
  claim opening.caps.has(from) == opening.caps.has(to)
  claim opening.caps.has(from)
    or old_dart(opening.edges, to) == whole.next_in_face(old_dart(opening.edges, from))

  prove piece.next_in_face(dart) == piece.next_at_node(dart.reversed())
  prove opening.may_follow(whole, from.reversed(), to)
}

proof fn source_is_on_right(
  whole: Surface,
  opening: Opening,
  component: Component,
  piece: Surface,
  source: FaceSource,
  dart: Dart,
) {
  require whole.is_laid_over(opening, component.edges, piece), piece.has(dart)
  require whole.labels_face(opening, component, piece.boundary(piece.right_face(dart)), source)
  claim whole.is_on_right(opening, source, old_dart(component.edges, dart))
  decreases piece.faces.position_of(dart)

  if piece.faces.position_of(dart) > 0 {
    previous = piece.boundary(piece.right_face(dart))[piece.faces.position_of(dart) - 1]
    source_is_on_right(whole, opening, component, piece, source, previous)
    step_is_kept(whole, opening, component.edges, piece, previous)
  }
}

proof fn face_reaches_anchor(
  whole: Surface,
  opening: Opening,
  edges: [Int],
  piece: Surface,
  face: Size,
  dart: Dart,
) {
  require whole.is_laid_over(opening, edges, piece), piece.has(dart)
  require whole.is_on_right(opening, :original(face), old_dart(edges, dart))
  claim any other in piece.boundary(piece.right_face(dart)) {
    opening.keeps_side(old_dart(edges, other), whole.boundary(face)[0])
  }

  decreases steps_to_start(whole, old_dart(opening.edges, old_dart(edges, dart)))

  if whole.faces.position_of(old_dart(opening.edges, old_dart(edges, dart))) > 0 {
    step_is_kept(whole, opening, edges, piece, dart)
    face_reaches_anchor(whole, opening, edges, piece, face, piece.next_in_face(dart))
  }
}

spec fn steps_to_start(surface: Surface, dart: Dart) -> Int {
  require surface.has(dart)

  at = surface.faces.position_of(dart)
  if at == 0 { 0 } else { surface.boundary(surface.right_face(dart)).size - at }
}

// The anchor is the opened dart that has a face on its right where the original's boundary starts.
proof fn face_goes_with_anchor(
  whole: Surface,
  opening: Opening,
  component: Component,
  piece: Piece,
  face: Size,
  anchor: Dart,
) {
  spec edges = component.edges

  require whole.is_laid_over(opening, edges, piece.surface), piece.is_true_to(whole)
  require whole.labels_faces(opening, component, piece), opening.has_each_side_once(whole)
  require face < whole.face_count(), whole.boundary(face).size > 0
  require opening.keeps_side(anchor, whole.boundary(face)[0])

  claim piece.faces.count_of(:original(face)) == edges.count_of(anchor.edge)

  prove every at, source in piece.faces {
    if source == :original(face) {
      any dart in piece.surface.boundary(at) { old_dart(edges, dart) == anchor }
    }
  } by {
    face_reaches_anchor(whole, opening, edges, piece.surface, face, piece.surface.boundary(at)[0])
  }

  if edges.find(anchor.edge) is some(edge) {
    dart = Dart { ..anchor, edge }
    home = piece.surface.right_face(dart)
    source_is_on_right(whole, opening, component, piece.surface, piece.faces[home], dart)
    is_listed_once(piece.faces, home, :original(face))
  }
}

spec fn Surface.labels_faces(self, opening: Opening, component: Component, piece: Piece) -> Bool {
  require opening.is_within(self)

  piece.faces.size == piece.surface.face_count() and every face, source in piece.faces {
    @labels_face(opening, component, piece.surface.boundary(face), source)
  }
}

proof fn piece_is_true(whole: Surface, opening: Opening, component: Component, piece: Piece) {
  require whole.is_opened_as(opening), component.is_taken_from(opening.rings)
  require whole.makes_piece(opening, component, piece)
  require every node in component.nodes { opening.homes[node] == opening.homes[component.nodes[0]] }
  claim piece.is_true_to(whole)

  edges = component.edges
  piece_is_laid_over(whole, opening, component, piece.surface)

  prove every face, source in piece.faces {
    if piece.surface.boundary(face).size == 0 {
      source is :original(was) and whole.is_bare_face(was)
    }
  }

  prove every dart: Dart {
    if piece.surface.has(dart) { piece.keeps_dart(whole, dart) }
  } by {
    source_is_on_right(
      whole,
      opening,
      component,
      piece.surface,
      piece.faces[piece.surface.right_face(dart)],
      dart,
    )
    step_is_kept(whole, opening, edges, piece.surface, dart)
  }
}

proof fn piece_is_capped(whole: Surface, opening: Opening, component: Component, piece: Piece) {
  require whole.is_opened_as(opening), component.is_taken_from(opening.rings)
  require whole.makes_piece(opening, component, piece)
  claim piece.is_capped_as(opening) and piece.has_caps_first()

  edges = component.edges
  piece_is_laid_over(whole, opening, component, piece.surface)

  prove every dart: Dart {
    if piece.surface.has(dart) {
      piece.is_cap(piece.surface.right_face(dart)) == opening.caps.has(old_dart(edges, dart))
    }
  } by {
    source = piece.faces[piece.surface.right_face(dart)]
    source_is_on_right(whole, opening, component, piece.surface, source, dart)
  }

  prove every dart: Dart {
    if piece.surface.has(dart) {
      piece.surface.nodes.position_of(dart) == opening.rings.position_of(old_dart(edges, dart))
    }
  } by {
    a_dart_keeps_its_place(opening.rings, component, piece.surface, dart)
  }
}

proof fn face_is_in_one_piece(
  whole: Surface,
  opening: Opening,
  components: [Component],
  pieces: [Piece],
  face: Size,
) {
  require whole.is_opened_as(opening), components.size == opening.piece_count
  require are_components_of(components, opening.rings, opening.homes)
  require whole.makes_pieces(opening, components, pieces)
  require every piece in pieces { piece.is_true_to(whole) }
  require face < whole.face_count(), whole.boundary(face).size > 0
  claim face_copies(pieces, face) == 1

  prove every anchor: Dart {
    if opening.keeps_side(anchor, whole.boundary(face)[0]) { face_copies(pieces, face) == 1 }
  } by {
    edge = Int(anchor.edge)
    prove every at, piece in pieces {
      piece.faces.count_of(:original(face)) == components[at].edges.count_of(edge)
    } by {
      piece_is_laid_over(whole, opening, components[at], piece.surface)
      face_goes_with_anchor(whole, opening, components[at], piece, face, anchor)
    }

    prove components.sum(each => each.edges.count_of(edge)) == 1
  }
}

// A piece has a face with no darts just when it's a bare node, and then it's that node's face.
proof fn bare_face_goes_with_its_node(
  whole: Surface,
  opening: Opening,
  component: Component,
  piece: Piece,
  home: Int,
  node: Size,
) {
  require whole.is_opened_as(opening), component.is_taken_from(opening.rings)
  require every member in component.nodes { opening.homes[member] == home }
  require whole.makes_piece(opening, component, piece), piece.is_true_to(whole)
  require node < opening.nodes.size, opening.rings.lists[node].size == 0

  spec face = opening.faces_at_nodes[opening.nodes[node]]
  claim piece.faces.count_of(:original(face)) == component.nodes.count_of(node)

  prove every at, source in piece.faces {
    if source == :original(face) { piece.surface.boundary(at).size == 0 }
  }

  if component.nodes.find(node) is some(at) {
    prove component.nodes.size == 1 and component.nodes[0] == node
    prove every boundary in piece.surface.faces.lists { boundary.size == 0 }
  } else if piece.faces.find(:original(face)) is some(at) {
    first = component.nodes[0]
    bare_nodes_have_their_own_faces(whole, opening.nodes[node], opening.nodes[first])
    has_one_place(opening.nodes, first, node)
  }
}

proof fn bare_face_is_in_one_piece(
  whole: Surface,
  opening: Opening,
  components: [Component],
  pieces: [Piece],
  face: Size,
) {
  require whole.is_opened_as(opening), components.size == opening.piece_count
  require are_components_of(components, opening.rings, opening.homes)
  require whole.makes_pieces(opening, components, pieces)
  require every piece in pieces { piece.is_true_to(whole) }
  require whole.is_bare_face(face)
  claim face_copies(pieces, face) == 1

  a_bare_face_has_a_node(whole, face)
  prove opening.faces_at_nodes.has(face)

  if opening.faces_at_nodes.find(face) is some(was) {
    prove whole.darts_at(was).size == 0
    prove opening.nodes.has(was)
    if opening.nodes.find(was) is some(node) {
      prove opening.rings.lists[node].size == 0
      prove every at, piece in pieces {
        piece.faces.count_of(:original(face)) == components[at].nodes.count_of(node)
      } by {
        bare_face_goes_with_its_node(whole, opening, components[at], piece, at, node)
      }

      prove components.sum(each => each.nodes.count_of(node)) == 1
    }
  }
}

proof fn face_goes_with_node(
  whole: Surface,
  opening: Opening,
  component: Component,
  piece: Piece,
  node: Size,
  face: Size,
) {
  require whole.is_opened_as(opening), component.is_taken_from(opening.rings)
  require component.nodes.has(node),
    every member in component.nodes { opening.homes[member] == opening.homes[node] }
  require whole.makes_piece(opening, component, piece), piece.is_true_to(whole)
  require whole.has_face_at(opening, node, face)
  claim piece.faces.has(:original(face))

  order = opening.rings.lists[node]
  if order.size == 0 {
    // No dart shows this node's face.
    bare_face_goes_with_its_node(whole, opening, component, piece, opening.homes[node], node)
  } else if order.find_where(dart => whole.is_on_right(opening, :original(face), dart)) is some(at)
      and component.nodes.find(node) is some(renumbered) {
    dart = piece.surface.darts_at(renumbered)[at]
    source = piece.faces[piece.surface.right_face(dart)]
    piece_is_laid_over(whole, opening, component, piece.surface)
    source_is_on_right(whole, opening, component, piece.surface, source, dart)
    prove source == :original(face)
  }
}
