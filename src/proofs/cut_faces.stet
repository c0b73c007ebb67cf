// Why each face is in exactly one piece. Going around a face of a piece goes around a face of the
// original, so it comes to that face's first dart. Only one piece has that dart, and only once.
part of surfaces

// Whether an opened dart has a cap on its right.
spec fn Surface.is_on_cap(self, seam: [Dart], dart: Dart) -> Bool {
  require @has_opened(seam, dart)

  if @has(dart) {
    seam.has(dart.reversed())
  } else {
    @closed(seam, dart) == seam[dart.edge - @edge_count()]
  }
}

// Whether one opened dart may follow another at a node. Between them is a cap, or an original
// corner.
spec fn Surface.may_follow(self, seam: [Dart], dart: Dart, next: Dart) -> Bool {
  require @is_seam(seam), @has_opened(seam, dart), @has_opened(seam, next)

  @is_on_cap(seam, dart.reversed()) == @is_on_cap(seam, next)
    and (@is_on_cap(seam, next) or @closed(seam, next) == @next_at_node(@closed(seam, dart)))
}

spec fn Surface.is_on_right(self, seam: [Dart], source: FaceSource, dart: Dart) -> Bool {
  require @is_seam(seam), @has_opened(seam, dart)

  match source {
    :original(face) => not @is_on_cap(seam, dart) and face == @right_face(@closed(seam, dart))
    :left_cap | :right_cap => @is_on_cap(seam, dart)
  }
}

// Whether these are the faces with no darts that are below some number, once each.
spec fn Surface.are_bare_faces_below(self, faces: [Size], limit: Int) -> Bool {
  require 0 <= limit <= @face_count()

  faces.size == empty_count(@faces.lists[..limit])
    and (every face in faces { @is_bare_face(face) })
    and every face: Size {
      faces.count_of(face) == Int(face < limit and @is_bare_face(face))
    }
}

// Whether each face with no darts is in one of the pieces or is still waiting, and not both.
spec fn Surface.leaves_bare_faces(self, pieces: [Piece], waiting: [Size]) -> Bool {
  (every face in waiting { @is_bare_face(face) }) and every face: Size {
    if @is_bare_face(face) { face_copies(pieces, face) + waiting.count_of(face) == 1 }
  }
}

// Whether the faces with no darts that stopped waiting are just those among these sources.
spec fn Surface.takes_bare_faces(
  self,
  sources: [FaceSource],
  before: [Size],
  after: [Size],
) -> Bool {
  (every face in after { @is_bare_face(face) }) and every face: Size {
    if @is_bare_face(face) {
      sources.count_of(:original(face)) + after.count_of(face) == before.count_of(face)
    }
  }
}

// The opened dart that a component's dart is.
spec fn lifted(edges: [Int], dart: Dart) -> Dart {
  require dart.edge < edges.size, 0 <= edges[dart.edge] <= 1 << 56

  Dart { ..dart, edge: edges[dart.edge] }
}

// Whether a face of a piece has the source that its first dart shows.
spec fn Surface.labels_face(
  self,
  seam: [Dart],
  edges: [Int],
  boundary: [Dart],
  source: FaceSource,
) -> Bool {
  require @is_seam(seam)

  match boundary.first() {
    none => source is :original(face) and @is_bare_face(face)
    some(dart) => dart.edge < edges.size
      and 0 <= edges[dart.edge] <= 1 << 56
      and @has_opened(seam, lifted(edges, dart))
      and @is_on_right(seam, source, lifted(edges, dart))
  }
}

// Whether a piece's surface goes around its nodes as the opened one does, under these edge numbers.
spec fn Surface.is_laid_over(self, seam: [Dart], edges: [Int], piece: Surface) -> Bool {
  @is_seam(seam)
    and piece.edge_count() == edges.size
    and @edge_count() + seam.size <= 1 << 56
    and is_rising_below(edges, @edge_count() + seam.size)
    and every dart: Dart {
      if piece.has(dart) {
        @may_follow(seam, lifted(edges, dart), lifted(edges, piece.next_at_node(dart)))
      }
    }
}

proof fn piece_is_laid_over(
  whole: Surface,
  seam: [Dart],
  opened: Rings,
  component: Component,
  piece: Surface,
) {
  require whole.opens_into(seam, opened), component.is_taken_from(opened)
  require piece.nodes.lists == component.orders

  spec edges = component.edges
  claim whole.is_laid_over(seam, edges, piece)
  claim every dart: Dart {
    if piece.has(dart) {
      whole.closed_node(seam, component.nodes[piece.tail(dart)])
        == whole.tail(whole.closed(seam, lifted(edges, dart)))
    }
  }

  if piece.edge_count() > 0 {
    dart_is_lifted(opened, component, piece, Dart.forward(piece.edge_count() - 1))
  }

  if edges.size > 0 {
    last = Dart.forward(edges[edges.size - 1])
    if component.nodes.find(opened.ring_of(last)) is some(node) {
      prove piece.darts_at(node)[opened.position_of(last)].edge == edges.size - 1
    }
  }

  prove piece.edge_count() == edges.size
  prove every dart: Dart {
    if piece.has(dart) {
      whole.may_follow(seam, lifted(edges, dart), lifted(edges, piece.next_at_node(dart)))
        and whole.closed_node(seam, component.nodes[piece.tail(dart)])
          == whole.tail(whole.closed(seam, lifted(edges, dart)))
    }
  } by {
    dart_is_lifted(opened, component, piece, dart)
    opened_dart_is_followed(whole, seam, opened, lifted(edges, dart))
  }
}

proof fn dart_is_lifted(opened: Rings, component: Component, piece: Surface, dart: Dart) {
  require component.is_taken_from(opened), piece.nodes.lists == component.orders, piece.has(dart)
  claim dart.edge < component.edges.size and piece.next_at_node(dart).edge < component.edges.size
  claim opened.ring_of(lifted(component.edges, dart)) == component.nodes[piece.tail(dart)]
  claim opened.after(lifted(component.edges, dart))
    == lifted(component.edges, piece.next_at_node(dart))

  (node, at) = (piece.tail(dart), piece.nodes.position_of(dart))
  prove component.orders[node][at] == dart
  prove opened.lists[component.nodes[node]][at] == lifted(component.edges, dart)
}

proof fn opened_dart_is_followed(whole: Surface, seam: [Dart], opened: Rings, dart: Dart) {
  require whole.opens_into(seam, opened), dart.edge < opened.edge_count
  claim whole.may_follow(seam, dart, opened.after(dart))
  claim whole.closed_node(seam, opened.ring_of(dart)) == whole.tail(whole.closed(seam, dart))
}

// A step around a face of a piece stays on a cap, or is a step around a face of the original.
proof fn step_is_kept(whole: Surface, seam: [Dart], edges: [Int], piece: Surface, dart: Dart) {
  require whole.is_laid_over(seam, edges, piece), piece.has(dart)

  spec from = lifted(edges, dart)
  spec to = lifted(edges, piece.next_in_face(dart))
  claim whole.is_on_cap(seam, from) == whole.is_on_cap(seam, to)
  claim whole.is_on_cap(seam, from)
    or whole.closed(seam, to) == whole.next_in_face(whole.closed(seam, from))

  prove piece.next_in_face(dart) == piece.next_at_node(dart.reversed())
  prove whole.may_follow(seam, from.reversed(), to)
}

proof fn source_is_on_right(
  whole: Surface,
  seam: [Dart],
  edges: [Int],
  piece: Surface,
  source: FaceSource,
  dart: Dart,
) {
  require whole.is_laid_over(seam, edges, piece), piece.has(dart)
  require whole.labels_face(seam, edges, piece.boundary(piece.right_face(dart)), source)
  claim whole.is_on_right(seam, source, lifted(edges, dart))
  decreases piece.faces.position_of(dart)

  if piece.faces.position_of(dart) > 0 {
    previous = piece.boundary(piece.right_face(dart))[piece.faces.position_of(dart) - 1]
    source_is_on_right(whole, seam, edges, piece, source, previous)
    step_is_kept(whole, seam, edges, piece, previous)
  }
}

// The opened dart that has a face on its right where the original's boundary starts.
spec fn Surface.anchor(self, seam: [Dart], face: Size) -> Dart {
  require @is_seam(seam), @edge_count() + seam.size <= 1 << 56
  require face < @face_count(), @boundary(face).size > 0
  claim @has_opened(seam, result) and @is_on_right(seam, :original(face), result)

  first = @boundary(face)[0]
  at = seam.find(first.reversed()) else return first
  Dart { ..first, edge: @edge_count() + at }
}

proof fn face_reaches_anchor(
  whole: Surface,
  seam: [Dart],
  edges: [Int],
  piece: Surface,
  face: Size,
  dart: Dart,
) {
  require whole.is_laid_over(seam, edges, piece), piece.has(dart)
  require whole.is_on_right(seam, :original(face), lifted(edges, dart))
  claim any other in piece.boundary(piece.right_face(dart)) {
    lifted(edges, other) == whole.anchor(seam, face)
  }

  decreases steps_to_start(whole, whole.closed(seam, lifted(edges, dart)))

  if whole.faces.position_of(whole.closed(seam, lifted(edges, dart))) > 0 {
    step_is_kept(whole, seam, edges, piece, dart)
    face_reaches_anchor(whole, seam, edges, piece, face, piece.next_in_face(dart))
  } else {
    prove lifted(edges, dart) == whole.anchor(seam, face)
  }
}

spec fn steps_to_start(surface: Surface, dart: Dart) -> Int {
  require surface.has(dart)

  at = surface.faces.position_of(dart)
  if at == 0 { 0 } else { surface.boundary(surface.right_face(dart)).size - at }
}

proof fn face_goes_with_anchor(
  whole: Surface,
  seam: [Dart],
  edges: [Int],
  piece: Piece,
  face: Size,
) {
  require whole.is_laid_over(seam, edges, piece.surface), whole.labels_faces(seam, edges, piece)
  require face < whole.face_count(), whole.boundary(face).size > 0
  claim piece.faces.count_of(:original(face)) == edges.count_of(whole.anchor(seam, face).edge)

  anchor = whole.anchor(seam, face)
  prove every at, source in piece.faces {
    if source == :original(face) {
      any dart in piece.surface.boundary(at) { lifted(edges, dart) == anchor }
    }
  } by {
    face_reaches_anchor(whole, seam, edges, piece.surface, face, piece.surface.boundary(at)[0])
  }

  if edges.find(anchor.edge) is some(edge) {
    dart = Dart { ..anchor, edge }
    home = piece.surface.right_face(dart)
    source_is_on_right(whole, seam, edges, piece.surface, piece.faces[home], dart)
    is_listed_once(piece.faces, home, :original(face))
  }
}

spec fn Surface.labels_faces(self, seam: [Dart], edges: [Int], piece: Piece) -> Bool {
  require @is_seam(seam)

  piece.faces.size == piece.surface.face_count() and every face, source in piece.faces {
    @labels_face(seam, edges, piece.surface.boundary(face), source)
  }
}

proof fn piece_is_true(
  whole: Surface,
  seam: [Dart],
  opened: Rings,
  component: Component,
  piece: Piece,
) {
  require whole.opens_into(seam, opened), component.is_taken_from(opened)
  require whole.makes_piece(seam, component, piece)
  claim piece.is_true_to(whole)

  edges = component.edges
  piece_is_laid_over(whole, seam, opened, component, piece.surface)

  prove every dart: Dart {
    if piece.surface.has(dart) { piece.keeps_dart(whole, dart) }
  } by {
    source_is_on_right(
      whole,
      seam,
      edges,
      piece.surface,
      piece.faces[piece.surface.right_face(dart)],
      dart,
    )
    step_is_kept(whole, seam, edges, piece.surface, dart)
  }
}

proof fn piece_is_capped(
  whole: Surface,
  seam: [Dart],
  opened: Rings,
  component: Component,
  piece: Piece,
) {
  require whole.opens_into(seam, opened), component.is_taken_from(opened)
  require whole.makes_piece(seam, component, piece)
  claim piece.is_capped_along(seam)

  edges = component.edges
  piece_is_laid_over(whole, seam, opened, component, piece.surface)

  prove every dart: Dart {
    if piece.surface.has(dart) {
      piece.is_cap(piece.surface.right_face(dart)) == whole.is_on_cap(seam, lifted(edges, dart))
    }
  } by {
    source = piece.faces[piece.surface.right_face(dart)]
    source_is_on_right(whole, seam, edges, piece.surface, source, dart)
  }
}

proof fn face_is_in_one_piece(
  whole: Surface,
  seam: [Dart],
  opened: Rings,
  components: [Component],
  pieces: [Piece],
  face: Size,
) {
  require whole.opens_into(seam, opened), are_components_of(components, opened)
  require whole.makes_pieces(seam, components, pieces)
  require face < whole.face_count(), whole.boundary(face).size > 0
  claim face_copies(pieces, face) == 1

  edge = Int(whole.anchor(seam, face).edge)
  prove every at, piece in pieces {
    piece.faces.count_of(:original(face)) == components[at].edges.count_of(edge)
  } by {
    piece_is_laid_over(whole, seam, opened, components[at], piece.surface)
    face_goes_with_anchor(whole, seam, components[at].edges, piece, face)
  }

  prove components.sum(each => each.edges.count_of(edge)) == 1
}
