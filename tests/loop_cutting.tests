import surfaces { Dart, FaceSource, Piece, Surface }
import ./model { from_lowest, numbers_below, was }
import ./samples {
  FewEdges, NewEdge, all_darts, drawn, grown, simple_loops, torus, wandering_loops,
}

fn handles(pieces: [Piece]) -> List<Int> { pieces.map(piece => Int(piece.surface.handle_count())) }

test "cutting around a square takes it out of the board" {
  grid = torus(4, 4)
  darts = grid.loop_through([5, 6, 10, 9])
  pieces = grid.cut(darts)
  expect handles(pieces) == [0, 1]
  expect pieces[0].nodes == [5, 6, 10, 9] and pieces[1].nodes.size == 16
  expect pieces[0].faces == [:left_cap, :original(grid.left_face(darts[0]))]
}

test "cutting around the world makes a tube" {
  grid = torus(4, 3)
  [tube] = grid.cut(grid.loop_through([0, 1, 2, 3])) else panic("it stays in one piece")
  expect tube.surface.handle_count() == 0 and tube.faces.size == 14
  expect tube.nodes == [0, 1, 2, 3, 4, 5, 6, 7, 8, 9, 10, 11, 0, 1, 2, 3]
}

test "cutting a waist leaves a handle on each side, and other components come last" {
  surface = Surface.from_edges([[], [4, 0, 1, 0, 1, 4, 2, 3, 2, 3]])
  pieces = surface.cut([Dart.forward(4)])
  expect handles(pieces) == [1, 1, 0]
  expect pieces.map(piece => piece.edges) == [[0, 1, 4], [2, 3, 4], []]
}

fn piece_sizes(neighbors: [List<Int>], route: [Int]) -> List<Int> {
  surface = Surface.from_neighbors(neighbors)
  surface.cut(surface.loop_through(route)).map(piece => Int(piece.nodes.size))
}

test "left and right trade places when each node's list is reversed" {
  neighbors: List<List<Int>> = [[1, 2, 3], [0, 3, 2], [0, 1, 3], [0, 2, 1]]
  expect piece_sizes(neighbors, [0, 1, 2]) == [3, 4]
  expect piece_sizes(neighbors.map(around => around.reversed()), [0, 1, 2]) == [4, 3]
}

expect torus(3, 3).cut([Dart.forward(0)]) fails :gap_after(0)
expect Surface.from_edges([]).split().is_empty()

// Between them, the pieces have each face once and unchanged, and a second copy of just the loop.
fn expect_nothing_lost(surface: Surface, darts: [Dart], pieces: [Piece]) {
  var faces = List<Int>()
  for piece in pieces {
    expect piece.surface.component_count() == 1 and piece.faces.size == piece.surface.face_count()
    expect piece.nodes.size == piece.surface.node_count()
    expect piece.edges.size == piece.surface.edge_count()
    for dart in all_darts(piece.surface) {
      expect piece.nodes[piece.surface.tail(dart)] == surface.tail(was(piece, dart))
    }

    for face, source in piece.faces {
      expected = match source {
        :original(number) => copy surface.boundary(number)
        :left_cap => copy darts
        :right_cap => darts.reversed().map(dart => dart.reversed())
        :rim_cap(_) => panic("a loop's caps are its left and right ones")
      }

      expect from_lowest(piece.surface.boundary(face).map(dart => was(piece, dart)))
        == from_lowest(expected)
      if source is :original(number) { faces.push(number) }
    }
  }

  expect faces.sorted() == numbers_below(surface.face_count())
  expect pieces.flat_map(piece => piece.nodes).sorted()
    == (numbers_below(surface.node_count()) + darts.map(dart => Int(surface.tail(dart)))).sorted()
  expect pieces.flat_map(piece => piece.edges).sorted()
    == (numbers_below(surface.edge_count()) + darts.map(dart => Int(dart.edge))).sorted()
}

// Nodes and edges keep their order, with the left rim last. A node off the loop keeps its darts.
fn expect_order_kept(surface: Surface, darts: [Dart], piece: Piece) {
  rim: List<Dart> = if piece.faces.has(:left_cap) { copy darts } else { [] }
  expect piece.nodes.last_items(rim.size) == rim.map(dart => Int(surface.tail(dart)))
  expect piece.edges.last_items(rim.size) == rim.map(dart => Int(dart.edge))
  expect piece.nodes[..piece.nodes.size - rim.size].is_sorted()
  expect piece.edges[..piece.edges.size - rim.size].is_sorted()
  for node, source in piece.nodes {
    if darts.any(dart => surface.tail(dart) == source) { continue }
    expect piece.surface.darts_at(node).map(dart => was(piece, dart)) == surface.darts_at(source)
  }
}

fn expect_right_split(surface: Surface) {
  pieces = surface.split()
  expect_nothing_lost(surface, [], pieces)
  expect pieces.map(piece => piece.nodes[0]) == Set.of(model.node_groups(surface)).keys()
  for piece in pieces { expect_order_kept(surface, [], piece) }
}

fn expect_right_cut(surface: Surface, darts: [Dart]) {
  pieces = surface.cut(darts)
  expect_nothing_lost(surface, darts, pieces)
  added = Int(surface.is_separating(darts))
  expect pieces.size == surface.component_count() + added
  expect handles(pieces).sum() == surface.handle_count() - 1 + added
  expect pieces[0].faces.has(:left_cap) and pieces[added].faces.has(:right_cap)
  expect pieces[0].faces.has(:original(surface.left_face(darts[0])))
  expect pieces.sum(piece => piece.faces.size) == surface.face_count() + 2
  expect pieces[added + 1..]
    == surface.split().filter(part => not part.nodes.has(surface.tail(darts[0])))
  for piece in pieces { expect_order_kept(surface, darts, piece) }
}

test "splitting gives each component, and loses nothing" (edges: List<NewEdge>) {
  expect_right_split(if each(true, false) { drawn(edges) } else { drawn(edges).dual() })
}

test "a cut loses nothing, and either adds a piece or takes away a handle" (edges: FewEdges) {
  surface = if each(true, false) { drawn(edges) } else { drawn(edges).dual() }
  for darts in simple_loops(surface) { expect_right_cut(surface, darts) }
}

test "a larger graph is split and cut by the same rules" (seed: u32) {
  surface = if each(true, false) { grown(seed) } else { grown(seed).dual() }
  expect_right_split(surface)
  for darts in wandering_loops(surface, seed) { expect_right_cut(surface, darts) }
}

// A long list is sorted by another method than a short one.
test "the components that a loop doesn't touch stay in order, however many there are" {
  count = each(3, 30, 3000)
  middle = count / 2
  surface = Surface.from_edges(List.filled_by(count, node => [node, node]))
  expect surface.cut([Dart.forward(middle)]).map(piece => piece.nodes[0])
    == [middle, middle] + numbers_below(count).filter(node => node != middle)
}

test "cutting one handle loop after another ends with spheres" (edges: List<NewEdge>) {
  for piece in drawn(edges).split() {
    var surface = piece.surface
    for _ in 0..piece.surface.handle_count() {
      [opened] = surface.cut(surface.handle_loops()[0]) else panic("it stays in one piece")
      surface = opened.surface
    }

    expect model.free_loop_count(surface) == 0
  }
}
