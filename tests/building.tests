import surfaces { Dart, Link, Surface }
import ./samples { NewEdge, drawn }

fn edge_orders(surface: Surface) -> List<List<Int>> {
  List.filled_by(surface.node_count(), node => surface.darts_at(node).map(dart => Int(dart.edge)))
}

fn neighbor_orders(surface: Surface) -> List<List<Int>> {
  List.filled_by(
    surface.node_count(),
    node => surface.darts_at(node).map(dart => Int(surface.head(dart))),
  )
}

test "an edge runs forward from where it's first listed" {
  expect Surface.from_edges([[1, 0, 1], [0]]) == Surface.from_darts([
    [Dart.forward(1), Dart.forward(0), Dart.backward(1)],
    [Dart.backward(0)],
  ])
}

expect Surface.from_edges([[0], []]) fails :missing(Dart.backward(0))
expect Surface.from_edges([[0, 0], [0]]) fails :repeated(Dart.backward(0))
expect Surface.from_edges([[0, 2], [2, 0]]) fails :missing(Dart.forward(1))
expect Surface.from_edges([[-1, -1]]) fails :negative_edge(-1)

test "any surface can be given by its edges" (edges: List<NewEdge>) {
  surface = drawn(edges)
  rebuilt = Surface.from_edges(edge_orders(surface))
  expect edge_orders(rebuilt) == edge_orders(surface)
  expect rebuilt.face_count() == surface.face_count()
}

test "a tetrahedron has four triangles" {
  surface = Surface.from_neighbors([[1, 2, 3], [0, 3, 2], [0, 1, 3], [0, 2, 1]])
  expect edge_orders(surface) == [[0, 1, 2], [0, 3, 4], [1, 4, 5], [2, 5, 3]]
  expect surface.face_count() == 4 and surface.boundary(each(0..4)).size == 3
}

expect Surface.from_neighbors([[0, 0]]) == Surface.from_edges([[0, 0]])
expect Surface.from_neighbors([[1]]) fails :unknown_node(Link { node: 0, neighbor: 1 })
expect Surface.from_neighbors([[-1]]) fails :unknown_node(Link { node: 0, neighbor: -1 })
expect Surface.from_neighbors([[], [0]]) fails :one_sided(Link { node: 1, neighbor: 0 })
expect Surface.from_neighbors([[0]]) fails :one_sided(Link { node: 0, neighbor: 0 })
expect Surface.from_neighbors([[0, 0, 0]]) fails :repeated(Link { node: 0, neighbor: 0 })
expect Surface.from_neighbors([[1], [0, 0]]) fails :repeated(Link { node: 1, neighbor: 0 })

test "any surface with no parallel edges can be given by its neighbors" (edges: List<NewEdge>) {
  surface = drawn(edges)
  neighbors = neighbor_orders(surface)
  if Set.of(edges.map(edge => (min(edge.from, edge.to), max(edge.from, edge.to)))).size
      < edges.size {
    expect Surface.from_neighbors(neighbors) fails :repeated(_)
  } else {
    rebuilt = Surface.from_neighbors(neighbors)
    expect neighbor_orders(rebuilt) == neighbors and rebuilt.face_count() == surface.face_count()
  }
}
