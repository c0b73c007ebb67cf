import surfaces { Dart, Surface }
import ./samples { NewEdge, all_darts, drawn, torus }

test "the dual of a lone edge is a self-loop" {
  dual = Surface.from_darts([[Dart.forward(0)], [Dart.backward(0)]]).dual()
  expect (dual.node_count(), dual.edge_count(), dual.face_count()) == (1, 1, 2)
}

test "in a board's dual, each square has four neighbors" {
  dual = torus(4, 3).dual()
  expect Set.of(dual.darts_at(each(0..12)).map(dart => dual.head(dart))).size == 4
}

test "the dual twice is the original" (edges: List<NewEdge>) {
  expect drawn(edges).dual().dual() == drawn(edges)
}

// The dual doesn't trace its faces, so this checks that tracing them would give the same.
test "a dual that's built afresh from its orders has the original's nodes as its faces" (
  edges: List<NewEdge>,
) {
  surface = drawn(edges)
  dual = surface.dual()
  afresh = Surface.from_darts(List.filled_by(dual.node_count(), node => copy dual.darts_at(node)))
  expect afresh.face_count() == surface.node_count()
  expect all_darts(surface).all(dart => afresh.next_in_face(dart) == surface.next_at_node(dart))
}
