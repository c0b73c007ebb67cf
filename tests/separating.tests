import surfaces { Dart, Surface }
import ./model
import ./samples { FewEdges, drawn, simple_loops, torus }

test "on a board, a ring of squares encloses something and a lap of the world doesn't" {
  board = torus(4, 4)
  expect board.is_separating(board.loop_through([0, 1, 2, 6, 10, 9, 8, 4]))
  expect board.is_separating(board.loop_through([15, 12, 0, 3]))  // This crosses both seams.
  expect not board.is_separating(board.loop_through([0, 1, 2, 3]))
  expect not board.is_separating(board.loop_through([0, 1, 5, 6, 10, 11, 15, 12]))
}

test "the waist between two handles separates, though it bounds no disc" {
  surface = Surface.from_edges([[4, 0, 1, 0, 1, 4, 2, 3, 2, 3]])
  expect surface.handle_count() == 2 and surface.is_separating([Dart.forward(4)])
  expect not surface.is_separating([Dart.forward(each(0..4))])
}

test "another component doesn't make a loop separating" {
  expect not Surface.from_edges([[], [0, 1, 0, 1], [2, 2]]).is_separating([Dart.forward(0)])
}

expect torus(3, 3).is_separating([]) fails :empty
expect torus(3, 3).is_separating([Dart.forward(0)]) fails :gap_after(0)

test "a loop separates when its sides can't be joined, and when it's a sum of faces" (
  edges: FewEdges,
) {
  surface = drawn(edges)
  boundaries = model.boundaries(surface)
  rank = model.rank(edges.size, boundaries)
  for darts in simple_loops(surface) {
    is_separating = surface.is_separating(darts)
    regions = model.regions(surface, darts)
    expect is_separating
      == darts.all(dart => regions[surface.left_face(dart)] != regions[surface.right_face(dart)])
    expect is_separating == (model.rank(edges.size, boundaries + [darts]) == rank)
    expect is_separating or surface.handle_count() > 0
  }
}
