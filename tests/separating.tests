import surfaces { Dart, Surface }
import ./model
import ./samples { FewEdges, drawn, grown, simple_loops, torus, wandering_loops }

test "on a board, a ring of squares encloses something and a lap of the world doesn't" {
  grid = torus(4, 4)
  expect grid.is_separating(grid.loop_through([0, 1, 2, 6, 10, 9, 8, 4]))
  expect grid.is_separating(grid.loop_through([15, 12, 0, 3]))  // This crosses both seams.
  expect not grid.is_separating(grid.loop_through([0, 1, 2, 3]))
  expect not grid.is_separating(grid.loop_through([0, 1, 5, 6, 10, 11, 15, 12]))
}

test "the waist between two handles separates, though it bounds no disc" {
  surface = Surface.from_edges([[4, 0, 1, 0, 1, 4, 2, 3, 2, 3]])
  expect surface.handle_count() == 2 and surface.is_separating([Dart.forward(4)])
  expect not surface.is_separating([Dart.forward(each(0..4))])
}

test "another component doesn't make a loop separating" {
  expect not Surface.from_edges([[], [0, 1, 0, 1], [2, 2]]).is_separating([Dart.forward(0)])
}

expect torus(3, 3).is_separating([]) fails :empty
expect torus(3, 3).is_separating([Dart.forward(0)]) fails :gap_after(0)

fn expect_model_answers(surface: Surface, loops: [List<Dart>]) {
  boundaries = model.boundaries(surface)
  rank = model.rank(surface.edge_count(), boundaries)
  for darts in loops {
    is_separating = surface.is_separating(darts)
    regions = model.regions(surface, darts.map(dart => Int(dart.edge)))
    expect is_separating
      == darts.all(dart => regions[surface.left_face(dart)] != regions[surface.right_face(dart)])
    expect is_separating == (model.rank(surface.edge_count(), boundaries + [darts]) == rank)
    expect is_separating or surface.handle_count() > 0
  }
}

test "a loop separates when its sides can't be joined, and when it's a sum of faces" (
  edges: FewEdges,
) {
  expect_model_answers(drawn(edges), simple_loops(drawn(edges)))
}

test "a larger graph's loops separate by the same rule" (seed: u32) {
  expect_model_answers(grown(seed), wandering_loops(grown(seed), seed))
}

// Without this, a change to the samples could leave the tests with only easy cases.
test "the larger graphs have long loops of both kinds, and several parts with edges" {
  var kinds = Set<Bool>(), most_parts = 0
  for seed in 0..30 {
    surface = grown(u32(seed))
    most_parts = max(most_parts, surface.split().count(part => part.edges.size > 0))
    for darts in wandering_loops(surface, u32(seed)) {
      if darts.size > 6 { kinds.add(surface.is_separating(darts)) }
    }
  }

  expect kinds.size == 2 and most_parts >= 3
}
