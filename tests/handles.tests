import surfaces { Surface }
import ./model
import ./samples { NewEdge, Sample, pretzel, sample, torus }

expect Surface.from_edges([]).handle_count() == 0
expect Surface.from_edges([[]]).euler_characteristic() == 2
expect torus(each(1..=4), each(1..=4)).handle_count() == 1
expect List.filled_by(5, handles => Int(pretzel(handles).handle_count())) == [0, 1, 2, 3, 4]

test "the order alone decides whether there's a handle" {
  expect Surface.from_neighbors([[1, 2, 3], [0, 3, 2], [0, 1, 3], [0, 2, 1]]).handle_count() == 0
  expect Surface.from_neighbors([[1, 3, 2], [0, 3, 2], [0, 1, 3], [0, 2, 1]]).handle_count() == 1
}

test "seven countries that all touch each other fit on a torus" {
  map = Surface.from_neighbors(
    List.filled_by(7, node => [1, 3, 2, 6, 4, 5].map(step => (node + step) % 7))
  )
  expect map.face_count() == 14 and map.handle_count() == 1
}

test "a board that wraps with a flip is taken for a different surface" {
  flipped = Surface.from_neighbors(List.filled_by(16, node => {
    (x, y) = (node % 4, node / 4)
    east = if x == 3 { (3 - y) * 4 } else { node + 1 }
    west = if x == 0 { (3 - y) * 4 + 3 } else { node - 1 }
    [east, (node + 4) % 16, west, (node + 12) % 16]
  }))

  expect flipped.face_count() == 14 and flipped.handle_count() == 2
  expect model.boundaries(flipped).count(darts => darts.size == 8) == 2
}

test "the handles of separate parts add up" {
  surface = Surface.from_edges([[0, 1, 0, 1], [], [2, 3, 2, 3]])
  expect surface.component_count() == 3 and surface.handle_count() == 2
}

test "components and handles agree with the model, in the dual too" (
  edges: List<NewEdge>,
  seed: u32,
) {
  surface = sample(each(Sample.all), edges, seed)
  expect surface.component_count() == Set.of(model.node_groups(surface)).size
  expect 2 * surface.handle_count() == model.free_loop_count(surface)
}
