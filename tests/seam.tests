import surfaces { Surface }
import ./model
import ./samples { NewEdge, Sample, board, pretzel, random_walls, sample, torus }

expect Surface.from_edges([[0, 1, 0, 1]]).seam() == [0, 1]
expect Surface.from_neighbors([[1, 2], [2, 0], [0, 1], []]).seam().is_empty()
expect Surface.from_edges([]).seam().is_empty()

test "the seam takes the edge between two handles, so that there's one rim" {
  expect Surface.from_edges([[0, 1, 0, 1, 2], [2, 3, 4, 3, 4]]).seam() == [0, 1, 2, 3, 4]
}

test "the seam leaves out a tail, whichever end of it is numbered first" {
  expect Surface.from_edges([[0], [0, 1], [1, 2, 3, 2, 3]]).seam() == [2, 3]
  expect Surface.from_edges([[1, 2, 3, 2, 3], [0, 1], [0]]).seam() == [2, 3]
}

fn expect_opened_flat(surface: Surface) {
  seam = surface.seam()
  expect seam == Set.of(seam).keys().sorted()
  for node in 0..surface.node_count() {
    expect surface.darts_at(node).count(dart => seam.has(dart.edge)) != 1
  }

  (parts, pieces) = (surface.split(), surface.cut_along(seam).sorted_by(piece => piece.nodes[0]))
  expect pieces.size == parts.size
  for at, piece in pieces {
    expect Set.of(piece.nodes).keys() == parts[at].nodes
    expect model.free_loop_count(piece.surface) == 0
    expect piece.faces.count(face => face is :rim_cap(_))
      == Int(parts[at].surface.handle_count() > 0)
  }
}

test "the seam opens boards and pretzels flat" {
  expect_opened_flat(each(board(4), torus(1, 5), torus(7, 3).dual(), pretzel(5), pretzel(5).dual()))
}

test "the seam opens any surface flat, with one rim where there were handles" (
  edges: List<NewEdge>,
  seed: u32,
) {
  expect_opened_flat(sample(each(Sample.all), edges, seed))
}

test "the seam of a piece opens it flat" (edges: List<NewEdge>, seed: u32, wall_seed: u32) {
  surface = sample(each(Sample.all), edges, seed)
  for piece in surface.cut_along(random_walls(surface, wall_seed)) {
    expect_opened_flat(piece.surface)
  }
}
