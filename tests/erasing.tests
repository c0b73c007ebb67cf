import surfaces { Erasure, Surface }
import ./model { numbers_below }
import ./samples { NewEdge, Sample, board, random_walls, sample }

// The nodes, edges, faces and handles.
fn counts(surface: Surface) -> List<Int> {
  [surface.node_count(), surface.edge_count(), surface.face_count(), surface.handle_count()]
}

// The old numbers of the nodes that a new face's darts leave.
fn corners(erasure: Erasure, face: Size) -> List<Int> {
  erasure.surface.boundary(face).map(dart => erasure.nodes[erasure.surface.tail(dart)])
}

test "two squares become one, and an edge that's listed twice counts once" {
  erasure = board(4).erase([0, 0])
  expect counts(erasure.surface) == [16, 31, 15, 1]
  expect erasure.nodes == numbers_below(16) and erasure.edges == numbers_below(32)[1..]
  expect corners(erasure, 0) == [0, 4, 5, 1, 13, 12]
}

test "a node that loses all its edges goes with them" {
  erasure = board(4).erase([15, 16, 12, 5])
  expect counts(erasure.surface) == [15, 28, 13, 1]
  expect erasure.nodes == [0, 1, 2, 3, 4, 6, 7, 8, 9, 10, 11, 12, 13, 14, 15]
  expect corners(erasure, 1) == [1, 0, 4, 8, 9, 10, 6, 2]
}

test "erasing nothing changes nothing" {
  erasure = board(4).erase([])
  expect erasure.surface == board(4)
  expect erasure.nodes == numbers_below(16) and erasure.edges == numbers_below(32)
  expect Surface.from_edges([]).erase([]).surface == Surface.from_edges([])
}

test "the first number that's no edge is refused" {
  expect board(4).erase([0, 32, -1]) fails :unknown_edge(32)
  expect board(4).erase([0, -1, 32]) fails :unknown_edge(-1)
}

test "an edge can be erased from a dual" {
  erasure = board(4).dual().erase([0])
  expect counts(erasure.surface) == [16, 31, 15, 1]
}

test "a node that never had an edge stays" {
  erasure = Surface.from_neighbors([[1, 2, 3], [2, 0], [3, 0, 1], [0, 2], []]).erase([1])
  expect erasure.nodes == [0, 1, 2, 3, 4] and erasure.edges == [0, 2, 3, 4]
  expect erasure.surface.face_count() == 3
}

test "a self-loop can be erased" {
  erasure = Surface.from_edges([[0, 1, 2, 0, 1, 2]]).erase([1])
  expect erasure.surface == Surface.from_edges([[0, 1, 0, 1]]) and erasure.edges == [0, 2]
}

test "erasing agrees with the model, in the dual too" (
  edges: List<NewEdge>,
  seed: u32,
  wall_seed: u32,
) {
  surface = sample(each(Sample.all), edges, seed)
  erased = random_walls(surface, wall_seed)
  erasure = surface.erase(erased)
  expect erasure.surface == model.rebuilt(surface, erased)
  expect erasure.nodes == model.nodes_left(surface, erased)
  expect erasure.edges == model.edges_left(surface, erased)
}
