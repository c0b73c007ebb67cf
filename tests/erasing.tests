// Lists that `erase` accepts, and what they leave.
import surfaces { Surface }
import ./helpers { corners, counts }
import ./model { numbers_below }
import ./samples { board, linked_enclave, spokes, two_triangles }

test "two squares become one, and an edge that's listed twice counts once" {
  erasure = board(4).erase([0, 0])
  expect counts(erasure.surface) == [16, 31, 15, 1]
  expect erasure.nodes == numbers_below(16) and erasure.edges == numbers_below(32)[1..]
  expect corners(erasure.surface, 0).map(node => erasure.nodes[node]) == [0, 4, 5, 1, 13, 12]
  expect erasure.new_faces == [0] + numbers_below(15)
}

test "a node that loses all its edges goes with them" {
  erasure = board(4).erase([15, 16, 12, 5])
  expect counts(erasure.surface) == [15, 28, 13, 1]
  expect erasure.nodes == [0, 1, 2, 3, 4, 6, 7, 8, 9, 10, 11, 12, 13, 14, 15]
  expect corners(erasure.surface, 1).map(node => erasure.nodes[node]) == [1, 0, 4, 8, 9, 10, 6, 2]
  expect erasure.new_faces == [0, 1, 2, 3, 4, 1, 5, 6, 1, 7, 1, 8, 9, 10, 11, 12]
}

test "erasing nothing changes nothing" {
  erasure = board(4).erase([])
  expect erasure.surface == board(4) and erasure.new_faces == numbers_below(16)
  expect erasure.nodes == numbers_below(16) and erasure.edges == numbers_below(32)
  expect Surface.from_edges([]).erase([]).surface == Surface.from_edges([])
}

test "an edge can be erased from a dual" {
  erasure = board(4).dual().erase([0])
  expect counts(erasure.surface) == [16, 31, 15, 1]
  expect erasure.new_faces == [0, 0, 4, 2, 1, 5, 7, 9, 11, 12, 13, 14, 3, 6, 8, 10]
}

test "a node that never had an edge stays" {
  erasure = Surface.from_neighbors([[1, 2, 3], [2, 0], [3, 0, 1], [0, 2], []]).erase([1])
  expect erasure.nodes == [0, 1, 2, 3, 4] and erasure.edges == [0, 2, 3, 4]
  expect erasure.surface.face_count() == 3 and erasure.new_faces == [0, 1, 1, 2]
}

test "a self-loop can be erased" {
  erasure = Surface.from_edges([[0, 1, 2, 0, 1, 2]]).erase([1])
  expect erasure.surface == Surface.from_edges([[0, 1, 0, 1]]) and erasure.edges == [0, 2]
  expect erasure.new_faces == [0, 0]
}

test "a dual's empty faces go last, in their order" {
  erasure = Surface.from_edges([[], [0, 1], [], [1, 0]]).dual().erase([])
  expect erasure.new_faces == [2, 0, 3, 1]
}

test "a ring of faces can be merged if an edge still links its rims" {
  expect counts(board(4).erase(spokes()[1..]).surface) == [16, 25, 9, 1]
}

test "a loose end can be erased" {
  expect Surface.from_edges([[0], [0, 1], [1, 2], [2]]).erase([0, 1]).nodes == [2, 3]
}

test "a self-loop beside a handle can be erased" {
  expect counts(Surface.from_edges([[0, 1, 0, 1, 2, 2]]).erase([2]).surface) == [1, 2, 1, 1]
}

test "an island that's erased leaves its lowest node, and an empty face" {
  second = two_triangles().erase([3, 4, 5])
  expect second.nodes == [0, 1, 2, 3] and second.surface.component_count() == 2
  expect second.new_faces == [0, 1, 2, 2]

  first = two_triangles().erase([0, 1, 2])
  expect first.nodes == [0, 3, 4, 5] and first.new_faces == [2, 2, 0, 1]
}

test "empty faces are in the order of their nodes, whether they're new or old" {
  erasure = Surface.from_edges([[0, 0], []]).erase([0])
  expect erasure.surface == Surface.from_edges([[], []]) and erasure.nodes == [0, 1]
  expect erasure.new_faces == [0, 0, 1]
  expect Surface.from_edges([[], [0, 0]]).erase([0]).new_faces == [1, 1, 0]
  expect Surface.from_edges([[0, 0], [1], [1], []]).erase([1]).new_faces == [0, 1, 2, 3]
}

test "an enclave's border can be erased, with its link or without" {
  border = linked_enclave().erase([4, 5, 6])
  expect border.nodes == [0, 1, 2, 3] and border.edges == [0, 1, 2, 3]
  expect border.new_faces == [0, 1, 1]

  both = linked_enclave().erase([1, 4, 5, 6])
  expect both.nodes == [0, 1, 2] and both.edges == [0, 2, 3] and both.new_faces == [0, 1, 1]
}

test "a part can be erased whole from a dual that has a node with no edges" {
  erasure = Surface.from_edges([[], [0, 1], [0, 1], [2, 2]]).dual().erase([0, 1])
  expect erasure.nodes == [0, 2, 3, 4] and erasure.edges == [2]
  expect erasure.surface.component_count() == 3 and erasure.new_faces == [2, 1, 1, 0]
}
