// Lists that `erase` refuses, with the reasons and the edges to keep.
import surfaces { Erasure, MergeError, MergeFault, Surface }
import ./helpers { counts, refusal }
import ./model { numbers_below }
import ./samples { board, linked_enclave, spokes, walls_through }

fn fault(surface: Surface, erased: [Int]) -> (Size, MergeFault) {
  reason = refusal(surface, erased)
  (reason.face, reason.fault)
}

// Erases a list that's refused, without the edges to keep.
fn second_try(surface: Surface, erased: [Int]) -> Erasure {
  keep = refusal(surface, erased).edges_to_keep
  surface.erase(erased.filter(edge => not keep.has(edge)))
}

test "the first number that's no edge is refused" {
  expect board(4).erase([0, 32, -1]) fails :unknown_edge(32)
  expect board(4).erase([0, -1, 32]) fails :unknown_edge(-1)
}

test "a number that's no edge is refused before faces that can't merge" {
  expect board(4).erase(spokes() + [32]) fails :unknown_edge(32)
}

test "a ring of faces is refused" { expect fault(board(4), spokes()) == (1, :several_rims) }

test "a band around a handle is refused" {
  rungs = [0, 1, 2, 3].map(node => Int(board(4).darts_at(node)[1].edge))
  expect fault(board(4), rungs) == (1, :several_rims)
  expect fault(Surface.from_edges([[0, 1, 0, 1]]), [0]) == (0, :several_rims)
}

test "the only link between two parts is refused" {
  expect fault(Surface.from_edges([[0], [0, 1], [1, 2], [2]]), [1]) == (0, :several_rims)
}

test "an enclave's link can't be erased alone" {
  expect refusal(linked_enclave(), [1])
    == MergeError { face: 1, fault: :several_rims, edges_to_keep: [1] }
}

test "faces that would have a handle within them are refused" {
  expect fault(Surface.from_edges([[0, 1, 0, 1, 2, 2]]), [0, 1]) == (0, :handle)
  expect fault(board(4), numbers_below(32)[1..]) == (0, :handle)
  expect fault(board(4), numbers_below(32)) == (0, :handle)

  square = walls_through(board(4), [[0, 1, 5, 4]])
  expect fault(board(4), model.edges_left(board(4), square)) == (0, :handle)
}

test "the reason is the rims if there's a handle too" {
  expect fault(board(4), model.edges_left(board(4), [0, 15])) == (0, :several_rims)
}

test "the reason is that of the lowest face, though a later one has several rims" {
  surface = Surface.from_edges([[0, 1, 0, 1], [2], [2, 3], [3, 4], [4]])
  expect refusal(surface, [0, 1, 3])
    == MergeError { face: 0, fault: :handle, edges_to_keep: [0, 1, 3] }
  expect fault(surface, [3]) == (1, :several_rims)
}

test "two countries around a third are told which edge to keep" {
  map = Surface.from_edges([[0, 2, 1], [2, 3, 4], [5, 4, 3], [0, 1, 5]])
  reason = refusal(map, [2, 5])
  expect reason.face == 1 and reason.fault == :several_rims
  expect reason.edges_to_keep == [2] or reason.edges_to_keep == [5]
  expect "{reason}".ends_with("{reason.edges_to_keep}")
  expect second_try(map, [2, 5]).new_faces == [0, 1, 1, 2]
}

test "the edges to keep are for every group, and not just the one that's named" {
  rows: List<Int> = [1, 5, 8, 10, 21, 24, 26, 27]
  expect fault(board(4), rows) == (1, :several_rims)
  keep = refusal(board(4), rows).edges_to_keep
  expect keep.size == 2 and rows[..4].has(keep[0]) and rows[4..].has(keep[1])
  expect counts(second_try(board(4), rows).surface) == [16, 26, 10, 1]
}

test "the edges to keep save a handle" {
  expect refusal(Surface.from_edges([[0, 1, 0, 1, 2, 2]]), [0, 1]).edges_to_keep == [0, 1]
  after = second_try(board(4), numbers_below(32)[each(0, 1)..]).surface
  expect after.face_count() == 1 and after.handle_count() == 1
}

test "an island needs no edges kept, even when another part does" {
  surface = Surface.from_edges([[0, 1], [1, 0], [2, 3, 2, 3]])
  expect refusal(surface, [0, 1, 2, 3])
    == MergeError { face: 2, fault: :handle, edges_to_keep: [2, 3] }
  expect second_try(surface, [0, 1, 2, 3]).new_faces == [1, 1, 0]
}
