import random
import surfaces { Dart, Erasure, MergeError, MergeFault, Surface }
import ./helpers { corners, counts }
import ./model { numbers_below }
import ./samples { NewEdge, Sample, board, random_walls, sample, torus, walls_through }

fn refusal(surface: Surface, erased: [Int]) -> MergeError {
  _ = surface.erase(erased) catch MergeError(reason) { return reason }
  panic("the list was accepted")
}

fn fault(surface: Surface, erased: [Int]) -> (Size, MergeFault) {
  reason = refusal(surface, erased)
  (reason.face, reason.fault)
}

test "two squares become one, and an edge that's listed twice counts once" {
  erasure = board(4).erase([0, 0])
  expect counts(erasure.surface) == [16, 31, 15, 1]
  expect erasure.nodes == numbers_below(16) and erasure.edges == numbers_below(32)[1..]
  expect corners(erasure.surface, 0).map(node => erasure.nodes[node]) == [0, 4, 5, 1, 13, 12]
  expect erasure.new_faces == [0] + numbers_below(15)
}

test "a node that loses all its edges goes with them" {
  erasure = board(4).erase([15, 16, 12, 5])
  expect counts(erasure.surface) == [15, 28, 13, 1]
  expect erasure.nodes == [0, 1, 2, 3, 4, 6, 7, 8, 9, 10, 11, 12, 13, 14, 15]
  expect corners(erasure.surface, 1).map(node => erasure.nodes[node]) == [1, 0, 4, 8, 9, 10, 6, 2]
  expect erasure.new_faces == [0, 1, 2, 3, 4, 1, 5, 6, 1, 7, 1, 8, 9, 10, 11, 12]
}

test "erasing nothing changes nothing" {
  erasure = board(4).erase([])
  expect erasure.surface == board(4) and erasure.new_faces == numbers_below(16)
  expect erasure.nodes == numbers_below(16) and erasure.edges == numbers_below(32)
  expect Surface.from_edges([]).erase([]).surface == Surface.from_edges([])
}

test "the first number that's no edge is refused" {
  expect board(4).erase([0, 32, -1]) fails :unknown_edge(32)
  expect board(4).erase([0, -1, 32]) fails :unknown_edge(-1)
}

test "an edge can be erased from a dual" {
  erasure = board(4).dual().erase([0])
  expect counts(erasure.surface) == [16, 31, 15, 1]
  expect erasure.new_faces == [0, 0, 4, 2, 1, 5, 7, 9, 11, 12, 13, 14, 3, 6, 8, 10]
}

test "a node that never had an edge stays" {
  erasure = Surface.from_neighbors([[1, 2, 3], [2, 0], [3, 0, 1], [0, 2], []]).erase([1])
  expect erasure.nodes == [0, 1, 2, 3, 4] and erasure.edges == [0, 2, 3, 4]
  expect erasure.surface.face_count() == 3 and erasure.new_faces == [0, 1, 1, 2]
}

test "a self-loop can be erased" {
  erasure = Surface.from_edges([[0, 1, 2, 0, 1, 2]]).erase([1])
  expect erasure.surface == Surface.from_edges([[0, 1, 0, 1]]) and erasure.edges == [0, 2]
  expect erasure.new_faces == [0, 0]
}

test "a dual's empty faces go last, in their order" {
  erasure = Surface.from_edges([[], [0, 1], [], [1, 0]]).dual().erase([])
  expect erasure.new_faces == [2, 0, 3, 1]
}

// The edges that lead away from the square with the corners 5, 6, 10 and 9.
fn spokes() -> List<Int> {
  (surface, square) = (board(4), [5, 6, 10, 9])
  square
    .flat_map(node => surface.darts_at(node).filter(dart => not square.has(surface.head(dart))))
    .map(dart => Int(dart.edge))
}

test "a ring of faces is refused, unless an edge still links its rims" {
  expect fault(board(4), spokes()) == (1, :several_rims)
  expect counts(board(4).erase(spokes()[1..]).surface) == [16, 25, 9, 1]
}

test "a band around a handle is refused" {
  rungs = [0, 1, 2, 3].map(node => Int(board(4).darts_at(node)[1].edge))
  expect fault(board(4), rungs) == (1, :several_rims)
  expect fault(Surface.from_edges([[0, 1, 0, 1]]), [0]) == (0, :several_rims)
}

test "the only link between two parts is refused, but a loose end isn't" {
  path = Surface.from_edges([[0], [0, 1], [1, 2], [2]])
  expect fault(path, [1]) == (0, :several_rims)
  expect path.erase([0, 1]).nodes == [2, 3]
}

fn two_triangles() -> Surface {
  Surface.from_neighbors([[1, 2], [2, 0], [0, 1], [4, 5], [5, 3], [3, 4]])
}

test "an island that's erased leaves its lowest node, and an empty face" {
  second = two_triangles().erase([3, 4, 5])
  expect second.nodes == [0, 1, 2, 3] and second.surface.component_count() == 2
  expect second.new_faces == [0, 1, 2, 2]

  first = two_triangles().erase([0, 1, 2])
  expect first.nodes == [0, 3, 4, 5] and first.new_faces == [2, 2, 0, 1]
}

test "empty faces are in the order of their nodes, whether they're new or old" {
  erasure = Surface.from_edges([[0, 0], []]).erase([0])
  expect erasure.surface == Surface.from_edges([[], []]) and erasure.nodes == [0, 1]
  expect erasure.new_faces == [0, 0, 1]
  expect Surface.from_edges([[], [0, 0]]).erase([0]).new_faces == [1, 1, 0]
  expect Surface.from_edges([[0, 0], [1], [1], []]).erase([1]).new_faces == [0, 1, 2, 3]
}

// Erases a list that's refused, without the edges to keep.
fn second_try(surface: Surface, erased: [Int]) -> Erasure {
  keep = refusal(surface, erased).edges_to_keep
  surface.erase(erased.filter(edge => not keep.has(edge)))
}

test "two countries around a third are told which edge to keep" {
  map = Surface.from_edges([[0, 2, 1], [2, 3, 4], [5, 4, 3], [0, 1, 5]])
  reason = refusal(map, [2, 5])
  expect reason.face == 1 and reason.fault == :several_rims
  expect reason.edges_to_keep == [2] or reason.edges_to_keep == [5]
  expect "{reason}".ends_with("{reason.edges_to_keep}")
  expect second_try(map, [2, 5]).new_faces == [0, 1, 1, 2]
}

test "the edges to keep are for every group, and not just the one that's named" {
  rows: List<Int> = [1, 5, 8, 10, 21, 24, 26, 27]
  expect fault(board(4), rows) == (1, :several_rims)
  keep = refusal(board(4), rows).edges_to_keep
  expect keep.size == 2 and rows[..4].has(keep[0]) and rows[4..].has(keep[1])
  expect counts(second_try(board(4), rows).surface) == [16, 26, 10, 1]
}

test "the edges to keep save a handle" {
  expect refusal(Surface.from_edges([[0, 1, 0, 1, 2, 2]]), [0, 1]).edges_to_keep == [0, 1]
  after = second_try(board(4), numbers_below(32)[each(0, 1)..]).surface
  expect after.face_count() == 1 and after.handle_count() == 1
}

test "an island needs no edges kept, even when another part does" {
  surface = Surface.from_edges([[0, 1], [1, 0], [2, 3, 2, 3]])
  expect refusal(surface, [0, 1, 2, 3])
    == MergeError { face: 2, fault: :handle, edges_to_keep: [2, 3] }
  expect second_try(surface, [0, 1, 2, 3]).new_faces == [1, 1, 0]
}

test "a number that's no edge is refused before faces that can't merge" {
  expect board(4).erase(spokes() + [32]) fails :unknown_edge(32)
}

test "faces that would have a handle within them are refused" {
  expect fault(Surface.from_edges([[0, 1, 0, 1, 2, 2]]), [0, 1]) == (0, :handle)
  expect counts(Surface.from_edges([[0, 1, 0, 1, 2, 2]]).erase([2]).surface) == [1, 2, 1, 1]
  expect fault(board(4), numbers_below(32)[1..]) == (0, :handle)
  expect fault(board(4), numbers_below(32)) == (0, :handle)

  square = walls_through(board(4), [[0, 1, 5, 4]])
  expect fault(board(4), model.edges_left(board(4), square)) == (0, :handle)
}

test "the reason is the rims if there's a handle too" {
  expect fault(board(4), model.edges_left(board(4), [0, 15])) == (0, :several_rims)
}

fn linked_enclave() -> Surface {
  Surface.from_neighbors([[1, 3, 2], [2, 0], [0, 1], [4, 5, 0], [5, 3], [3, 4]])
}

test "an enclave's link can't be erased alone" {
  expect refusal(linked_enclave(), [1])
    == MergeError { face: 1, fault: :several_rims, edges_to_keep: [1] }
}

test "an enclave's border can be erased, with its link or without" {
  border = linked_enclave().erase([4, 5, 6])
  expect border.nodes == [0, 1, 2, 3] and border.edges == [0, 1, 2, 3]
  expect border.new_faces == [0, 1, 1]

  both = linked_enclave().erase([1, 4, 5, 6])
  expect both.nodes == [0, 1, 2] and both.edges == [0, 2, 3] and both.new_faces == [0, 1, 1]
}

test "the reason is that of the lowest face, though a later one has several rims" {
  surface = Surface.from_edges([[0, 1, 0, 1], [2], [2, 3], [3, 4], [4]])
  expect refusal(surface, [0, 1, 3])
    == MergeError { face: 0, fault: :handle, edges_to_keep: [0, 1, 3] }
  expect fault(surface, [3]) == (1, :several_rims)
}

test "a part can be erased whole from a dual that has a node with no edges" {
  erasure = Surface.from_edges([[], [0, 1], [0, 1], [2, 2]]).dual().erase([0, 1])
  expect erasure.nodes == [0, 2, 3, 4] and erasure.edges == [2]
  expect erasure.surface.component_count() == 3 and erasure.new_faces == [2, 1, 1, 0]
}

fn expect_a_way_out(surface: Surface, erased: [Int], keep: [Int]) {
  // They're from the list, lowest first, each once, and the list's order makes no difference.
  listed = Set.of(erased).keys().sorted()
  expect keep == listed.filter(edge => keep.has(edge))
  expect refusal(surface, listed).edges_to_keep == keep

  // One more try is enough, and merges the same faces.
  rest = erased.filter(edge => not keep.has(edge))
  new_faces = surface.erase(rest).new_faces
  walls = model.edges_left(surface, erased)
  expect new_faces.map(new => new_faces.find(new) else -1) == model.regions(surface, walls)

  // None is needless.
  for edge in keep { expect surface.erase(rest + [edge]) fails MergeError }
}

fn expect_as_modeled(surface: Surface, erased: [Int]) {
  new_faces = model.new_faces(surface, erased)
  has_handle = model.merges_a_handle(surface, erased)
  for face, faces in new_faces {
    if faces.size > 1 or has_handle[face] {
      reason = refusal(surface, erased)
      expect reason.face == face
      expect reason.fault == if faces.size > 1 { :several_rims } else { :handle }
      expect_a_way_out(surface, erased, reason.edges_to_keep)
      return
    }
  }

  erasure = surface.erase(erased)
  expect erasure.surface == model.rebuilt(surface, erased)
  expect erasure.nodes == model.nodes_left(surface, erased)
  expect erasure.edges == model.edges_left(surface, erased)
  expect erasure.new_faces == new_faces.map(faces => faces[0])
  expect Set.of(erasure.new_faces).size == erasure.surface.face_count()
}

// A long random list is usually refused, so this skips each edge that would make it so.
fn accepted_among(surface: Surface, edges: [Int]) -> List<Int> {
  var erased = List<Int>()
  for edge in edges {
    _ = surface.erase(erased + [edge]) catch _ { continue }
    erased.push(edge)
  }

  erased
}

test "erasing agrees with the model, in the dual too" (
  edges: List<NewEdge>,
  seed: u32,
  wall_seed: u32,
) {
  surface = sample(each(Sample.all), edges, seed)
  erased = random_walls(surface, wall_seed)
  expect_as_modeled(surface, erased)
  expect_as_modeled(surface, accepted_among(surface, erased))
}

test "erasing never changes the number of handles or of parts" (
  edges: List<NewEdge>,
  seed: u32,
  wall_seed: u32,
) {
  surface = sample(each(Sample.all), edges, seed)
  erased = random_walls(surface, wall_seed)
  for list in [erased, accepted_among(surface, erased)] {
    erasure = surface.erase(list) catch _ { continue }
    expect erasure.surface.handle_count() == surface.handle_count()
    expect erasure.surface.component_count() == surface.component_count()
  }
}

test "any parts that have no handles can be erased whole" (
  edges: List<NewEdge>,
  seed: u32,
  wall_seed: u32,
) {
  surface = sample(each(Sample.all), edges, seed)
  var rng = random.new(wall_seed), erased = List<Int>()
  for part in surface.split() {
    if part.surface.handle_count() == 0 and rng.below(3) > 0 { erased.extend(part.edges) }
  }

  erasure = surface.erase(erased)
  expect erasure.edges == model.edges_left(surface, erased)
  expect erasure.surface.component_count() == surface.component_count()
}

test "every set of a small board's edges agrees with the model" {
  for set in 0..1 << 12 {
    expect_as_modeled(torus(3, 2), numbers_below(12).filter(edge => ((set >> edge) & 1) == 1))
  }
}

test "a piece can be erased from, and so can the result" (
  edges: List<NewEdge>,
  seed: u32,
  wall_seed: u32,
) {
  surface = sample(each(Sample.all), edges, seed)
  for piece in surface.cut_along(random_walls(surface, wall_seed)).first_items(2) {
    erased = accepted_among(piece.surface, random_walls(piece.surface, seed))
    expect_as_modeled(piece.surface, erased)
    rest = piece.surface.erase(erased).surface
    expect_as_modeled(rest, random_walls(rest, wall_seed))
  }
}
