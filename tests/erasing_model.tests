// Erasing on generated surfaces and lists, where the slow model says what the answer is.
import random
import surfaces { MergeError, Surface }
import ./helpers { refusal }
import ./model { numbers_below }
import ./samples { NewEdge, Sample, random_walls, sample, torus }

fn expect_a_way_out(surface: Surface, erased: [Int], keep: [Int]) {
  // They're from the list, lowest first, each once, and the list's order makes no difference.
  listed = Set.of(erased).keys().sorted()
  expect keep == listed.filter(edge => keep.has(edge))
  expect refusal(surface, listed).edges_to_keep == keep

  // One more try is enough, and merges the same faces.
  rest = erased.filter(edge => not keep.has(edge))
  new_faces = surface.erase(rest).new_faces
  walls = model.edges_left(surface, erased)
  expect new_faces.map(new => new_faces.find(new) else -1) == model.regions(surface, walls)

  // None is needless.
  for edge in keep { expect surface.erase(rest + [edge]) fails MergeError }
}

fn expect_as_modeled(surface: Surface, erased: [Int]) {
  new_faces = model.new_faces(surface, erased)
  has_handle = model.merges_a_handle(surface, erased)
  for face, faces in new_faces {
    if faces.size > 1 or has_handle[face] {
      reason = refusal(surface, erased)
      expect reason.face == face
      expect reason.fault == if faces.size > 1 { :several_rims } else { :handle }
      expect_a_way_out(surface, erased, reason.edges_to_keep)
      return
    }
  }

  erasure = surface.erase(erased)
  expect erasure.surface == model.rebuilt(surface, erased)
  expect erasure.nodes == model.nodes_left(surface, erased)
  expect erasure.edges == model.edges_left(surface, erased)
  expect erasure.new_faces == new_faces.map(faces => faces[0])
  expect Set.of(erasure.new_faces).size == erasure.surface.face_count()
}

// A long random list is usually refused, so this skips each edge that would make it so.
fn accepted_among(surface: Surface, edges: [Int]) -> List<Int> {
  var erased = List<Int>()
  for edge in edges {
    _ = surface.erase(erased + [edge]) catch _ { continue }
    erased.push(edge)
  }

  erased
}

test "erasing agrees with the model, in the dual too" (
  edges: List<NewEdge>,
  seed: u32,
  wall_seed: u32,
) {
  surface = sample(each(Sample.all), edges, seed)
  erased = random_walls(surface, wall_seed)
  expect_as_modeled(surface, erased)
  expect_as_modeled(surface, accepted_among(surface, erased))
}

test "erasing never changes the number of handles or of parts" (
  edges: List<NewEdge>,
  seed: u32,
  wall_seed: u32,
) {
  surface = sample(each(Sample.all), edges, seed)
  erased = random_walls(surface, wall_seed)
  for list in [erased, accepted_among(surface, erased)] {
    erasure = surface.erase(list) catch _ { continue }
    expect erasure.surface.handle_count() == surface.handle_count()
    expect erasure.surface.component_count() == surface.component_count()
  }
}

test "any parts that have no handles can be erased whole" (
  edges: List<NewEdge>,
  seed: u32,
  wall_seed: u32,
) {
  surface = sample(each(Sample.all), edges, seed)
  var rng = random.new(wall_seed), erased = List<Int>()
  for part in surface.split() {
    if part.surface.handle_count() == 0 and rng.below(3) > 0 { erased.extend(part.edges) }
  }

  erasure = surface.erase(erased)
  expect erasure.edges == model.edges_left(surface, erased)
  expect erasure.surface.component_count() == surface.component_count()
}

test "every set of a small board's edges agrees with the model" {
  for set in 0..1 << 12 {
    expect_as_modeled(torus(3, 2), numbers_below(12).filter(edge => ((set >> edge) & 1) == 1))
  }
}

test "a piece can be erased from, and so can the result" (
  edges: List<NewEdge>,
  seed: u32,
  wall_seed: u32,
) {
  surface = sample(each(Sample.all), edges, seed)
  for piece in surface.cut_along(random_walls(surface, wall_seed)).first_items(2) {
    erased = accepted_among(piece.surface, random_walls(piece.surface, seed))
    expect_as_modeled(piece.surface, erased)
    rest = piece.surface.erase(erased).surface
    expect_as_modeled(rest, random_walls(rest, wall_seed))
  }
}
