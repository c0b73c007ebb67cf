import surfaces { Dart, Region, Surface }
import ./model
import ./samples { NewEdge, Sample, board, random_walls, sample, walls_through }

// The nodes that each rim's darts leave.
fn rim_nodes(surface: Surface, region: Region) -> List<List<Int>> {
  region.rims.map(rim => rim.map(dart => Int(surface.tail(dart))))
}

fn only_region(surface: Surface, walls: [Int]) -> Region {
  [region] = surface.regions(walls).list else panic("there's one region")
  region
}

test "two rows of the board part it into two bands" {
  surface = board(4)
  regions = surface.regions(walls_through(surface, [[0, 1, 2, 3], [8, 9, 10, 11]]))
  expect regions.list.map(region => region.faces)
    == [[0, 3, 4, 6, 12, 13, 14, 15], [1, 2, 5, 7, 8, 9, 10, 11]]
  expect regions.list.all(region => region.handle_count == 0)
  expect rim_nodes(surface, regions.list[0]) == [[0, 1, 2, 3], [9, 8, 11, 10]]
  expect rim_nodes(surface, regions.list[1]) == [[1, 0, 3, 2], [8, 9, 10, 11]]
}

test "a row and a column leave the board whole, as a disc" {
  region = only_region(board(4), walls_through(board(4), [[0, 1, 2, 3], [0, 4, 8, 12]]))
  expect region.faces.size == 16 and region.handle_count == 0
  expect region.rims.map(rim => Int(rim.size)) == [16]
}

test "a rim turns back at a loose end, and a wall that's listed twice counts once" {
  region = only_region(board(4), [0, 0])
  expect region.handle_count == 1 and region.rims == [[Dart.forward(0), Dart.backward(0)]]
}

test "two squares that touch at a corner aren't joined" {
  surface = board(4)
  regions = surface.regions(walls_through(surface, [[0, 1, 5, 4], [5, 6, 10, 9]]))
  [rest, first, second] = regions.list else panic("there are three regions")
  expect first.faces == [1] and second.faces == [10] and rest.faces.size == 14
  expect [first, second].all(disc => disc.rims.size == 1 and disc.handle_count == 0)
  expect rest.handle_count == 1 and rim_nodes(surface, rest) == [[0, 1, 5, 6, 10, 9, 5, 4]]
}

test "two walls that cross at one node have one rim" {
  region = only_region(Surface.from_edges([[0, 1, 0, 1]]), [1, 0])
  expect region.handle_count == 0
  expect region.rims == [[Dart.forward(0), Dart.backward(1), Dart.backward(0), Dart.forward(1)]]
}

test "walls around two handles have two rims, unless a wall links them" {
  surface = Surface.from_edges([[0, 1, 0, 1, 2], [2, 3, 4, 3, 4]])
  region = only_region(surface, [0, 1, 3, 4])
  expect region.handle_count == 0 and region.rims.size == 2
  expect only_region(surface, [0, 1, 2, 3, 4]).rims.map(rim => Int(rim.size)) == [10]
}

test "a node with no edges has a region of its own" {
  regions = Surface.from_neighbors([[1, 2], [2, 0], [0, 1], []]).regions([])
  expect regions.list.map(region => region.faces) == [[0, 1], [2]]
  expect regions.list.all(region => region.rims.is_empty() and region.handle_count == 0)
}

expect Surface.from_edges([]).regions([]).list.is_empty()

test "the first number that's no edge is refused" {
  expect board(4).regions([0, 32, -1]) fails :unknown_edge(32)
  expect board(4).regions([0, -1, 32]) fails :unknown_edge(-1)
  expect board(4).regions([31, Int.max_value()]) fails :unknown_edge(Int.max_value())
  expect board(4).regions([Int.min_value()]) fails :unknown_edge(Int.min_value())
  expect Surface.from_edges([]).regions([0]) fails :unknown_edge(0)
}

test "regions agree with the model, in the dual too" (
  edges: List<NewEdge>,
  seed: u32,
  wall_seed: u32,
) {
  surface = sample(each(Sample.all), edges, seed)
  walls = random_walls(surface, wall_seed)
  regions = surface.regions(walls)
  lowest_faces = model.regions(surface, walls)
  expect regions.list.map(region => region.faces[0]) == Set.of(lowest_faces).keys()
  expect regions.list.sum(region => region.faces.size) == surface.face_count()
  for number, region in regions.list {
    expect region.faces.is_sorted() and region.faces.all(face => regions.region_of(face) == number)
  }

  for face, lowest in lowest_faces {
    faces = regions.list[regions.region_of(face)].faces
    expect faces[0] == lowest and faces.has(face)
  }
}

test "rims and handles agree with the model, in the dual too" (
  edges: List<NewEdge>,
  seed: u32,
  wall_seed: u32,
) {
  surface = sample(each(Sample.all), edges, seed)
  walls = random_walls(surface, wall_seed)
  rims = model.rims(surface, walls)
  for region in surface.regions(walls).list {
    expect region.rims == rims.filter(rim => region.faces.has(surface.right_face(rim[0])))
    expect region.rims.all(rim => rim.all(dart => region.faces.has(surface.right_face(dart))))
    expect 2 * region.handle_count == model.free_loop_count_within(surface, walls, region.faces)
  }
}
