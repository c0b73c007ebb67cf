import surfaces { Dart, Surface }
import ./model
import ./samples { NewEdge, Sample, board, random_walls, sample, walls_through }

test "two rows of the board part it in two" {
  surface = board(4)
  regions = surface.regions(walls_through(surface, [[0, 1, 2, 3], [8, 9, 10, 11]]))
  expect regions.list.map(region => region.faces)
    == [[0, 3, 4, 6, 12, 13, 14, 15], [1, 2, 5, 7, 8, 9, 10, 11]]
}

test "a row and a column leave the board whole" {
  surface = board(4)
  [region] = surface.regions(walls_through(surface, [[0, 1, 2, 3], [0, 4, 8, 12]])).list
    else panic("there's one region")
  expect region.faces.size == 16
}

test "two squares that touch at a corner aren't joined" {
  surface = board(4)
  [rest, first, second] = surface.regions(walls_through(surface, [
    [0, 1, 5, 4],
    [5, 6, 10, 9],
  ])).list else panic("there are three regions")
  expect first.faces == [1] and second.faces == [10] and rest.faces.size == 14
}

test "a node with no edges has a region of its own" {
  regions = Surface.from_neighbors([[1, 2], [2, 0], [0, 1], []]).regions([])
  expect regions.list.map(region => region.faces) == [[0, 1], [2]]
}

expect Surface.from_edges([]).regions([]).list.is_empty()

test "the first number that's no edge is refused" {
  expect board(4).regions([0, 32, -1]) fails :unknown_edge(32)
  expect board(4).regions([0, -1, 32]) fails :unknown_edge(-1)
  expect board(4).regions([31, Int.max_value()]) fails :unknown_edge(Int.max_value())
  expect board(4).regions([Int.min_value()]) fails :unknown_edge(Int.min_value())
  expect Surface.from_edges([]).regions([0]) fails :unknown_edge(0)
}

test "regions agree with the model, in the dual too" (
  edges: List<NewEdge>,
  seed: u32,
  wall_seed: u32,
) {
  surface = sample(each(Sample.all), edges, seed)
  walls = random_walls(surface, wall_seed)
  regions = surface.regions(walls)
  lowest_faces = model.regions(surface, walls.map(edge => Dart.forward(edge)))
  expect regions.list.map(region => region.faces[0]) == Set.of(lowest_faces).keys()
  expect regions.list.sum(region => region.faces.size) == surface.face_count()
  for number, region in regions.list {
    expect region.faces.is_sorted() and region.faces.all(face => regions.region_of(face) == number)
  }

  for face, lowest in lowest_faces {
    faces = regions.list[regions.region_of(face)].faces
    expect faces[0] == lowest and faces.has(face)
  }
}
