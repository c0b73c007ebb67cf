// Walls are any edges, and may branch, cross and end loose. They part the faces into regions.
part of surfaces

pub type WallError = unknown_edge(Int)

WallError is Shown {
  fn text(self) -> Text {
    match self {
      :unknown_edge(edge) => "there's no edge {edge}"
    }
  }
}

pub spec fn Surface.are_edges(self, walls: [Int]) -> Bool {
  every edge in walls { 0 <= edge < @edge_count() }
}

// Whether a refusal names the first number that's no edge.
pub spec fn Surface.is_fault_of_walls(self, reason: WallError, walls: [Int]) -> Bool {
  match reason {
    :unknown_edge(edge) => not 0 <= edge < @edge_count()
      and any at, each in walls { each == edge and @are_edges(walls[..at]) }
  }
}

// The walls as darts, which is how the claims about loops take them.
pub spec fn Surface.darts_along(self, walls: [Int]) -> [Dart] {
  require @are_edges(walls)
  claim every edge: Int { uses_edge(result, edge) == walls.has(edge) }

  walls.map(edge => Dart.forward(edge))
}

// Faces that can be joined without crossing a wall, lowest first. A rim is a closed walk along the
// walls, with the region on its right. It starts at its lowest dart, and the rims are in the order
// of those darts. The handles are those that the region has once its rims are capped.
pub data Region { faces: List<Int>, rims: List<List<Dart>>, handle_count: Size }

// The regions that some walls make, in order of their lowest faces.
pub type Regions { pub readonly list: List<Region>, forest: Forest }

// A face's region, as a position in the list. This takes constant time.
pub fn Regions.region_of(self, face: Size) -> Size {
  require face < @forest.visits.size

  @forest.visits[face].tree
}

// Whether each face is listed once, by the region that it's said to be in, and no region is empty.
pub spec fn Regions.lists_faces_of(self, surface: Surface) -> Bool {
  @forest.visits.size == surface.face_count()
    and (every number, region in @list {
      region.faces.size > 0
        and is_rising_below(region.faces, surface.face_count())
        and every face in region.faces { @region_of(face) == number }
    })
    and every face in 0..surface.face_count() {
      @region_of(face) < @list.size and @list[@region_of(face)].faces.has(face)
    }
}

// Takes edge numbers in any order, and counts one that's listed twice once. This takes linear time.
pub fn Surface.regions(self, walls: [Int]) -> Regions fails WallError {
  claim succeeds == @are_edges(walls)
  claim if fails WallError(reason) { @is_fault_of_walls(reason, walls) }
  claim if succeeds { result.lists_faces_of(self) }
  claim if succeeds {
    every a in 0..@face_count() {
      every b in 0..@face_count() {
        (result.region_of(a) == result.region_of(b)) == @can_join(a, b, @darts_along(walls))
      }
    }
  }

  is_wall = @wall_marks(walls)
  regions = @regions_within(is_wall)
  proof regions_are_what_can_be_joined(self, @darts_along(walls), regions.forest, is_wall)
  regions
}

// Says of each edge whether it's a wall.
fn Surface.wall_marks(self, walls: [Int]) -> List<Bool> fails WallError {
  claim succeeds == @are_edges(walls)
  claim if fails WallError(reason) { @is_fault_of_walls(reason, walls) }
  claim if succeeds { result == @marks_of(walls) }

  if walls.first_where(edge => not 0 <= edge < @edge_count()) is some(edge) {
    fail :unknown_edge(edge)
  }

  var is_wall = List.filled(@edge_count(), false)
  for edge in walls { is_wall[edge] = true }

  is_wall
}

fn Surface.regions_within(self, is_wall: [Bool]) -> Regions {
  proved require is_wall.size == @edge_count()
  claim result.forest.spans(@faces, is_wall) and result.list.size == result.forest.roots.size
  claim result.lists_faces_of(self)

  forest = Forest.avoiding(@faces, is_wall)
  var list = List.filled(forest.roots.size, Region { faces: [], rims: [], handle_count: 0 })
  for face, visit in forest.visits {
    invariant are_faces_dealt(list, forest, face)

    list[visit.tree].faces.push(face)
  }

  for rim in take @rims(is_wall) {
    invariant are_faces_dealt(list, forest, @face_count())

    list[forest.visits[@right_face(rim[0])].tree].rims.push(rim)
  }

  // This is Euler's formula. A rim has as many nodes as edges, so it only counts for its cap.
  for tree, surplus in @inland_surpluses(is_wall, forest) {
    invariant are_faces_dealt(list, forest, @face_count())

    edit region = list[tree]
    region.handle_count = 1 - (surplus + region.faces.size + region.rims.size) / 2
  }

  Regions { list, forest }
}

// For each region, the nodes that no wall touches, less the edges that aren't walls.
fn Surface.inland_surpluses(self, is_wall: [Bool], regions: Forest) -> List<Int> {
  var surpluses = List.filled(regions.roots.size, 0)
  for node, face in @faces_at_nodes() {
    if not @touches_wall(node, is_wall) { surpluses[regions.visits[face].tree] += 1 }
  }

  for edge in 0..@edge_count() {
    if not is_wall[edge] {
      surpluses[regions.visits[@right_face(Dart.forward(edge))].tree] -= 1
    }
  }

  surpluses
}

fn Surface.touches_wall(self, node: Size, is_wall: [Bool]) -> Bool {
  @darts_at(node).any(dart => is_wall[dart.edge])
}

// The rims of all the regions, in order of their lowest darts.
fn Surface.rims(self, is_wall: [Bool]) -> List<List<Dart>> {
  var rims = List<List<Dart>>(), is_traced = List.filled(2 * @edge_count(), false)
  for index in 0..is_traced.size {
    var dart = Dart.at_index(index), rim = List<Dart>()
    if is_traced[index] or not is_wall[dart.edge] { continue }
    while not is_traced[dart.index()] {
      is_traced[dart.index()] = true
      rim.push(dart)
      dart = @next_wall(dart.reversed(), is_wall)
    }

    rims.push(rim)
  }

  rims
}

// The next wall counterclockwise from a wall's dart, which is itself at a loose end. Asking this
// once of each wall's darts passes each other dart once at most.
fn Surface.next_wall(self, dart: Dart, is_wall: [Bool]) -> Dart {
  var next = @next_at_node(dart)
  while not is_wall[next.edge] { next = @next_at_node(next) }

  next
}
