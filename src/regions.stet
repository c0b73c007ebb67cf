// Walls are any edges, and may branch, cross and end loose. They part the faces into regions.
part of surfaces

pub type WallError = unknown_edge(Int)

WallError is Shown {
  fn text(self) -> Text {
    match self {
      :unknown_edge(edge) => "there's no edge {edge}"
    }
  }
}

// Faces that can be joined without crossing a wall, lowest first.
pub data Region { faces: List<Int> }

// The regions that some walls make, in order of their lowest faces.
pub type Regions { pub readonly list: List<Region>, forest: Forest }

// A face's region, as a position in the list. This takes constant time.
pub fn Regions.region_of(self, face: Size) -> Size {
  require face < @forest.visits.size

  @forest.visits[face].tree
}

// Takes edge numbers in any order, and counts one that's listed twice once. This takes linear time.
pub fn Surface.regions(self, walls: [Int]) -> Regions fails WallError {
  is_wall = @wall_marks(walls)
  forest = Forest.avoiding(@faces, is_wall)
  var list = List.filled(forest.roots.size, Region { faces: [] })
  for face, visit in forest.visits { list[visit.tree].faces.push(face) }

  Regions { list, forest }
}

// Says of each edge whether it's a wall.
fn Surface.wall_marks(self, walls: [Int]) -> List<Bool> fails WallError {
  if walls.first_where(edge => not 0 <= edge < @edge_count()) is some(edge) {
    fail :unknown_edge(edge)
  }

  var is_wall = List.filled(@edge_count(), false)
  for edge in walls { is_wall[edge] = true }

  is_wall
}
