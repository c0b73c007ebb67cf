// Walls are any edges, and may branch, cross and end loose. The public calls and their claims take
// them as edge numbers. The code and its proofs work from a mark for each edge, `is_wall`, and
// `marks_of` is the one step between the two.
part of surfaces

pub type WallError = unknown_edge(Int)

WallError is Shown {
  fn text(self) -> Text {
    match self {
      :unknown_edge(edge) => "there's no edge {edge}"
    }
  }
}

pub spec fn Surface.are_edges(self, walls: [Int]) -> Bool {
  every edge in walls { 0 <= edge < @edge_count() }
}

// Whether a refusal names the first number that's no edge.
pub spec fn Surface.is_fault_of_walls(self, reason: WallError, walls: [Int]) -> Bool {
  match reason {
    :unknown_edge(edge) => not 0 <= edge < @edge_count()
      and any at, each in walls { each == edge and @are_edges(walls[..at]) }
  }
}

// The edges that some darts are on, such as those of a loop.
pub spec fn edges_of(darts: [Dart]) -> [Int] {
  claim every edge: Int {
    result.has(edge) == any dart in darts { dart.edge == edge }
  }

  darts.map(dart => Int(dart.edge))
}

// The edges that aren't in a list.
pub spec fn Surface.edges_besides(self, erased: [Int]) -> [Int] {
  claim result.size <= @edge_count() and @are_edges(result)
  claim every edge in 0..@edge_count() { result.has(edge) == not erased.has(edge) }

  range_list(0, @edge_count()).filter(edge => not erased.has(edge))
}

// A journey from face to face. Each step crosses a dart from its right to its left.
pub spec data Journey { steps: List<Dart> }

// Whether some journey leads from one face to another without crossing a wall.
pub spec fn Surface.are_joined(self, from: Int, to: Int, walls: [Int]) -> Bool {
  any journey: Journey { @is_journey(journey.steps, from, to, walls) }
}

pub spec fn Surface.is_journey(self, steps: [Dart], from: Int, to: Int, walls: [Int]) -> Bool {
  (every step in steps { @has(step) and not walls.has(step.edge) })
    and (every i in 1..steps.size { @left_face(steps[i - 1]) == @right_face(steps[i]) })
    and if steps.size == 0 {
      from == to
    } else {
      @right_face(steps[0]) == from and @left_face(steps[steps.size - 1]) == to
    }
}

// Whether the faces on the two sides of every edge can still be joined.
pub spec fn Surface.separates_nothing(self, walls: [Int]) -> Bool {
  @are_edges(walls) and every dart: Dart {
    if @has(dart) { @are_joined(@right_face(dart), @left_face(dart), walls) }
  }
}

// Says of each edge whether it's a wall.
pub spec fn Surface.marks_of(self, walls: [Int]) -> [Bool] {
  claim result.size == @edge_count()
    and every edge, is_marked in result { is_marked == walls.has(edge) }

  range_list(0, @edge_count()).map(edge => walls.has(edge))
}

fn Surface.wall_marks(self, walls: [Int]) -> List<Bool> fails WallError {
  claim succeeds == @are_edges(walls)
  claim if fails WallError(reason) { @is_fault_of_walls(reason, walls) }
  claim if succeeds { result == @marks_of(walls) }

  if walls.first_where(edge => not 0 <= edge < @edge_count()) is some(edge) {
    fail :unknown_edge(edge)
  }

  var is_wall = List.filled(@edge_count(), false)
  for edge in walls { is_wall[edge] = true }

  is_wall
}

spec fn Surface.is_wall_dart(self, dart: Dart, is_wall: [Bool]) -> Bool {
  @has(dart) and is_wall.get(dart.edge) == true
}

spec fn Surface.wall_darts_at(self, node: Int, is_wall: [Bool]) -> [Dart] {
  require 0 <= node < @node_count(), is_wall.size == @edge_count()

  @darts_at(node).filter(dart => is_wall[dart.edge])
}

spec fn Surface.has_wall(self, node: Int, is_wall: [Bool]) -> Bool {
  require 0 <= node < @node_count(), is_wall.size == @edge_count()

  any dart in @darts_at(node) { is_wall[dart.edge] }
}

fn Surface.touches_wall(self, node: Size, is_wall: [Bool]) -> Bool {
  @darts_at(node).any(dart => is_wall[dart.edge])
}
