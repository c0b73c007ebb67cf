part of surfaces

// Whether a simple loop encloses something, so that the faces on its two sides can't be joined
// without crossing it. One that doesn't goes around a handle. This takes linear time.
pub fn Surface.is_separating(self, darts: [Dart]) -> Bool fails LoopError {
  claim succeeds == @is_simple_loop(darts)
  claim if fails LoopError(reason) { @is_fault_of_loop(reason, darts) }
  claim never panics
  claim terminates

  // It makes no difference where along the loop the two faces are.
  claim if succeeds {
    every a in darts {
      every b in darts {
        result == not @can_join(@right_face(a), @left_face(b), darts)
      }
    }
  }

  @check_loop(darts)
  is_in_loop = @edge_marks(darts)
  regions = Forest.avoiding(@faces, is_in_loop)
  proof regions_are_what_can_be_joined(self, darts, regions, is_in_loop)
  proof each_side_is_one_region(self, darts, regions, is_in_loop, darts.size - 1)
  regions.visits[@right_face(darts[0])].tree != regions.visits[@left_face(darts[0])].tree
}

// Says of each edge whether one of the darts is on it.
fn Surface.edge_marks(self, darts: [Dart]) -> List<Bool> {
  claim @marks_edges(result, darts)

  var marks = List.filled(@edge_count(), false)
  for dart in darts { marks[dart.edge] = true }

  marks
}

// A journey from face to face. Each step crosses a dart from its right to its left.
pub spec data Journey { steps: List<Dart> }

// Whether some journey leads from one face to another without crossing any edge of a wall.
pub spec fn Surface.can_join(self, from: Int, to: Int, wall: [Dart]) -> Bool {
  any journey: Journey { @joins(journey.steps, from, to, wall) }
}

pub spec fn Surface.joins(self, steps: [Dart], from: Int, to: Int, wall: [Dart]) -> Bool {
  (every step in steps {
    @has(step) and every dart in wall { dart.edge != step.edge }
  })
    and (every i in 1..steps.size { @left_face(steps[i - 1]) == @right_face(steps[i]) })
    and if steps.size == 0 {
      from == to
    } else {
      @right_face(steps[0]) == from and @left_face(steps[steps.size - 1]) == to
    }
}
