part of surfaces

// Whether a simple loop encloses something, so that the faces on its two sides can't be joined
// without crossing it. One that doesn't goes around a handle. This takes linear time.
pub fn Surface.is_separating(self, darts: [Dart]) -> Bool fails LoopError {
  claim succeeds == @is_simple_loop(darts)
  claim if fails LoopError(reason) { @is_fault_of_loop(reason, darts) }
  claim never panics
  claim terminates

  // It makes no difference where along the loop the two faces are.
  claim if succeeds {
    every a in darts {
      every b in darts {
        result == not @are_joined(@right_face(a), @left_face(b), edges_of(darts))
      }
    }
  }

  @check_loop(darts)
  is_wall = @wall_marks(darts.map(dart => Int(dart.edge))) catch _ {
    panic("the loop's edges were checked")
  }

  forest = Forest.avoiding(@faces, is_wall)
  proof regions_are_what_can_be_joined(self, edges_of(darts), forest, is_wall)
  proof each_side_is_one_region(self, darts, forest, is_wall, darts.size - 1)
  forest.visits[@right_face(darts[0])].tree != forest.visits[@left_face(darts[0])].tree
}
