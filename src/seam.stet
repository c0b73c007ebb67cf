part of surfaces

// Returns walls that open the surface flat, lowest edge first. Cutting along them leaves a piece
// for each component, with no handles. A component that has handles gets one rim, and any other
// gets no walls. No wall ends loose, but they needn't be the shortest. This takes linear time.
pub fn Surface.seam(self) -> List<Int> {
  claim is_rising_below(result, @edge_count()) and @separates_nothing(result)
  claim every node in 0..@node_count() { @darts_at(node).count(dart => result.has(dart.edge)) != 1 }
  claim if @cut_along(result) returns pieces {
    pieces.size == @component_count()
      and every piece in pieces { piece.surface.handle_count() == 0 and piece.cap_count() <= 1 }
  }

  claim never panics
  claim terminates

  is_fixed = List.filled(@edge_count(), false)
  dual_tree = Forest.avoiding(@faces, is_fixed)
  seam = @seam_within(is_fixed, dual_tree)
  proof a_seam_opens_flat(self, seam, dual_tree)
  seam
}

// Whether adding these walls to the fixed ones opens each region flat and parts none. That's so if
// all the edges that aren't walls are in the dual tree, or were trimmed as loose ends.
spec fn Surface.is_seam_within(self, seam: [Int], is_fixed: [Bool], dual_tree: Forest) -> Bool {
  any trimming: Trimming {
    @is_trimmed_seam(seam, is_fixed, dual_tree, trimming.darts) and @is_in_turn(trimming)
  }
}

// The walls to add to some fixed ones, lowest first, so that each region opens flat and none is
// parted. The dual tree has to span those regions. None of the walls that are added ends loose.
fn Surface.seam_within(self, is_fixed: [Bool], dual_tree: Forest) -> List<Int> {
  proved require dual_tree.spans(@faces, is_fixed)
  claim is_rising_below(result, @edge_count()) and every edge in result { not is_fixed[edge] }
  claim @is_seam_within(result, is_fixed, dual_tree)
  claim every node in 0..@node_count() {
    @darts_at(node).count(dart => result.has(dart.edge)) != 1 or @has_wall(node, is_fixed)
  }

  // Faces that are joined only along a tree make a disc, so all the other edges are a seam already.
  var is_wall = List.filled(@edge_count(), true)
  for at, visit in dual_tree.visits {
    invariant is_wall.size == @edge_count() and every edge, is_left in is_wall {
      is_left == not any face in 0..at { dual_tree.visits[face].up is some(up) and up.edge == edge }
    }

    if visit.up is some(up) { is_wall[up.edge] = false }
  }

  spec untrimmed = is_wall
  @trim_loose_ends(edit is_wall, is_fixed)
  var seam = List<Int>()
  for edge, is_in_seam in is_wall {
    invariant is_rising_below(seam, edge)
    invariant every earlier in 0..edge {
      seam.has(earlier) == (is_wall[earlier] and not is_fixed[earlier])
    }

    if is_in_seam and not is_fixed[edge] { seam.push(edge) }
  }

  prove every trimming: Trimming {
    if @is_trimmed_to(untrimmed, is_wall, trimming.darts) {
      @is_trimmed_seam(seam, is_fixed, dual_tree, trimming.darts)
    }
  }

  seam
}

// Takes away walls that end loose, until only fixed ones do. Closing up such a slit can't make a
// handle.
fn Surface.trim_loose_ends(self, edit is_wall: [Bool], is_fixed: [Bool]) {
  proved require is_wall.size == @edge_count() and is_fixed.size == @edge_count()
  claim any trimming: Trimming {
    @is_trimmed_to(old is_wall, is_wall, trimming.darts) and @is_in_turn(trimming)
  }

  claim every node in 0..@node_count() {
    @wall_count(node, is_wall) != 1 or @has_wall(node, is_fixed)
  }

  claim every edge, fixed in is_fixed {
    if fixed { is_wall[edge] == (old is_wall)[edge] }
  }

  spec var trimmed: [Dart?] = @nodes.lists.map(_ => none)
  spec var ages: [Int] = @nodes.lists.map(_ => 0)
  var wall_counts = @nodes.lists.map(order => Int(order.count(dart => is_wall[dart.edge])))
  for start in 0..@node_count() {
    invariant @is_trimmed_to(old is_wall, is_wall, trimmed) and wall_counts.size == @node_count()
    invariant @is_in_turn(Trimming { darts: trimmed, ages })
    invariant every each, count in wall_counts { count == @wall_count(each, is_wall) }
    invariant every earlier in 0..start {
      wall_counts[earlier] != 1 or @has_wall(earlier, is_fixed)
    }

    var node = start

    // A node comes here at its own turn, or on losing all its walls but one. So each node's darts
    // are searched twice at most.
    while wall_counts[node] == 1 {
      invariant @is_trimmed_to(old is_wall, is_wall, trimmed) and wall_counts.size == @node_count()
      invariant @is_in_turn(Trimming { darts: trimmed, ages })
      invariant every each, count in wall_counts { count == @wall_count(each, is_wall) }
      invariant 0 <= node < @node_count()
      invariant every earlier in 0..=start {
        earlier == node or wall_counts[earlier] != 1 or @has_wall(earlier, is_fixed)
      }

      decreases is_wall.count(is_left => is_left)

      loose =
        @darts_at(node).first_where(dart => is_wall[dart.edge]) else panic("the node has a wall")
      if is_fixed[loose.edge] { break }
      proof a_wall_counts_at_its_ends(self, is_wall, loose)
      spec trimmed = trimmed.with_item_at(node, loose)
      spec ages = ages.map(age => age + 1).with_item_at(@head(loose), 0)
      is_wall[loose.edge] = false
      wall_counts[node] -= 1
      prove @wall_count(node, is_wall) == 0
      node = @head(loose)
      wall_counts[node] -= 1
    }
  }

  spec done = Trimming { darts: trimmed, ages }
  prove @is_trimmed_to(old is_wall, is_wall, done.darts) and @is_in_turn(done)
}
