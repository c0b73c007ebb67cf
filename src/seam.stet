part of surfaces

// Returns walls that open the surface flat, lowest edge first. Cutting along them leaves a piece
// for each component, with no handles. A component that has handles gets one rim, and any other
// gets no walls. No wall ends loose, but they needn't be the shortest. This takes linear time.
pub fn Surface.seam(self) -> List<Int> {
  // Faces that are joined only along a tree make a disc, so all the other edges are a seam already.
  var is_wall = List.filled(@edge_count(), true)
  for visit in Forest.of(@faces).visits {
    if visit.up is some(up) { is_wall[up.edge] = false }
  }

  @trim_loose_ends(edit is_wall)
  var seam = List<Int>()
  for edge, is_in_seam in is_wall {
    if is_in_seam { seam.push(edge) }
  }

  seam
}

// Takes away walls that end loose until none does. Closing up such a slit can't make a handle.
fn Surface.trim_loose_ends(self, edit is_wall: [Bool]) {
  var wall_counts = @nodes.lists.map(order => Int(order.count(dart => is_wall[dart.edge])))
  for start in 0..@node_count() {
    var node = start

    // This leaves a node with no walls, so each node's darts are searched once at most.
    while wall_counts[node] == 1 {
      loose =
        @darts_at(node).first_where(dart => is_wall[dart.edge]) else panic("the node has a wall")
      is_wall[loose.edge] = false
      wall_counts[node] -= 1
      node = @head(loose)
      wall_counts[node] -= 1
    }
  }
}
