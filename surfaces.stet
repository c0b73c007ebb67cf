// Graphs drawn on surfaces. Given the circular order of the edges at each node, this derives the
// faces, the dual graph and the surface's handles, and classifies loops and cuts along them.
//
// Nodes, edges and faces are each numbered from 0. "Left" and "right" suppose that the orders are
// counterclockwise. If yours are clockwise, the two words trade places and nothing else changes.

pub module

import ./src/darts
import ./src/forest { Forest }
import ./src/proofs/components {
  bare_rings_are_alone, each_tree_has_a_ring, is_whole, labels_agree, root_is_in_same_tree,
  roots_are_counted, trees_are_as_many, trees_share_a_label,
}
import ./src/proofs/counting {
  a_circle_cannot_change_once, first_with, group_alike, has_one_place, is_listed_once, is_renamed,
  labels_are_as_many, only_one_term_counts, pairing_bounds_count, renamed_lists_keep_counts,
  uses_each_label,
}
import ./src/proofs/linking { Pair, a_pair_has_one_leader, joining_takes_pairs, leader }
import ./src/proofs/parity { euler_characteristic_is_even }
import ./src/rings { Rings, bare_count }

// What several of the calls share.
part src/numbering, src/node_faces, src/walls, src/pieces, src/opening

// The calls, each with its claims.
part src/building, src/loops, src/separating, src/trees, src/loop_cutting
part src/regions, src/wall_cutting, src/seam, src/erasing
part src/older_terms

// Why the claims hold.
part src/proofs/building
part src/proofs/node_faces
part src/proofs/separating
part src/proofs/trees
part src/proofs/opening
part src/proofs/loop_cutting
part src/proofs/cut_faces
part src/proofs/regions
part src/proofs/wall_cutting
part src/proofs/pieces
part src/proofs/seam
part src/proofs/islands
part src/proofs/erasing
part src/proofs/merging
part src/proofs/characteristic
part src/proofs/shape
part src/proofs/keeping

pub type Dart = darts.Dart
pub type OrderError = rings.OrderError

// A graph, with the closed surface that it's drawn on. It never changes, and is cheap to copy.
pub type Surface { nodes: Frozen<Rings>, faces: Frozen<Rings>, components: Size }
  claim @nodes.has_faces(@faces)
  claim @components == Forest.of(@nodes).roots.size and @components == Forest.of(@faces).roots.size

// Two surfaces are equal if they have the same lists under the same numbers.
Surface is Equal

// Takes, for each node, the darts that leave it in counterclockwise order. The edges have to be
// numbered from 0 with no gaps, and both darts of each have to be listed once.
pub fn Surface.from_darts(take orders: List<List<Dart>>) -> Surface fails OrderError {
  claim if succeeds {
    result.node_count() == old orders.size
      and every node, order in old orders { result.darts_at(node) == order }
  }

  claim fails == any reason: OrderError { reason.is_true_of(old orders) }
  claim if fails OrderError(reason) { reason.is_true_of(old orders) }
  claim if fails OrderError(reason) { reason.is_below_largest_edge() }
  claim terminates

  nodes = Rings.of(orders)
  faces = nodes.trace_faces()
  components = Forest.of(nodes).roots.size
  proof trees_are_as_many(
    nodes,
    faces,
    Forest.of(nodes),
    Forest.of(faces),
    List.filled(nodes.edge_count, false),
  )
  Surface { nodes: Frozen.of(nodes), faces: Frozen.of(faces), components }
}

pub fn Surface.node_count(self) -> Size { @nodes.lists.size }

pub fn Surface.edge_count(self) -> Size { @nodes.edge_count }

pub fn Surface.face_count(self) -> Size { @faces.lists.size }

// How many connected parts the graph has. The orders can't say which face one part is in, so each
// is on a surface of its own.
pub fn Surface.component_count(self) -> Size {
  claim any choice: Choice {
    choice.nodes.size == result and @has_one_in_each_part(choice.nodes)
  }

  proof roots_are_one_in_each_part(self)
  @components
}

pub spec data Choice { nodes: List<Size> }

// Whether each node can be reached from exactly one of these.
pub spec fn Surface.has_one_in_each_part(self, chosen: [Size]) -> Bool {
  (every j, node in chosen {
    node < @node_count() and every i in 0..j { not @can_reach(chosen[i], node) }
  })
    and every node in 0..@node_count() {
      any start in chosen { @can_reach(start, node) }
    }
}

// Whether a path of edges joins two nodes, which is a journey between two faces of the dual.
pub spec fn Surface.can_reach(self, from: Int, to: Int) -> Bool { @dual().are_joined(from, to, []) }

// Nodes minus edges plus faces, which is 2 for a sphere and falls by 2 with each handle.
pub fn Surface.euler_characteristic(self) -> Int { @node_count() - @edge_count() + @face_count() }

// The genus, which is 0 for a sphere or a flat map and 1 for a torus. It's the total of all the
// components.
pub fn Surface.handle_count(self) -> Size {
  // This is Euler's formula, and nothing is lost to rounding.
  claim @node_count() - @edge_count() + @face_count() == 2 * @component_count() - 2 * result
  claim never panics

  proof euler_characteristic_is_even(@nodes, @faces)
  prove @tree_pair().count(:leftover) >= 0  // This is why the count can't be negative.
  @components - @euler_characteristic() / 2
}

pub fn Surface.has(self, dart: Dart) -> Bool { dart.edge < @edge_count() }

// The darts that leave a node, in the order that they were given.
pub fn Surface.darts_at(self, node: Size) -> [Dart] {
  require node < @node_count()

  @nodes.lists[node]
}

// The darts that have a face on their right, as a walk around it. If the face is on both sides of
// an edge, both of its darts are there.
pub fn Surface.boundary(self, face: Size) -> [Dart] {
  require face < @face_count()

  @faces.lists[face]
}

// The node that a dart leaves.
pub fn Surface.tail(self, dart: Dart) -> Size {
  require @has(dart)

  @nodes.ring_of(dart)
}

// The node that a dart arrives at.
pub fn Surface.head(self, dart: Dart) -> Size {
  require @has(dart)

  @tail(dart.reversed())
}

pub fn Surface.right_face(self, dart: Dart) -> Size {
  require @has(dart)

  @faces.ring_of(dart)
}

pub fn Surface.left_face(self, dart: Dart) -> Size {
  require @has(dart)

  @right_face(dart.reversed())
}

// The next dart counterclockwise that leaves the same node.
pub fn Surface.next_at_node(self, dart: Dart) -> Dart {
  require @has(dart)

  @nodes.after(dart)
}

// The next dart around the face on this one's right.
pub fn Surface.next_in_face(self, dart: Dart) -> Dart {
  require @has(dart)

  @faces.after(dart)
}

// Returns the graph that has a node for each face and a face for each node, with the same numbers.
// Each dart crosses the original dart of that name, from its right to its left. This takes constant
// time.
//
// The dual is seen from the other side of the surface, so on the original's picture its orders run
// clockwise. Otherwise a second dual would bring every edge back reversed.
pub fn Surface.dual(self) -> Surface {
  Surface { nodes: @faces, faces: @nodes, components: @components }
}
