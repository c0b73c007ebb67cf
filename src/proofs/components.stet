// Why the nodes and the faces have the same number of components.
import ../darts { Dart }
import ../forest { Forest }
import ../rings { Rings, bare_count }
import ./counting { pairing_bounds_count, uses_each_label }

// Whether the two ends of every edge are in one tree, even if the forest had to avoid that edge.
pub spec fn is_whole(forest: Forest, rings: Rings) -> Bool {
  forest.visits.size == rings.lists.size and every dart: Dart {
    if dart.edge < rings.edge_count {
      forest.visits[rings.ring_of(dart)].tree == forest.visits[rings.ring_of(dart.reversed())].tree
    }
  }
}

pub proof fn trees_are_as_many(
  nodes: Rings,
  faces: Rings,
  of_nodes: Forest,
  of_faces: Forest,
  is_blocked: [Bool],
) {
  require nodes.has_faces(faces), is_whole(of_faces, faces)
  require of_nodes.spans(nodes, List.filled(nodes.edge_count, false))
  require of_faces.spans(faces, is_blocked)
  claim of_nodes.roots.size == of_faces.roots.size

  unblocked = List.filled(nodes.edge_count, false)
  roots_are_counted(of_nodes, nodes, unblocked)
  roots_are_counted(of_faces, faces, is_blocked)
  roots_are_no_more(nodes, faces, of_nodes, of_faces, unblocked, is_blocked)
  roots_are_no_more(faces, nodes, of_faces, of_nodes, is_blocked, unblocked)
}

// Says of each ring whether it's the root of a tree that has darts.
spec fn linked_roots(forest: Forest, rings: Rings) -> [Bool] {
  require forest.visits.size == rings.lists.size

  range_list(0, rings.lists.size)
    .map(ring => forest.visits[ring].up is none and rings.lists[ring].size > 0)
}

pub proof fn roots_are_counted(forest: Forest, rings: Rings, is_blocked: [Bool]) {
  require forest.spans(rings, is_blocked)
  claim forest.roots.size == forest.visits.count(visit => visit.up is none)
  claim forest.roots.size
    == linked_roots(forest, rings).count(is_set => is_set) + bare_count(rings.lists)

  is_root = forest.visits.map(visit => visit.up is none)
  trees = forest.roots.map(_ => true)
  pairing_bounds_count(trees, is_root, forest.roots.map(root => Int(root)))
  pairing_bounds_count(is_root, trees, forest.visits.map(visit => Int(visit.tree)))
  prove every ring, list in rings.lists {
    if list.size == 0 { is_root[ring] }
  }
}

// Each root of one forest is paired with the root in the other that its first dart leads to.
proof fn roots_are_no_more(
  a: Rings,
  b: Rings,
  of_a: Forest,
  of_b: Forest,
  blocked_in_a: [Bool],
  blocked_in_b: [Bool],
) {
  require a.has_faces(b),
    of_a.spans(a, blocked_in_a),
    of_b.spans(b, blocked_in_b),
    is_whole(of_a, a)
  claim linked_roots(of_a, a).count(is_set => is_set)
    <= linked_roots(of_b, b).count(is_set => is_set)

  partner = a.lists.map(list => if list.size == 0 { 0 } else { root_of(of_b, b, list[0]) })
  prove every ring, list in a.lists {
    if list.size > 0 {
      b.lists[partner[ring]].size > 0
        and of_a.visits[a.ring_of(b.lists[partner[ring]][0])].tree == of_a.visits[ring].tree
    }
  } by {
    root_is_in_same_tree(a, b, of_a, of_b, blocked_in_b, list[0])
  }

  pairing_bounds_count(linked_roots(of_a, a), linked_roots(of_b, b), partner)
}

spec fn root_of(forest: Forest, rings: Rings, dart: Dart) -> Int {
  require dart.edge < rings.edge_count, forest.visits.size == rings.lists.size
  require every visit in forest.visits { visit.tree < forest.roots.size }

  forest.roots[forest.visits[rings.ring_of(dart)].tree]
}

// Climbing to the root in one forest stays within a tree of the other.
pub proof fn root_is_in_same_tree(
  a: Rings,
  b: Rings,
  of_a: Forest,
  of_b: Forest,
  blocked_in_b: [Bool],
  dart: Dart,
) {
  require a.has_faces(b), of_b.spans(b, blocked_in_b), is_whole(of_a, a), dart.edge < a.edge_count

  spec root = b.lists[root_of(of_b, b, dart)]
  claim root.size > 0 and of_a.visits[a.ring_of(root[0])].tree == of_a.visits[a.ring_of(dart)].tree

  decreases of_b.visits[b.ring_of(dart)].depth

  face_is_in_one_tree(a, b, of_a, b.ring_of(dart), b.position_of(dart))
  if of_b.visits[b.ring_of(dart)].up is some(up) {
    face_is_in_one_tree(a, b, of_a, b.ring_of(dart), b.position_of(up))
    root_is_in_same_tree(a, b, of_a, of_b, blocked_in_b, up.reversed())
  }
}

proof fn face_is_in_one_tree(nodes: Rings, faces: Rings, forest: Forest, face: Size, at: Int) {
  require nodes.has_faces(faces), is_whole(forest, nodes)
  require face < faces.lists.size, 0 <= at < faces.lists[face].size
  claim forest.visits[nodes.ring_of(faces.lists[face][at])].tree
    == forest.visits[nodes.ring_of(faces.lists[face][0])].tree
  decreases at

  if at > 0 { face_is_in_one_tree(nodes, faces, forest, face, at - 1) }
}

pub proof fn each_tree_has_a_ring(forest: Forest, rings: Rings, is_blocked: [Bool]) {
  require forest.spans(rings, is_blocked)
  claim uses_each_label(forest.trees(), forest.roots.size)
}

// If only edges that are blocked have different labels at their ends, each tree has one label.
pub proof fn trees_share_a_label(forest: Forest, rings: Rings, is_blocked: [Bool], labels: [Int]) {
  require forest.spans(rings, is_blocked), labels_agree(rings, is_blocked, labels)
  claim every ring, visit in forest.visits { labels[ring] == labels[forest.roots[visit.tree]] } by {
    a_ring_has_its_roots_label(forest, rings, is_blocked, labels, ring)
  }
}

pub spec fn labels_agree(rings: Rings, is_blocked: [Bool], labels: [Int]) -> Bool {
  labels.size == rings.lists.size and is_blocked.size == rings.edge_count and every dart: Dart {
    if dart.edge < rings.edge_count and not is_blocked[dart.edge] {
      labels[rings.ring_of(dart)] == labels[rings.ring_of(dart.reversed())]
    }
  }
}

proof fn a_ring_has_its_roots_label(
  forest: Forest,
  rings: Rings,
  is_blocked: [Bool],
  labels: [Int],
  ring: Size,
) {
  require forest.spans(rings, is_blocked), labels_agree(rings, is_blocked, labels)
  require ring < rings.lists.size
  claim labels[ring] == labels[forest.roots[forest.visits[ring].tree]]
  decreases forest.visits[ring].depth

  if forest.visits[ring].up is some(up) {
    a_ring_has_its_roots_label(forest, rings, is_blocked, labels, rings.ring_of(up.reversed()))
  }
}

pub proof fn bare_rings_are_alone(forest: Forest, rings: Rings, is_blocked: [Bool]) {
  require forest.spans(rings, is_blocked)
  claim every bare in 0..rings.lists.size {
    every ring in 0..rings.lists.size {
      if rings.lists[bare].size == 0 and forest.visits[ring].tree == forest.visits[bare].tree {
        ring == bare
      }
    }
  } by {
    no_ring_climbs_to_a_bare_one(forest, rings, is_blocked, bare, ring)
  }
}

proof fn no_ring_climbs_to_a_bare_one(
  forest: Forest,
  rings: Rings,
  is_blocked: [Bool],
  bare: Size,
  ring: Size,
) {
  require forest.spans(rings, is_blocked), bare < rings.lists.size, ring < rings.lists.size
  require rings.lists[bare].size == 0, forest.visits[ring].tree == forest.visits[bare].tree
  claim ring == bare
  decreases forest.visits[ring].depth

  if forest.visits[ring].up is some(up) {
    no_ring_climbs_to_a_bare_one(forest, rings, is_blocked, bare, rings.ring_of(up.reversed()))
  }
}
