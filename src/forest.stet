// Breadth-first spanning forests. A set of rings is a graph, in which each edge links the rings of
// its two darts. So the same search serves for the nodes and for the faces.
import ./darts { Dart }
import ./rings { Rings }

part proofs/forest

// Where a ring is in the forest. `up` leads from it to its parent, and a root has none.
pub data Visit { tree: Size, depth: Size, up: Dart? }

// A measure that falls at each step away from the root, for a proof that goes down a tree. A depth
// is a Size, so this is never below 0.
pub spec fn Visit.room_below(self) -> Int { Size.largest() - @depth }

// There's a visit for each ring. The trees are in order of their lowest rings, which are the roots.
pub data Forest { visits: List<Visit>, roots: List<Size> }

// Whether two rings are in the same tree exactly when edges that aren't blocked link them.
pub spec fn Forest.spans(self, rings: Rings, is_blocked: [Bool]) -> Bool {
  @visits.size == rings.lists.size
    and is_blocked.size == rings.edge_count
    and (every tree, root in @roots { @is_root(tree, root) })
    and (every ring in 0..@visits.size { @leads_to_root(rings, is_blocked, ring) })
    and every dart: Dart {
      if dart.edge < rings.edge_count and not is_blocked[dart.edge] {
        @visits[rings.ring_of(dart)].tree == @visits[rings.ring_of(dart.reversed())].tree
      }
    }
}

// Says of each ring which tree it's in.
pub spec fn Forest.trees(self) -> [Int] { @visits.map(visit => Int(visit.tree)) }

pub spec fn Forest.is_root(self, tree: Int, ring: Size) -> Bool {
  ring < @visits.size and @visits[ring].tree == tree and @visits[ring].up is none
}

pub spec fn Forest.leads_to_root(self, rings: Rings, is_blocked: [Bool], ring: Int) -> Bool {
  visit = @visits[ring]
  visit.tree < @roots.size and match visit.up {
    none => visit.depth == 0 and @roots[visit.tree] == ring
    some(up) => up.edge < rings.edge_count
      and not is_blocked[up.edge]
      and rings.ring_of(up) == ring
      and @visits[rings.ring_of(up.reversed())].tree == visit.tree
      and @visits[rings.ring_of(up.reversed())].depth + 1 == visit.depth
  }
}

// Spans the rings without using any edge that's blocked.
pub fn Forest.avoiding(rings: Rings, is_blocked: [Bool]) -> Forest {
  require is_blocked.size == rings.edge_count
  claim result.spans(rings, is_blocked)

  count = rings.lists.size
  var forest = Forest {
    visits: List.filled(count, Visit { tree: 0, depth: 0, up: none }),
    roots: [],
  }

  var is_seen = List.filled(count, false)
  for root in 0..count {
    invariant every earlier in 0..root { is_seen[earlier] }

    if not is_seen[root] { forest.grow_tree(rings, is_blocked, edit is_seen, root) }
  }

  forest
}

pub fn Forest.of(rings: Rings) -> Forest {
  claim result.spans(rings, List.filled(rings.edge_count, false))
  claim never panics
  claim terminates

  Forest.avoiding(rings, List.filled(rings.edge_count, false))
}

fn Forest.grow_tree(edit self, rings: Rings, is_blocked: [Bool], edit is_seen: [Bool], root: Size) {
  proved require root < is_seen.size and not is_seen[root]
  proved require is_growing(self, rings, is_blocked, is_seen, [])
  claim is_growing(self, rings, is_blocked, is_seen, [])
  claim is_seen[root] and every ring, was_seen in old is_seen {
    if was_seen { is_seen[ring] }
  }

  tree = @roots.size
  @roots.push(root)
  @visits[root] = Visit { tree, depth: 0, up: none }
  is_seen[root] = true
  var queue: List<Size> = [root], next = 0
  while next < queue.size {
    decreases queue.size - next + is_seen.count(seen => not seen)

    @add_children(rings, is_blocked, edit is_seen, edit queue, next)
    next += 1
  }
}

fn Forest.add_children(
  edit self,
  rings: Rings,
  is_blocked: [Bool],
  edit is_seen: [Bool],
  edit queue: List<Size>,
  next: Size,
) {
  proved require next < queue.size and is_growing(self, rings, is_blocked, is_seen, queue[next..])
  proved require queue.size + is_seen.count(seen => not seen) <= is_seen.size
  claim next < queue.size and is_growing(self, rings, is_blocked, is_seen, queue[next + 1..])
  claim every ring, was_seen in old is_seen {
    if was_seen { is_seen[ring] }
  }

  claim queue.size + is_seen.count(seen => not seen)
    == old queue.size + (old is_seen).count(seen => not seen)

  parent = queue[next]
  Visit { tree, depth, .. } = @visits[parent]
  for at, dart in rings.lists[parent] {
    invariant next < queue.size
      and queue[next] == parent
      and is_growing(self, rings, is_blocked, is_seen, queue[next..])
    invariant queue.size + is_seen.count(seen => not seen) <= is_seen.size
    invariant @visits[parent].tree == tree and @visits[parent].depth == depth
    invariant every i in 0..at {
      is_followed(self, rings, is_blocked, is_seen, rings.lists[parent][i])
    }

    child = rings.ring_of(dart.reversed())
    if is_blocked[dart.edge] or is_seen[child] { continue }
    is_seen[child] = true
    @visits[child] = Visit { tree, depth: depth + 1, up: dart.reversed() }
    queue.push(child)
  }
}
