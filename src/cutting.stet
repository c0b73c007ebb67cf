part of surfaces

// A new face closes each rim of a cut. A loop leaves a rim on each of its sides. After a cut along
// walls, a cap has the position of its rim among those of its region.
pub type FaceSource = original(Size) | left_cap | right_cap | rim_cap(Size)

// A connected surface, with what each of its nodes, edges and faces was before. Edges keep their
// directions. A node or an edge is listed once for each time that the piece's rims pass it, if any
// do.
pub data Piece { surface: Surface, nodes: List<Int>, edges: List<Int>, faces: List<FaceSource> }

// Whether the pieces have each face once, and each node and edge once, or twice if it's on the
// loop, and have come apart along the loop and nowhere else.
pub spec fn Surface.is_shared_among(self, pieces: [Piece], darts: [Dart]) -> Bool {
  (every piece in pieces {
    piece.is_true_to(self) and piece.is_capped_at(edges_of(darts))
  })
    and (every piece in pieces {
      every source in piece.faces { source is not :rim_cap(_) }
    })
    and (every face in 0..@face_count() { face_copies(pieces, face) == 1 })
    and (every node in 0..@node_count() {
      node_copies(pieces, node) == 1 + Int(@passes(darts, node))
    })
    and every edge in 0..@edge_count() {
      edge_copies(pieces, edge) == 1 + Int(edges_of(darts).has(edge))
    }
}

spec fn Surface.passes(self, darts: [Dart], node: Int) -> Bool {
  any dart in darts { @has(dart) and @tail(dart) == node }
}

spec fn face_copies(pieces: [Piece], face: Size) -> Int {
  pieces.sum(piece => piece.faces.count_of(:original(face)))
}

spec fn node_copies(pieces: [Piece], node: Int) -> Int {
  pieces.sum(piece => piece.nodes.count_of(node))
}

spec fn edge_copies(pieces: [Piece], edge: Int) -> Int {
  pieces.sum(piece => piece.edges.count_of(edge))
}

// Whether a piece's lists say truly what each of its nodes, edges and faces was.
pub spec fn Piece.is_true_to(self, whole: Surface) -> Bool {
  @nodes.size == @surface.node_count()
    and @edges.size == @surface.edge_count()
    and @faces.size == @surface.face_count()
    and (every node in @nodes { 0 <= node < whole.node_count() })
    and (every edge in @edges { 0 <= edge < whole.edge_count() })
    and (every face, source in @faces {
      if @surface.boundary(face).size == 0 { source is :original(was) and whole.is_bare_face(was) }
    })
    and every dart: Dart {
      if @surface.has(dart) { @keeps_dart(whole, dart) }
    }
}

// Whether each copy of a wall has a cap on just one side, and no other edge has any. So no two
// faces still meet across a wall.
pub spec fn Piece.is_capped_at(self, walls: [Int]) -> Bool {
  require @edges.size == @surface.edge_count(), @faces.size == @surface.face_count()

  every dart: Dart {
    if @surface.has(dart) {
      Int(@is_cap(@surface.left_face(dart))) + Int(@is_cap(@surface.right_face(dart)))
        == Int(walls.has(@edges[dart.edge]))
    }
  }
}

spec fn Piece.is_cap(self, face: Size) -> Bool {
  require face < @faces.size

  @faces[face] is not :original(_)
}

// A dart leaves the node that it did. Unless it's on a cap, it has the same face and next dart.
spec fn Piece.keeps_dart(self, whole: Surface, dart: Dart) -> Bool {
  require @surface.has(dart), @edges.size == @surface.edge_count()
  require @nodes.size == @surface.node_count(), @faces.size == @surface.face_count()
  require every edge in @edges { 0 <= edge < whole.edge_count() }

  @nodes[@surface.tail(dart)] == whole.tail(old_dart(@edges, dart))
    and if @faces[@surface.right_face(dart)] is :original(face) {
      face == whole.right_face(old_dart(@edges, dart))
        and old_dart(@edges, @surface.next_in_face(dart))
          == whole.next_in_face(old_dart(@edges, dart))
    }
}

// Returns a piece for each component, in order of their lowest nodes.
pub fn Surface.split(self) -> List<Piece> {
  claim @is_shared_among(result, [])
  claim terminates

  @pieces(@loop_opening([], @nodes))
}

// Cuts along a simple loop. If it separates, the piece on its left is first, and the one on its
// right is second. Otherwise the first piece has both caps, and one handle fewer. Any other
// components follow unchanged. This takes linear time.
pub fn Surface.cut(self, darts: [Dart]) -> List<Piece> fails LoopError {
  claim succeeds == @is_simple_loop(darts)
  claim if fails LoopError(reason) { @is_fault_of_loop(reason, darts) }
  claim if succeeds { @is_shared_among(result, darts) }
  claim terminates

  @check_loop(darts)
  var pieces = @pieces(@loop_opening(darts, Frozen.of(@opened_along(darts))))
  pieces.sort_by_int(piece => {
    if piece.faces.has(:left_cap) { 0 } else if piece.faces.has(:right_cap) { 1 } else { 2 }
  })

  pieces
}

// Doubles a loop. Its own nodes and edges become the right rim. Those of the left rim are new, and
// are numbered after all the others, in the loop's order.
fn Surface.opened_along(self, darts: [Dart]) -> Rings {
  proved require @is_simple_loop(darts)
  claim @opens_into(darts, result)

  var orders = copy @nodes.lists
  for at, onward in darts {
    invariant @is_opened_before(darts, orders, at)
    invariant at == 0 or orders[orders.size - 1].has(@left_copy(darts, at - 1))

    before = (at - 1).floor_mod(darts.size)
    back = darts[before].reversed()
    on_right = @darts_between(back, onward)
    on_left = @darts_between(onward, back)
    proof both_rims_are_in_order(self, darts, at, before, on_right, on_left)
    orders[@tail(onward)] = [back] + on_right + [onward]
    orders.push([@left_copy(darts, at)] + on_left + [@left_copy(darts, before).reversed()])
  }

  proof other_nodes_are_in_order(self, darts)
  Rings.of(orders) catch _ { panic("each dart went to one side of the loop") }
}

fn Surface.left_copy(self, darts: [Dart], at: Size) -> Dart {
  Dart { ..darts[at], edge: @edge_count() + at }
}

// The darts that are counterclockwise from one and before another, at the same node. From a dart to
// itself, that's all the others.
fn Surface.darts_between(self, first: Dart, last: Dart) -> List<Dart> {
  proved require @has(first) and @has(last) and @tail(first) == @tail(last)
  claim @are_between(result, first, last)

  order = @darts_at(@tail(first))
  (from, to) = (@nodes.position_of(first), @nodes.position_of(last))
  if from < to { copy order[from + 1..to] } else { order[from + 1..] + order[..to] }
}

// Takes the nodes of this surface, which have been opened along a loop unless that's empty.
fn Surface.loop_opening(self, darts: [Dart], take rings: Frozen<Rings>) -> Opening {
  proved require @opens_into(darts, rings)
  claim @is_opened_as(result) and @opens_loop(result, darts)

  var caps = Map<Dart, FaceSource>()
  caps.reserve(2 * darts.size)
  for at, dart in darts {
    invariant @caps_loop_before(darts, caps, at)

    caps[@left_copy(darts, at)] = :left_cap
    caps[dart.reversed()] = :right_cap
  }

  forest = Forest.of(rings)
  proof bare_rings_are_alone(forest, rings, List.filled(rings.edge_count, false))
  opening = Opening {
    nodes: List.filled_by(rings.lists.size, node => if node < @node_count() {
      Int(node)
    } else {
      @tail(darts[node - @node_count()])
    }),
    edges: List.filled_by(rings.edge_count, edge => if edge < @edge_count() {
      Int(edge)
    } else {
      darts[edge - @edge_count()].edge
    }),
    rings,
    caps,
    homes: forest.visits.map(visit => visit.tree),
    piece_count: forest.roots.size,
    faces_at_nodes: @faces_at_nodes(),
  }

  prove are_homes(opening.homes, opening.piece_count, opening.rings)
  proof a_doubled_loop_is_an_opening(self, darts, opening)
  opening
}
