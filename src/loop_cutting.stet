// Cutting along a simple loop. A split is a cut along an empty one.
part of surfaces

// Whether the pieces have each face once, and each node and edge once, or twice if it's on the
// loop, and have come apart along the loop and nowhere else.
pub spec fn Surface.is_cut_by_loop_into(self, pieces: [Piece], darts: [Dart]) -> Bool {
  (every piece in pieces {
    piece.is_true_to(self) and piece.is_capped_at(edges_of(darts))
  })
    and (every piece in pieces {
      every source in piece.faces { source is not :rim_cap(_) }
    })
    and (every face in 0..@face_count() { face_copies(pieces, face) == 1 })
    and (every node in 0..@node_count() {
      node_copies(pieces, node) == 1 + Int(@passes(darts, node))
    })
    and every edge in 0..@edge_count() {
      edge_copies(pieces, edge) == 1 + Int(edges_of(darts).has(edge))
    }
}

spec fn Surface.passes(self, darts: [Dart], node: Int) -> Bool {
  any dart in darts { @has(dart) and @tail(dart) == node }
}

// Returns a piece for each component, in order of their lowest nodes.
pub fn Surface.split(self) -> List<Piece> {
  claim @is_cut_by_loop_into(result, [])
  claim terminates

  @pieces(@loop_opening([], @nodes))
}

// Cuts along a simple loop. If it separates, the piece on its left is first, and the one on its
// right is second. Otherwise the first piece has both caps, and one handle fewer. Any other
// components follow unchanged. This takes linear time.
pub fn Surface.cut(self, darts: [Dart]) -> List<Piece> fails LoopError {
  claim succeeds == @is_simple_loop(darts)
  claim if fails LoopError(reason) { @is_fault_of_loop(reason, darts) }
  claim if succeeds { @is_cut_by_loop_into(result, darts) }
  claim terminates

  @check_loop(darts)
  var pieces = @pieces(@loop_opening(darts, Frozen.of(@rings_with_loop_doubled(darts))))
  pieces.sort_by_int(piece => {
    if piece.faces.has(:left_cap) { 0 } else if piece.faces.has(:right_cap) { 1 } else { 2 }
  })

  pieces
}

// Doubles a loop. Its own nodes and edges become the right rim. Those of the left rim are new, and
// are numbered after all the others, in the loop's order.
fn Surface.rings_with_loop_doubled(self, darts: [Dart]) -> Rings {
  proved require @is_simple_loop(darts)
  claim @opens_into(darts, result)

  var orders = copy @nodes.lists
  for at, onward in darts {
    invariant @is_opened_before(darts, orders, at)
    invariant at == 0 or orders[orders.size - 1].has(@left_copy(darts, at - 1))

    before = (at - 1).floor_mod(darts.size)
    back = darts[before].reversed()
    on_right = @darts_between(back, onward)
    on_left = @darts_between(onward, back)
    proof both_rims_are_in_order(self, darts, at, before, on_right, on_left)
    orders[@tail(onward)] = [back] + on_right + [onward]
    orders.push([@left_copy(darts, at)] + on_left + [@left_copy(darts, before).reversed()])
  }

  proof other_nodes_are_in_order(self, darts)
  Rings.of(orders) catch _ { panic("each dart went to one side of the loop") }
}

fn Surface.left_copy(self, darts: [Dart], at: Size) -> Dart {
  Dart { ..darts[at], edge: @edge_count() + at }
}

// Takes the nodes of this surface, which have been opened along a loop unless that's empty.
fn Surface.loop_opening(self, darts: [Dart], take rings: Frozen<Rings>) -> Opening {
  proved require @opens_into(darts, rings)
  claim @is_opened_as(result) and @opens_loop(result, darts)

  var caps = Map<Dart, FaceSource>()
  caps.reserve(2 * darts.size)
  for at, dart in darts {
    invariant @caps_loop_before(darts, caps, at)

    caps[@left_copy(darts, at)] = :left_cap
    caps[dart.reversed()] = :right_cap
  }

  forest = Forest.of(rings)
  proof bare_rings_are_alone(forest, rings, List.filled(rings.edge_count, false))
  opening = Opening {
    nodes: List.filled_by(rings.lists.size, node => if node < @node_count() {
      Int(node)
    } else {
      @tail(darts[node - @node_count()])
    }),
    edges: List.filled_by(rings.edge_count, edge => if edge < @edge_count() {
      Int(edge)
    } else {
      darts[edge - @edge_count()].edge
    }),
    rings,
    caps,
    homes: forest.visits.map(visit => visit.tree),
    piece_count: forest.roots.size,
    faces_at_nodes: @faces_at_nodes(),
  }

  prove are_homes(opening.homes, opening.piece_count, opening.rings)
  proof a_doubled_loop_is_an_opening(self, darts, opening)
  opening
}
