// Why a cut loses nothing. The seam is the loop, or is empty for a split. An opened dart or node is
// one of the surface once the seam has been doubled, and before it's taken apart.
part of surfaces

spec fn Surface.is_seam(self, seam: [Dart]) -> Bool { seam.size == 0 or @is_simple_loop(seam) }

spec fn Surface.has_opened(self, seam: [Dart], dart: Dart) -> Bool {
  dart.edge < @edge_count() + seam.size
}

// The dart that an opened one was.
spec fn Surface.closed(self, seam: [Dart], dart: Dart) -> Dart {
  require @has_opened(seam, dart)

  if @has(dart) { dart } else { Dart { ..dart, edge: seam[dart.edge - @edge_count()].edge } }
}

spec fn Surface.closed_node(self, seam: [Dart], node: Int) -> Int {
  require @is_seam(seam), 0 <= node < @node_count() + seam.size

  if node < @node_count() { node } else { @tail(seam[node - @node_count()]) }
}

spec fn Surface.closed_edge(self, seam: [Dart], edge: Int) -> Int {
  require 0 <= edge < @edge_count() + seam.size

  if edge < @edge_count() { edge } else { seam[edge - @edge_count()].edge }
}

// Whether these opened darts are an order for a node, or for its copy on one rim.
spec fn Surface.is_opened_order(self, seam: [Dart], order: [Dart], node: Int) -> Bool {
  require @is_seam(seam)

  (every dart in order {
    @has_opened(seam, dart) and @tail(@closed(seam, dart)) == node
  })
    and every at, dart in order {
      @may_follow(seam, dart, order[if at + 1 < order.size { at + 1 } else { 0 }])
    }
}

// Whether the nodes of a loop have been opened up to some position, and the rest are as they were.
spec fn Surface.is_opened_before(self, darts: [Dart], orders: [List<Dart>], at: Int) -> Bool {
  require @is_simple_loop(darts), 0 <= at <= darts.size

  orders.size == @node_count() + at and every node, order in orders {
    if node >= @node_count() or @passes(darts[..at], node) {
      order.size > 0 and @is_opened_order(darts, order, @closed_node(darts, node))
    } else {
      order == @darts_at(node)
    }
  }
}

// Whether these darts are the whole way around a node from one dart to another, without those two.
spec fn Surface.are_between(self, darts: [Dart], first: Dart, last: Dart) -> Bool {
  require @has(first)

  (every dart in darts {
    @has(dart) and @tail(dart) == @tail(first) and dart != first and dart != last
  })
    and @next_at_node(first) == (darts.first() else last)
    and every at, dart in darts { @next_at_node(dart) == (darts.get(at + 1) else last) }
}

// A rim's order goes from one copy of the loop's darts at a node to a copy of the other.
proof fn rim_is_in_order(surface: Surface, seam: [Dart], first: Dart, between: [Dart], last: Dart) {
  require surface.is_simple_loop(seam),
    surface.has_opened(seam, first),
    surface.has_opened(seam, last)

  spec from = surface.closed(seam, first)
  spec to = surface.closed(seam, last)

  require surface.are_between(between, from, to), surface.tail(from) == surface.tail(to)
  require every dart in between { not uses_edge(seam, dart.edge) }
  require surface.is_on_cap(seam, first), not surface.is_on_cap(seam, first.reversed())
  require surface.is_on_cap(seam, last.reversed()), not surface.is_on_cap(seam, last)

  claim surface.is_opened_order(seam, [first] + between + [last], surface.tail(from))
}

proof fn both_rims_are_in_order(
  surface: Surface,
  darts: [Dart],
  at: Size,
  before: Size,
  on_right: [Dart],
  on_left: [Dart],
) {
  require surface.is_simple_loop(darts),
    at < darts.size,
    before == if at > 0 { at - 1 } else { darts.size - 1 }
  require surface.edge_count() + darts.size <= 1 << 56

  spec onward = darts[at]
  spec back = darts[before].reversed()
  spec left_onward = Dart { ..onward, edge: surface.edge_count() + at }
  spec left_back = Dart { ..back, edge: surface.edge_count() + before }

  require surface.are_between(on_right, back, onward), surface.are_between(on_left, onward, back)

  claim surface.is_opened_order(darts, [back] + on_right + [onward], surface.tail(onward))
  claim surface.is_opened_order(darts, [left_onward] + on_left + [left_back], surface.tail(onward))

  // This is why the loop has to be simple: it has no other dart at this node.
  prove every dart: Dart {
    if surface.has(dart)
        and surface.tail(dart) == surface.tail(onward)
        and uses_edge(darts, dart.edge) {
      dart == back or dart == onward
    }
  }

  rim_is_in_order(surface, darts, back, on_right, onward)
  rim_is_in_order(surface, darts, left_onward, on_left, left_back)
}

proof fn other_nodes_are_in_order(surface: Surface, seam: [Dart]) {
  require surface.is_seam(seam)
  claim every node in 0..surface.node_count() {
    if not surface.passes(seam, node) {
      surface.is_opened_order(seam, surface.darts_at(node), node)
    }
  }
}

spec fn Surface.opens_into(self, seam: [Dart], opened: Rings) -> Bool {
  @is_seam(seam)
    and opened.lists.size == @node_count() + seam.size
    and opened.edge_count == @edge_count() + seam.size
    and opened.bare_count() == @nodes.bare_count()
    and every node, order in opened.lists {
      @is_opened_order(seam, order, @closed_node(seam, node))
    }
}

spec fn is_rising_below(numbers: [Int], limit: Int) -> Bool {
  every j, number in numbers {
    0 <= number < limit and every i in 0..j { numbers[i] < number }
  }
}

// The dart that one of a component's was, before its edges were numbered afresh.
spec fn Component.is_renumbering(self, dart: Dart, earlier: Dart) -> Bool {
  dart.edge < @edges.size
    and @edges[dart.edge] == earlier.edge
    and dart.is_backward == earlier.is_backward
}

spec fn Component.copies_orders(self, rings: Rings) -> Bool {
  is_rising_below(@nodes, rings.lists.size)
    and @orders.size == @nodes.size
    and every node, order in @orders {
      order.size == rings.lists[@nodes[node]].size
        and every at, dart in order { @is_renumbering(dart, rings.lists[@nodes[node]][at]) }
    }
}

spec fn empty_count(lists: [List<Dart>]) -> Int { lists.count(list => list.size == 0) }

spec fn Component.is_taken_from(self, rings: Rings) -> Bool {
  @copies_orders(rings) and is_rising_below(@edges, rings.edge_count) and every dart: Dart {
    if dart.edge < rings.edge_count and @edges.has(dart.edge) { @nodes.has(rings.ring_of(dart)) }
  }
}

// Whether the edges that have a new number are under it in their tree's component, and in no other.
spec fn are_edges_dealt(
  components: [Component],
  rings: Rings,
  forest: Forest,
  new_edges: [Size],
) -> Bool {
  require forest.spans(rings, List.filled(rings.edge_count, false)),
    new_edges.size <= rings.edge_count

  components.size == forest.roots.size
    and (every tree, component in components {
      is_rising_below(component.edges, new_edges.size)
        and every edge in component.edges { tree_of_edge(rings, forest, edge) == tree }
    })
    and every edge, number in new_edges {
      components[tree_of_edge(rings, forest, edge)].edges.get(number) == edge
    }
}

spec fn tree_of_edge(rings: Rings, forest: Forest, edge: Int) -> Int {
  require forest.visits.size == rings.lists.size, 0 <= edge < rings.edge_count

  forest.visits[rings.ring_of(Dart.forward(edge))].tree
}

spec fn are_components_of(components: [Component], rings: Rings) -> Bool {
  (every component in components { component.is_taken_from(rings) })
    and components.sum(each => empty_count(each.orders)) == rings.bare_count()
    and (every node: Int {
      components.sum(each => each.nodes.count_of(node)) == Int(0 <= node < rings.lists.size)
    })
    and every edge: Int {
      components.sum(each => each.edges.count_of(edge)) == Int(0 <= edge < rings.edge_count)
    }
}

// Just what the code does to make a piece.
spec fn Surface.makes_piece(self, seam: [Dart], component: Component, piece: Piece) -> Bool {
  @is_seam(seam)
    and piece.surface.nodes.lists == component.orders
    and @labels_faces(seam, component.edges, piece)
    and piece.nodes.size == component.nodes.size
    and piece.edges.size == component.edges.size
    and (every at, node in component.nodes {
      0 <= node < @node_count() + seam.size and piece.nodes[at] == @closed_node(seam, node)
    })
    and every at, edge in component.edges {
      0 <= edge < @edge_count() + seam.size and piece.edges[at] == @closed_edge(seam, edge)
    }
}

spec fn Surface.makes_pieces(self, seam: [Dart], components: [Component], pieces: [Piece]) -> Bool {
  pieces.size == components.size
    and every at, piece in pieces { @makes_piece(seam, components[at], piece) }
}

proof fn pieces_share_the_surface(
  surface: Surface,
  seam: [Dart],
  opened: Rings,
  components: [Component],
  pieces: [Piece],
) {
  require surface.opens_into(seam, opened), are_components_of(components, opened)
  require surface.makes_pieces(seam, components, pieces)
  require surface.leaves_bare_faces(pieces, [])
  claim surface.is_shared_among(pieces, seam)

  prove every at, piece in pieces { piece.is_true_to(surface) } by {
    piece_is_true(surface, seam, opened, components[at], piece)
  }

  prove every at, piece in pieces { piece.is_capped_along(seam) } by {
    piece_is_capped(surface, seam, opened, components[at], piece)
  }

  prove every face in 0..surface.face_count() { face_copies(pieces, face) == 1 } by {
    if not surface.is_bare_face(face) {
      face_is_in_one_piece(surface, seam, opened, components, pieces, face)
    }
  }

  prove every node in 0..surface.node_count() {
    node_copies(pieces, node) == 1 + Int(surface.passes(seam, node))
  } by {
    twin = surface.node_count()
      + (seam.find_where(dart => surface.has(dart) and surface.tail(dart) == node) else seam.size)
    prove surface.passes(seam, node) == (twin < opened.lists.size)
    merged_lists_add_counts(components, each => each.nodes, pieces, each => each.nodes, node, twin)
    prove components.sum(each => each.nodes.count_of(node)) == 1
    prove components.sum(each => each.nodes.count_of(twin)) == Int(twin < opened.lists.size)
  }

  prove every edge in 0..surface.edge_count() {
    edge_copies(pieces, edge) == 1 + Int(uses_edge(seam, edge))
  } by {
    twin = surface.edge_count() + (seam.find_where(dart => dart.edge == edge) else seam.size)
    prove uses_edge(seam, edge) == (twin < opened.edge_count)
    merged_lists_add_counts(components, each => each.edges, pieces, each => each.edges, edge, twin)
    prove components.sum(each => each.edges.count_of(twin)) == Int(twin < opened.edge_count)
  }
}
