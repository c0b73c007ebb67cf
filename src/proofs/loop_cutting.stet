// Why doubling a loop opens the surface. For a split, the loop is empty. An opened dart or node is
// one of the surface once the loop has been doubled, and before it's taken apart.
part of surfaces

spec fn Surface.is_loop_or_empty(self, doubled: [Dart]) -> Bool {
  doubled.size == 0 or @is_simple_loop(doubled)
}

spec fn Surface.has_opened(self, doubled: [Dart], dart: Dart) -> Bool {
  dart.edge < @edge_count() + doubled.size
}

// The dart that an opened one was.
spec fn Surface.closed(self, doubled: [Dart], dart: Dart) -> Dart {
  require @has_opened(doubled, dart)

  if @has(dart) {
    dart
  } else {
    Dart { ..dart, edge: doubled[dart.edge - @edge_count()].edge }
  }
}

spec fn Surface.closed_node(self, doubled: [Dart], node: Int) -> Int {
  require @is_loop_or_empty(doubled), 0 <= node < @node_count() + doubled.size

  if node < @node_count() { node } else { @tail(doubled[node - @node_count()]) }
}

// Whether an opened dart has a cap on its right.
spec fn Surface.is_on_cap(self, doubled: [Dart], dart: Dart) -> Bool {
  require @has_opened(doubled, dart)

  if @has(dart) {
    doubled.has(dart.reversed())
  } else {
    @closed(doubled, dart) == doubled[dart.edge - @edge_count()]
  }
}

// Whether one opened dart may follow another at a node. Between them is a cap, or an original
// corner.
spec fn Surface.may_follow(self, doubled: [Dart], dart: Dart, next: Dart) -> Bool {
  require @is_loop_or_empty(doubled), @has_opened(doubled, dart), @has_opened(doubled, next)

  @is_on_cap(doubled, dart.reversed()) == @is_on_cap(doubled, next)
    and (@is_on_cap(doubled, next)
      or @closed(doubled, next) == @next_at_node(@closed(doubled, dart)))
}

// Whether these opened darts are an order for a node, or for its copy on one rim.
spec fn Surface.is_opened_order(self, doubled: [Dart], order: [Dart], node: Int) -> Bool {
  require @is_loop_or_empty(doubled)

  (every dart in order {
    @has_opened(doubled, dart) and @tail(@closed(doubled, dart)) == node
  })
    and every at, dart in order {
      @may_follow(doubled, dart, order[if at + 1 < order.size { at + 1 } else { 0 }])
        and (at == 0 or not @is_on_cap(doubled, dart))
    }
}

// Whether the nodes of a loop have been opened up to some position, and the rest are as they were.
spec fn Surface.is_opened_before(self, darts: [Dart], orders: [List<Dart>], at: Int) -> Bool {
  require @is_simple_loop(darts), 0 <= at <= darts.size

  orders.size == @node_count() + at and every node, order in orders {
    if node >= @node_count() or @passes(darts[..at], node) {
      order.size > 0 and @is_opened_order(darts, order, @closed_node(darts, node))
    } else {
      order == @darts_at(node)
    }
  }
}

// A rim's order goes from one copy of the loop's darts at a node to a copy of the other.
proof fn rim_is_in_order(
  surface: Surface,
  doubled: [Dart],
  first: Dart,
  between: [Dart],
  last: Dart,
) {
  require surface.is_simple_loop(doubled),
    surface.has_opened(doubled, first),
    surface.has_opened(doubled, last)

  spec from = surface.closed(doubled, first)
  spec to = surface.closed(doubled, last)

  require surface.are_between(between, from, to), surface.tail(from) == surface.tail(to)
  require every dart in between { not edges_of(doubled).has(dart.edge) }
  require surface.is_on_cap(doubled, first), not surface.is_on_cap(doubled, first.reversed())
  require surface.is_on_cap(doubled, last.reversed()), not surface.is_on_cap(doubled, last)

  claim surface.is_opened_order(doubled, [first] + between + [last], surface.tail(from))
}

proof fn both_rims_are_in_order(
  surface: Surface,
  darts: [Dart],
  at: Size,
  before: Size,
  on_right: [Dart],
  on_left: [Dart],
) {
  require surface.is_simple_loop(darts),
    at < darts.size,
    before == if at > 0 { at - 1 } else { darts.size - 1 }
  require surface.edge_count() + darts.size <= Size.largest()  // So that each copy fits in a Dart.

  spec onward = darts[at]
  spec back = darts[before].reversed()
  spec left_onward = Dart { ..onward, edge: surface.edge_count() + at }
  spec left_back = Dart { ..back, edge: surface.edge_count() + before }

  require surface.are_between(on_right, back, onward), surface.are_between(on_left, onward, back)

  claim surface.is_opened_order(darts, [back] + on_right + [onward], surface.tail(onward))
  claim surface.is_opened_order(darts, [left_onward] + on_left + [left_back], surface.tail(onward))

  // This is why the loop has to be simple: it has no other dart at this node.
  prove every dart: Dart {
    if surface.has(dart)
        and surface.tail(dart) == surface.tail(onward)
        and edges_of(darts).has(dart.edge) {
      dart == back or dart == onward
    }
  }

  rim_is_in_order(surface, darts, back, on_right, onward)
  rim_is_in_order(surface, darts, left_onward, on_left, left_back)
}

proof fn other_nodes_are_in_order(surface: Surface, doubled: [Dart]) {
  require surface.is_loop_or_empty(doubled)
  claim every node in 0..surface.node_count() {
    if not surface.passes(doubled, node) {
      surface.is_opened_order(doubled, surface.darts_at(node), node)
    }
  }
}

spec fn Surface.opens_into(self, doubled: [Dart], opened: Rings) -> Bool {
  @is_loop_or_empty(doubled)
    and opened.lists.size == @node_count() + doubled.size
    and opened.edge_count == @edge_count() + doubled.size
    and every node, order in opened.lists {
      @is_opened_order(doubled, order, @closed_node(doubled, node))
        and (order.size > 0 or @darts_at(@closed_node(doubled, node)).size == 0)
    }
}

// Whether the caps are those of a loop's darts up to some position.
spec fn Surface.caps_loop_before(
  self,
  darts: [Dart],
  caps: Map<Dart, FaceSource>,
  at: Int,
) -> Bool {
  require 0 <= at <= darts.size

  (every _, cap in caps { cap is :left_cap | :right_cap }) and every dart: Dart {
    caps.has(dart)
      == if @has(dart) {
        darts[..at].has(dart.reversed())
      } else {
        dart.edge < @edge_count() + at and @is_on_cap(darts, dart)
      }
  }
}

// Whether an opening's lists say what the nodes and edges of a doubled loop were.
spec fn Surface.lists_loop(self, darts: [Dart], opening: Opening) -> Bool {
  require @is_loop_or_empty(darts)

  opening.nodes.size == @node_count() + darts.size
    and opening.edges.size == @edge_count() + darts.size
    and (every node, was in opening.nodes { was == @closed_node(darts, node) })
    and every edge, was in opening.edges {
      was == if edge < @edge_count() { edge } else { darts[edge - @edge_count()].edge }
    }
}

// Whether an opening doubles just the nodes and edges of a loop.
spec fn Surface.opens_loop(self, opening: Opening, darts: [Dart]) -> Bool {
  (every _, cap in opening.caps { cap is :left_cap | :right_cap })
    and (every node in 0..@node_count() {
      opening.nodes.count_of(node) == 1 + Int(@passes(darts, node))
    })
    and every edge in 0..@edge_count() {
      opening.edges.count_of(edge) == 1 + Int(edges_of(darts).has(edge))
    }
}

proof fn a_doubled_loop_is_an_opening(surface: Surface, darts: [Dart], opening: Opening) {
  require surface.opens_into(darts, opening.rings), surface.lists_loop(darts, opening)
  require surface.caps_loop_before(darts, opening.caps, darts.size)
  require are_homes(opening.homes, opening.piece_count, opening.rings)
  require surface.are_faces_at_nodes(opening.faces_at_nodes)
  claim surface.is_opened_as(opening) and surface.opens_loop(opening, darts)

  the_loop_is_listed_twice(surface, darts, opening)
  prove opening.is_within(surface)
  prove every dart: Dart {
    if opening.has(dart) {
      old_dart(opening.edges, dart) == surface.closed(darts, dart)
        and opening.caps.has(dart) == surface.is_on_cap(darts, dart)
    }
  }

  prove opening.is_in_order(surface)
  prove every dart: Dart {
    if surface.has(dart) {
      any opened: Dart { opening.keeps_side(opened, dart) }
    }
  } by {
    if darts.find(dart.reversed()) is some(at) {
      prove opening.keeps_side(Dart { ..dart, edge: surface.edge_count() + at }, dart)
    } else {
      prove opening.keeps_side(dart, dart)
    }
  }

  prove opening.has_each_side_once(surface)
  prove opening.caps_each_copy()
  prove opening.keeps_bare_nodes(surface)
}

proof fn the_loop_is_listed_twice(surface: Surface, darts: [Dart], opening: Opening) {
  require surface.is_loop_or_empty(darts), surface.lists_loop(darts, opening)
  claim every node in 0..surface.node_count() {
    opening.nodes.count_of(node) == 1 + Int(surface.passes(darts, node))
  }

  claim every edge in 0..surface.edge_count() {
    opening.edges.count_of(edge) == 1 + Int(edges_of(darts).has(edge))
  }
}
