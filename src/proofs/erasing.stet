// Why the nodes and edges that aren't erased are as they were.
part of surfaces

// Whether these are the numbers that are marked, lowest first.
spec fn are_marked(numbers: [Int], marks: [Bool]) -> Bool {
  is_rising_below(numbers, marks.size)
    and numbers.size == marks.count(is_set => is_set)
    and every number, is_set in marks { numbers.has(number) == is_set }
}

spec fn Numbering.is_of(self, stays: [Bool]) -> Bool {
  @stays == stays
    and are_marked(@old_numbers, stays)
    and @new_numbers.size == stays.size
    and every at, number in @old_numbers { @new_numbers[number] == at }
}

// Whether some nodes are listed in order, with all those that a wall touches.
spec fn Surface.has_ends_of_walls(self, nodes: [Int], is_wall: [Bool]) -> Bool {
  is_wall.size == @edge_count()
    and is_rising_below(nodes, @node_count())
    and every node in 0..@node_count() {
      if @has_wall(node, is_wall) { nodes.has(node) }
    }
}

// Whether these are the lone nodes below a number, by their regions.
spec fn Surface.are_lone_nodes(self, lone_nodes: [Size?], regions: Regions, limit: Int) -> Bool {
  require limit <= @node_count(), regions.lists_faces_of(self)

  lone_nodes.size == regions.list.size
    and (every region, lone in lone_nodes {
      if lone is some(node) {
        node < limit and @region_at(node, regions.forest) == region and @is_lone(node, regions)
      }
    })
    and every node in 0..limit {
      region = @region_at(node, regions.forest)
      regions.list[region].rims.size > 0 or lone_nodes[region] is not none
    }
}

// Says of each node whether it stays.
spec fn Surface.staying_nodes(self, is_wall: [Bool], regions: Regions) -> [Bool] {
  require regions.are_of(self, is_wall)

  range_list(0, @node_count()).map(node => @has_wall(node, is_wall) or @is_lone(node, regions))
}

// Whether one list has the darts of another, under their new numbers.
spec fn is_renumbering_of(order: [Dart], earlier: [Dart], edges: [Int]) -> Bool {
  order.size == earlier.size and every at, dart in order {
    dart.edge < edges.size
      and edges[dart.edge] == earlier[at].edge
      and dart.is_backward == earlier[at].is_backward
  }
}

// Whether each node's order has just the walls that it had, under their new numbers.
spec fn Surface.are_wall_orders(
  self,
  orders: [List<Dart>],
  nodes: [Int],
  edges: [Int],
  is_wall: [Bool],
) -> Bool {
  require is_wall.size == @edge_count(), is_rising_below(nodes, @node_count())

  orders.size == nodes.size and every node, order in orders {
    is_renumbering_of(order, @wall_darts_at(nodes[node], is_wall), edges)
  }
}

// Whether the new surface's edges are the old one's walls, in the same order at each node.
spec fn Erasure.has_walls_of(self, before: Surface, is_wall: [Bool]) -> Bool {
  @edges.size == @surface.edge_count()
    and are_marked(@edges, is_wall)
    and before.has_ends_of_walls(@nodes, is_wall)
    and before.are_wall_orders(@surface.nodes.lists, @nodes, @edges, is_wall)
}

// Whether it has the lone nodes too, and nothing else.
spec fn Erasure.is_left_of(self, before: Surface, is_wall: [Bool], regions: Regions) -> Bool {
  @has_walls_of(before, is_wall)
    and regions.are_of(before, is_wall)
    and are_marked(@nodes, before.staying_nodes(is_wall, regions))
}

proof fn renumbering_can_be_undone(
  before: Surface,
  is_wall: [Bool],
  edges: Numbering,
  node: Size,
  order: [Dart],
) {
  require is_wall.size == before.edge_count(), node < before.node_count(), edges.is_of(is_wall)
  require order == before.wall_darts_at(node, is_wall).map(dart => renumbered(dart, edges))
  claim is_renumbering_of(order, before.wall_darts_at(node, is_wall), edges.old_numbers)
}

// The last edge is at some node, and no later one is.
proof fn no_edge_is_lost(
  before: Surface,
  is_wall: [Bool],
  orders: [List<Dart>],
  nodes: [Int],
  edges: [Int],
  after: Surface,
) {
  require are_marked(edges, is_wall), before.has_ends_of_walls(nodes, is_wall)
  require before.are_wall_orders(orders, nodes, edges, is_wall), after.nodes.lists == orders
  claim edges.size == after.edge_count()

  if after.edge_count() > 0 {
    last = Dart.forward(after.edge_count() - 1)
    prove orders[after.tail(last)][after.nodes.position_of(last)] == last
    prove after.edge_count() <= edges.size
  }

  if edges.last() is some(edge) {
    was = Dart.forward(edge)
    walls = before.wall_darts_at(before.tail(was), is_wall)
    prove walls.has(was)
    prove nodes.has(before.tail(was))
    if nodes.find(before.tail(was)) is some(node) and walls.find(was) is some(at) {
      prove is_renumbering_of(orders[node], walls, edges)
      prove orders[node][at].edge == edges.size - 1
      prove after.has(orders[node][at])
    }
  }
}

proof fn a_dart_keeps_its_tail(before: Surface, is_wall: [Bool], erasure: Erasure, dart: Dart) {
  require erasure.has_walls_of(before, is_wall), erasure.surface.has(dart)

  spec node = erasure.nodes[erasure.surface.tail(dart)]
  spec walls = before.wall_darts_at(node, is_wall)
  claim walls.size == erasure.surface.darts_at(erasure.surface.tail(dart)).size
  claim walls[erasure.surface.nodes.position_of(dart)] == old_dart(erasure.edges, dart)
  claim before.tail(old_dart(erasure.edges, dart)) == node
}

proof fn the_rest_remains(
  before: Surface,
  erased: [Int],
  is_wall: [Bool],
  regions: Regions,
  erasure: Erasure,
) {
  require erasure.is_left_of(before, is_wall, regions)
  require every edge, stays in is_wall { stays == not erased.has(edge) }
  claim erasure.lists_the_rest(before, erased) and erasure.keeps_the_orders(before, erased)

  prove every node in 0..before.node_count() {
    before.wall_darts_at(node, is_wall)
      == before.darts_at(node).filter(dart => not erased.has(dart.edge))
  } by {
    filter_same(
      before.darts_at(node),
      dart => is_wall[dart.edge],
      dart => not erased.has(dart.edge),
    )
  }

  prove every node in 0..before.node_count() {
    erasure.nodes.has(node)
      == (before.is_lowest_of_erased_part(node, erased) or before.has_wall(node, is_wall))
  } by {
    a_lone_node_is_lowest_of_its_part(before, erased, is_wall, regions, node)
  }

  prove every dart: Dart {
    if erasure.surface.has(dart) {
      erasure.nodes[erasure.surface.tail(dart)] == before.tail(old_dart(erasure.edges, dart))
    }
  } by {
    a_dart_keeps_its_tail(before, is_wall, erasure, dart)
  }
}
