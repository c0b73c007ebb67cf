// Why erasing keeps the other edges as they were.
part of surfaces

// Whether the edges that are kept, below some number, are listed in order, with their positions.
spec fn are_edges_kept(edges: [Int], new_edges: [Size], is_wall: [Bool], limit: Int) -> Bool {
  new_edges.size == limit
    and limit <= is_wall.size
    and is_rising_below(edges, limit)
    and (every at, edge in edges { is_wall[edge] and new_edges[edge] == at })
    and every edge, at in new_edges {
      if is_wall[edge] { at < edges.size and edges[at] == edge }
    }
}

spec fn Surface.wall_darts_at(self, node: Int, is_wall: [Bool]) -> [Dart] {
  require 0 <= node < @node_count(), is_wall.size == @edge_count()

  @darts_at(node).filter(dart => is_wall[dart.edge])
}

// Whether some nodes below a number are listed in order, with all those that keep an edge.
spec fn Surface.are_nodes_kept(self, nodes: [Int], is_wall: [Bool], limit: Int) -> Bool {
  require limit <= @node_count(), is_wall.size == @edge_count()

  is_rising_below(nodes, limit) and every node in 0..limit {
    if @wall_darts_at(node, is_wall).size > 0 { nodes.has(node) }
  }
}

// Whether the listed nodes that keep no edge are the lone ones below a number, by their regions.
spec fn Surface.are_lone_nodes(
  self,
  lone_nodes: [Size?],
  nodes: [Int],
  is_wall: [Bool],
  regions: Regions,
  limit: Int,
) -> Bool {
  require limit <= @node_count(), is_wall.size == @edge_count()
  require is_rising_below(nodes, limit), regions.lists_faces_of(self)

  lone_nodes.size == regions.list.size
    and (every region, lone in lone_nodes {
      if lone is some(at) {
        at < nodes.size
          and @region_at(nodes[at], regions.forest) == region
          and @is_lone(nodes[at], regions)
      }
    })
    and (every node in 0..limit {
      region = @region_at(node, regions.forest)
      regions.list[region].rims.size > 0 or lone_nodes[region] is not none
    })
    and every at, node in nodes {
      @wall_darts_at(node, is_wall).size > 0 or lone_nodes[@region_at(node, regions.forest)] == at
    }
}

// Whether one list has the darts of another, under their new numbers.
spec fn is_renumbering_of(order: [Dart], kept: [Dart], edges: [Int]) -> Bool {
  order.size == kept.size and every at, dart in order {
    dart.edge < edges.size
      and edges[dart.edge] == kept[at].edge
      and dart.is_backward == kept[at].is_backward
  }
}

spec fn Surface.are_orders_kept(
  self,
  orders: [List<Dart>],
  nodes: [Int],
  edges: [Int],
  is_wall: [Bool],
) -> Bool {
  require is_wall.size == @edge_count(), is_rising_below(nodes, @node_count())

  orders.size == nodes.size and every node, order in orders {
    is_renumbering_of(order, @wall_darts_at(nodes[node], is_wall), edges)
  }
}

spec fn Remains.are_left_of(self, before: Surface, is_wall: [Bool]) -> Bool {
  is_wall.size == before.edge_count()
    and @edges.size == @surface.edge_count()
    and are_edges_kept(@edges, @new_edges, is_wall, before.edge_count())
    and before.are_nodes_kept(@nodes, is_wall, before.node_count())
    and before.are_orders_kept(@surface.nodes.lists, @nodes, @edges, is_wall)
}

spec fn Remains.has_lone_nodes(self, before: Surface, is_wall: [Bool], regions: Regions) -> Bool {
  @are_left_of(before, is_wall)
    and regions.are_of(before, is_wall)
    and before.are_lone_nodes(@lone_nodes, @nodes, is_wall, regions, before.node_count())
}

proof fn renumbering_can_be_undone(
  before: Surface,
  is_wall: [Bool],
  edges: [Int],
  new_edges: [Size],
  node: Size,
  order: [Dart],
) {
  require is_wall.size == before.edge_count(), node < before.node_count()
  require are_edges_kept(edges, new_edges, is_wall, before.edge_count())
  require order == before.wall_darts_at(node, is_wall).map(dart => renumbered(dart, new_edges))
  claim is_renumbering_of(order, before.wall_darts_at(node, is_wall), edges)
}

// The last edge is at some node, and no later one is.
proof fn no_edge_is_lost(before: Surface, is_wall: [Bool], orders: [List<Dart>], remains: Remains) {
  require is_wall.size == before.edge_count()
  require are_edges_kept(remains.edges, remains.new_edges, is_wall, before.edge_count())
  require before.are_nodes_kept(remains.nodes, is_wall, before.node_count())
  require before.are_orders_kept(orders, remains.nodes, remains.edges, is_wall)
  require remains.surface.nodes.lists == orders
  claim remains.edges.size == remains.surface.edge_count()

  after = remains.surface
  if after.edge_count() > 0 {
    last = Dart.forward(after.edge_count() - 1)
    prove orders[after.tail(last)][after.nodes.position_of(last)] == last
    prove after.edge_count() <= remains.edges.size
  }

  if remains.edges.last() is some(edge) {
    was = Dart.forward(edge)
    kept = before.wall_darts_at(before.tail(was), is_wall)
    prove kept.has(was)
    prove remains.nodes.has(before.tail(was))
    if remains.nodes.find(before.tail(was)) is some(node) and kept.find(was) is some(at) {
      prove is_renumbering_of(orders[node], kept, remains.edges)
      prove orders[node][at].edge == remains.edges.size - 1
      prove after.has(orders[node][at])
    }
  }
}

proof fn a_dart_keeps_its_tail(before: Surface, is_wall: [Bool], remains: Remains, dart: Dart) {
  require remains.are_left_of(before, is_wall), remains.surface.has(dart)

  spec node = remains.nodes[remains.surface.tail(dart)]
  spec kept = before.wall_darts_at(node, is_wall)
  claim kept.size == remains.surface.darts_at(remains.surface.tail(dart)).size
  claim kept[remains.surface.nodes.position_of(dart)] == lifted(remains.edges, dart)
  claim before.tail(lifted(remains.edges, dart)) == node
}

proof fn a_node_stays_if_linked_or_lone(
  before: Surface,
  is_wall: [Bool],
  remains: Remains,
  regions: Regions,
  node: Size,
) {
  require remains.has_lone_nodes(before, is_wall, regions), node < before.node_count()
  claim remains.nodes.has(node)
    == (before.is_lone(node, regions) or before.wall_darts_at(node, is_wall).size > 0)
}

proof fn the_rest_is_kept(
  before: Surface,
  erased: [Int],
  is_wall: [Bool],
  remains: Remains,
  regions: Regions,
  erasure: Erasure,
) {
  require remains.has_lone_nodes(before, is_wall, regions)
  require every edge, stays in is_wall { stays == not erased.has(edge) }
  require identical(erasure.surface, remains.surface)
  require erasure.nodes == remains.nodes, erasure.edges == remains.edges
  claim erasure.lists_the_rest(before, erased) and erasure.keeps_the_orders(before, erased)

  prove every node in 0..before.node_count() {
    before.wall_darts_at(node, is_wall)
      == before.darts_at(node).filter(dart => not erased.has(dart.edge))
  } by {
    filter_same(
      before.darts_at(node),
      dart => is_wall[dart.edge],
      dart => not erased.has(dart.edge),
    )
  }

  prove every node in 0..before.node_count() {
    erasure.nodes.has(node)
      == (before.is_lowest_of_erased_part(node, erased)
        or before.wall_darts_at(node, is_wall).size > 0)
  } by {
    a_lone_node_is_lowest_of_its_part(before, erased, is_wall, regions, node)
    a_node_stays_if_linked_or_lone(before, is_wall, remains, regions, node)
  }

  prove every dart: Dart {
    if erasure.surface.has(dart) {
      erasure.nodes[erasure.surface.tail(dart)] == before.tail(lifted(erasure.edges, dart))
    }
  } by {
    a_dart_keeps_its_tail(before, is_wall, remains, dart)
  }
}
