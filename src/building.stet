// Ways to give the order at each node without naming darts.
part of surfaces

// Takes, for each node, the numbers of its edges in counterclockwise order. The edges have to be
// numbered from 0 with no gaps, and each listed twice. An edge runs forward from where it's first
// listed.
pub fn Surface.from_edges(orders: [List<Int>]) -> Surface fails OrderError {
  var seen = Set<Size>()
  Surface.from_darts(orders.map(order => order.map(number => {
    edge = Size.of(number) else fail OrderError.negative_edge(number)
    is_backward = seen.has(edge)
    seen.add(edge)
    Dart { edge, is_backward }
  })))
}

pub data Link { node: Int, neighbor: Int }

pub type NeighborError = unknown_node(Link) | one_sided(Link) | repeated(Link)

NeighborError is Shown {
  fn text(self) -> Text {
    match self {
      :unknown_node(link) => "node {link.node} lists {link.neighbor}, which isn't a node"
      :one_sided(link) =>
        "node {link.node} lists {link.neighbor}, but that edge's other end isn't listed"
      :repeated(link) => "node {link.node} has several edges to {link.neighbor}, so use from_edges"
    }
  }
}

// Takes, for each node, its neighbors in counterclockwise order. A node with a self-loop lists
// itself twice. The edges are numbered as they're first listed, and run forward from there.
//
// Parallel edges are refused, since these lists can't say which of their ends belong together, and
// a wrong guess would give another surface.
pub fn Surface.from_neighbors(neighbors: [List<Int>]) -> Surface fails NeighborError {
  var edges = Map<Link, Size>(), has_both_ends = List<Bool>(), orders = List<List<Dart>>()
  for node, around in neighbors {
    var order = List<Dart>()
    for neighbor in around {
      link = Link { node, neighbor }
      if not 0 <= neighbor < neighbors.size { fail :unknown_node(link) }
      if edges.get(Link { node: neighbor, neighbor: node }) is some(edge) {
        if has_both_ends[edge] { fail :repeated(link) }
        has_both_ends[edge] = true
        order.push(Dart.backward(edge))
      } else {
        if edges.has(link) { fail :repeated(link) }
        order.push(Dart.forward(edges.size))
        edges[link] = edges.size
        has_both_ends.push(false)
      }
    }

    orders.push(order)
  }

  for link, edge in edges {
    if not has_both_ends[edge] { fail :one_sided(link) }
  }

  Surface.from_darts(orders) catch _ { panic("each edge was given both of its darts") }
}
