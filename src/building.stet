// Ways to give the order at each node without naming darts.
part of surfaces

// Whether what a refusal says about these lists of edge numbers is true. An edge's first listing is
// its forward dart, and any later one is its backward dart.
pub spec fn is_fault_of_edges(reason: OrderError, orders: [List<Int>]) -> Bool {
  match reason {
    :negative_edge(number) => number < 0 and listings(orders, number) > 0
    :repeated(dart) => dart.is_backward and listings(orders, dart.edge) > 2
    :missing(dart) => listings(orders, dart.edge) <= Int(dart.is_backward) and any order in orders {
      any number in order { number >= dart.edge }
    }
  }
}

spec fn listings(orders: [List<Int>], number: Int) -> Int {
  orders.sum(order => order.count_of(number))
}

// Takes, for each node, the numbers of its edges in counterclockwise order. The edges have to be
// numbered from 0 with no gaps, and each listed twice. An edge runs forward from where it's first
// listed.
pub fn Surface.from_edges(orders: [List<Int>]) -> Surface fails OrderError {
  claim if succeeds {
    result.node_count() == orders.size
      and every node, order in orders { result.darts_at(node).map(dart => Int(dart.edge)) == order }
  }

  claim if fails OrderError(reason) { is_fault_of_edges(reason, orders) }
  claim terminates

  var seen = Set<Size>(), darts = List<List<Dart>>()
  for node, order in orders {
    invariant are_darts_for(darts, orders[..node]) and are_edges_seen(seen, orders[..node])

    darts.push(darts_for(order, edit seen))
  }

  proof faults_of_darts_are_of_edges(darts, orders)
  Surface.from_darts(darts)
}

fn darts_for(numbers: [Int], edit seen: Set<Size>) -> List<Dart> fails OrderError {
  claim if succeeds { are_next_darts(result, numbers, old seen, seen) }
  claim if fails OrderError(reason) {
    reason is :negative_edge(number) and number < 0 and numbers.has(number)
  }

  var darts = List<Dart>()
  for number in numbers {
    if number < 0 { fail OrderError.negative_edge(number) }

    // A number that's too large for a dart leaves a gap, and so does the largest one that fits.
    // from_darts names a dart in that gap, so the caller never sees the stand-in.
    edge = min(number, Size.largest())
    darts.push(Dart { edge, is_backward: seen.has(edge) })
    seen.add(edge)
  }

  darts
}

pub data Link { node: Int, neighbor: Int }

pub type NeighborError = unknown_node(Link) | one_sided(Link) | repeated(Link)

NeighborError is Shown {
  fn text(self) -> Text {
    match self {
      :unknown_node(link) => "node {link.node} lists {link.neighbor}, which isn't a node"
      :one_sided(link) =>
        "node {link.node} lists {link.neighbor}, but that edge's other end isn't listed"
      :repeated(link) => "node {link.node} has several edges to {link.neighbor}, so use from_edges"
    }
  }
}

// Whether what a refusal says about these lists is true.
pub spec fn NeighborError.is_true_of(self, neighbors: [List<Int>]) -> Bool {
  match self {
    :unknown_node(link) =>
      times_listed(neighbors, link) > 0 and not 0 <= link.neighbor < neighbors.size
    :one_sided(link) => times_listed(neighbors, link) == 1
      and (link.node == link.neighbor or times_listed(neighbors, link.reversed()) == 0)
    :repeated(link) => times_listed(neighbors, link) > 1 + Int(link.node == link.neighbor)
  }
}

spec fn times_listed(neighbors: [List<Int>], link: Link) -> Int {
  if 0 <= link.node < neighbors.size { neighbors[link.node].count_of(link.neighbor) } else { 0 }
}

spec fn Link.reversed(self) -> Link { Link { node: @neighbor, neighbor: @node } }

// Whether each node's darts lead to these neighbors, in this order.
pub spec fn Surface.has_neighbors(self, neighbors: [List<Int>]) -> Bool {
  @node_count() == neighbors.size and every node, around in neighbors {
    @darts_at(node).size == around.size
      and every at, dart in @darts_at(node) { @head(dart) == around[at] }
  }
}

// Takes, for each node, its neighbors in counterclockwise order. A node with a self-loop lists
// itself twice. The edges are numbered as they're first listed, and run forward from there.
//
// Parallel edges are refused, since these lists can't say which of their ends belong together, and
// a wrong guess would give another surface.
pub fn Surface.from_neighbors(neighbors: [List<Int>]) -> Surface fails NeighborError {
  claim if succeeds { result.has_neighbors(neighbors) }
  claim if succeeds {
    every reason: NeighborError { not reason.is_true_of(neighbors) }
  }

  claim if fails NeighborError(reason) { reason.is_true_of(neighbors) }
  claim terminates

  spec var links = List<Link>()
  var edges = Map<Link, Size>(), has_both_ends = List<Bool>(), orders = List<List<Dart>>()
  for node, around in neighbors {
    invariant are_numbered(links, edges, neighbors.size) and has_both_ends.size == links.size
    invariant are_links_counted(neighbors, edges, has_both_ends, node, 0)
    invariant orders.size == node
      and every i, each in orders { follows_links(each, links, i, neighbors[i]) }

    var order = List<Dart>()
    for at, neighbor in around {
      invariant are_numbered(links, edges, neighbors.size) and has_both_ends.size == links.size
      invariant are_links_counted(neighbors, edges, has_both_ends, node, at)
      invariant every i, each in orders { follows_links(each, links, i, neighbors[i]) }
      invariant follows_links(order, links, node, around[..at])

      link = Link { node, neighbor }
      if not 0 <= neighbor < neighbors.size { fail :unknown_node(link) }
      if edges.get(Link { node: neighbor, neighbor: node }) is some(edge) {
        if has_both_ends[edge] { fail :repeated(link) }
        has_both_ends[edge] = true
        order.push(Dart.backward(edge))
      } else {
        if edges.has(link) { fail :repeated(link) }
        order.push(Dart.forward(edges.size))
        edges[link] = edges.size
        has_both_ends.push(false)
        spec links = links + [link]
      }
    }

    orders.push(order)
  }

  for link, edge in edges {
    if not has_both_ends[edge] { fail :one_sided(link) }
  }

  surface = Surface.from_darts(orders) catch _ { panic("each edge was given both of its darts") }
  proof darts_lead_to_neighbors(surface, links, neighbors)
  surface
}
