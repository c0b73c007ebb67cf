part of surfaces

// Whether each dart has its number as its edge, or else the largest edge if that's too large.
spec fn has_edges(darts: [Dart], numbers: [Int]) -> Bool {
  darts.size == numbers.size
    and every at, dart in darts { dart.edge == min(numbers[at], Size.largest()) }
}

// How many of an edge's listings are this dart, if only the first is forward.
spec fn share_of(dart: Dart, times: Int) -> Int {
  if dart.is_backward { max(times - 1, 0) } else { min(times, 1) }
}

// Whether these are one node's darts, given the edges that were seen before it and after it.
spec fn are_next_darts(darts: [Dart], numbers: [Int], before: Set<Size>, after: Set<Size>) -> Bool {
  has_edges(darts, numbers)
    and (every edge in 0..Size.largest() {
      after.has(edge) == (before.has(edge) or numbers.count_of(edge) > 0)
    })
    and every dart: Dart {
      if dart.edge < Size.largest() {
        darts.count_of(dart) + share_of(dart, Int(before.has(dart.edge)))
          == share_of(dart, Int(before.has(dart.edge)) + numbers.count_of(dart.edge))
      }
    }
}

spec fn are_edges_seen(seen: Set<Size>, orders: [List<Int>]) -> Bool {
  every edge in 0..Size.largest() { seen.has(edge) == (listings(orders, edge) > 0) }
}

spec fn are_darts_for(darts: [List<Dart>], orders: [List<Int>]) -> Bool {
  darts.size == orders.size
    and (every node, order in darts { has_edges(order, orders[node]) })
    and every dart: Dart {
      if dart.edge < Size.largest() {
        darts.sum(order => order.count_of(dart)) == share_of(dart, listings(orders, dart.edge))
      }
    }
}

proof fn faults_of_darts_are_of_edges(darts: [List<Dart>], orders: [List<Int>]) {
  require are_darts_for(darts, orders)
  claim every reason: OrderError {
    if reason.is_true_of(darts) and reason.is_below_largest_edge() {
      is_fault_of_edges(reason, orders)
    }
  }
}

// How often a link is listed before `neighbors[node][at]`.
spec fn times_before(neighbors: [List<Int>], link: Link, node: Int, at: Int) -> Int {
  require at == 0 or (0 <= node < neighbors.size and 0 <= at <= neighbors[node].size)

  if link.node < node {
    times_listed(neighbors, link)
  } else if link.node == node and at > 0 {
    neighbors[node][..at].count_of(link.neighbor)
  } else {
    0
  }
}

// Each link that's been read has started an edge or ended one, once.
spec fn are_links_counted(
  neighbors: [List<Int>],
  edges: Map<Link, Size>,
  has_both_ends: [Bool],
  node: Int,
  at: Int,
) -> Bool {
  require at == 0 or (0 <= node < neighbors.size and 0 <= at <= neighbors[node].size)

  every link: Link {
    times_before(neighbors, link, node, at)
      == Int(edges.has(link))
        + Int(edges.get(link.reversed()) is some(edge) and has_both_ends.get(edge) == true)
  }
}

// `links` has the link that started each edge, which is how its forward dart goes.
spec fn are_numbered(links: [Link], edges: Map<Link, Size>, node_count: Int) -> Bool {
  links.size == edges.size
    and (every edge, link in links { edges.get(link) == edge })
    and every link, edge in edges {
      edge < links.size
        and links[edge] == link
        and 0 <= link.neighbor < node_count
        and (link.node == link.neighbor or not edges.has(link.reversed()))
    }
}

spec fn follows_links(order: [Dart], links: [Link], node: Int, around: [Int]) -> Bool {
  order.size == around.size and every at, dart in order {
    dart.edge < links.size
      and (if dart.is_backward { links[dart.edge].reversed() } else { links[dart.edge] })
        == Link { node, neighbor: around[at] }
  }
}

proof fn darts_lead_to_neighbors(surface: Surface, links: [Link], neighbors: [List<Int>]) {
  require surface.node_count() == neighbors.size
  require every node in 0..surface.node_count() {
    follows_links(surface.darts_at(node), links, node, neighbors[node])
  }

  claim surface.has_neighbors(neighbors)
}
