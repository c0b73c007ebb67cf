part of surfaces

// How often a link is listed before `neighbors[node][at]`.
spec fn times_before(neighbors: [List<Int>], link: Link, node: Int, at: Int) -> Int {
  require at == 0 or (0 <= node < neighbors.size and 0 <= at <= neighbors[node].size)

  if link.node < node {
    times_listed(neighbors, link)
  } else if link.node == node and at > 0 {
    neighbors[node][..at].count_of(link.neighbor)
  } else {
    0
  }
}

// Each link that's been read has started an edge or ended one, once.
spec fn are_links_counted(
  neighbors: [List<Int>],
  edges: Map<Link, Size>,
  has_both_ends: [Bool],
  node: Int,
  at: Int,
) -> Bool {
  require at == 0 or (0 <= node < neighbors.size and 0 <= at <= neighbors[node].size)

  every link: Link {
    times_before(neighbors, link, node, at)
      == Int(edges.has(link))
        + Int(edges.get(link.reversed()) is some(edge) and has_both_ends.get(edge) == true)
  }
}

// `links` has the link that started each edge, which is how its forward dart goes.
spec fn are_numbered(links: [Link], edges: Map<Link, Size>, node_count: Int) -> Bool {
  links.size == edges.size
    and (every edge, link in links { edges.get(link) == edge })
    and every link, edge in edges {
      edge < links.size
        and links[edge] == link
        and 0 <= link.neighbor < node_count
        and (link.node == link.neighbor or not edges.has(link.reversed()))
    }
}

spec fn follows_links(order: [Dart], links: [Link], node: Int, around: [Int]) -> Bool {
  order.size == around.size and every at, dart in order {
    dart.edge < links.size
      and (if dart.is_backward { links[dart.edge].reversed() } else { links[dart.edge] })
        == Link { node, neighbor: around[at] }
  }
}

proof fn darts_lead_to_neighbors(surface: Surface, links: [Link], neighbors: [List<Int>]) {
  require surface.node_count() == neighbors.size
  require every node in 0..surface.node_count() {
    follows_links(surface.darts_at(node), links, node, neighbors[node])
  }

  claim surface.has_neighbors(neighbors)
}
