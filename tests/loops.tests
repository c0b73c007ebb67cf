import surfaces { Dart, Link, LoopError, RouteError, Surface }
import ./samples { FewEdges, all_darts, drawn, east, lists_of, north, pretzel, torus }

test "a loop can be given by its nodes" {
  expect torus(3, 3).loop_through([0, 1, 2]) == [east(0), east(1), east(2)]
  expect torus(3, 3).loop_through([0, 1, 4, 3])
    == [east(0), north(1), east(3).reversed(), north(0).reversed()]
  expect Surface.from_edges([[0, 0]]).loop_through([0]) == [Dart.forward(0)]
}

expect torus(3, 3).loop_through([]) fails LoopError.empty
expect torus(3, 3).loop_through([0, 9]) fails RouteError.unknown_node(9)
expect torus(3, 3).loop_through([-1]) fails RouteError.unknown_node(-1)
expect torus(3, 3).loop_through([0, 1, 4]) fails RouteError.no_edge(Link { node: 4, neighbor: 0 })

expect torus(2, 3).loop_through([0, 1]) fails RouteError.several_edges(Link {
  node: 0,
  neighbor: 1,
})

expect pretzel(1).loop_through([0]) fails RouteError.several_edges(Link { node: 0, neighbor: 0 })
expect torus(3, 3).loop_through([0, 1, 2, 0, 3, 6]) fails LoopError.repeated_node(0)
expect torus(3, 3).loop_through([0, 1, 2, 0]) fails LoopError.repeated_node(0)
expect torus(3, 3).loop_through([0, 1, 0, 3]) fails LoopError.repeated_node(0)

expect torus(3, 3).check_loop([Dart.forward(18)]) fails :unknown_edge(18)
expect torus(3, 3).check_loop([east(0), east(1)]) fails :gap_after(1)
expect torus(3, 3).check_loop([east(0), east(2), east(1)]) fails :gap_after(0)
expect torus(3, 3).check_loop([east(0), east(0).reversed()]) fails :repeated_edge(0)

test "a self-loop is a simple loop, and so are two parallel edges" {
  pretzel(1).check_loop([Dart.backward(1)])
  torus(2, 3).check_loop([east(0), east(1)])
}

test "a step is refused however many parallel edges make it ambiguous" {
  count = each(2..=5)
  edges = List.filled_by(count, edge => Int(edge))
  triangle = Surface.from_edges([[count, count + 1], [count] + edges, edges + [count + 1]])
  expect triangle.loop_through([0, 1, 2]) fails RouteError.several_edges(Link {
    node: 1,
    neighbor: 2,
  })

  expect pretzel(count).loop_through([0]) fails RouteError.several_edges(_)
}

test "the edge that's named as repeated is the one that was used twice" {
  dart = Dart.at_index(each(0..36))
  expect torus(3, 3).check_loop([dart, dart.reversed()]) fails :repeated_edge(dart.edge)
}

// The first fault along a route, or else its darts, as text.
fn plain_route(surface: Surface, nodes: [Int]) -> Text {
  if nodes.is_empty() { return "{LoopError.empty}" }
  for node in nodes {
    if node < 0 or node >= surface.node_count() { return "{RouteError.unknown_node(node)}" }
  }

  var darts = List<Dart>()
  for at, node in nodes {
    if nodes[..at].has(node) { return "{LoopError.repeated_node(node)}" }
    link = Link { node, neighbor: nodes[(at + 1) % nodes.size] }
    ways = all_darts(surface)
      .filter(dart => surface.tail(dart) == node and surface.head(dart) == link.neighbor)
    if ways.is_empty() { return "{RouteError.no_edge(link)}" }
    if ways.any(dart => dart.edge != ways[0].edge) { return "{RouteError.several_edges(link)}" }
    darts.push(ways[0])
  }

  if darts.size == 2 and darts[0].edge == darts[1].edge {
    return "{LoopError.repeated_edge(darts[0].edge)}"
  }

  "{darts}"
}

test "each short route gives its darts, or its first fault" (edges: FewEdges) {
  surface = drawn(edges)
  for nodes in lists_of<Int>([0, 1, 2, 3, 4], 4) {
    answer = {
      "{surface.loop_through(nodes)}"
    } catch e {
      match e {
        RouteError(reason) => "{reason}"
        LoopError(reason) => "{reason}"
      }
    }

    expect answer == plain_route(surface, nodes)
  }
}
