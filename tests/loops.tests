import surfaces { Dart, Link, LoopError, RouteError, Surface }
import ./samples { east, north, pretzel, torus }

fn board() -> Surface { torus(3, 3) }

test "a loop can be given by its nodes" {
  expect board().loop_through([0, 1, 2]) == [east(0), east(1), east(2)]
  expect board().loop_through([0, 1, 4, 3])
    == [east(0), north(1), east(3).reversed(), north(0).reversed()]
  expect Surface.from_edges([[0, 0]]).loop_through([0]) == [Dart.forward(0)]
}

expect board().loop_through([]) fails LoopError.empty
expect board().loop_through([0, 9]) fails RouteError.unknown_node(9)
expect board().loop_through([-1]) fails RouteError.unknown_node(-1)
expect board().loop_through([0, 1, 4]) fails RouteError.no_edge(Link { node: 4, neighbor: 0 })

expect torus(2, 3).loop_through([0, 1]) fails RouteError.several_edges(Link {
  node: 0,
  neighbor: 1,
})

expect pretzel(1).loop_through([0]) fails RouteError.several_edges(Link { node: 0, neighbor: 0 })
expect board().loop_through([0, 1, 2, 0, 3, 6]) fails LoopError.repeated_node(0)
expect board().loop_through([0, 1, 2, 0]) fails LoopError.repeated_node(0)
expect board().loop_through([0, 1, 0, 3]) fails LoopError.repeated_node(0)

expect board().check_loop([Dart.forward(18)]) fails :unknown_edge(18)
expect board().check_loop([east(0), east(1)]) fails :gap_after(1)
expect board().check_loop([east(0), east(2), east(1)]) fails :gap_after(0)
expect board().check_loop([east(0), east(0).reversed()]) fails :repeated_edge(0)

test "a self-loop is a simple loop, and so are two parallel edges" {
  pretzel(1).check_loop([Dart.backward(1)])
  torus(2, 3).check_loop([east(0), east(1)])
}
