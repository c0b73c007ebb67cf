import surfaces { Dart, Link, LoopError, NeighborError, OrderError, RouteError }

test "a refusal says what's wrong, and where" {
  link = Link { node: 1, neighbor: 2 }
  expect "{OrderError.missing(Dart.backward(3))}" == "no node lists backward(3)"
  expect "{OrderError.repeated(Dart.forward(3))}" == "forward(3) is listed more than once"
  expect "{NeighborError.unknown_node(link)}" == "node 1 lists 2, which isn't a node"
  expect "{RouteError.no_edge(link)}" == "no edge joins nodes 1 and 2"
  expect "{LoopError.repeated_node(4)}" == "the loop passes node 4 more than once"
}
