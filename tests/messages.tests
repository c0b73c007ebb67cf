import surfaces {
  Dart, Link, LoopError, MergeError, NeighborError, OrderError, RouteError, WallError,
}

const link = Link { node: 1, neighbor: 2 }

test "a refusal of an order says what's wrong, and where" {
  expect "{OrderError.missing(Dart.backward(3))}" == "no node lists backward(3)"
  expect "{OrderError.repeated(Dart.forward(3))}" == "forward(3) is listed more than once"
  expect "{OrderError.negative_edge(-3)}" == "edges are numbered from 0, so there's no edge -3"
  expect "{NeighborError.unknown_node(link)}" == "node 1 lists 2, which isn't a node"
  expect "{NeighborError.one_sided(link)}"
    == "node 1 lists 2, but that edge's other end isn't listed"
  expect "{NeighborError.repeated(link)}" == "node 1 has several edges to 2, so use from_edges"
}

test "a refusal of a loop says what's wrong, and where" {
  expect "{RouteError.unknown_node(4)}" == "there's no node 4"
  expect "{RouteError.no_edge(link)}" == "no edge joins nodes 1 and 2"
  expect "{RouteError.several_edges(link)}"
    == "several edges join nodes 1 and 2, so give the loop's darts"
  expect "{LoopError.empty}" == "a loop needs at least one edge"
  expect "{LoopError.unknown_edge(4)}" == "there's no edge 4"
  expect "{LoopError.gap_after(4)}" == "dart 4 of the loop doesn't arrive where the next one leaves"
  expect "{LoopError.repeated_node(4)}" == "the loop passes node 4 more than once"
  expect "{LoopError.repeated_edge(4)}" == "the loop uses edge 4 more than once"
}

test "a refusal of walls names the number" {
  expect "{WallError.unknown_edge(-4)}" == "there's no edge -4"
}

test "a refusal to merge faces names one, and says what to do" {
  expect "{MergeError { face: 4, fault: :several_rims, edges_to_keep: [7] }}"
    == "face 4 would be in a region with several rims, so keep the edges [7]"
  expect "{MergeError { face: 4, fault: :handle, edges_to_keep: [0, 9] }}"
    == "face 4 would be in a region with a handle, so keep the edges [0, 9]"
}
