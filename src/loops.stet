// A loop is a list of darts, each of which leaves the node that the one before it arrived at.
part of surfaces

pub type LoopError =
  | empty
  | unknown_edge(Size)
  | gap_after(Size)  // The position of a dart that doesn't arrive where the next one leaves.
  | repeated_node(Size)
  | repeated_edge(Size)

LoopError is Shown {
  fn text(self) -> Text {
    match self {
      :empty => "a loop needs at least one edge"
      :unknown_edge(edge) => "there's no edge {edge}"
      :gap_after(at) => "dart {at} of the loop doesn't arrive where the next one leaves"
      :repeated_node(node) => "the loop passes node {node} more than once"
      :repeated_edge(edge) => "the loop uses edge {edge} more than once"
    }
  }
}

// A simple loop ends where it began, and has no node or edge twice.
pub spec fn Surface.is_simple_loop(self, darts: [Dart]) -> Bool {
  darts.size > 0
    and (every dart in darts { @has(dart) })
    and (every at, dart in darts {
      @head(dart) == @tail(darts[if at + 1 < darts.size { at + 1 } else { 0 }])
    })
    and darts.all_distinct(dart => @tail(dart))
    and darts.all_distinct(dart => dart.edge)
}

// Fails with the reason, unless the darts are a simple loop.
pub fn Surface.check_loop(self, darts: [Dart]) fails LoopError {
  claim succeeds == @is_simple_loop(darts)

  if darts.is_empty() { fail :empty }
  if darts.first_where(dart => not @has(dart)) is some(dart) { fail :unknown_edge(dart.edge) }
  var nodes = Set<Size>(), edges = Set<Size>()
  for at, dart in darts {
    invariant every node: Size {
      nodes.has(node) == any i in 0..at { @tail(darts[i]) == node }
    }

    invariant every edge: Size {
      edges.has(edge) == any i in 0..at { darts[i].edge == edge }
    }

    invariant darts[..at].all_distinct(each => @tail(each))
      and darts[..at].all_distinct(each => each.edge)
    invariant every i in 0..at {
      @head(darts[i]) == @tail(darts[if i + 1 < darts.size { i + 1 } else { 0 }])
    }

    next = darts[if at + 1 < darts.size { at + 1 } else { 0 }]
    if @head(dart) != @tail(next) { fail :gap_after(at) }
    if nodes.has(@tail(dart)) { fail :repeated_node(@tail(dart)) }
    if edges.has(dart.edge) { fail :repeated_edge(dart.edge) }
    nodes.add(@tail(dart))
    edges.add(dart.edge)
  }
}

pub type RouteError = unknown_node(Int) | no_edge(Link) | several_edges(Link)

RouteError is Shown {
  fn text(self) -> Text {
    match self {
      :unknown_node(node) => "there's no node {node}"
      :no_edge(link) => "no edge joins nodes {link.node} and {link.neighbor}"
      :several_edges(link) =>
        "several edges join nodes {link.node} and {link.neighbor}, so give the loop's darts"
    }
  }
}

// Returns the simple loop that visits these nodes in turn, and then goes back to the first. That
// one isn't listed again at the end. A self-loop is taken forward.
pub fn Surface.loop_through(self, nodes: [Int]) -> List<Dart> fails RouteError | LoopError {
  claim if succeeds { @is_simple_loop(result) and result.size == nodes.size }
  claim if succeeds {
    every at, node in nodes { @tail(result[at]) == node }
  }

  if nodes.first_where(node => not 0 <= node < @node_count()) is some(node) {
    fail RouteError.unknown_node(node)
  }

  var darts = List<Dart>(), visited = Set<Int>()
  for at, node in nodes {
    invariant darts.size == at
      and every i in 0..at { @has(darts[i]) and @tail(darts[i]) == nodes[i] }

    // This can't be left to check_loop, since each visit reads all of the node's darts.
    if not visited.add(node) { fail LoopError.repeated_node(node) }
    darts.push(@only_dart(node, nodes[(at + 1) % nodes.size]))
  }

  @check_loop(darts)
  darts
}

// Parallel edges are refused, since a loop may separate by one of them and not by another.
fn Surface.only_dart(self, node: Size, neighbor: Size) -> Dart fails RouteError {
  claim if succeeds { @has(result) and @tail(result) == node }

  match @darts_at(node)
      .filter(dart => @head(dart) == neighbor and not (node == neighbor and dart.is_backward)) {
    [] => fail :no_edge(Link { node, neighbor })
    [dart] => dart
    else => fail :several_edges(Link { node, neighbor })
  }
}
