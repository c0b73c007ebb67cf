// A loop is a list of darts, each of which leaves the node that the one before it arrived at.
part of surfaces

pub type LoopError =
  | empty
  | unknown_edge(Size)
  | gap_after(Size)  // The position of a dart that doesn't arrive where the next one leaves.
  | repeated_node(Size)
  | repeated_edge(Size)

LoopError is Shown {
  fn text(self) -> Text {
    match self {
      :empty => "a loop needs at least one edge"
      :unknown_edge(edge) => "there's no edge {edge}"
      :gap_after(at) => "dart {at} of the loop doesn't arrive where the next one leaves"
      :repeated_node(node) => "the loop passes node {node} more than once"
      :repeated_edge(edge) => "the loop uses edge {edge} more than once"
    }
  }
}

// A simple loop ends where it began, and has no node or edge twice.
pub spec fn Surface.is_simple_loop(self, darts: [Dart]) -> Bool {
  darts.size > 0
    and (every dart in darts { @has(dart) })
    and (every at, dart in darts {
      @head(dart) == @tail(darts[if at + 1 < darts.size { at + 1 } else { 0 }])
    })
    and darts.all_distinct(dart => @tail(dart))
    and darts.all_distinct(dart => dart.edge)
}

// Whether what a refusal says about these darts is true.
pub spec fn Surface.is_fault_of_loop(self, reason: LoopError, darts: [Dart]) -> Bool {
  are_known = every dart in darts { @has(dart) }
  match reason {
    :empty => darts.size == 0
    :unknown_edge(edge) => edge >= @edge_count() and any dart in darts { dart.edge == edge }
    :gap_after(at) => are_known
      and at < darts.size
      and @head(darts[at]) != @tail(darts[if at + 1 < darts.size { at + 1 } else { 0 }])
    :repeated_node(node) => are_known and any j in 0..darts.size {
      any i in 0..j { @tail(darts[i]) == node and @tail(darts[j]) == node }
    }
    :repeated_edge(edge) => any j in 0..darts.size {
      any i in 0..j { darts[i].edge == edge and darts[j].edge == edge }
    }
  }
}

// Fails with the reason, unless the darts are a simple loop.
pub fn Surface.check_loop(self, darts: [Dart]) fails LoopError {
  claim succeeds == @is_simple_loop(darts)
  claim if fails LoopError(reason) { @is_fault_of_loop(reason, darts) }
  claim never panics
  claim terminates

  if darts.is_empty() { fail :empty }
  if darts.first_where(dart => not @has(dart)) is some(dart) { fail :unknown_edge(dart.edge) }
  var nodes = Set<Size>(), edges = Set<Size>()
  for at, dart in darts {
    invariant every node: Size {
      nodes.has(node) == any i in 0..at { @tail(darts[i]) == node }
    }

    invariant every edge: Size {
      edges.has(edge) == any i in 0..at { darts[i].edge == edge }
    }

    invariant darts[..at].all_distinct(each => @tail(each))
      and darts[..at].all_distinct(each => each.edge)

    next = darts[if at + 1 < darts.size { at + 1 } else { 0 }]
    if @head(dart) != @tail(next) { fail :gap_after(at) }
    if not nodes.add(@tail(dart)) { fail :repeated_node(@tail(dart)) }
    if not edges.add(dart.edge) { fail :repeated_edge(dart.edge) }
  }
}

pub type RouteError = unknown_node(Int) | no_edge(Link) | several_edges(Link)

RouteError is Shown {
  fn text(self) -> Text {
    match self {
      :unknown_node(node) => "there's no node {node}"
      :no_edge(link) => "no edge joins nodes {link.node} and {link.neighbor}"
      :several_edges(link) =>
        "several edges join nodes {link.node} and {link.neighbor}, so give the loop's darts"
    }
  }
}

// Whether a dart goes from one node to another.
pub spec fn Surface.leads(self, dart: Dart, from: Int, to: Int) -> Bool {
  @has(dart) and @tail(dart) == from and @head(dart) == to
}

// Whether this edge joins two nodes, and no other does.
pub spec fn Surface.is_only_edge(self, edge: Size, from: Int, to: Int) -> Bool {
  (@leads(Dart.forward(edge), from, to) or @leads(Dart.backward(edge), from, to))
    and every dart: Dart {
      if @leads(dart, from, to) { dart.edge == edge }
    }
}

// Whether what a refusal says about this route is true.
pub spec fn Surface.is_fault_of_route(self, reason: RouteError, nodes: [Int]) -> Bool {
  match reason {
    :unknown_node(node) => nodes.has(node) and not 0 <= node < @node_count()
    :no_edge(link) => is_step(link, nodes) and @has_no_edge(link)
    :several_edges(link) => is_step(link, nodes) and @has_several_edges(link)
  }
}

spec fn is_step(link: Link, nodes: [Int]) -> Bool {
  any at, node in nodes {
    link.node == node and link.neighbor == nodes[if at + 1 < nodes.size { at + 1 } else { 0 }]
  }
}

spec fn Surface.has_no_edge(self, link: Link) -> Bool {
  every dart: Dart { not @leads(dart, link.node, link.neighbor) }
}

spec fn Surface.has_several_edges(self, link: Link) -> Bool {
  any a: Dart {
    @leads(a, link.node, link.neighbor)
      and any b: Dart { @leads(b, link.node, link.neighbor) and a.edge != b.edge }
  }
}

// Returns the simple loop that visits these nodes in turn, and then goes back to the first. That
// one isn't listed again at the end. A self-loop is taken forward.
pub fn Surface.loop_through(self, nodes: [Int]) -> List<Dart> fails RouteError | LoopError {
  claim if succeeds { @is_simple_loop(result) and result.size == nodes.size }
  claim if succeeds {
    every at, node in nodes {
      @tail(result[at]) == node and @is_only_edge(result[at].edge, node, @head(result[at]))
    }
  }

  claim if fails RouteError(reason) { @is_fault_of_route(reason, nodes) }
  claim never panics
  claim terminates
  claim if fails LoopError(reason) {
    match reason {
      :empty => nodes.size == 0
      :repeated_node(node) => nodes.count_of(node) > 1
      :repeated_edge(edge) => nodes.size == 2 and @is_only_edge(edge, nodes[0], nodes[1])
      :unknown_edge(_) | :gap_after(_) => false
    }
  }

  if nodes.first_where(node => not 0 <= node < @node_count()) is some(node) {
    fail RouteError.unknown_node(node)
  }

  var darts = List<Dart>(), visited = Set<Int>()
  for at, node in nodes {
    invariant darts.size == at and every i in 0..at {
      @leads(darts[i], nodes[i], nodes[if i + 1 < nodes.size { i + 1 } else { 0 }])
        and @is_only_edge(darts[i].edge, nodes[i], @head(darts[i]))
    }

    invariant every each: Int { visited.has(each) == nodes[..at].has(each) }
    invariant nodes[..at].all_distinct(each => each)

    // This can't be left to check_loop, since each visit reads all of the node's darts.
    if not visited.add(node) { fail LoopError.repeated_node(node) }
    darts.push(@only_dart(node, nodes[if at + 1 < nodes.size { at + 1 } else { 0 }]))
  }

  @check_loop(darts)
  darts
}

// Parallel edges are refused, since a loop may separate by one of them and not by another.
fn Surface.only_dart(self, node: Size, neighbor: Size) -> Dart fails RouteError {
  claim if succeeds {
    @leads(result, node, neighbor) and @is_only_edge(result.edge, node, neighbor)
  }

  claim never fails :unknown_node(_)
  claim if fails :no_edge(link) { link == Link { node, neighbor } and @has_no_edge(link) }
  claim if fails :several_edges(link) {
    link == Link { node, neighbor } and @has_several_edges(link)
  }

  match @darts_at(node)
      .filter(dart => @head(dart) == neighbor and not (node == neighbor and dart.is_backward)) {
    [] => fail :no_edge(Link { node, neighbor })
    [dart] => dart
    else => fail :several_edges(Link { node, neighbor })
  }
}
