// Every cut first opens the surface, by doubling some edges and sharing out the darts at their
// nodes. Then it takes the result apart in the same way.
part of surfaces

data Opening {
  rings: Frozen<Rings>,         // The darts at each node.
  nodes: List<Int>,             // What each node was.
  edges: List<Int>,             // What each edge was.
  caps: Map<Dart, FaceSource>,  // The cap on the right of each dart that has one.
  homes: List<Size>,            // The piece that each node goes to.
  piece_count: Size,
  // A face at each original node, for one that has no darts to show it.
  faces_at_nodes: List<Size>,
}

// Whether these darts are the whole way around a node from one dart to another, without those two.
spec fn Surface.are_between(self, darts: [Dart], first: Dart, last: Dart) -> Bool {
  require @has(first)

  (every dart in darts {
    @has(dart) and @tail(dart) == @tail(first) and dart != first and dart != last
  })
    and @next_at_node(first) == (darts.first() else last)
    and every at, dart in darts { @next_at_node(dart) == (darts.get(at + 1) else last) }
}

// The darts that are counterclockwise from one and before another, at the same node. From a dart to
// itself, that's all the others.
fn Surface.darts_between(self, first: Dart, last: Dart) -> List<Dart> {
  proved require @has(first) and @has(last) and @tail(first) == @tail(last)
  claim @are_between(result, first, last)

  order = @darts_at(@tail(first))
  (from, to) = (@nodes.position_of(first), @nodes.position_of(last))
  if from < to { copy order[from + 1..to] } else { order[from + 1..] + order[..to] }
}

fn Surface.pieces(self, opening: Opening) -> List<Piece> {
  proved require @is_opened_as(opening)
  claim @is_cut_either_way_into(result, opening)
  claim every piece in result {
    every source in piece.faces { opening.has_source(source) }
  }

  components = components_of(opening.rings, opening.homes, opening.piece_count)
  spec all = components
  var pieces = List<Piece>()
  for component in take components { pieces.push(@piece(component, opening)) }

  proof pieces_divide_the_surface(self, opening, all, pieces)
  pieces
}

fn Surface.piece(self, take component: Component, opening: Opening) -> Piece {
  proved require opening.is_within(self)
  proved require is_rising_below(component.nodes, opening.nodes.size)
  proved require is_rising_below(component.edges, opening.edges.size)
  claim @makes_piece(opening, old component, result)
  claim every source in result.faces { opening.has_source(source) }

  Component { orders, nodes, edges } = take component
  surface = Surface.from_darts(orders) catch _ { panic("a component has both ends of its edges") }
  var faces = List<FaceSource>()
  for at, boundary in surface.faces.lists {
    invariant faces.size == at and every face, source in faces {
      @labels_face(opening, old component, surface.boundary(face), source)
    }

    // A piece is connected, so if a face has no darts then there's just one node.
    faces.push(match boundary.first() {
      some(dart) => @face_source(Dart { ..dart, edge: edges[dart.edge] }, opening)
      none => :original(opening.faces_at_nodes[opening.nodes[nodes[0]]])
    })
  }

  Piece {
    surface,
    nodes: renamed(nodes, opening.nodes),
    edges: renamed(edges, opening.edges),
    faces,
  }
}

// This reuses the list, where `map` would make another.
fn renamed(take numbers: List<Int>, names: [Int]) -> List<Int> {
  claim is_renamed(old numbers, names, result)

  for edit number in numbers { number = names[number] }

  numbers
}

// What's on the right of an opened dart.
fn Surface.face_source(self, dart: Dart, opening: Opening) -> FaceSource {
  proved require opening.is_within(self) and opening.has(dart)
  claim @is_on_right(opening, result, dart) and opening.has_source(result)

  opening.caps.get(dart)
    else :original(@right_face(Dart { ..dart, edge: opening.edges[dart.edge] }))
}

// A component's orders with its edges numbered afresh, and the numbers that it had before.
data Component { orders: List<List<Dart>> = [], nodes: List<Int> = [], edges: List<Int> = [] }

fn components_of(nodes: Rings, homes: [Size], count: Size) -> List<Component> {
  proved require are_homes(homes, count, nodes)
  claim result.size == count and are_components_of(result, nodes, homes)

  var components = List.filled(count, Component {}), new_edges = List<Size>()
  for edge in 0..nodes.edge_count {
    invariant components.size == count and new_edges.size == edge
    invariant are_edges_dealt(components, nodes, homes, new_edges)
    invariant every each in components { each.nodes.size == 0 and each.orders.size == 0 }
    invariant every number: Int {
      components.sum(each => each.edges.count_of(number)) == Int(0 <= number < edge)
    }

    edit component = components[homes[nodes.ring_of(Dart.forward(edge))]]
    new_edges.push(component.edges.size)
    component.edges.push(edge)
  }

  for node, order in nodes.lists {
    invariant components.size == count and new_edges.size == nodes.edge_count
    invariant are_edges_dealt(components, nodes, homes, new_edges)
    invariant every home, each in components {
      each.copies_orders(nodes)
        and is_rising_below(each.nodes, node)
        and every member in each.nodes { homes[member] == home }
    }

    invariant every earlier in 0..node { components[homes[earlier]].nodes.has(earlier) }
    invariant every number: Int {
      components.sum(each => each.edges.count_of(number)) == Int(0 <= number < nodes.edge_count)
    }

    invariant every number: Int {
      components.sum(each => each.nodes.count_of(number)) == Int(0 <= number < node)
    }

    edit component = components[homes[node]]
    component.nodes.push(node)
    component.orders.push(order.map(dart => Dart { ..dart, edge: new_edges[dart.edge] }))
  }

  components
}
