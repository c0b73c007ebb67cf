import surfaces { Dart, Link, Surface }
import ./samples { NewEdge, drawn, lists_of }

fn edge_orders(surface: Surface) -> List<List<Int>> {
  List.filled_by(surface.node_count(), node => surface.darts_at(node).map(dart => Int(dart.edge)))
}

fn neighbor_orders(surface: Surface) -> List<List<Int>> {
  List.filled_by(
    surface.node_count(),
    node => surface.darts_at(node).map(dart => Int(surface.head(dart))),
  )
}

test "an edge runs forward from where it's first listed" {
  expect Surface.from_edges([[1, 0, 1], [0]]) == Surface.from_darts([
    [Dart.forward(1), Dart.forward(0), Dart.backward(1)],
    [Dart.backward(0)],
  ])
}

test "a surface has the darts of its edges, and no others" {
  triangle = Surface.from_neighbors([[1, 2], [2, 0], [0, 1]])
  expect triangle.has(Dart.backward(2)) and not triangle.has(Dart.forward(3))
}

test "surfaces are equal if their lists are, and not if they merely have the same shape" {
  (first, second) = (Surface.from_edges([[0, 1, 0, 1]]), Surface.from_edges([[1, 0, 1, 0]]))
  expect [first, second].all(surface => surface.face_count() == 1 and surface.handle_count() == 1)
  expect first != second and first == Surface.from_edges([[0, 1, 0, 1]])
}

expect Surface.from_edges([[0], []]) fails :missing(Dart.backward(0))
expect Surface.from_edges([[0, 0], [0]]) fails :repeated(Dart.backward(0))
expect Surface.from_edges([[0, 2], [2, 0]]) fails :missing(Dart.forward(1))
expect Surface.from_edges([[-1, -1]]) fails :negative_edge(-1)

test "64-bit ids in place of edge numbers leave a gap, and aren't called negative" {
  id = each(Int(Size.largest()), Size.largest() + 1, 1_234_567_890_123_456_789, Int.max_value())
  expect Surface.from_edges([[id], [id]]) fails :missing(Dart.forward(0))
  expect Surface.from_edges([[0, 0, id], [id]]) fails :missing(Dart.forward(1))
}

test "any surface can be given by its edges" (edges: List<NewEdge>) {
  surface = drawn(edges)
  rebuilt = Surface.from_edges(edge_orders(surface))
  expect edge_orders(rebuilt) == edge_orders(surface)
  expect rebuilt.face_count() == surface.face_count()
}

test "a tetrahedron has four triangles" {
  surface = Surface.from_neighbors([[1, 2, 3], [0, 3, 2], [0, 1, 3], [0, 2, 1]])
  expect edge_orders(surface) == [[0, 1, 2], [0, 3, 4], [1, 4, 5], [2, 5, 3]]
  expect surface.face_count() == 4 and surface.boundary(each(0..4)).size == 3
}

expect Surface.from_neighbors([[0, 0]]) == Surface.from_edges([[0, 0]])
expect Surface.from_neighbors([[1]]) fails :unknown_node(Link { node: 0, neighbor: 1 })
expect Surface.from_neighbors([[-1]]) fails :unknown_node(Link { node: 0, neighbor: -1 })
expect Surface.from_neighbors([[], [0]]) fails :one_sided(Link { node: 1, neighbor: 0 })
expect Surface.from_neighbors([[0]]) fails :one_sided(Link { node: 0, neighbor: 0 })
expect Surface.from_neighbors([[0, 0, 0]]) fails :repeated(Link { node: 0, neighbor: 0 })
expect Surface.from_neighbors([[1], [0, 0]]) fails :repeated(Link { node: 1, neighbor: 0 })
expect Surface.from_neighbors([[1, 1], [0]]) fails :repeated(Link { node: 0, neighbor: 1 })

test "any surface with no parallel edges can be given by its neighbors" (edges: List<NewEdge>) {
  surface = drawn(edges)
  neighbors = neighbor_orders(surface)
  if Set.of(edges.map(edge => (min(edge.from, edge.to), max(edge.from, edge.to)))).size
      < edges.size {
    expect Surface.from_neighbors(neighbors) fails :repeated(_)
  } else {
    rebuilt = Surface.from_neighbors(neighbors)
    expect neighbor_orders(rebuilt) == neighbors and rebuilt.face_count() == surface.face_count()
  }
}

// Every way to deal a short list of these numbers out to three nodes.
fn small_orders(numbers: [Int], max_size: Size) -> List<List<List<Int>>> {
  var orders = List<List<List<Int>>>()
  for list in lists_of(numbers, max_size) {
    for second in 0..=list.size {
      for third in second..=list.size {
        orders.push([copy list[..second], copy list[second..third], copy list[third..]])
      }
    }
  }

  orders
}

fn times(list: [Int], number: Int) -> Int { list.count(each => each == number) }

// The darts are forward where an edge is first listed, and backward after that.
fn runs_forward_first(surface: Surface) -> Bool {
  darts = List
    .filled_by(surface.node_count(), node => copy surface.darts_at(node))
    .flat_map(order => order)
  every at, dart in darts { dart.is_backward == darts[..at].has(dart.reversed()) }
}

test "small lists of edges are refused for a true reason, or else kept" {
  for orders in small_orders([-1, 0, 1, 2], 5) {
    listed = orders.flat_map(order => order)
    surface = Surface.from_edges(orders) catch e {
      expect match e {
        :negative_edge(number) => number < 0 and listed.has(number)
        :repeated(dart) => dart.is_backward and times(listed, dart.edge) > 2
        :missing(dart) => times(listed, dart.edge) == Int(dart.is_backward)
          and listed.any(number => number >= dart.edge)
      }

      continue
    }

    expect listed.all(number => 0 <= number < listed.size / 2 and times(listed, number) == 2)
    expect edge_orders(surface) == orders and runs_forward_first(surface)
  }
}

test "small lists of neighbors are refused for a true reason, or else kept" {
  for neighbors in small_orders([-1, 0, 1, 2, 3], 4) + small_orders([0, 1, 2], 6) {
    surface = Surface.from_neighbors(neighbors) catch e {
      expect match e {
        :unknown_node(Link { node, neighbor }) =>
          neighbors[node].has(neighbor) and neighbor is not 0..=2
        :repeated(Link { node, neighbor }) =>
          times(neighbors[node], neighbor) > 1 + Int(node == neighbor)
        :one_sided(Link { node, neighbor }) => times(neighbors[node], neighbor) == 1
          and (node == neighbor or not neighbors[neighbor].has(node))
      }

      continue
    }

    expect every node, around in neighbors {
      around.all(neighbor => times(around, neighbor) == 1 + Int(node == neighbor))
    }

    expect neighbor_orders(surface) == neighbors and runs_forward_first(surface)
    first_listed = Set.of(edge_orders(surface).flat_map(order => order)).keys()
    expect first_listed.is_sorted()
  }
}
