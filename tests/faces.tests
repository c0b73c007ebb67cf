import surfaces { Dart, Surface }
import ./helpers { corners }
import ./samples {
  NewEdge, all_darts, drawn, east, grown, linked_enclave, north, orders_of, torus, two_triangles,
}

test "a board's faces are its squares, each on the right of its darts" {
  grid = torus(4, 3)
  expect (grid.node_count(), grid.edge_count(), grid.face_count()) == (12, 24, 12)
  expect corners(grid, grid.right_face(north(5))) == [6, 5, 9, 10]
  expect grid.left_face(east(5)) == grid.right_face(north(5))
  expect grid.head(east(3)) == 0 and grid.next_at_node(east(3)) == north(3)
  expect grid.next_in_face(north(5)) == east(9)
}

test "a lone edge has one face on both sides" {
  surface = Surface.from_darts([[Dart.forward(0)], [Dart.backward(0)]])
  expect surface.face_count() == 1 and surface.boundary(0) == [Dart.forward(0), Dart.backward(0)]
}

test "a node with no edges has a face with no boundary, after the other faces" {
  surface = Surface.from_darts([[], [Dart.forward(0), Dart.backward(0)]])
  expect List.filled_by(surface.face_count(), face => surface.boundary(face).size) == [1, 1, 0]
}

test "the face around an enclave is counted twice, until an edge links them" {
  apart = two_triangles()
  expect apart.face_count() == 4 and apart.component_count() == 2

  linked = linked_enclave()
  expect linked.face_count() == 3 and linked.component_count() == 1
  link = Dart.forward(1)
  expect linked.left_face(link) == 1 and linked.right_face(link) == 1
  expect linked.dual().tail(link) == linked.dual().head(link)
}

expect Surface.from_darts([]).face_count() == 0
expect Surface.from_darts([[Dart.forward(0)]]) fails :missing(Dart.backward(0))

test "the faces are closed walks that use each dart once" (edges: List<NewEdge>) {
  orders = orders_of(edges)
  surface = drawn(edges)
  var used = List<Dart>()
  for face in 0..surface.face_count() {
    boundary = surface.boundary(face)
    used.extend(boundary)
    for i, dart in boundary {
      order = orders.first_where(each => each.has(dart.reversed())) else panic("it's listed")
      at = order.find(dart.reversed()) else panic("it's listed")
      expect boundary[(i + 1) % boundary.size] == order[(at + 1) % order.size]
      expect surface.right_face(dart) == face
    }
  }

  expect used.sorted_by(dart => dart.index()) == all_darts(surface)
}

test "faces are in order of their lowest darts, and start at them" (seed: u32) {
  surface = grown(seed)
  var lowest = List<Int>()
  for face in 0..surface.face_count() {
    indexes = surface.boundary(face).map(dart => dart.index())
    expect indexes.first() == indexes.min()
    lowest.push(indexes.min() else Int.max_value())
  }

  expect lowest.is_sorted()
}
