// Why nodes minus edges plus faces is even. A set of rings is a permutation of the darts, which one
// swap builds for each dart but the first of its ring. One more swap for each edge turns the nodes
// into the faces. And all the ways to reach a permutation take an even number of swaps, or all odd.
import ../darts { Dart }
import ../rings { Rings, bare_count }

pub proof fn euler_characteristic_is_even(nodes: Rings, faces: Rings) {
  require nodes.has_faces(faces)
  claim (nodes.lists.size - nodes.edge_count + faces.lists.size) % 2 == 0

  rings_take_swaps(nodes, nodes.lists.size, 0)
  rings_take_swaps(faces, faces.lists.size, 0)
  turning_takes_swaps(nodes, nodes.edge_count)
  prove turned_below(nodes, 0) == linked_before(nodes, nodes.lists.size, 0)
  prove turned_below(nodes, nodes.edge_count) == linked_before(faces, faces.lists.size, 0)
  prove darts_of(nodes.edge_count).count(dart => is_before(nodes, dart, nodes.lists.size, 0))
    == 2 * nodes.edge_count
  prove darts_of(faces.edge_count).count(dart => is_before(faces, dart, faces.lists.size, 0))
    == 2 * nodes.edge_count
}

// How many pairs of the numbers are out of order.
spec fn inversions(numbers: [Int]) -> Int {
  claim result >= 0

  last = numbers.last() else return 0
  rest = numbers[..numbers.size - 1]
  inversions(rest) + rest.count(number => number > last)
}

proof fn swapping_neighbors_flips_parity(numbers: [Int], at: Int) {
  require 0 < at < numbers.size, numbers[at - 1] != numbers[at]
  claim (inversions(numbers) - inversions(numbers.swapped(at - 1, at))).abs() == 1
  decreases numbers.size

  last = numbers.size - 1
  swapped = numbers.swapped(at - 1, at)
  if at < last {
    swapping_neighbors_flips_parity(numbers[..last], at)
  } else {
    prove swapped[..last][..last - 1] == numbers[..last][..last - 1]
  }
}

proof fn swapping_flips_parity(numbers: [Int], i: Int, j: Int) {
  require 0 <= i < j < numbers.size, numbers.all_distinct(number => number)
  claim (inversions(numbers) + inversions(numbers.swapped(i, j))) % 2 == 1
  decreases j

  swapping_neighbors_flips_parity(numbers, j)
  if i < j - 1 {
    nearer = numbers.swapped(j - 1, j)
    swapping_flips_parity(nearer, i, j - 1)
    swapping_neighbors_flips_parity(nearer.swapped(i, j - 1), j)

    // The swap is three shorter ones, and each of those flips the parity.
    prove nearer.swapped(i, j - 1).swapped(j - 1, j) == numbers.swapped(i, j)
  }
}

spec fn darts_of(edge_count: Size) -> [Dart] {
  claim result.size == 2 * edge_count
  claim every index, dart in result { dart.index() == index and dart.edge < edge_count }

  if edge_count == 0 { return [] }
  darts_of(edge_count - 1) + [Dart.forward(edge_count - 1), Dart.backward(edge_count - 1)]
}

spec fn is_before(rings: Rings, dart: Dart, ring: Int, at: Int) -> Bool {
  dart.edge < rings.edge_count
    and (rings.ring_of(dart) < ring
      or (rings.ring_of(dart) == ring and rings.position_of(dart) < at))
}

// The permutation that the rings would be if they stopped before `lists[ring][at]`.
spec fn linked_before(rings: Rings, ring: Int, at: Int) -> [Int] {
  darts_of(rings.edge_count).map(dart => if not is_before(rings, dart, ring, at) {
    dart.index()
  } else if rings.ring_of(dart) == ring and rings.position_of(dart) == at - 1 {
    rings.lists[ring][0].index()
  } else {
    rings.after(dart).index()
  })
}

proof fn rings_take_swaps(rings: Rings, ring: Int, at: Int) {
  require 0 <= ring <= rings.lists.size
  require at == 0 or (ring < rings.lists.size and 0 < at <= rings.lists[ring].size)

  spec linked = linked_before(rings, ring, at)
  spec begun = ring - bare_count(rings.lists[..ring]) + Int(at > 0)
  spec swaps = darts_of(rings.edge_count).count(dart => is_before(rings, dart, ring, at)) - begun
  claim linked.all_distinct(index => index)
  claim (inversions(linked) - inversions(range_list(0, 2 * rings.edge_count)) - swaps) % 2 == 0

  decreases (ring, at)

  if at > 0 {
    rings_take_swaps(rings, ring, at - 1)
    added = rings.lists[ring][at - 1].index()
    count_differs_at(
      darts_of(rings.edge_count),
      added,
      dart => is_before(rings, dart, ring, at),
      dart => is_before(rings, dart, ring, at - 1),
    )

    earlier = linked_before(rings, ring, at - 1)
    if at == 1 {
      prove linked == earlier
    } else {
      previous = rings.lists[ring][at - 2].index()
      prove linked == earlier.swapped(min(previous, added), max(previous, added))
      swapping_flips_parity(earlier, min(previous, added), max(previous, added))
    }
  } else if ring > 0 {
    size = rings.lists[ring - 1].size
    rings_take_swaps(rings, ring - 1, size)
    prove linked == linked_before(rings, ring - 1, size)
    count_same(
      darts_of(rings.edge_count),
      dart => is_before(rings, dart, ring, at),
      dart => is_before(rings, dart, ring - 1, size),
    )
  } else {
    prove linked == range_list(0, 2 * rings.edge_count)
  }
}

// The permutation that goes around faces for the edges below a number, and nodes for the rest.
spec fn turned_below(nodes: Rings, edge: Int) -> [Int] {
  darts_of(nodes.edge_count).map(dart => if dart.edge < edge {
    nodes.turn(dart).index()
  } else {
    nodes.after(dart).index()
  })
}

proof fn turning_takes_swaps(nodes: Rings, edge: Int) {
  require 0 <= edge <= nodes.edge_count
  claim turned_below(nodes, edge).all_distinct(index => index)
  claim (inversions(turned_below(nodes, edge)) - inversions(turned_below(nodes, 0)) - edge) % 2 == 0
  decreases edge

  if edge > 0 {
    turning_takes_swaps(nodes, edge - 1)
    earlier = turned_below(nodes, edge - 1)
    prove turned_below(nodes, edge) == earlier.swapped(2 * edge - 2, 2 * edge - 1)
    swapping_flips_parity(earlier, 2 * edge - 2, 2 * edge - 1)
  }
}
