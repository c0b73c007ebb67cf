// Surfaces for the tests to use.
import random
import surfaces { Dart, Surface }
import ../demo/boards { wraparound_board }

pub type Node = Int where 0 <= it < 5

// A new edge's two ends, each with a number that picks its position in that node's order.
pub data NewEdge { from: Node, from_at: u8, to: Node, to_at: u8 }

// Can give any order of any graph on up to five nodes, with self-loops, parallel edges, several
// parts and nodes that have no edges.
pub fn orders_of(edges: [NewEdge]) -> List<List<Dart>> {
  var orders = List<List<Dart>>()
  for edge, new in edges {
    orders.grow_to(max(orders.size, max(new.from, new.to) + 1), [])
    insert_anywhere(edit orders[new.from], new.from_at, Dart.forward(edge))
    insert_anywhere(edit orders[new.to], new.to_at, Dart.backward(edge))
  }

  orders
}

fn insert_anywhere(edit order: List<Dart>, pick: Size, dart: Dart) {
  order.insert(pick % (order.size + 1), dart)
}

pub fn drawn(edges: [NewEdge]) -> Surface { Surface.from_darts(orders_of(edges)) }

// A graph of up to 40 nodes, in several parts whose numbers are interleaved. A random order would
// leave few faces and no long loop that separates, so most edges are drawn within one face.
pub fn grown(seed: u32) -> Surface {
  var rng = random.new(seed)
  var orders = List.filled(10 + rng.below(31), List<Dart>()), active = List<Int>()
  for edge in 0..orders.size + rng.below(2 * orders.size) {
    surface = Surface.from_darts(orders)
    anywhere = rng.below(orders.size)
    from = if active.is_empty() or rng.below(10) == 0 {
      anywhere
    } else {
      active[rng.below(active.size)]
    }

    from_at = rng.below(max(orders[from].size, 1))
    var to = rng.below(orders.size), to_at = 0
    if not orders[to].is_empty() and rng.below(8) > 0 {
      to = from
      if orders[from].get(from_at) is some(dart) {
        boundary = surface.boundary(surface.right_face(dart))
        across = boundary[rng.below(boundary.size)]
        to = surface.tail(across)
        to_at = orders[to].find(across) else panic("a dart is listed at its tail")
      }
    }

    dart = Dart { edge, is_backward: rng.below(2) == 0 }
    orders[from].insert(from_at, dart)
    orders[to].insert(to_at + Int(to == from and to_at > from_at), dart.reversed())
    active.extend([from, to])
  }

  Surface.from_darts(orders)
}

pub type Sample = drawn | dual_of_drawn | grown | dual_of_grown

pub fn sample(kind: Sample, edges: [NewEdge], seed: u32) -> Surface {
  match kind {
    :drawn => drawn(edges)
    :dual_of_drawn => drawn(edges).dual()
    :grown => grown(seed)
    :dual_of_grown => grown(seed).dual()
  }
}

// Simple loops of any length, found by wandering to new nodes and looking for ways back.
pub fn wandering_loops(surface: Surface, seed: u32) -> List<List<Dart>> {
  var rng = random.new(seed), loops = List<List<Dart>>()
  for start in 0..surface.node_count() {
    var path = List<Dart>(), nodes: List<Size> = [start]
    loop {
      var onward = List<Dart>()
      for dart in surface.darts_at(nodes[path.size]) {
        match nodes.find(surface.head(dart)) {
          none => onward.push(dart)
          some(at) => if not path.has(dart.reversed()) { loops.push(path[at..] + [dart]) }
        }
      }

      step = rng.choice(onward) else break
      path.push(step)
      nodes.push(surface.head(step))
    }
  }

  // The longest are the ones that a small graph can't give.
  copy Set.of(loops).keys().sorted_by(darts => -darts.size).first_items(10)
}

// A grid that wraps both ways, and may be too narrow to be a board. Node n is at (n % width,
// n / width), and its edges 2n and 2n + 1 lead east and north.
pub fn torus(width: Size, height: Size) -> Surface {
  Surface.from_darts(List.filled_by(width * height, node => {
    (x, y) = (node % width, node / width)
    west = y * width + (x - 1).floor_mod(width)
    south = (y - 1).floor_mod(height) * width + x
    [east(node), north(node), east(west).reversed(), north(south).reversed()]
  }))
}

// The demo's board, whose edges are numbered as they're first listed.
pub fn board(side: Size) -> Surface { wraparound_board(side, side) }

// The triangle 3, 4, 5 lies in the triangle 0, 1, 2, but no edge shows that.
pub fn two_triangles() -> Surface {
  Surface.from_neighbors([[1, 2], [2, 0], [0, 1], [4, 5], [5, 3], [3, 4]])
}

// The same two, with edge 1 as a link between them.
pub fn linked_enclave() -> Surface {
  Surface.from_neighbors([[1, 3, 2], [2, 0], [0, 1], [4, 5, 0], [5, 3], [3, 4]])
}

// The edges of `board(4)` that lead away from the square with the corners 5, 6, 10 and 9.
pub fn spokes() -> List<Int> {
  (surface, square) = (board(4), [5, 6, 10, 9])
  square
    .flat_map(node => surface.darts_at(node).filter(dart => not square.has(surface.head(dart))))
    .map(dart => Int(dart.edge))
}

// The edges of the loops through these lists of nodes.
pub fn walls_through(surface: Surface, routes: [List<Int>]) -> List<Int> {
  routes.flat_map(nodes => surface.loop_through(nodes).map(dart => Int(dart.edge)))
}

// Anything from no edges to all of them, in any order, and some of them twice.
pub fn random_walls(surface: Surface, seed: u32) -> List<Int> {
  var rng = random.new(seed), walls = List<Int>()
  fifths = rng.below(6)
  for edge in 0..surface.edge_count() {
    if rng.below(5) < fifths { walls.grow_by(1 + rng.below(2), edge) }
  }

  rng.shuffle(edit walls)
  walls
}

pub fn east(node: Size) -> Dart { Dart.forward(2 * node) }

pub fn north(node: Size) -> Dart { Dart.forward(2 * node + 1) }

pub fn all_darts(surface: Surface) -> List<Dart> {
  List.filled_by(2 * surface.edge_count(), index => Dart.at_index(index))
}

// One node, with a pair of interleaved self-loops for each handle.
pub fn pretzel(handles: Size) -> Surface {
  var order = List<Int>()
  for handle in 0..handles {
    order.extend([2 * handle, 2 * handle + 1, 2 * handle, 2 * handle + 1])
  }

  Surface.from_edges([order])
}

// Every simple loop of at most five nodes, from its lowest node, in both directions.
pub fn simple_loops(surface: Surface) -> List<List<Dart>> {
  var loops = List<List<Dart>>()
  var paths: List<List<Dart>> = all_darts(surface).map(dart => [dart])
  while paths.pop() is some(path) {
    (start, end) = (surface.tail(path[0]), surface.head(path[path.size - 1]))
    if end == start {
      loops.push(path)
    } else if path.size < 5 and end > start and not path.any(dart => surface.tail(dart) == end) {
      for next in surface.darts_at(end) {
        if not path.has(next.reversed()) { paths.push(path + [next]) }
      }
    }
  }

  loops
}

// The loops of a larger graph are too many to try them all.
pub type FewEdges = List<NewEdge> where it.size <= 12

// Every list of these items, up to some size.
pub fn lists_of<T: Plain>(items: [T], max_size: Size) -> List<List<T>> {
  var lists: List<List<T>> = [[]]
  for _ in 0..max_size {
    lists = [List<T>()] + lists.flat_map(list => items.map(item => list + [item]))
  }

  lists
}
