// Surfaces for the tests to use.
import surfaces { Dart, Surface }

pub type Node = Int where 0 <= it < 5

// A new edge's two ends, each with a number that picks its position in that node's order.
pub data NewEdge { from: Node, from_at: u8, to: Node, to_at: u8 }

// Can give any order of any graph on up to five nodes, with self-loops, parallel edges, several
// parts and nodes that have no edges.
pub fn orders_of(edges: [NewEdge]) -> List<List<Dart>> {
  var orders = List<List<Dart>>()
  for edge, new in edges {
    orders.grow_to(max(orders.size, max(new.from, new.to) + 1), [])
    insert_anywhere(edit orders[new.from], new.from_at, Dart.forward(edge))
    insert_anywhere(edit orders[new.to], new.to_at, Dart.backward(edge))
  }

  orders
}

fn insert_anywhere(edit order: List<Dart>, pick: Size, dart: Dart) {
  order.insert(pick % (order.size + 1), dart)
}

pub fn drawn(edges: [NewEdge]) -> Surface { Surface.from_darts(orders_of(edges)) }

// A board that wraps both ways. Node n is at (n % width, n / width), and its edges 2n and 2n + 1
// lead east and north.
pub fn torus(width: Size, height: Size) -> Surface {
  Surface.from_darts(List.filled_by(width * height, node => {
    (x, y) = (node % width, node / width)
    west = y * width + (x - 1).floor_mod(width)
    south = (y - 1).floor_mod(height) * width + x
    [east(node), north(node), east(west).reversed(), north(south).reversed()]
  }))
}

pub fn east(node: Size) -> Dart { Dart.forward(2 * node) }

pub fn north(node: Size) -> Dart { Dart.forward(2 * node + 1) }

pub fn all_darts(surface: Surface) -> List<Dart> {
  List.filled_by(2 * surface.edge_count(), index => Dart.at_index(index))
}

// One node, with a pair of interleaved self-loops for each handle.
pub fn pretzel(handles: Size) -> Surface {
  var order = List<Int>()
  for handle in 0..handles {
    order.extend([2 * handle, 2 * handle + 1, 2 * handle, 2 * handle + 1])
  }

  Surface.from_edges([order])
}

// Every simple loop of at most five nodes, from its lowest node, in both directions.
pub fn simple_loops(surface: Surface) -> List<List<Dart>> {
  var loops = List<List<Dart>>()
  var paths: List<List<Dart>> = all_darts(surface).map(dart => [dart])
  while paths.pop() is some(path) {
    (start, end) = (surface.tail(path[0]), surface.head(path[path.size - 1]))
    if end == start {
      loops.push(path)
    } else if path.size < 5 and end > start and not path.any(dart => surface.tail(dart) == end) {
      for next in surface.darts_at(end) {
        if not path.has(next.reversed()) { paths.push(path + [next]) }
      }
    }
  }

  loops
}

// The loops of a larger graph are too many to try them all.
pub type FewEdges = List<NewEdge> where it.size <= 12

// Every list of these items, up to some size.
pub fn lists_of<T: Plain>(items: [T], max_size: Size) -> List<List<T>> {
  var lists: List<List<T>> = [[]]
  for _ in 0..max_size {
    lists = [List<T>()] + lists.flat_map(list => items.map(item => list + [item]))
  }

  lists
}
