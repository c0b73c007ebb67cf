// Erasing edges, so that the faces on their two sides become one.
part of surfaces

// A surface after erasing, with what each of its nodes and edges was before.
pub data Erasure { surface: Surface, nodes: List<Int>, edges: List<Int> }

// Erases edges, which are listed as walls are, and the nodes that lose all their edges. The rest
// keep their order and directions. This takes linear time.
pub fn Surface.erase(self, erased: [Int]) -> Erasure fails WallError {
  is_kept = @wall_marks(erased).map(is_erased => not is_erased)
  Remains { surface, nodes, edges, .. } = @remains(is_kept)
  Erasure { surface, nodes, edges }
}

// The graph of the edges that are kept. By each such edge's old number, `new_edges` has its new
// one.
data Remains { surface: Surface, nodes: List<Int>, edges: List<Int>, new_edges: List<Size> }

fn Surface.remains(self, is_kept: [Bool]) -> Remains {
  proved require is_kept.size == @edge_count()

  var edges = List<Int>(), new_edges = List<Size>()
  for edge, stays in is_kept {
    new_edges.push(edges.size)
    if stays { edges.push(edge) }
  }

  var nodes = List<Int>(), orders = List<List<Dart>>()
  for node, order in @nodes.lists {
    kept = order.filter(dart => is_kept[dart.edge])
    if kept.is_empty() and not order.is_empty() { continue }
    nodes.push(node)
    orders.push(kept.map(dart => renumbered(dart, new_edges)))
  }

  surface = Surface.from_darts(orders) catch _ { panic("each edge that's kept has both its ends") }
  Remains { surface, nodes, edges, new_edges }
}

fn renumbered(dart: Dart, new_edges: [Size]) -> Dart { Dart { ..dart, edge: new_edges[dart.edge] } }
