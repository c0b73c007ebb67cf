// Erasing edges, so that the faces on their two sides become one.
part of surfaces

// A surface after erasing, with what each of its nodes and edges was before. By each old face's
// number, `new_faces` has the face that it's now part of.
pub data Erasure { surface: Surface, nodes: List<Int>, edges: List<Int>, new_faces: List<Int> }

// A face has one boundary, so merged faces need exactly one rim. With several, an old face would be
// part of several new ones, and with none it would be part of none. Each case names that old face.
pub type MergeError = several_rims(Size) | no_rim(Size)

MergeError is Shown {
  fn text(self) -> Text {
    match self {
      :several_rims(face) =>
        "face {face} would be in a region with several rims, so keep edges that link them"
      :no_rim(face) => "face {face} would be in a part with no edges left, so keep some of them"
    }
  }
}

// Whether just the edges that weren't erased are there, in their order, and likewise the nodes that
// have one of them or never had any.
pub spec fn Erasure.lists_the_rest(self, before: Surface, erased: [Int]) -> Bool {
  @edges.size == @surface.edge_count()
    and @nodes.size == @surface.node_count()
    and is_rising_below(@edges, before.edge_count())
    and is_rising_below(@nodes, before.node_count())
    and (every edge in 0..before.edge_count() { @edges.has(edge) == not erased.has(edge) })
    and every node in 0..before.node_count() {
      @nodes.has(node)
        == (before.darts_at(node).size == 0
          or any dart in before.darts_at(node) { not erased.has(dart.edge) })
    }
}

// Whether each dart leaves the node that it did, and each node lists its remaining darts as it did.
pub spec fn Erasure.keeps_the_orders(self, before: Surface, erased: [Int]) -> Bool {
  require @lists_the_rest(before, erased)

  (every dart: Dart {
    if @surface.has(dart) {
      @nodes[@surface.tail(dart)] == before.tail(lifted(@edges, dart))
    }
  })
    and every node, was in @nodes {
      @surface.darts_at(node).map(dart => lifted(@edges, dart))
        == before.darts_at(was).filter(dart => not erased.has(dart.edge))
    }
}

// Erases edges, which are listed as walls are, and the nodes that lose all their edges. The rest
// keep their order and directions. The edges that are kept are the walls of the new faces, so
// `regions` of those shows the rims behind a MergeError. This takes linear time.
pub fn Surface.erase(self, erased: [Int]) -> Erasure fails WallError | MergeError {
  claim (fails WallError) == not @are_edges(erased)
  claim if fails WallError(reason) { @is_fault_of_walls(reason, erased) }
  claim if succeeds {
    result.lists_the_rest(self, erased) and result.keeps_the_orders(self, erased)
  }

  claim terminates

  is_kept = @wall_marks(erased).map(is_erased => not is_erased)
  remains = @remains(is_kept)
  new_faces = @new_faces(remains, @regions_within(is_kept))
  spec kept = remains
  Remains { surface, nodes, edges, .. } = take remains
  erasure = Erasure { surface, nodes, edges, new_faces }
  proof the_rest_is_kept(self, erased, is_kept, kept, erasure)
  erasure
}

// The graph of the edges that are kept. `new_edges` has their new numbers, by their old ones.
data Remains { surface: Surface, nodes: List<Int>, edges: List<Int>, new_edges: List<Size> }

fn Surface.remains(self, is_kept: [Bool]) -> Remains {
  proved require is_kept.size == @edge_count()
  claim result.are_left_of(self, is_kept)

  var edges = List<Int>(), new_edges = List<Size>()
  for edge, stays in is_kept {
    invariant are_edges_kept(edges, new_edges, is_kept, edge)

    new_edges.push(edges.size)
    if stays { edges.push(edge) }
  }

  var nodes = List<Int>(), orders = List<List<Dart>>()
  for node, order in @nodes.lists {
    invariant @are_nodes_kept(nodes, is_kept, node)
    invariant @are_orders_kept(orders, nodes, edges, is_kept)

    kept = order.filter(dart => is_kept[dart.edge])
    if kept.is_empty() and not order.is_empty() { continue }
    new_order = kept.map(dart => renumbered(dart, new_edges))
    proof renumbering_can_be_undone(self, is_kept, edges, new_edges, node, new_order)
    nodes.push(node)
    orders.push(new_order)
  }

  spec all = orders
  surface = Surface.from_darts(orders) catch _ { panic("each edge that's kept has both its ends") }
  proof no_edge_is_lost(self, is_kept, all, Remains { surface, nodes, edges, new_edges })
  Remains { surface, nodes, edges, new_edges }
}

fn renumbered(dart: Dart, new_edges: [Size]) -> Dart { Dart { ..dart, edge: new_edges[dart.edge] } }

// A region becomes the face that its rim goes around. Faces with no darts keep their order.
fn Surface.new_faces(self, remains: Remains, regions: Regions) -> List<Int> fails MergeError {
  var bare_faces = remains.surface.bare_faces(), new_faces = List<Int>()
  for face, boundary in @faces.lists {
    if boundary.is_empty() {
      new_faces.push(bare_faces.pop_front() else panic("each bare node has stayed"))
      continue
    }

    match regions.list[regions.region_of(face)].rims {
      [rim] => new_faces.push(remains.surface.right_face(renumbered(rim[0], remains.new_edges)))
      [] => fail :no_rim(face)
      else => fail :several_rims(face)
    }
  }

  new_faces
}
