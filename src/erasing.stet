// Erasing edges, so that the faces on their two sides become one.
part of surfaces

// A surface after erasing, with what each of its nodes and edges was before. By each old face's
// number, `new_faces` has the face that it's now part of.
pub data Erasure { surface: Surface, nodes: List<Int>, edges: List<Int>, new_faces: List<Int> }

// A face has one boundary, so merged faces need exactly one rim. With several, an old face would be
// part of several new ones, and with none it would be part of none. A face is also a disc, so a
// handle within it would be lost. Each case names an old face.
pub type MergeError = several_rims(Size) | handle(Size) | no_rim(Size)

MergeError is Shown {
  fn text(self) -> Text {
    match self {
      :several_rims(face) =>
        "face {face} would be in a region with several rims, so keep edges that link them"
      :handle(face) =>
        "face {face} would be in a region with a handle, so keep edges that go around it"
      :no_rim(face) => "face {face} would be in a part with no edges left, so keep some of them"
    }
  }
}

// Whether just the edges that weren't erased are there, in their order, and likewise the nodes that
// have one of them or never had any.
pub spec fn Erasure.lists_the_rest(self, before: Surface, erased: [Int]) -> Bool {
  @edges.size == @surface.edge_count()
    and @nodes.size == @surface.node_count()
    and is_rising_below(@edges, before.edge_count())
    and is_rising_below(@nodes, before.node_count())
    and (every edge in 0..before.edge_count() { @edges.has(edge) == not erased.has(edge) })
    and every node in 0..before.node_count() {
      @nodes.has(node)
        == (before.darts_at(node).size == 0
          or any dart in before.darts_at(node) { not erased.has(dart.edge) })
    }
}

// Whether each dart leaves the node that it did, and each node lists its remaining darts as it did.
pub spec fn Erasure.keeps_the_orders(self, before: Surface, erased: [Int]) -> Bool {
  require @lists_the_rest(before, erased)

  (every dart: Dart {
    if @surface.has(dart) {
      @nodes[@surface.tail(dart)] == before.tail(lifted(@edges, dart))
    }
  })
    and every node, was in @nodes {
      @surface.darts_at(node).map(dart => lifted(@edges, dart))
        == before.darts_at(was).filter(dart => not erased.has(dart.edge))
    }
}

// Whether each old face is part of a new one, which is beside its remaining edges and is empty just
// if it was, and each new face has an old one.
pub spec fn Erasure.places_the_faces(self, before: Surface, erased: [Int]) -> Bool {
  require @lists_the_rest(before, erased)

  @new_faces.size == before.face_count()
    and (every face, new in @new_faces {
      0 <= new < @surface.face_count() and @surface.is_bare_face(new) == before.is_bare_face(face)
    })
    and (every new in 0..@surface.face_count() { @new_faces.has(new) })
    and every dart: Dart {
      if @surface.has(dart) {
        @surface.right_face(dart) == @new_faces[before.right_face(lifted(@edges, dart))]
      }
    }
}

// The edges that aren't in a list.
pub spec fn Surface.edges_besides(self, erased: [Int]) -> [Int] {
  claim result.size <= @edge_count() and @are_edges(result)
  claim every edge in 0..@edge_count() { result.has(edge) == not erased.has(edge) }

  range_list(0, @edge_count()).filter(edge => not erased.has(edge))
}

// Whether a face's region is a disc or a whole sphere, either of which can be one face.
pub spec fn Surface.can_merge(self, face: Size, regions: Regions) -> Bool {
  require regions.lists_faces_of(self), face < @face_count()

  region = regions.list[regions.region_of(face)]
  region.rims.size <= 1 and region.handle_count == 0
}

// Whether a refusal names the lowest face that can't be merged, and says truly why.
pub spec fn Surface.is_fault_of_merge(self, reason: MergeError, regions: Regions) -> Bool {
  require regions.lists_faces_of(self)

  match reason {
    :several_rims(face) | :handle(face) | :no_rim(face) => face < @face_count()
      and not @can_merge(face, regions)
      and (every earlier in 0..face { @can_merge(earlier, regions) })
      and (reason is :several_rims(_)) == (regions.list[regions.region_of(face)].rims.size > 1)
      and (reason is :no_rim(_))
        == (regions.list[regions.region_of(face)].rims.size == 0
          and regions.list[regions.region_of(face)].handle_count == 0)
  }
}

// Erases edges, which are listed as walls are, and the nodes that lose all their edges. The rest
// keep their order and directions. The edges that are kept are the walls of the new faces, so
// `regions` of those shows the rims behind a MergeError. This takes linear time.
pub fn Surface.erase(self, erased: [Int]) -> Erasure fails WallError | MergeError {
  claim (fails WallError) == not @are_edges(erased)
  claim if fails WallError(reason) { @is_fault_of_walls(reason, erased) }
  claim if succeeds {
    result.lists_the_rest(self, erased) and result.keeps_the_orders(self, erased)
  }

  claim if succeeds { result.places_the_faces(self, erased) }
  claim if succeeds {
    every a in 0..@face_count() {
      every b in 0..@face_count() {
        (result.new_faces[a] == result.new_faces[b])
          == @can_join(a, b, @darts_along(@edges_besides(erased)))
      }
    }
  }

  // Erasing changes the drawing, and never what it's drawn on.
  claim if succeeds { result.surface.component_count() == @component_count() }
  claim if succeeds { result.surface.handle_count() == @handle_count() }

  claim if @are_edges(erased) and @regions(@edges_besides(erased)) returns regions {
    succeeds == (every face in 0..@face_count() { @can_merge(face, regions) })
      and if fails MergeError(reason) { @is_fault_of_merge(reason, regions) }
  }

  claim terminates

  is_kept = @wall_marks(erased).map(is_erased => not is_erased)
  remains = @remains(is_kept)
  prove is_kept == @marks_of(@edges_besides(erased))
  regions = @regions_within(is_kept)
  new_faces = @new_faces(remains, regions)
  proof faces_are_the_regions(self, is_kept, remains, regions, new_faces)
  proof regions_are_what_can_be_joined(
    self,
    @darts_along(@edges_besides(erased)),
    regions.forest,
    is_kept,
  )
  spec kept = remains
  Remains { surface, nodes, edges, .. } = take remains
  erasure = Erasure { surface, nodes, edges, new_faces }
  proof the_rest_is_kept(self, erased, is_kept, kept, erasure)
  erasure
}

// The graph of the edges that are kept. `new_edges` has their new numbers, by their old ones.
data Remains { surface: Surface, nodes: List<Int>, edges: List<Int>, new_edges: List<Size> }

fn Surface.remains(self, is_kept: [Bool]) -> Remains {
  proved require is_kept.size == @edge_count()
  claim result.are_left_of(self, is_kept)
  claim result.surface.nodes.bare_count() == @nodes.bare_count()

  var edges = List<Int>(), new_edges = List<Size>()
  for edge, stays in is_kept {
    invariant are_edges_kept(edges, new_edges, is_kept, edge)

    new_edges.push(edges.size)
    if stays { edges.push(edge) }
  }

  var nodes = List<Int>(), orders = List<List<Dart>>()
  for node, order in @nodes.lists {
    invariant @are_nodes_kept(nodes, is_kept, node)
    invariant @are_orders_kept(orders, nodes, edges, is_kept)
    invariant empty_count(orders) == empty_count(@nodes.lists[..node])

    kept = order.filter(dart => is_kept[dart.edge])
    if kept.is_empty() and not order.is_empty() { continue }
    new_order = kept.map(dart => renumbered(dart, new_edges))
    proof renumbering_can_be_undone(self, is_kept, edges, new_edges, node, new_order)
    nodes.push(node)
    orders.push(new_order)
  }

  spec all = orders
  surface = Surface.from_darts(orders) catch _ { panic("each edge that's kept has both its ends") }
  proof no_edge_is_lost(self, is_kept, all, Remains { surface, nodes, edges, new_edges })
  Remains { surface, nodes, edges, new_edges }
}

fn renumbered(dart: Dart, new_edges: [Size]) -> Dart { Dart { ..dart, edge: new_edges[dart.edge] } }

// A region becomes the face that its rim goes around. Faces with no darts keep their order.
fn Surface.new_faces(self, remains: Remains, regions: Regions) -> List<Int> fails MergeError {
  proved require regions.lists_faces_of(self)
  claim succeeds == every face in 0..@face_count() { @can_merge(face, regions) }
  claim if fails MergeError(reason) { @is_fault_of_merge(reason, regions) }
  claim if succeeds {
    result.size == @face_count() and @follow_rims(result, remains, regions)
  }

  claim if succeeds and remains.surface.faces.bare_count() == @faces.bare_count() {
    @pair_bare_faces(result, remains.surface, [])
  }

  var bare_faces = remains.surface.bare_faces(), new_faces = List<Int>()
  for face, boundary in @faces.lists {
    invariant new_faces.size == face and @follow_rims(new_faces, remains, regions)
    invariant @pair_bare_faces(new_faces, remains.surface, bare_faces.items())
    invariant bare_faces.size
      == remains.surface.faces.bare_count() - empty_count(@faces.lists[..face])

    if boundary.is_empty() {
      new_faces.push(bare_faces.pop_front() else panic("each bare node has stayed"))
      continue
    }

    region = regions.list[regions.region_of(face)]
    if region.rims.size > 1 { fail :several_rims(face) }
    if region.handle_count > 0 { fail :handle(face) }
    rim = region.rims.first() else fail :no_rim(face)
    new_faces.push(remains.surface.right_face(renumbered(rim[0], remains.new_edges)))
  }

  new_faces
}
