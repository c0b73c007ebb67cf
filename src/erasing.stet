// Erasing edges, so that the faces on their two sides become one.
part of surfaces

// A surface after erasing, with what each of its nodes and edges was before. By each old face's
// number, `new_faces` has the face that it's now part of.
pub data Erasure { surface: Surface, nodes: List<Int>, edges: List<Int>, new_faces: List<Int> }

// A face is a disc with one boundary. If merged faces had several rims, an old face would be part
// of several new ones, and a handle within them would be lost.
pub type MergeFault = several_rims | handle

// `face` is the lowest old face whose group can't be one face. The edges to keep are from the list,
// lowest first, and are for all the groups. Erasing the list without them merges the same faces.
pub data MergeError { face: Size, fault: MergeFault, edges_to_keep: List<Int> }

MergeError is Shown {
  fn text(self) -> Text {
    fault = match @fault {
      :several_rims => "several rims"
      :handle => "a handle"
    }

    "face {@face} would be in a region with {fault}, so keep the edges {@edges_to_keep}"
  }
}

// Whether just the edges that weren't erased are there, in their order, and likewise the nodes that
// have one of them or are all that's left of a part.
pub spec fn Erasure.lists_the_rest(self, before: Surface, erased: [Int]) -> Bool {
  @edges.size == @surface.edge_count()
    and @nodes.size == @surface.node_count()
    and is_rising_below(@edges, before.edge_count())
    and is_rising_below(@nodes, before.node_count())
    and (every edge in 0..before.edge_count() { @edges.has(edge) == not erased.has(edge) })
    and every node in 0..before.node_count() {
      @nodes.has(node)
        == (before.is_lowest_of_erased_part(node, erased)
          or any dart in before.darts_at(node) { not erased.has(dart.edge) })
    }
}

// Whether a node is the lowest of a connected part that loses all its edges, or never had any.
pub spec fn Surface.is_lowest_of_erased_part(self, node: Int, erased: [Int]) -> Bool {
  every other in 0..@node_count() {
    if @can_reach(node, other) {
      node <= other and every dart in @darts_at(other) { erased.has(dart.edge) }
    }
  }
}

// Whether each dart leaves the node that it did, and each node lists its remaining darts as it did.
pub spec fn Erasure.keeps_the_orders(self, before: Surface, erased: [Int]) -> Bool {
  require @lists_the_rest(before, erased)

  (every dart: Dart {
    if @surface.has(dart) {
      @nodes[@surface.tail(dart)] == before.tail(old_dart(@edges, dart))
    }
  })
    and every node, was in @nodes {
      @surface.darts_at(node).map(dart => old_dart(@edges, dart))
        == before.darts_at(was).filter(dart => not erased.has(dart.edge))
    }
}

// Whether each old face is part of a new one, which is beside its remaining edges and is empty if
// it was, and each new face has an old one.
pub spec fn Erasure.places_the_faces(self, before: Surface, erased: [Int]) -> Bool {
  require @lists_the_rest(before, erased)

  @new_faces.size == before.face_count()
    and (every face, new in @new_faces {
      0 <= new < @surface.face_count()
        and if before.is_bare_face(face) { @surface.is_bare_face(new) }
    })
    and (every new in 0..@surface.face_count() { @new_faces.has(new) })
    and every dart: Dart {
      if @surface.has(dart) {
        @surface.right_face(dart) == @new_faces[before.right_face(old_dart(@edges, dart))]
      }
    }
}

// Whether two old faces are part of the same new one just if crossing only these edges joins them.
pub spec fn Erasure.merges_across(self, before: Surface, erased: [Int]) -> Bool {
  @new_faces.size == before.face_count() and every a in 0..before.face_count() {
    every b in 0..before.face_count() {
      (@new_faces[a] == @new_faces[b]) == before.are_joined(a, b, before.edges_besides(erased))
    }
  }
}

// Whether a face's region is a disc or a whole sphere, either of which can be one face.
pub spec fn Surface.can_merge(self, face: Size, regions: Regions) -> Bool {
  require regions.lists_faces_of(self), face < @face_count()

  region = regions.list[regions.region_of(face)]
  region.rims.size <= 1 and region.handle_count == 0
}

// Whether a refusal names the lowest face that can't be merged, and says truly why.
pub spec fn Surface.is_fault_of_merge(self, reason: MergeError, regions: Regions) -> Bool {
  require regions.lists_faces_of(self)

  reason.face < @face_count()
    and not @can_merge(reason.face, regions)
    and (every earlier in 0..reason.face { @can_merge(earlier, regions) })
    and (reason.fault == :several_rims)
      == (regions.list[regions.region_of(reason.face)].rims.size > 1)
}

// Whether these are the groups of faces that a list would merge, and one of them can't be a face.
spec fn Surface.are_unmergeable(self, regions: Regions, erased: [Int]) -> Bool {
  is_wall = @marks_of(@edges_besides(erased))
  regions.are_of(self, is_wall)
    and regions.counts_handles_of(self, is_wall)
    and not every face in 0..@face_count() { @can_merge(face, regions) }
}

// Whether a list would merge some faces that can't be one, and keeping these edges opens every
// group of merged faces flat. `one_more_try_is_enough` says what that means for a caller.
spec fn Surface.is_cured_by_keeping(self, erased: [Int], edges_to_keep: [Int]) -> Bool {
  any regions: Regions {
    @are_unmergeable(regions, erased)
      and @is_seam_within(edges_to_keep, @marks_of(@edges_besides(erased)), regions.forest)
  }
}

// Erases edges, which are listed as walls are, and the nodes that lose all their edges, except that
// a part's lowest node stays if it would have no other. The rest have the same order and
// directions. The edges that remain are the walls of the new faces, so `regions` of those shows the
// rims and handles behind a MergeError. This takes linear time.
pub fn Surface.erase(self, erased: [Int]) -> Erasure fails WallError | MergeError {
  claim (fails WallError) == not @are_edges(erased)
  claim if fails WallError(reason) { @is_fault_of_walls(reason, erased) }
  claim if succeeds {
    result.lists_the_rest(self, erased) and result.keeps_the_orders(self, erased)
  }

  claim if succeeds { result.places_the_faces(self, erased) }
  claim if succeeds { result.merges_across(self, erased) }

  // Erasing changes the drawing, and never what it's drawn on.
  claim if succeeds { result.surface.component_count() == @component_count() }
  claim if succeeds { result.surface.handle_count() == @handle_count() }

  claim if @are_edges(erased) and @regions(@edges_besides(erased)) returns regions {
    succeeds == (every face in 0..@face_count() { @can_merge(face, regions) })
      and if fails MergeError(reason) { @is_fault_of_merge(reason, regions) }
  }

  claim if fails MergeError(reason) {
    is_rising_below(reason.edges_to_keep, @edge_count())
      and every edge in reason.edges_to_keep { erased.has(edge) }
  }

  claim if fails MergeError(reason) { @is_cured_by_keeping(erased, reason.edges_to_keep) }
  claim terminates

  // The walls are the edges that aren't erased.
  is_wall = @wall_marks(erased).map(is_erased => not is_erased)
  spec marks = @marks_of(@edges_besides(erased))
  prove is_wall == marks
  regions = @regions_within(is_wall)
  @check_merge(is_wall, regions)

  lone_nodes = @lone_nodes(regions)
  nodes = Numbering.of(@node_marks(is_wall, lone_nodes))
  edges = Numbering.of(is_wall)
  surface = @rebuilt(nodes, edges)
  new_faces = @new_faces(regions, lone_nodes, surface, nodes, edges)
  erasure = Erasure { surface, nodes: nodes.old_numbers, edges: edges.old_numbers, new_faces }
  proof {
    the_rest_remains(self, erased, marks, regions, erasure)
    faces_are_the_regions(self, marks, regions, erasure)
    regions_are_what_can_be_joined(self, @edges_besides(erased), regions.forest, marks)
    the_parts_are_as_many(self, marks, regions.forest, erasure)
    the_characteristic_is_the_same(self, marks, regions, erasure)
  }

  erasure
}

// After a refusal, the same list without the edges to keep isn't refused, and merges just the faces
// that the whole list would have.
pub proof fn one_more_try_is_enough(surface: Surface, erased: [Int], keep: [Int], second: [Int]) {
  require surface.erase(erased) fails MergeError(reason) and reason.edges_to_keep == keep
  require is_without(second, erased, keep)
  claim not surface.erase(second) fails
  claim if surface.erase(second) returns erasure { erasure.merges_across(surface, erased) }

  prove surface.are_edges(second)

  a_second_try_has_no_fault(surface, erased, keep, second)
}

pub spec fn is_without(rest: [Int], all: [Int], left_out: [Int]) -> Bool {
  every edge: Int { rest.has(edge) == (all.has(edge) and not left_out.has(edge)) }
}

fn Surface.check_merge(self, is_wall: [Bool], regions: Regions) fails MergeError {
  proved require regions.are_of(self, is_wall)
  claim succeeds == every face in 0..@face_count() { @can_merge(face, regions) }
  claim if fails MergeError(reason) { @is_fault_of_merge(reason, regions) }
  claim if fails MergeError(reason) {
    is_rising_below(reason.edges_to_keep, @edge_count())
      and every edge in reason.edges_to_keep { not is_wall[edge] }
      and @is_seam_within(reason.edges_to_keep, is_wall, regions.forest)
  }

  for face in 0..@face_count() {
    region = regions.list[regions.region_of(face)]
    if region.rims.size <= 1 and region.handle_count == 0 { continue }
    fault: MergeFault = if region.rims.size > 1 { :several_rims } else { :handle }
    fail MergeError { face, fault, edges_to_keep: @seam_within(is_wall, regions.forest) }
  }
}

// A region with no rim is a whole part that loses all its edges, or never had any. For each such
// region, this has its lowest node, which is all that will be left of it.
fn Surface.lone_nodes(self, regions: Regions) -> List<Size?> {
  proved require regions.lists_faces_of(self)
  claim @are_lone_nodes(result, regions, @node_count())

  var lone_nodes: List<Size?> = List.filled(regions.list.size, none)
  for node, face in @faces_at_nodes() {
    region = regions.region_of(face)
    if regions.list[region].rims.is_empty() and lone_nodes[region] is none {
      lone_nodes[region] = node
    }
  }

  lone_nodes
}

// Says of each node whether it stays, as it does if a wall touches it or it's a lone one.
fn Surface.node_marks(self, is_wall: [Bool], lone_nodes: [Size?]) -> List<Bool> {
  proved require is_wall.size == @edge_count()
  claim result.size == @node_count()
    and every node, stays in result { stays == (@has_wall(node, is_wall) or lone_nodes.has(node)) }

  var stays = List.filled_by(@node_count(), node => @touches_wall(node, is_wall))
  for lone in lone_nodes {
    if lone is some(node) { stays[node] = true }
  }

  stays
}

// The nodes or the edges that stay, numbered afresh from 0 in their order.
data Numbering {
  stays: List<Bool>,        // By old number.
  new_numbers: List<Size>,  // By old number, and only of use for those that stay.
  old_numbers: List<Int>,   // By new number.
}

fn Numbering.of(take stays: List<Bool>) -> Numbering {
  claim result.is_of(old stays)

  var new_numbers = List<Size>(), old_numbers = List<Int>()
  new_numbers.reserve(stays.size)
  old_numbers.reserve(stays.count(is_staying => is_staying))
  for number, is_staying in stays {
    invariant are_marked(old_numbers, stays[..number]) and new_numbers.size == number

    new_numbers.push(old_numbers.size)
    if is_staying { old_numbers.push(number) }
  }

  Numbering { stays, new_numbers, old_numbers }
}

// Builds the surface that has just the nodes and edges that stay.
fn Surface.rebuilt(self, nodes: Numbering, edges: Numbering) -> Surface {
  proved require edges.is_of(edges.stays) and @has_ends_of_walls(nodes.old_numbers, edges.stays)
  claim result.edge_count() == edges.old_numbers.size
  claim @are_wall_orders(result.nodes.lists, nodes.old_numbers, edges.old_numbers, edges.stays)

  var orders = List<List<Dart>>()
  orders.reserve(nodes.old_numbers.size)
  for at, node in nodes.old_numbers {
    invariant @are_wall_orders(orders, nodes.old_numbers[..at], edges.old_numbers, edges.stays)

    order = @darts_at(node)
      .filter_map(dart => if edges.stays[dart.edge] { renumbered(dart, edges) } else { none })
    proof renumbering_can_be_undone(self, edges.stays, edges, node, order)
    orders.push(order)
  }

  spec all = orders
  surface = Surface.from_darts(orders) catch _ { panic("each edge that stays has both its ends") }
  proof no_edge_is_lost(self, edges.stays, all, nodes.old_numbers, edges.old_numbers, surface)
  surface
}

fn renumbered(dart: Dart, edges: Numbering) -> Dart {
  Dart { ..dart, edge: edges.new_numbers[dart.edge] }
}

// A region becomes the face that its rim goes around, or the empty face of its lone node.
fn Surface.new_faces(
  self,
  regions: Regions,
  lone_nodes: [Size?],
  after: Surface,
  nodes: Numbering,
  edges: Numbering,
) -> List<Int> {
  proved require regions.are_of(self, edges.stays)
    and @are_lone_nodes(lone_nodes, regions, @node_count())
  proved require nodes.is_of(@staying_nodes(edges.stays, regions)) and edges.is_of(edges.stays)
  claim Erasure {
    surface: after,
    nodes: nodes.old_numbers,
    edges: edges.old_numbers,
    new_faces: result,
  }.has_faces_of(self, regions)

  proof lone_nodes_are_found(self, edges.stays, regions, lone_nodes, nodes)
  faces_at_nodes = after.faces_at_nodes()
  List.filled_by(@face_count(), face => {
    region = regions.region_of(face)
    Int(match lone_nodes[region] {
      some(node) => faces_at_nodes[nodes.new_numbers[node]]
      none => after.right_face(renumbered(regions.list[region].rims[0][0], edges))
    })
  })
}
