// Why keeping a refusal's edges is enough. With those as walls too, each inland edge of a region is
// charged to the face below it in the dual tree, or to the loose end that it was trimmed from. The
// tree's root isn't charged, and nor is some node of a region with no rim. So the characteristic is
// too high for a second rim or a handle.
part of surfaces

// Whether the walls are the edges that are neither branches of a dual tree nor trimmed.
spec fn Surface.opens_flat(self, is_wall: [Bool], dual_tree: Forest, trimming: Trimming) -> Bool {
  @is_trimmed_seam([], is_wall, dual_tree, trimming.darts) and @is_in_turn(trimming)
}

// Follows the trimmed edges from a node, to one that was never a loose end.
spec fn Surface.end_of_trimming(
  self,
  is_wall: [Bool],
  regions: Regions,
  trimming: Trimming,
  node: Size,
) -> Size {
  require regions.are_of(self, is_wall), @is_in_turn(trimming), node < @node_count()
  require regions.list[@region_at(node, regions.forest)].rims.size == 0
  claim result < @node_count()
    and @region_at(result, regions.forest) == @region_at(node, regions.forest)
  claim every dart in @darts_at(result) { not @is_trimmed(dart, trimming.darts) }
  decreases trimming.ages[node]

  loose = @darts_at(node).first_where(dart => @is_trimmed(dart, trimming.darts)) else return node
  proof no_edge_leaves_a_rimless_region(self, is_wall, regions, @region_at(node, regions.forest))
  @end_of_trimming(is_wall, regions, trimming, @head(loose))
}

// The node or the face that an inland edge is charged to. The faces are numbered after the nodes.
spec fn Surface.inland_charge(self, edge: Size, dual_tree: Forest, trimmed: [Dart?]) -> Int {
  require edge < @edge_count(),
    dual_tree.visits.size == @face_count(),
    trimmed.size == @node_count()

  forward = Dart.forward(edge)
  is_backward = not (@is_trimmed(forward, trimmed) or @climbs(forward, dual_tree))
  dart = Dart { edge, is_backward }
  if @is_trimmed(dart, trimmed) { Int(@tail(dart)) } else { @node_count() + @right_face(dart) }
}

proof fn a_loose_end_is_inland(
  surface: Surface,
  is_wall: [Bool],
  dual_tree: Forest,
  trimming: Trimming,
  forest: Forest,
  dart: Dart,
) {
  require surface.opens_flat(is_wall, dual_tree, trimming), forest.spans(surface.faces, is_wall)
  require surface.has(dart), surface.is_trimmed(dart, trimming.darts)
  claim surface.inland_nodes(is_wall, forest)[surface.tail(dart)]
    == forest.visits[surface.right_face(dart)].tree

  prove not surface.has_wall(surface.tail(dart), is_wall)

  corners_share_a_label(surface, forest.trees(), dart)
}

// The nodes and faces that may be charged are at least as many as a region's inland edges.
proof fn inland_edges_are_charged(
  surface: Surface,
  is_wall: [Bool],
  dual_tree: Forest,
  trimming: Trimming,
  forest: Forest,
  region: Size,
  is_charged_node: [Bool],
  is_charged_face: [Bool],
) {
  require surface.opens_flat(is_wall, dual_tree, trimming), forest.spans(surface.faces, is_wall)
  require is_charged_node.size == surface.node_count(), is_charged_face.size == surface.face_count()
  require every dart: Dart {
    if surface.is_within(dart, forest, region) {
      (is_charged_node[surface.tail(dart)] or not surface.is_trimmed(dart, trimming.darts))
        and (is_charged_face[surface.right_face(dart)] or not surface.climbs(dart, dual_tree))
    }
  }

  spec inland = surface.inland_edges(is_wall, forest)
  claim inland.count_of(region)
    <= is_charged_node.count(is_set => is_set) + is_charged_face.count(is_set => is_set)

  is_charged = is_charged_node + is_charged_face
  charges =
    range_list(0, inland.size).map(edge => surface.inland_charge(edge, dual_tree, trimming.darts))

  // No two edges have the same charge.
  prove every j in 0..inland.size {
    every i in 0..j {
      if inland[i] == region and inland[j] == region { charges[i] != charges[j] }
    }
  } by {
    prove Dart.forward(i).reversed() == Dart.backward(i)
      and Dart.forward(j).reversed() == Dart.backward(j)
  }

  pairing_bounds_count(inland.map(each => each == region), is_charged, charges)
}

proof fn a_region_is_flat(
  surface: Surface,
  is_wall: [Bool],
  dual_tree: Forest,
  trimming: Trimming,
  regions: Regions,
  face: Size,
) {
  require surface.opens_flat(is_wall, dual_tree, trimming), face < surface.face_count()
  require regions.are_of(surface, is_wall), regions.counts_handles_of(surface, is_wall)
  claim surface.can_merge(face, regions)

  region = regions.region_of(face)
  is_rimless = regions.list[region].rims.size == 0
  trees_share_a_label(dual_tree, surface.faces, is_wall, regions.forest.trees())
  root = dual_tree.roots[dual_tree.visits[face].tree]
  faces = regions.forest.trees().map(tree => tree == region).with_item_at(root, false)
  prove faces.count(is_set => is_set) == regions.forest.trees().count_of(region) - 1

  inland = surface.inland_nodes(is_wall, regions.forest)
  nodes = inland.map(each => each == region)
  prove every dart: Dart {
    if surface.is_within(dart, regions.forest, region)
        and surface.is_trimmed(dart, trimming.darts) {
      nodes[surface.tail(dart)]
    }
  } by {
    a_loose_end_is_inland(surface, is_wall, dual_tree, trimming, regions.forest, dart)
  }

  if is_rimless {
    end = surface.end_of_trimming(
      is_wall,
      regions,
      trimming,
      surface.node_in_region(is_wall, regions, face),
    )
    no_wall_touches_a_rimless_node(surface, is_wall, regions, end)
    prove nodes[end]
    inland_edges_are_charged(
      surface,
      is_wall,
      dual_tree,
      trimming,
      regions.forest,
      region,
      nodes.with_item_at(end, false),
      faces,
    )
    prove surface.open_characteristic(is_wall, regions.forest, region) >= 2
  } else {
    inland_edges_are_charged(
      surface, is_wall, dual_tree, trimming, regions.forest, region, nodes, faces,
    )

    // The characteristic is 2 at most with the caps, so this leaves room for one rim and no handle.
    prove surface.open_characteristic(is_wall, regions.forest, region) >= 1
  }
}

proof fn a_seam_parts_no_region(
  surface: Surface,
  seam: [Int],
  is_fixed: [Bool],
  dual_tree: Forest,
  is_wall: [Bool],
) {
  require surface.is_seam_within(seam, is_fixed, dual_tree)
  require is_fixed.size == is_wall.size,
    every edge, wall in is_wall { wall == (is_fixed[edge] or seam.has(edge)) }
  claim dual_tree.spans(surface.faces, is_wall) and surface.is_seam_within([], is_wall, dual_tree)
}

proof fn every_region_is_flat(
  surface: Surface,
  is_wall: [Bool],
  dual_tree: Forest,
  regions: Regions,
) {
  require surface.is_seam_within([], is_wall, dual_tree)
  require regions.are_of(surface, is_wall), regions.counts_handles_of(surface, is_wall)
  claim every face in 0..surface.face_count() { surface.can_merge(face, regions) } by {
    prove every trimming: Trimming {
      if surface.opens_flat(is_wall, dual_tree, trimming) { surface.can_merge(face, regions) }
    } by {
      a_region_is_flat(surface, is_wall, dual_tree, trimming, regions, face)
    }
  }
}

proof fn a_second_try_has_no_fault(surface: Surface, erased: [Int], keep: [Int], second: [Int]) {
  spec walls = surface.edges_besides(erased)
  spec second_walls = surface.edges_besides(second)

  require is_without(second, erased, keep)
  require any groups: Regions {
    surface.is_seam_within(keep, surface.marks_of(walls), groups.forest)
  }

  claim every regions: Regions { not surface.are_unmergeable(regions, second) }
  claim every a in 0..surface.face_count() {
    every b in 0..surface.face_count() {
      surface.are_joined(a, b, second_walls) == surface.are_joined(a, b, walls)
    }
  }

  (is_wall, is_second_wall) = (surface.marks_of(walls), surface.marks_of(second_walls))
  prove every groups: Regions {
    if surface.is_seam_within(keep, is_wall, groups.forest) {
      (every regions: Regions { not surface.are_unmergeable(regions, second) })
        and every a in 0..surface.face_count() {
          every b in 0..surface.face_count() {
            surface.are_joined(a, b, second_walls) == surface.are_joined(a, b, walls)
          }
        }
    }
  } by {
    a_seam_parts_no_region(surface, keep, is_wall, groups.forest, is_second_wall)
    regions_are_what_can_be_joined(surface, walls, groups.forest, is_wall)
    regions_are_what_can_be_joined(surface, second_walls, groups.forest, is_second_wall)
    prove every regions: Regions { not surface.are_unmergeable(regions, second) } by {
      if surface.are_unmergeable(regions, second) {
        every_region_is_flat(surface, is_second_wall, groups.forest, regions)
      }
    }
  }
}
