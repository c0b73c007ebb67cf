// Why each face and each rim is listed by its own region.
part of surfaces

// A region that touches a node, which is the only one unless a wall touches it too.
spec fn Surface.region_at(self, node: Int, forest: Forest) -> Size {
  require 0 <= node < @node_count(), forest.visits.size == @face_count()

  forest.visits[@face_at(node)].tree
}

// Whether a dart leads from the face on its right to that face's parent.
spec fn Surface.climbs(self, dart: Dart, dual_tree: Forest) -> Bool {
  require @has(dart), dual_tree.visits.size == @face_count()

  dual_tree.visits[@right_face(dart)].up == dart
}

// Whether the faces below some number are in their trees' regions, lowest first, and in no others.
spec fn are_faces_dealt(list: [Region], forest: Forest, limit: Int) -> Bool {
  require limit <= forest.visits.size,
    every visit in forest.visits { visit.tree < forest.roots.size }

  list.size == forest.roots.size
    and (every tree, region in list {
      is_rising_below(region.faces, limit)
        and every face in region.faces { forest.visits[face].tree == tree }
    })
    and every face in 0..limit { list[forest.visits[face].tree].faces.has(face) }
}

spec fn Surface.are_rims_placed(self, list: [Region], forest: Forest, is_wall: [Bool]) -> Bool {
  require forest.visits.size == @face_count()

  every tree, region in list {
    every rim in region.rims {
      @is_rim(rim, is_wall) and every dart in rim { forest.visits[@right_face(dart)].tree == tree }
    }
  }
}

spec fn is_set(flags: [Bool], dart: Dart) -> Bool {
  dart.index() < flags.size and flags[dart.index()]
}

// Whether only darts of walls are traced, and so is the dart that leads to each.
spec fn Surface.are_whole_rims(self, is_traced: [Bool], is_wall: [Bool]) -> Bool {
  is_traced.size == 2 * @edge_count()
    and (every dart: Dart {
      if is_set(is_traced, dart) { @is_wall_dart(dart, is_wall) }
    })
    and every dart: Dart {
      every next: Dart {
        if is_set(is_traced, next) and @is_next_wall(dart.reversed(), next, is_wall) {
          is_set(is_traced, dart)
        }
      }
    }
}

// No two darts lead to the same one, so the first that's already traced is the start.
spec fn Surface.is_tracing(
  self,
  rim: [Dart],
  start: Dart,
  next: Dart,
  is_traced: [Bool],
  is_wall: [Bool],
) -> Bool {
  is_traced.size == 2 * @edge_count()
    and @is_wall_dart(next, is_wall)
    and (rim.first() else next) == start
    and is_set(is_traced, start) == (rim.size > 0)
    and (every at, dart in rim {
      @is_next_wall(dart.reversed(), rim.get(at + 1) else next, is_wall)
    })
    and (every dart: Dart {
      if is_set(is_traced, dart) { @is_wall_dart(dart, is_wall) }
    })
    and (rim.size == 0 or is_set(is_traced, rim[rim.size - 1]))
    and every dart: Dart {
      every later: Dart {
        if is_set(is_traced, later)
            and later != start
            and @is_next_wall(dart.reversed(), later, is_wall) {
          is_set(is_traced, dart) and rim.last() != dart
        }
      }
    }
}

proof fn next_wall_is_one_to_one(surface: Surface, a: Dart, b: Dart, next: Dart, is_wall: [Bool]) {
  about surface.is_next_wall(a, next, is_wall), surface.is_next_wall(b, next, is_wall)

  require surface.is_next_wall(a, next, is_wall), surface.is_next_wall(b, next, is_wall)

  claim a == b
}

// The corners from one wall to the next are all in one region.
proof fn a_wedge_is_in_one_region(
  surface: Surface,
  forest: Forest,
  is_wall: [Bool],
  first: Dart,
  last: Dart,
  dart: Dart,
) {
  require forest.spans(surface.faces, is_wall), surface.is_next_wall(first, last, is_wall)
  require surface.has(dart), surface.tail(dart) == surface.tail(first)
  require surface.turns_to_next(first, dart) <= surface.turns_to_next(first, last)
  claim forest.visits[surface.right_face(dart)].tree == forest.visits[surface.left_face(first)].tree
  decreases surface.turns_to_next(first, dart)

  order = surface.darts_at(surface.tail(dart))
  at = surface.nodes.position_of(dart)
  previous = order[if at > 0 { at - 1 } else { order.size - 1 }]
  prove dart == surface.next_in_face(previous.reversed())
  if previous != first {
    a_wedge_is_in_one_region(surface, forest, is_wall, first, last, previous)
  }
}

proof fn a_rim_stays_in_one_region(
  surface: Surface,
  forest: Forest,
  is_wall: [Bool],
  rim: [Dart],
  last: Int,
) {
  require forest.spans(surface.faces, is_wall), surface.is_rim(rim, is_wall), 0 <= last < rim.size
  claim every i in 0..=last {
    forest.visits[surface.right_face(rim[i])].tree == forest.visits[surface.right_face(rim[0])].tree
  }

  decreases last

  if last > 0 {
    a_rim_stays_in_one_region(surface, forest, is_wall, rim, last - 1)
    a_wedge_is_in_one_region(
      surface,
      forest,
      is_wall,
      rim[last - 1].reversed(),
      rim[last],
      rim[last],
    )
  }
}

proof fn a_wall_is_in_a_rim_of_its_region(
  surface: Surface,
  is_wall: [Bool],
  regions: Regions,
  dart: Dart,
) {
  require is_wall.size == surface.edge_count(), regions.lists_faces_of(surface)
  require regions.lists_rims_of(surface, is_wall), surface.is_wall_dart(dart, is_wall)
  claim any rim in regions.list[regions.region_of(surface.right_face(dart))].rims { rim.has(dart) }

  if regions.list.find_where(region => listings_of(dart, region.rims) > 0) is some(number) {
    prove any rim in regions.list[number].rims { rim.has(dart) }
  }
}
