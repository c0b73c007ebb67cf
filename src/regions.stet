// Walls part the faces into regions. The search for those gives a `forest`, with a tree of faces
// for each region.
part of surfaces

// Faces that can be joined without crossing a wall, lowest first. A rim is a closed walk along the
// walls, with the region on its right. It starts at its lowest dart, and the rims are in the order
// of those darts. The handles are those that the region has once its rims are capped.
pub data Region { faces: List<Int>, rims: List<List<Dart>>, handle_count: Size }

// The regions that some walls make, in order of their lowest faces.
pub type Regions { pub readonly list: List<Region>, forest: Forest }

// A face's region, as a position in the list. This takes constant time.
pub fn Regions.region_of(self, face: Size) -> Size {
  require face < @forest.visits.size

  @forest.visits[face].tree
}

// Whether each face is listed once, by the region that it's said to be in, and no region is empty.
pub spec fn Regions.lists_faces_of(self, surface: Surface) -> Bool {
  @forest.visits.size == surface.face_count()
    and (every number, region in @list {
      region.faces.size > 0
        and is_rising_below(region.faces, surface.face_count())
        and every face in region.faces { @region_of(face) == number }
    })
    and every face in 0..surface.face_count() {
      @region_of(face) < @list.size and @list[@region_of(face)].faces.has(face)
    }
}

// Whether each dart of a wall is in one rim, once, and that's a rim of the region on its right.
pub spec fn Regions.lists_rims_along(self, surface: Surface, walls: [Int]) -> Bool {
  require @lists_faces_of(surface)

  @lists_rims_of(surface, surface.marks_of(walls))
}

// The same rule, in the marks that the code has.
pub spec fn Regions.lists_rims_of(self, surface: Surface, is_wall: [Bool]) -> Bool {
  require is_wall.size == surface.edge_count(), @forest.visits.size == surface.face_count()

  (every number, region in @list {
    every rim in region.rims {
      surface.is_rim(rim, is_wall)
        and every dart in rim { @region_of(surface.right_face(dart)) == number }
    }
  })
    and every dart: Dart {
      @list.sum(region => listings_of(dart, region.rims))
        == Int(surface.is_wall_dart(dart, is_wall))
    }
}

spec fn listings_of(dart: Dart, rims: [List<Dart>]) -> Int { rims.sum(rim => rim.count_of(dart)) }

// Whether these darts are a closed walk that leaves each node by the next wall.
spec fn Surface.is_rim(self, darts: [Dart], is_wall: [Bool]) -> Bool {
  darts.size > 0 and every at, dart in darts {
    @is_next_wall(dart.reversed(), darts[if at + 1 < darts.size { at + 1 } else { 0 }], is_wall)
  }
}

// Whether no wall at a node comes sooner after one wall's dart than another does.
spec fn Surface.is_next_wall(self, first: Dart, next: Dart, is_wall: [Bool]) -> Bool {
  @is_wall_dart(first, is_wall)
    and @is_wall_dart(next, is_wall)
    and @tail(next) == @tail(first)
    and every other: Dart {
      if @is_wall_dart(other, is_wall) and @tail(other) == @tail(first) {
        @turns_to_next(first, next) <= @turns_to_next(first, other)
      }
    }
}

// How many steps counterclockwise from one dart it takes for another to come up next. For the same
// dart, that's all the way around.
spec fn Surface.turns_to_next(self, from: Dart, to: Dart) -> Int {
  require @has(from), @has(to)

  turns = @nodes.position_of(to) - @nodes.position_of(from)
  if turns <= 0 { turns + @darts_at(@tail(from)).size } else { turns }
}

// Whether these are the regions that some walls make.
spec fn Regions.are_of(self, surface: Surface, is_wall: [Bool]) -> Bool {
  @forest.spans(surface.faces, is_wall)
    and @list.size == @forest.roots.size
    and @lists_faces_of(surface)
    and @lists_rims_of(surface, is_wall)
}

// Takes edge numbers in any order, and counts one that's listed twice once. This takes linear time.
pub fn Surface.regions(self, walls: [Int]) -> Regions fails WallError {
  claim succeeds == @are_edges(walls)
  claim if fails WallError(reason) { @is_fault_of_walls(reason, walls) }
  claim if succeeds {
    result.lists_faces_of(self) and result.lists_rims_along(self, walls)
  }

  claim if succeeds {
    every a in 0..@face_count() {
      every b in 0..@face_count() {
        (result.region_of(a) == result.region_of(b)) == @are_joined(a, b, walls)
      }
    }
  }

  claim terminates

  is_wall = @wall_marks(walls)
  regions = @regions_within(is_wall)
  proof regions_are_what_can_be_joined(self, walls, regions.forest, is_wall)
  regions
}

fn Surface.regions_within(self, is_wall: [Bool]) -> Regions {
  proved require is_wall.size == @edge_count()
  claim result.are_of(self, is_wall) and result.counts_handles_of(self, is_wall)

  forest = Forest.avoiding(@faces, is_wall)
  var list = List.filled(forest.roots.size, Region { faces: [], rims: [], handle_count: 0 })
  for face, visit in forest.visits {
    invariant are_faces_dealt(list, forest, face) and every region in list { region.rims.size == 0 }
    invariant every tree, region in list {
      region.faces.size == forest.trees()[..face].count_of(tree)
    }

    list[visit.tree].faces.push(face)
  }

  rims = @rims(is_wall)
  spec all = rims
  for at, rim in take rims {
    invariant are_faces_dealt(list, forest, @face_count())
    invariant @are_rims_placed(list, forest, is_wall)
    invariant every tree, region in list { region.faces.size == forest.trees().count_of(tree) }
    invariant every dart: Dart {
      list.sum(region => listings_of(dart, region.rims)) == listings_of(dart, all[..at])
    }

    proof a_rim_stays_in_one_region(self, forest, is_wall, rim, rim.size - 1)
    list[forest.visits[@right_face(rim[0])].tree].rims.push(rim)
  }

  // This is Euler's formula. A rim has as many nodes as edges, so it only counts for its cap.
  for tree, surplus in @inland_surpluses(is_wall, forest) {
    invariant are_faces_dealt(list, forest, @face_count())
    invariant @are_rims_placed(list, forest, is_wall)
    invariant every dart: Dart {
      list.sum(region => listings_of(dart, region.rims)) == listings_of(dart, all)
    }

    invariant every each, region in list { region.faces.size == forest.trees().count_of(each) }
    invariant every earlier in 0..tree {
      list[earlier].has_characteristic(@open_characteristic(is_wall, forest, earlier))
    }

    edit region = list[tree]
    region.handle_count = 1 - (surplus + region.faces.size + region.rims.size) / 2
  }

  regions = Regions { list, forest }
  prove every region in 0..regions.list.size {
    @open_characteristic(is_wall, regions.forest, region) + regions.list[region].rims.size <= 2
  } by {
    the_characteristic_is_two_at_most(self, is_wall, regions, region)
  }

  regions
}

// For each region, the nodes that no wall touches, less the edges that aren't walls.
fn Surface.inland_surpluses(self, is_wall: [Bool], forest: Forest) -> List<Int> {
  proved require forest.spans(@faces, is_wall)

  spec nodes = @inland_nodes(is_wall, forest)
  spec edges = @inland_edges(is_wall, forest)
  claim result.size == forest.roots.size
    and every tree, surplus in result { surplus == nodes.count_of(tree) - edges.count_of(tree) }

  var surpluses = List.filled(forest.roots.size, 0)
  for node, face in @faces_at_nodes() {
    invariant every tree, surplus in surpluses { surplus == nodes[..node].count_of(tree) }

    if not @touches_wall(node, is_wall) { surpluses[forest.visits[face].tree] += 1 }
  }

  for edge in 0..@edge_count() {
    invariant every tree, surplus in surpluses {
      surplus == nodes.count_of(tree) - edges[..edge].count_of(tree)
    }

    if not is_wall[edge] {
      surpluses[forest.visits[@right_face(Dart.forward(edge))].tree] -= 1
    }
  }

  surpluses
}

// The rims of all the regions, in order of their lowest darts.
fn Surface.rims(self, is_wall: [Bool]) -> List<List<Dart>> {
  proved require is_wall.size == @edge_count()
  claim every rim in result { @is_rim(rim, is_wall) }
  claim every dart: Dart {
    listings_of(dart, result) == Int(@is_wall_dart(dart, is_wall))
  }

  var rims = List<List<Dart>>(), is_traced = List.filled(2 * @edge_count(), false)
  for index in 0..is_traced.size {
    invariant every dart: Dart { listings_of(dart, rims) == Int(is_set(is_traced, dart)) }
    invariant every dart: Dart {
      if dart.index() < index and @is_wall_dart(dart, is_wall) { is_set(is_traced, dart) }
    }

    start = Dart.at_index(index)
    if is_wall[start.edge] and not is_traced[index] {
      rims.push(@trace_rim(start, is_wall, edit is_traced))
    }
  }

  rims
}

fn Surface.trace_rim(self, start: Dart, is_wall: [Bool], edit is_traced: [Bool]) -> List<Dart> {
  proved require is_wall.size == @edge_count() and @are_whole_rims(is_traced, is_wall)
  proved require @is_wall_dart(start, is_wall) and not is_set(is_traced, start)
  claim @is_rim(result, is_wall)
    and @are_whole_rims(is_traced, is_wall)
    and is_set(is_traced, start)
  claim every dart: Dart {
    result.count_of(dart) == Int(is_set(is_traced, dart)) - Int(is_set(old is_traced, dart))
  }

  var rim = List<Dart>(), next = start
  while not is_traced[next.index()] {
    invariant @is_tracing(rim, start, next, is_traced, is_wall)

    decreases is_traced.count(traced => not traced)

    is_traced[next.index()] = true
    rim.push(next)
    next = @next_wall(next.reversed(), is_wall)
  }

  rim
}

// The next wall counterclockwise from a wall's dart, which is itself at a loose end. Asking this
// once of each wall's darts passes each other dart once at most.
fn Surface.next_wall(self, dart: Dart, is_wall: [Bool]) -> Dart {
  proved require is_wall.size == @edge_count() and @is_wall_dart(dart, is_wall)
  claim @is_next_wall(dart, result, is_wall)

  var next = @next_at_node(dart)
  while not is_wall[next.edge] {
    invariant @has(next) and @tail(next) == @tail(dart)
    invariant every other: Dart {
      if @is_wall_dart(other, is_wall) and @tail(other) == @tail(dart) {
        @turns_to_next(dart, next) <= @turns_to_next(dart, other)
      }
    }

    decreases @darts_at(@tail(dart)).size - @turns_to_next(dart, next)

    next = @next_at_node(next)
  }

  next
}
