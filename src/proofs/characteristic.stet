// Why a region's Euler characteristic is 2 at most. An edge is inland if it isn't a wall, and a
// node is if no wall touches it. Call a region's rims and its inland nodes its sites. Its tree of
// faces takes an edge for each face but one. The other inland edges still join all the sites, so
// there's one of those for each site but one.
part of surfaces

// Says of each node which region it's in, or -1 if a wall touches it.
spec fn Surface.inland_nodes(self, is_wall: [Bool], forest: Forest) -> [Int] {
  require is_wall.size == @edge_count(), forest.visits.size == @face_count()

  range_list(0, @node_count())
    .map(node => if @has_wall(node, is_wall) { -1 } else { Int(@region_at(node, forest)) })
}

// Says of each edge which region it's in, or -1 if it's a wall.
spec fn Surface.inland_edges(self, is_wall: [Bool], forest: Forest) -> [Int] {
  require is_wall.size == @edge_count(), forest.visits.size == @face_count()

  range_list(0, @edge_count()).map(edge => {
    if is_wall[edge] { -1 } else { Int(forest.visits[@right_face(Dart.forward(edge))].tree) }
  })
}

// A region's inland nodes, less its inland edges, plus its faces. Its caps aren't counted.
spec fn Surface.open_characteristic(self, is_wall: [Bool], forest: Forest, region: Int) -> Int {
  require is_wall.size == @edge_count(), forest.visits.size == @face_count()

  @inland_nodes(is_wall, forest).count_of(region)
    - @inland_edges(is_wall, forest).count_of(region)
    + forest.trees().count_of(region)
}

// Whether Euler's formula gives a region's handles, once its caps are counted.
spec fn Region.has_characteristic(self, open: Int) -> Bool {
  @handle_count == 1 - (open + @rims.size) / 2
}

spec fn Regions.counts_handles_of(self, surface: Surface, is_wall: [Bool]) -> Bool {
  require @are_of(surface, is_wall)

  every number, region in @list {
    open = surface.open_characteristic(is_wall, @forest, number)
    region.has_characteristic(open) and open + region.rims.size <= 2
  }
}

spec fn Surface.is_within(self, dart: Dart, forest: Forest, region: Int) -> Bool {
  require forest.visits.size == @face_count()

  @has(dart) and forest.visits[@right_face(dart)].tree == region
}

spec fn Surface.is_branch(self, dart: Dart, forest: Forest) -> Bool {
  require @has(dart), forest.visits.size == @face_count()

  @climbs(dart, forest) or @climbs(dart.reversed(), forest)
}

// Whether the colors of a region's darts stay the same across its inland edges, and along all its
// edges but the branches of its tree.
spec fn Surface.is_coloring(
  self,
  colors: [Int],
  is_wall: [Bool],
  forest: Forest,
  region: Int,
) -> Bool {
  colors.size == 2 * @edge_count() and forest.spans(@faces, is_wall) and every dart: Dart {
    if @is_within(dart, forest, region) {
      (is_wall[dart.edge] or colors[@next_at_node(dart).index()] == colors[dart.index()])
        and (@is_branch(dart, forest)
          or colors[@next_in_face(dart).index()] == colors[dart.index()])
    }
  }
}

// The way along a branch is around the faces that are below it.
proof fn a_branch_has_one_color(
  surface: Surface,
  colors: [Int],
  is_wall: [Bool],
  forest: Forest,
  region: Int,
  up: Dart,
) {
  require surface.is_coloring(colors, is_wall, forest, region)
  require surface.is_within(up, forest, region), surface.climbs(up, forest)
  claim every dart in [up, up.reversed()] {
    colors[surface.next_in_face(dart).index()] == colors[dart.index()]
  }

  decreases forest.visits[surface.right_face(up)].room_below()

  boundary = surface.boundary(surface.right_face(up))
  prove every dart in boundary {
    dart == up or colors[surface.next_in_face(dart).index()] == colors[dart.index()]
  } by {
    if surface.climbs(dart.reversed(), forest) {
      prove forest.leads_to_root(surface.faces, is_wall, surface.left_face(dart))
      a_branch_has_one_color(surface, colors, is_wall, forest, region, dart.reversed())
    }
  }

  around = boundary.map(dart => colors[dart.index()])
  prove every at, dart in boundary {
    surface.next_in_face(dart) == boundary[if at + 1 < boundary.size { at + 1 } else { 0 }]
  }

  a_circle_cannot_change_once(around, surface.faces.position_of(up))
  prove forest.leads_to_root(surface.faces, is_wall, surface.right_face(up))
  prove surface.is_within(up.reversed(), forest, region)
  prove surface.next_in_face(up) == surface.next_at_node(up.reversed())
  prove surface.next_in_face(up.reversed()) == surface.next_at_node(up)
}

proof fn a_face_has_one_color(
  surface: Surface,
  colors: [Int],
  is_wall: [Bool],
  forest: Forest,
  region: Int,
  dart: Dart,
) {
  require surface.is_coloring(colors, is_wall, forest, region)
  require surface.is_within(dart, forest, region)

  spec boundary = surface.boundary(surface.right_face(dart))
  claim colors[dart.index()] == colors[boundary[0].index()]

  decreases surface.faces.position_of(dart)

  at = surface.faces.position_of(dart)
  if at > 0 {
    previous = boundary[at - 1]
    prove surface.is_within(previous, forest, region) and surface.next_in_face(previous) == dart
    a_face_has_one_color(surface, colors, is_wall, forest, region, previous)
    if surface.climbs(previous, forest) {
      a_branch_has_one_color(surface, colors, is_wall, forest, region, previous)
    } else if surface.climbs(previous.reversed(), forest) {
      a_branch_has_one_color(surface, colors, is_wall, forest, region, previous.reversed())
    }
  }
}

proof fn a_region_has_one_color(
  surface: Surface,
  colors: [Int],
  is_wall: [Bool],
  forest: Forest,
  region: Int,
  a: Dart,
  b: Dart,
) {
  require surface.is_coloring(colors, is_wall, forest, region)
  require surface.is_within(a, forest, region), surface.is_within(b, forest, region)
  claim colors[a.index()] == colors[b.index()]

  labels = range_list(0, surface.face_count()).map(face => {
    if forest.visits[face].tree == region and surface.boundary(face).first() is some(first) {
      colors[first.index()]
    } else {
      0
    }
  })

  prove every dart: Dart {
    if surface.is_within(dart, forest, region) {
      labels[surface.right_face(dart)] == colors[dart.index()]
    }
  } by {
    a_face_has_one_color(surface, colors, is_wall, forest, region, dart)
  }

  prove every dart: Dart {
    if surface.has(dart) and not is_wall[dart.edge] {
      labels[surface.right_face(dart)] == labels[surface.left_face(dart)]
    }
  } by {
    prove surface.next_at_node(dart) == surface.next_in_face(dart.reversed())
    prove surface.is_within(surface.next_at_node(dart), forest, region)
      == surface.is_within(dart, forest, region)
  }

  trees_share_a_label(forest, surface.faces, is_wall, labels)
}

// The first wall counterclockwise from a dart, which may be that dart.
spec fn Surface.wall_from(self, dart: Dart, is_wall: [Bool]) -> Dart? {
  opaque

  require @has(dart), is_wall.size == @edge_count()
  claim (result is none) == not @has_wall(@tail(dart), is_wall)
  claim if is_wall[dart.edge] { result == dart }
  claim if not is_wall[dart.edge] and result is some(wall) {
    @is_wall_dart(wall, is_wall) and @tail(wall) == @tail(dart) and every other: Dart {
      if @is_wall_dart(other, is_wall) and @tail(other) == @tail(dart) {
        @turns_to_next(dart, wall) <= @turns_to_next(dart, other)
      }
    }
  }

  if is_wall[dart.edge] { return dart }
  @wall_darts_at(@tail(dart), is_wall).min_by(each => @turns_to_next(dart, each))
}

// The site of the corner that's clockwise from a dart. The rims are numbered after the nodes.
spec fn Surface.site_of(self, dart: Dart, is_wall: [Bool], rims: [List<Dart>]) -> Int {
  require @has(dart), is_wall.size == @edge_count()

  match @wall_from(dart, is_wall) {
    some(wall) => @node_count() + (rims.find_where(rim => rim.has(wall)) else 0)
    none => Int(@tail(dart))
  }
}

proof fn a_rim_is_one_site(
  surface: Surface,
  is_wall: [Bool],
  regions: Regions,
  region: Size,
  rim: Int,
  dart: Dart,
) {
  require regions.are_of(surface, is_wall), region < regions.list.size

  spec rims = regions.list[region].rims

  require 0 <= rim < rims.size, rims[rim].has(dart)

  claim surface.is_within(dart, regions.forest, region) and surface.wall_from(dart, is_wall) == dart
  claim surface.site_of(dart, is_wall, rims) == surface.node_count() + rim

  prove 0 < listings_of(dart, rims) <= regions.list.sum(each => listings_of(dart, each.rims))
  if rims.find_where(each => each.has(dart)) is some(first) {
    only_one_term_counts(rims, each => each.count_of(dart), first, rim)
  }
}

proof fn a_wall_keeps_its_site(
  surface: Surface,
  is_wall: [Bool],
  regions: Regions,
  region: Size,
  dart: Dart,
) {
  require regions.are_of(surface, is_wall), region < regions.list.size
  require surface.is_within(dart, regions.forest, region), is_wall[dart.edge]

  spec rims = regions.list[region].rims
  claim surface.site_of(surface.next_in_face(dart), is_wall, rims)
    == surface.site_of(dart, is_wall, rims)

  a_wall_is_in_a_rim_of_its_region(surface, is_wall, regions, dart)
  if rims.find_where(each => each.has(dart)) is some(rim) and rims[rim].find(dart) is some(at) {
    next = rims[rim][if at + 1 < rims[rim].size { at + 1 } else { 0 }]
    the_next_wall_is_the_first(surface, is_wall, dart.reversed(), next)
    prove surface.next_in_face(dart) == surface.next_at_node(dart.reversed())
    a_rim_is_one_site(surface, is_wall, regions, region, rim, next)
  }
}

proof fn the_next_wall_is_the_first(surface: Surface, is_wall: [Bool], wall: Dart, next: Dart) {
  require is_wall.size == surface.edge_count(), surface.is_next_wall(wall, next, is_wall)
  claim surface.wall_from(surface.next_at_node(wall), is_wall) == next
}

proof fn an_inland_edge_parts_no_site(surface: Surface, is_wall: [Bool], dart: Dart) {
  require is_wall.size == surface.edge_count(), surface.has(dart), not is_wall[dart.edge]
  claim surface.wall_from(surface.next_at_node(dart), is_wall) == surface.wall_from(dart, is_wall)
}

// Says of each edge whether it's inland in a region, and no branch of its tree.
spec fn Surface.spare_edges(self, is_wall: [Bool], forest: Forest, region: Size) -> [Bool] {
  require is_wall.size == @edge_count(), forest.visits.size == @face_count()

  range_list(0, @edge_count()).map(edge => {
    @inland_edges(is_wall, forest)[edge] == region and not @is_branch(Dart.forward(edge), forest)
  })
}

// Whether each spare edge has a pair for the sites at its ends.
spec fn Surface.pairs_sites(
  self,
  pairs: [Pair],
  is_wall: [Bool],
  regions: Regions,
  region: Size,
) -> Bool {
  require regions.are_of(self, is_wall), region < regions.list.size

  rims = regions.list[region].rims
  every edge, is_spare in @spare_edges(is_wall, regions.forest, region) {
    if is_spare {
      leader(pairs, @site_of(Dart.forward(edge), is_wall, rims))
        == leader(pairs, @site_of(Dart.backward(edge), is_wall, rims))
    }
  }
}

proof fn spare_edges_join_all_sites(
  surface: Surface,
  pairs: [Pair],
  is_wall: [Bool],
  regions: Regions,
  region: Size,
  a: Dart,
  b: Dart,
) {
  require regions.are_of(surface, is_wall), region < regions.list.size
  require surface.pairs_sites(pairs, is_wall, regions, region)
  require surface.is_within(a, regions.forest, region), surface.is_within(b, regions.forest, region)

  spec rims = regions.list[region].rims
  claim leader(pairs, surface.site_of(a, is_wall, rims))
    == leader(pairs, surface.site_of(b, is_wall, rims))

  colors = range_list(0, 2 * surface.edge_count())
    .map(index => leader(pairs, surface.site_of(Dart.at_index(index), is_wall, rims)))
  prove every dart: Dart {
    if surface.has(dart) {
      colors[dart.index()] == leader(pairs, surface.site_of(dart, is_wall, rims))
    }
  } by {
    prove Dart.at_index(dart.index()) == dart
  }

  prove every dart: Dart {
    if surface.has(dart) and not is_wall[dart.edge] {
      colors[surface.next_at_node(dart).index()] == colors[dart.index()]
    }
  } by {
    an_inland_edge_parts_no_site(surface, is_wall, dart)
  }

  prove every dart: Dart {
    if surface.is_within(dart, regions.forest, region)
        and not surface.is_branch(dart, regions.forest) {
      colors[surface.next_in_face(dart).index()] == colors[dart.index()]
    }
  } by {
    if is_wall[dart.edge] {
      a_wall_keeps_its_site(surface, is_wall, regions, region, dart)
    } else {
      prove surface.spare_edges(is_wall, regions.forest, region)[dart.edge]
      prove colors[dart.reversed().index()] == colors[dart.index()]
      prove surface.next_in_face(dart) == surface.next_at_node(dart.reversed())
    }
  }

  a_region_has_one_color(surface, colors, is_wall, regions.forest, region, a, b)
}

// Says of each node and rim whether it's one of a region's sites.
spec fn Surface.sites(self, is_wall: [Bool], regions: Regions, region: Size) -> [Bool] {
  require regions.are_of(self, is_wall), region < regions.list.size

  @inland_nodes(is_wall, regions.forest).map(each => each == region)
    + regions.list[region].rims.map(_ => true)
}

// A dart at a site, unless that's a node with no edges.
spec fn Surface.dart_at_site(
  self,
  is_wall: [Bool],
  regions: Regions,
  region: Size,
  site: Int,
) -> Dart? {
  opaque

  require regions.are_of(self, is_wall), region < regions.list.size
  require @sites(is_wall, regions, region).get(site) == true

  spec rims = regions.list[region].rims
  claim match result {
    some(dart) => @is_within(dart, regions.forest, region) and @site_of(dart, is_wall, rims) == site
    none => 0 <= site < @node_count()
      and @darts_at(site).size == 0
      and @region_at(site, regions.forest) == region
  }

  if site < @node_count() { return @darts_at(site).first() }
  rim = site - @node_count()
  prove @is_rim(rims[rim], is_wall)
  proof a_rim_is_one_site(self, is_wall, regions, region, rim, rims[rim][0])
  regions.list[region].rims[rim][0]
}

proof fn sites_need_spare_edges(surface: Surface, is_wall: [Bool], regions: Regions, region: Size) {
  require regions.are_of(surface, is_wall), region < regions.list.size

  spec sites = surface.sites(is_wall, regions, region)
  spec is_spare = surface.spare_edges(is_wall, regions.forest, region)
  claim sites.count(is_set => is_set) <= is_spare.count(is_set => is_set) + 1

  rims = regions.list[region].rims
  edges = range_list(0, is_spare.size).filter(edge => is_spare[edge])
  pairs = edges.map(edge => Pair {
    a: surface.site_of(Dart.forward(edge), is_wall, rims),
    b: surface.site_of(Dart.backward(edge), is_wall, rims),
  })

  prove every edge in 0..is_spare.size {
    if is_spare[edge] {
      leader(pairs, surface.site_of(Dart.forward(edge), is_wall, rims))
        == leader(pairs, surface.site_of(Dart.backward(edge), is_wall, rims))
    }
  } by {
    if is_spare[edge] { a_pair_has_one_leader(pairs, first_with(edges, edge)) }
  }

  prove every a in 0..sites.size {
    every b in 0..sites.size {
      if sites[a] and sites[b] { leader(pairs, a) == leader(pairs, b) }
    }
  } by {
    if sites[a] and sites[b] {
      match (
        surface.dart_at_site(is_wall, regions, region, a),
        surface.dart_at_site(is_wall, regions, region, b),
      ) {
        (some(at_a), some(at_b)) =>
          spare_edges_join_all_sites(surface, pairs, is_wall, regions, region, at_a, at_b)
        (none, _) => a_bare_node_is_alone(surface, is_wall, regions.forest, a)
        (_, none) => a_bare_node_is_alone(surface, is_wall, regions.forest, b)
      }
    }
  }

  joining_takes_pairs(pairs, sites)
}

proof fn faces_need_branches(surface: Surface, is_wall: [Bool], forest: Forest, region: Size) {
  require forest.spans(surface.faces, is_wall), region < forest.roots.size

  spec inland = surface.inland_edges(is_wall, forest)
  spec is_spare = surface.spare_edges(is_wall, forest, region)
  claim forest.trees().count_of(region) - 1 + is_spare.count(is_set => is_set)
    <= inland.count_of(region)

  is_child = forest.trees().map(tree => tree == region).with_item_at(forest.roots[region], false)
  ups = forest.visits.map(visit => if visit.up is some(up) { Int(up.edge) } else { -1 })

  pairing_bounds_count(
    is_child + is_spare,
    inland.map(each => each == region),
    ups + range_list(0, inland.size),
  )
}

proof fn the_characteristic_is_two_at_most(
  surface: Surface,
  is_wall: [Bool],
  regions: Regions,
  region: Size,
) {
  require regions.are_of(surface, is_wall), region < regions.list.size
  claim surface.open_characteristic(is_wall, regions.forest, region)
      + regions.list[region].rims.size
    <= 2

  sites_need_spare_edges(surface, is_wall, regions, region)
  faces_need_branches(surface, is_wall, regions.forest, region)
  prove surface.sites(is_wall, regions, region).count(is_set => is_set)
    == surface.inland_nodes(is_wall, regions.forest).count_of(region)
      + regions.list[region].rims.size
}
