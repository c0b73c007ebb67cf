// Why doubling the walls opens the surface, with each region's faces in a piece of their own.
part of surfaces

spec fn Doubling.doubles(self, is_wall: [Bool]) -> Bool {
  @copies.size == 2 * is_wall.size
    and (every edge, is_doubled in is_wall {
      @copies[2 * edge + 1] == @copies[2 * edge] + Int(is_doubled)
        and @copies[2 * edge + 1] < @edges.size
        and @edges[@copies[2 * edge]] == edge
        and @edges[@copies[2 * edge + 1]] == edge
    })
    and every at, edge in @edges {
      0 <= edge < is_wall.size and (at == @copies[2 * edge] or at == @copies[2 * edge + 1])
    }
}

spec fn Doubling.has(self, dart: Dart) -> Bool {
  dart.edge < @edges.size and 0 <= @edges[dart.edge] < @copies.size / 2
}

spec fn Doubling.is_on_cap(self, dart: Dart) -> Bool {
  @has(dart) and @copies[old_dart(@edges, dart).index()] != dart.edge
}

spec fn Doubling.runs_back_along(self, dart: Dart, rim: [Dart]) -> Bool {
  any each in rim {
    each.index() < @copies.size
      and dart.edge == @copies[each.index()]
      and dart.is_backward != each.is_backward
  }
}

// The region that a copy of a dart goes with, which is on its left if a cap is on its right.
spec fn Surface.region_beside(self, dart: Dart, doubling: Doubling, forest: Forest) -> Int {
  require doubling.has(dart), doubling.copies.size == 2 * @edge_count()
  require forest.visits.size == @face_count()

  was = old_dart(doubling.edges, dart)
  forest.visits[if doubling.is_on_cap(dart) { @left_face(was) } else { @right_face(was) }].tree
}

// Whether these copies of darts are an order for a copy of a node, within one region.
spec fn Surface.is_copy_of_node(
  self,
  order: [Dart],
  node: Int,
  home: Int,
  doubling: Doubling,
  forest: Forest,
) -> Bool {
  require doubling.copies.size == 2 * @edge_count(), forest.visits.size == @face_count()

  (every at, dart in order {
    doubling.has(dart)
      and @tail(old_dart(doubling.edges, dart)) == node
      and @region_beside(dart, doubling, forest) == home
      and (at == 0 or not doubling.is_on_cap(dart))
  })
    and every at, dart in order {
      next = order[if at + 1 < order.size { at + 1 } else { 0 }]
      doubling.is_on_cap(dart.reversed()) == doubling.is_on_cap(next)
        and (doubling.is_on_cap(next)
          or old_dart(doubling.edges, next) == @next_at_node(old_dart(doubling.edges, dart)))
    }
}

spec fn Surface.are_node_copies(
  self,
  orders: [List<Dart>],
  nodes: [Int],
  homes: [Size],
  doubling: Doubling,
  forest: Forest,
  faces_at_nodes: [Size],
) -> Bool {
  require doubling.copies.size == 2 * @edge_count(), forest.visits.size == @face_count()
  require @are_faces_at_nodes(faces_at_nodes)

  nodes.size == orders.size and homes.size == orders.size and every at, order in orders {
    0 <= nodes[at] < @node_count()
      and homes[at] < forest.roots.size
      and @is_copy_of_node(order, nodes[at], homes[at], doubling, forest)
      and if order.size == 0 {
        @darts_at(nodes[at]).size == 0
          and homes[at] == forest.visits[faces_at_nodes[nodes[at]]].tree
      }
  }
}

spec fn Surface.copy_count(self, node: Int, is_wall: [Bool]) -> Int {
  require 0 <= node < @node_count(), is_wall.size == @edge_count()

  max(1, @darts_at(node).count(dart => is_wall[dart.edge]))
}

proof fn an_inland_node_is_in_order(
  surface: Surface,
  is_wall: [Bool],
  doubling: Doubling,
  forest: Forest,
  node: Size,
  face: Size,
  order: [Dart],
) {
  require forest.spans(surface.faces, is_wall),
    doubling.doubles(is_wall),
    node < surface.node_count()

  spec darts = surface.darts_at(node)

  require every dart in darts { not is_wall[dart.edge] }
  require face < surface.face_count(), darts.size == 0 or face == surface.right_face(darts[0])
  require order.size == darts.size, every at, dart in darts { order[at] == doubling.copy_of(dart) }

  claim surface.is_copy_of_node(order, node, forest.visits[face].tree, doubling, forest)

  prove every dart in darts {
    forest.visits[surface.right_face(dart)].tree == forest.visits[face].tree
  } by {
    corners_share_a_label(surface, forest.trees(), dart)
  }
}

proof fn darts_between_are_in_turn(
  surface: Surface,
  darts: [Dart],
  first: Dart,
  last: Dart,
  count: Int,
) {
  require surface.has(first), surface.has(last), surface.tail(first) == surface.tail(last)
  require surface.are_between(darts, first, last), 0 <= count <= darts.size
  claim every at in 0..=count {
    surface.turns_to_next(first, darts.get(at) else last) == at + 1
  }

  decreases count

  if count > 0 {
    darts_between_are_in_turn(surface, darts, first, last, count - 1)
  }
}

// Whether these are copies of the darts from one wall to the next, with a cap before the first.
spec fn Surface.is_wedge(
  self,
  order: [Dart],
  first: Dart,
  is_wall: [Bool],
  doubling: Doubling,
) -> Bool {
  require doubling.copies.size == 2 * @edge_count(), @has(first)

  order.size > 1
    and (every at, dart in order {
      doubling.has(dart)
        and doubling.is_on_cap(dart) == (at == 0)
        and @tail(old_dart(doubling.edges, dart)) == @tail(first)
        and (at == 0 or @turns_to_next(first, old_dart(doubling.edges, dart)) == at)
    })
    and old_dart(doubling.edges, order[0]) == first
    and @is_next_wall(first, old_dart(doubling.edges, order[order.size - 1]), is_wall)
}

proof fn a_wedge_is_in_order(
  surface: Surface,
  is_wall: [Bool],
  doubling: Doubling,
  forest: Forest,
  first: Dart,
  order: [Dart],
) {
  require forest.spans(surface.faces, is_wall), doubling.doubles(is_wall)
  require surface.has(first), surface.is_wedge(order, first, is_wall, doubling)

  spec home = forest.visits[surface.left_face(first)].tree
  claim surface.is_copy_of_node(order, surface.tail(first), home, doubling, forest)

  last = old_dart(doubling.edges, order[order.size - 1])
  prove every at, dart in order { surface.region_beside(dart, doubling, forest) == home } by {
    if at > 0 {
      a_wedge_is_in_one_region(
        surface,
        forest,
        is_wall,
        first,
        last,
        old_dart(doubling.edges, dart),
      )
    }
  }

  prove every at in 1..order.size - 1 { not is_wall[old_dart(doubling.edges, order[at]).edge] }

  prove every at in 1..order.size {
    old_dart(doubling.edges, order[at])
      == surface.next_at_node(old_dart(doubling.edges, order[at - 1]))
  }
}

// Whether an opening doubles just the walls, and sends each face to its region's piece.
spec fn Surface.opens_walls(self, opening: Opening, is_wall: [Bool], forest: Forest) -> Bool {
  require @is_opened_as(opening), forest.spans(@faces, is_wall)

  opening.piece_count == forest.roots.size
    and (every node in 0..@node_count() {
      opening.nodes.count_of(node) == @copy_count(node, is_wall)
    })
    and (every edge, is_doubled in is_wall { opening.edges.count_of(edge) == 1 + Int(is_doubled) })
    and every node, home in opening.homes {
      every face: Size {
        if @has_face_at(opening, node, face) { forest.visits[face].tree == home }
      }
    }
}

proof fn walls_are_listed_twice(doubling: Doubling, is_wall: [Bool]) {
  require doubling.doubles(is_wall)
  claim every edge, is_doubled in is_wall { doubling.edges.count_of(edge) == 1 + Int(is_doubled) }
}

proof fn doubled_walls_are_an_opening(
  surface: Surface,
  is_wall: [Bool],
  doubling: Doubling,
  forest: Forest,
  opening: Opening,
) {
  require forest.spans(surface.faces, is_wall), doubling.doubles(is_wall)
  require opening.edges == doubling.edges, opening.rings.edge_count == opening.edges.size
  require opening.piece_count == forest.roots.size,
    surface.are_faces_at_nodes(opening.faces_at_nodes)
  require surface.are_node_copies(
    opening.rings.lists, opening.nodes, opening.homes, doubling, forest, opening.faces_at_nodes,
  )
  require every node in 0..surface.node_count() {
    opening.nodes.count_of(node) == surface.copy_count(node, is_wall)
  }

  require every _, cap in opening.caps { cap is :rim_cap(_) }
  require every dart: Dart { opening.caps.has(dart) == doubling.is_on_cap(dart) }
  claim surface.is_opened_as(opening) and surface.opens_walls(opening, is_wall, forest)

  walls_are_listed_twice(doubling, is_wall)
  prove every dart: Dart {
    if opening.has(dart) {
      doubling.has(dart)
        and old_dart(opening.edges, dart) == old_dart(doubling.edges, dart)
        and opening.homes[opening.rings.ring_of(dart)]
          == surface.region_beside(dart, doubling, forest)
    }
  }

  prove opening.is_in_order(surface)  // So each copy of a node has the corners that it had.
  prove every dart: Dart {
    if surface.has(dart) { opening.keeps_side(doubling.copy_of(dart), dart) }
  }

  prove opening.has_each_side_once(surface)
  prove opening.caps_each_copy()
  prove opening.keeps_bare_nodes(surface)
  prove every dart: Dart {
    if opening.has(dart) {
      surface.region_beside(dart, doubling, forest)
        == surface.region_beside(dart.reversed(), doubling, forest)
    }
  }

  bare_rings_are_alone(forest, surface.faces, is_wall)
  prove every node, order in opening.rings.lists {
    every other, home in opening.homes {
      if order.size == 0 and home == opening.homes[node] { other == node }
    }
  } by {
    if order.size == 0 and home == opening.homes[node] {
      if opening.rings.lists[other].first() is some(dart) {
        prove surface.region_beside(dart, doubling, forest) != home
      } else {
        bare_nodes_have_their_own_faces(surface, opening.nodes[node], opening.nodes[other])
        has_one_place(opening.nodes, node, other)
      }
    }
  }

  // So neighbors go to the same piece, and a bare node goes alone.
  prove are_homes(opening.homes, opening.piece_count, opening.rings)
}

proof fn rims_have_the_caps(
  surface: Surface,
  is_wall: [Bool],
  regions: Regions,
  doubling: Doubling,
) {
  require regions.forest.spans(surface.faces, is_wall), regions.lists_rims_of(surface, is_wall)
  require doubling.doubles(is_wall)
  claim every dart: Dart {
    doubling.is_on_cap(dart) == any region in regions.list {
      any rim in region.rims { doubling.runs_back_along(dart, rim) }
    }
  } by {
    if doubling.is_on_cap(dart) {
      along = old_dart(doubling.edges, dart).reversed()
      prove regions.list.sum(region => listings_of(along, region.rims)) == 1
      prove any region in regions.list { listings_of(along, region.rims) > 0 }
      if regions.list.first_where(region => listings_of(along, region.rims) > 0) is some(region) {
        prove any rim in region.rims { rim.count_of(along) > 0 }
        if region.rims.first_where(rim => rim.count_of(along) > 0) is some(rim) {
          prove doubling.runs_back_along(dart, rim)
        }
      }
    }
  }
}

proof fn walls_are_cut(
  surface: Surface,
  walls: [Int],
  forest: Forest,
  opening: Opening,
  pieces: [Piece],
) {
  spec is_wall = surface.marks_of(walls)

  require surface.are_edges(walls), forest.spans(surface.faces, is_wall)
  require surface.is_opened_as(opening), surface.opens_walls(opening, is_wall, forest)
  require surface.is_cut_either_way_into(pieces, opening)

  claim surface.is_cut_by_walls_into(pieces, walls)
  claim has_regions_in(pieces, forest)

  prove every face, visit in forest.visits { pieces[visit.tree].faces.has(:original(face)) } by {
    each_face_is_at_a_node(surface, opening, face)
  }
}
