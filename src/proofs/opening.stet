// What makes an opening sound, and why taking one apart loses nothing.
part of surfaces

spec fn Opening.has(self, dart: Dart) -> Bool { dart.edge < @edges.size }

spec fn Opening.has_source(self, source: FaceSource) -> Bool {
  source is :original(_) or any _, cap in @caps { cap == source }
}

// Whether the lists have the right sizes, and name only what there is.
spec fn Opening.is_within(self, whole: Surface) -> Bool {
  @nodes.size == @rings.lists.size
    and @edges.size == @rings.edge_count
    and @faces_at_nodes.size == whole.node_count()
    and (every node in @nodes { 0 <= node < whole.node_count() })
    and (every edge in @edges { 0 <= edge < whole.edge_count() })
    and every _, cap in @caps { cap is not :original(_) }
}

// Whether each node has a piece to go to, along with its neighbors. A bare node goes alone.
spec fn are_homes(homes: [Size], count: Int, rings: Rings) -> Bool {
  homes.size == rings.lists.size
    and (every home in homes { home < count })
    and (every dart: Dart {
      if dart.edge < rings.edge_count {
        homes[rings.ring_of(dart)] == homes[rings.ring_of(dart.reversed())]
      }
    })
    and every node, order in rings.lists {
      if order.size == 0 {
        every other, home in homes { (home == homes[node]) == (other == node) }
      }
    }
}

// Whether one opened dart may follow another at a node. Between them is a cap, or an original
// corner.
spec fn Opening.may_follow(self, whole: Surface, dart: Dart, next: Dart) -> Bool {
  require @is_within(whole), @has(dart), @has(next)

  @caps.has(dart.reversed()) == @caps.has(next)
    and (@caps.has(next) or old_dart(@edges, next) == whole.next_at_node(old_dart(@edges, dart)))
}

spec fn Opening.is_in_order(self, whole: Surface) -> Bool {
  require @is_within(whole)

  every dart: Dart {
    if @has(dart) {
      @nodes[@rings.ring_of(dart)] == whole.tail(old_dart(@edges, dart))
        and @may_follow(whole, dart, @rings.after(dart))
        and (@rings.position_of(dart) == 0 or not @caps.has(dart))
    }
  }
}

// Whether an opened dart has the face on its right that an original one had.
spec fn Opening.keeps_side(self, opened: Dart, dart: Dart) -> Bool {
  @has(opened)
    and @edges[opened.edge] == dart.edge
    and opened.is_backward == dart.is_backward
    and not @caps.has(opened)
}

spec fn Opening.has_each_side_once(self, whole: Surface) -> Bool {
  require @is_within(whole)

  (every dart: Dart {
    if whole.has(dart) {
      any opened: Dart { @keeps_side(opened, dart) }
    }
  })
    and every a: Dart {
      every b: Dart {
        if @has(a) and not @caps.has(a) and @keeps_side(b, old_dart(@edges, a)) { a == b }
      }
    }
}

// Whether each edge that's doubled has a cap on just one side, and no other edge has any.
spec fn Opening.caps_each_copy(self) -> Bool {
  every dart: Dart {
    if @has(dart) {
      Int(@caps.has(dart)) + Int(@caps.has(dart.reversed()))
        == @edges.count_of(@edges[dart.edge]) - 1
    }
  }
}

spec fn Opening.keeps_bare_nodes(self, whole: Surface) -> Bool {
  require @is_within(whole)

  (every node, order in @rings.lists {
    if order.size == 0 { whole.darts_at(@nodes[node]).size == 0 }
  })
    and every node in 0..whole.node_count() {
      if whole.darts_at(node).size == 0 { @nodes.count_of(node) == 1 }
    }
}

spec fn Surface.is_opened_as(self, opening: Opening) -> Bool {
  opening.is_within(self)
    and are_homes(opening.homes, opening.piece_count, opening.rings)
    and opening.is_in_order(self)
    and opening.has_each_side_once(self)
    and opening.caps_each_copy()
    and opening.keeps_bare_nodes(self)
    and @are_faces_at_nodes(opening.faces_at_nodes)
}

// Whether an original face touches an opened node.
spec fn Surface.has_face_at(self, opening: Opening, node: Int, face: Size) -> Bool {
  require opening.is_within(self), 0 <= node < opening.nodes.size

  order = opening.rings.lists[node]
  face < @face_count()
    and if order.size == 0 {
      face == opening.faces_at_nodes[opening.nodes[node]]
    } else {
      any dart in order { @is_on_right(opening, :original(face), dart) }
    }
}

proof fn each_face_is_at_a_node(surface: Surface, opening: Opening, face: Size) {
  require surface.is_opened_as(opening), face < surface.face_count()
  claim any node in 0..opening.nodes.size { surface.has_face_at(opening, node, face) }

  if surface.boundary(face).first() is some(first) {
    prove every dart: Dart {
      if opening.keeps_side(dart, first) {
        surface.has_face_at(opening, opening.rings.ring_of(dart), face)
      }
    }
  } else {
    a_bare_face_has_a_node(surface, face)
    prove opening.faces_at_nodes.has(face)
    if opening.faces_at_nodes.find(face) is some(was) {
      prove surface.darts_at(was).size == 0
      prove opening.nodes.has(was)
      if opening.nodes.find(was) is some(node) {
        prove opening.rings.lists[node].size == 0
        prove surface.has_face_at(opening, node, face)
      }
    }
  }
}

// Whether the pieces have each face once, and the nodes, edges and caps that an opening has. That
// may be a loop's opening, or one at walls.
spec fn Surface.is_cut_either_way_into(self, pieces: [Piece], opening: Opening) -> Bool {
  require @is_opened_as(opening)

  pieces.size == opening.piece_count
    and (every piece in pieces {
      piece.is_true_to(self) and piece.is_capped_as(opening) and piece.has_caps_first()
    })
    and (every face in 0..@face_count() { face_copies(pieces, face) == 1 })
    and (every node, home in opening.homes {
      every face: Size {
        if @has_face_at(opening, node, face) { pieces[home].faces.has(:original(face)) }
      }
    })
    and (every node in 0..@node_count() {
      node_copies(pieces, node) == opening.nodes.count_of(node)
    })
    and every edge in 0..@edge_count() { edge_copies(pieces, edge) == opening.edges.count_of(edge) }
}

spec fn Piece.is_capped_as(self, opening: Opening) -> Bool {
  require @edges.size == @surface.edge_count(), @faces.size == @surface.face_count()

  every dart: Dart {
    if @surface.has(dart) {
      Int(@is_cap(@surface.left_face(dart))) + Int(@is_cap(@surface.right_face(dart)))
        == opening.edges.count_of(@edges[dart.edge]) - 1
    }
  }
}

// The dart that one of a component's was, before its edges were numbered afresh.
spec fn Component.is_renumbering(self, dart: Dart, earlier: Dart) -> Bool {
  dart.edge < @edges.size
    and @edges[dart.edge] == earlier.edge
    and dart.is_backward == earlier.is_backward
}

spec fn Component.copies_orders(self, rings: Rings) -> Bool {
  is_rising_below(@nodes, rings.lists.size)
    and @orders.size == @nodes.size
    and every node, order in @orders {
      order.size == rings.lists[@nodes[node]].size
        and every at, dart in order { @is_renumbering(dart, rings.lists[@nodes[node]][at]) }
    }
}

spec fn Component.is_taken_from(self, rings: Rings) -> Bool {
  @copies_orders(rings) and is_rising_below(@edges, rings.edge_count) and every dart: Dart {
    if dart.edge < rings.edge_count and @edges.has(dart.edge) { @nodes.has(rings.ring_of(dart)) }
  }
}

// Whether the edges that have a new number are under it in their home's component, and in no other.
spec fn are_edges_dealt(
  components: [Component],
  rings: Rings,
  homes: [Size],
  new_edges: [Size],
) -> Bool {
  require are_homes(homes, components.size, rings), new_edges.size <= rings.edge_count

  (every home, component in components {
    is_rising_below(component.edges, new_edges.size)
      and every edge in component.edges { home_of_edge(rings, homes, edge) == home }
  })
    and every edge, number in new_edges {
      components[home_of_edge(rings, homes, edge)].edges.get(number) == edge
    }
}

spec fn home_of_edge(rings: Rings, homes: [Size], edge: Int) -> Int {
  require homes.size == rings.lists.size, 0 <= edge < rings.edge_count

  homes[rings.ring_of(Dart.forward(edge))]
}

spec fn are_components_of(components: [Component], rings: Rings, homes: [Size]) -> Bool {
  require are_homes(homes, components.size, rings)

  (every home, component in components {
    component.is_taken_from(rings) and every node in component.nodes { homes[node] == home }
  })
    and (every node, home in homes { components[home].nodes.has(node) })
    and (every node: Int {
      components.sum(each => each.nodes.count_of(node)) == Int(0 <= node < rings.lists.size)
    })
    and every edge: Int {
      components.sum(each => each.edges.count_of(edge)) == Int(0 <= edge < rings.edge_count)
    }
}

// Just what the code does to make a piece.
spec fn Surface.makes_piece(self, opening: Opening, component: Component, piece: Piece) -> Bool {
  opening.is_within(self)
    and piece.surface.nodes.lists == component.orders
    and @labels_faces(opening, component, piece)
    and is_renamed(component.nodes, opening.nodes, piece.nodes)
    and is_renamed(component.edges, opening.edges, piece.edges)
}

spec fn Surface.makes_pieces(
  self,
  opening: Opening,
  components: [Component],
  pieces: [Piece],
) -> Bool {
  pieces.size == components.size
    and every at, piece in pieces { @makes_piece(opening, components[at], piece) }
}

proof fn pieces_divide_the_surface(
  surface: Surface,
  opening: Opening,
  components: [Component],
  pieces: [Piece],
) {
  require surface.is_opened_as(opening), components.size == opening.piece_count
  require are_components_of(components, opening.rings, opening.homes)
  require surface.makes_pieces(opening, components, pieces)
  claim surface.is_cut_either_way_into(pieces, opening)

  prove every at, piece in pieces { piece.is_true_to(surface) } by {
    piece_is_true(surface, opening, components[at], piece)
  }

  prove every at, piece in pieces { piece.is_capped_as(opening) and piece.has_caps_first() } by {
    piece_is_capped(surface, opening, components[at], piece)
  }

  prove every face in 0..surface.face_count() { face_copies(pieces, face) == 1 } by {
    if not surface.is_bare_face(face) {
      face_is_in_one_piece(surface, opening, components, pieces, face)
    } else {
      bare_face_is_in_one_piece(surface, opening, components, pieces, face)
    }
  }

  prove every node, home in opening.homes {
    every face: Size {
      if surface.has_face_at(opening, node, face) { pieces[home].faces.has(:original(face)) }
    }
  } by {
    if surface.has_face_at(opening, node, face) {
      face_goes_with_node(surface, opening, components[home], pieces[home], node, face)
    }
  }

  prove every node in 0..surface.node_count() {
    node_copies(pieces, node) == opening.nodes.count_of(node)
  } by {
    renamed_lists_keep_counts(
      components,
      each => each.nodes,
      opening.nodes,
      pieces,
      each => each.nodes,
      node,
    )
  }

  prove every edge in 0..surface.edge_count() {
    edge_copies(pieces, edge) == opening.edges.count_of(edge)
  } by {
    renamed_lists_keep_counts(
      components,
      each => each.edges,
      opening.edges,
      pieces,
      each => each.edges,
      edge,
    )
  }
}
