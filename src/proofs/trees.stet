part of surfaces

spec fn has_role(forest: Forest, roles: [EdgeRole], role: EdgeRole) -> Bool {
  every visit in forest.visits {
    if visit.up is some(up) { up.edge < roles.size and roles[up.edge] == role }
  }
}

// What happens to one role's count when some leftover edges are given a role.
spec fn change_in_count(counted: EdgeRole, given: EdgeRole, edges: Int) -> Int {
  if counted == given { edges } else if counted == :leftover { -edges } else { 0 }
}

spec fn uses_edges_once(forest: Forest) -> Bool {
  every j in 0..forest.visits.size {
    every i in 0..j {
      if forest.visits[i].up is some(a) and forest.visits[j].up is some(b) { a.edge != b.edge }
    }
  }
}

proof fn has_an_edge_for_each_child(forest: Forest, rings: Rings, is_blocked: [Bool]) {
  require forest.spans(rings, is_blocked)
  claim uses_edges_once(forest)
  claim forest.visits.count(visit => visit.up is not none) == rings.lists.size - forest.roots.size

  roots_are_counted(forest, rings, is_blocked)
}

spec fn has_one_region_on_both_sides(surface: Surface, forest: Forest, dart: Dart) -> Bool {
  require surface.has(dart), forest.visits.size == surface.face_count()

  forest.visits[surface.right_face(dart)].tree == forest.visits[surface.left_face(dart)].tree
}

// Whether each wall is in the tree.
spec fn is_tree_only(is_wall: [Bool], tree: Forest) -> Bool {
  every edge, is_blocked in is_wall {
    if is_blocked {
      any visit in tree.visits { visit.up is some(up) and up.edge == edge }
    }
  }
}

proof fn a_tree_separates_nothing(surface: Surface, tree: Forest, forest: Forest, is_wall: [Bool]) {
  require tree.spans(surface.nodes, List.filled(surface.edge_count(), false))
  require forest.spans(surface.faces, is_wall), is_tree_only(is_wall, tree)
  claim is_whole(forest, surface.faces)

  prove every visit in tree.visits {
    if visit.up is some(up) { has_one_region_on_both_sides(surface, forest, up) }
  } by {
    if visit.up is some(up) {
      a_branch_separates_nothing(surface, tree, forest, is_wall, up)
    }
  }
}

// The way from one side of a tree's edge to the other is around the branches that are below it.
proof fn a_branch_separates_nothing(
  surface: Surface,
  tree: Forest,
  forest: Forest,
  is_wall: [Bool],
  up: Dart,
) {
  require tree.spans(surface.nodes, List.filled(surface.edge_count(), false))
  require forest.spans(surface.faces, is_wall), is_tree_only(is_wall, tree)
  require surface.has(up), tree.visits[surface.tail(up)].up == up
  claim has_one_region_on_both_sides(surface, forest, up)
  decreases tree.visits[surface.tail(up)].room_below()

  order = surface.darts_at(surface.tail(up))
  prove every dart in order {
    dart == up or has_one_region_on_both_sides(surface, forest, dart)
  } by {
    if dart != up and is_wall[dart.edge] {
      prove tree.visits[surface.head(dart)].up == dart.reversed()
      a_branch_separates_nothing(surface, tree, forest, is_wall, dart.reversed())
    }
  }

  around = order.map(dart => Int(forest.visits[surface.right_face(dart)].tree))
  prove every at, dart in order {
    around[if at + 1 < order.size { at + 1 } else { 0 }]
      == forest.visits[surface.left_face(dart)].tree
  } by {
    prove surface.next_in_face(dart.reversed())
      == order[if at + 1 < order.size { at + 1 } else { 0 }]
  }

  a_circle_cannot_change_once(around, surface.nodes.position_of(up))
}

// The path is an edge with tree edges on either side, and its two ends haven't passed each other.
spec fn TreePair.is_climbing(self, path: [Dart], edge: Size, start: Size, end: Size) -> Bool {
  path.has(Dart.forward(edge))
    and (every dart in path { @surface.has(dart) })
    and @surface.tail(path[0]) == start
    and @surface.head(path[path.size - 1]) == end
    and @tree.visits[start].tree == @tree.visits[end].tree
    and (every i in 1..path.size {
      @surface.head(path[i - 1]) == @surface.tail(path[i])
        and @is_passed(@surface.tail(path[i]), start, end)
    })
    and (every dart in path {
      dart.edge == edge or @is_climbed(dart, start, end) or @is_climbed(dart.reversed(), start, end)
    })
    and path.all_distinct(dart => @surface.tail(dart))
    and path.all_distinct(dart => dart.edge)
}

spec fn TreePair.is_passed(self, node: Size, start: Size, end: Size) -> Bool {
  node != start and node != end and @depth(node) >= max(@depth(start), @depth(end))
}

spec fn TreePair.is_climbed(self, dart: Dart, start: Size, end: Size) -> Bool {
  @tree.visits[@surface.tail(dart)].up == dart and @is_passed(@surface.tail(dart), start, end)
}

proof fn end_climbs(pair: TreePair, path: [Dart], edge: Size, start: Size, end: Size, step: Dart) {
  require pair.is_climbing(path, edge, start, end), start != end, pair.role(edge) != :tree
  require pair.depth(end) >= pair.depth(start), pair.tree.visits[end].up == step
  claim pair.is_climbing(path + [step], edge, start, pair.surface.head(step))

  prove pair.tree.leads_to_root(pair.surface.nodes, List.filled(pair.roles.size, false), end)
  prove every dart in path { dart.edge != step.edge }
  prove every dart in path { pair.surface.tail(dart) != end }
}

proof fn start_climbs(
  pair: TreePair,
  path: [Dart],
  edge: Size,
  start: Size,
  end: Size,
  step: Dart,
) {
  require pair.is_climbing(path, edge, start, end), pair.role(edge) != :tree
  require pair.depth(end) < pair.depth(start), pair.tree.visits[start].up == step.reversed()
  claim pair.is_climbing([step] + path, edge, pair.surface.tail(step), end)

  prove pair.tree.leads_to_root(pair.surface.nodes, List.filled(pair.roles.size, false), start)
  prove every dart in path { dart.edge != step.edge }
  prove every dart in path { pair.surface.tail(dart) != pair.surface.tail(step) }
}

// The dual tree joins the two sides of any edge, and crosses no wall that keeps off its own edges.
proof fn dual_tree_goes_around(pair: TreePair, dart: Dart, walls: [Int]) {
  require pair.surface.has(dart)
  require every edge in walls {
    0 <= edge < pair.roles.size and pair.roles[edge] != :dual_tree
  }

  spec surface = pair.surface
  claim surface.are_joined(surface.right_face(dart), surface.left_face(dart), walls)

  is_wall = pair.roles.map(role => role == :tree)
  journey = Journey {
    steps: steps_between(
      surface,
      walls,
      pair.dual_tree,
      is_wall,
      surface.right_face(dart),
      surface.left_face(dart),
    ),
  }

  prove surface.is_journey(journey.steps, surface.right_face(dart), surface.left_face(dart), walls)
}

spec fn TreePair.is_loop_of(self, darts: [Dart], edge: Int) -> Bool {
  (any dart in darts { dart.edge == edge }) and every dart in darts {
    @surface.has(dart) and (dart.edge == edge or @roles[dart.edge] == :tree)
  }
}

proof fn loops_are_independent(pair: TreePair, loops: [List<Dart>], edges: [Int]) {
  require edges.size == loops.size, edges.all_distinct(edge => edge)
  require every edge in edges {
    0 <= edge < pair.roles.size and pair.roles[edge] == :leftover
  }

  require every i, darts in loops { pair.is_loop_of(darts, edges[i]) }

  spec surface = pair.surface
  spec walls = edges_of(loops.flat_map(darts => darts))
  claim every at in 0..loops.size { has_its_own_edge(loops, at) }
  claim every dart: Dart {
    if surface.has(dart) {
      surface.are_joined(surface.right_face(dart), surface.left_face(dart), walls)
    }
  } by {
    dual_tree_goes_around(pair, dart, walls)
  }
}
