part of surfaces

spec fn has_role(forest: Forest, roles: [EdgeRole], role: EdgeRole) -> Bool {
  every visit in forest.visits {
    if visit.up is some(up) { up.edge < roles.size and roles[up.edge] == role }
  }
}

// The path is an edge with tree edges on either side, and its two ends haven't passed each other.
spec fn TreePair.is_climbing(self, path: [Dart], edge: Size, start: Size, end: Size) -> Bool {
  path.has(Dart.forward(edge))
    and (every dart in path { @surface.has(dart) })
    and @surface.tail(path[0]) == start
    and @surface.head(path[path.size - 1]) == end
    and @tree.visits[start].tree == @tree.visits[end].tree
    and (every i in 1..path.size {
      @surface.head(path[i - 1]) == @surface.tail(path[i])
        and @is_passed(@surface.tail(path[i]), start, end)
    })
    and (every dart in path {
      dart.edge == edge or @is_climbed(dart, start, end) or @is_climbed(dart.reversed(), start, end)
    })
    and path.all_distinct(dart => @surface.tail(dart))
    and path.all_distinct(dart => dart.edge)
}

spec fn TreePair.is_passed(self, node: Size, start: Size, end: Size) -> Bool {
  node != start and node != end and @depth(node) >= max(@depth(start), @depth(end))
}

spec fn TreePair.is_climbed(self, dart: Dart, start: Size, end: Size) -> Bool {
  @tree.visits[@surface.tail(dart)].up == dart and @is_passed(@surface.tail(dart), start, end)
}

proof fn end_climbs(pair: TreePair, path: [Dart], edge: Size, start: Size, end: Size, step: Dart) {
  require pair.is_climbing(path, edge, start, end), start != end, pair.role(edge) != :tree
  require pair.depth(end) >= pair.depth(start), pair.tree.visits[end].up == step
  claim pair.is_climbing(path + [step], edge, start, pair.surface.head(step))

  prove pair.tree.leads_to_root(pair.surface.nodes, List.filled(pair.roles.size, false), end)
  prove every dart in path { dart.edge != step.edge }
  prove every dart in path { pair.surface.tail(dart) != end }
}

proof fn start_climbs(
  pair: TreePair,
  path: [Dart],
  edge: Size,
  start: Size,
  end: Size,
  step: Dart,
) {
  require pair.is_climbing(path, edge, start, end), pair.role(edge) != :tree
  require pair.depth(end) < pair.depth(start), pair.tree.visits[start].up == step.reversed()
  claim pair.is_climbing([step] + path, edge, pair.surface.tail(step), end)

  prove pair.tree.leads_to_root(pair.surface.nodes, List.filled(pair.roles.size, false), start)
  prove every dart in path { dart.edge != step.edge }
  prove every dart in path { pair.surface.tail(dart) != pair.surface.tail(step) }
}

// The dual tree joins the two sides of a leftover edge, and crosses neither that nor the tree.
proof fn dual_tree_goes_around(pair: TreePair, dart: Dart, wall: [Dart]) {
  require pair.surface.has(dart), pair.roles[dart.edge] == :leftover
  require every each in wall {
    pair.surface.has(each) and pair.roles[each.edge] != :dual_tree
  }

  spec surface = pair.surface
  claim surface.can_join(surface.right_face(dart), surface.left_face(dart), wall)

  marks = pair.roles.map(role => role == :tree)
  journey = Journey {
    steps: steps_between(
      surface,
      wall,
      pair.dual_tree,
      marks,
      surface.right_face(dart),
      surface.left_face(dart),
    ),
  }

  prove surface.joins(journey.steps, surface.right_face(dart), surface.left_face(dart), wall)
}
