// The tree-cotree decomposition, which finds the loops that go around handles.
part of surfaces

pub type EdgeRole = tree | dual_tree | leftover

// A tree that spans the nodes, and one that spans the faces and crosses none of the first's edges.
// Two edges are left over for each handle. Each component has its own pair of trees.
pub type TreePair { surface: Surface, tree: Forest, dual_tree: Forest, roles: List<EdgeRole> }
  claim @roles.size == @surface.edge_count()
  claim @tree.spans(@surface.nodes, List.filled(@roles.size, false))
  claim @dual_tree.spans(@surface.faces, @roles.map(role => role == :tree))
  claim has_role(@tree, @roles, :tree) and has_role(@dual_tree, @roles, :dual_tree)
  claim is_whole(@dual_tree, @surface.faces)

// Both trees are breadth first, from each component's lowest node and face. This takes linear time.
pub fn Surface.tree_pair(self) -> TreePair {
  claim identical(result.surface, self)
  claim result.count(:tree) == @node_count() - @component_count()
  claim result.count(:dual_tree) == @face_count() - @component_count()
  claim result.count(:leftover) == 2 * @component_count() - @euler_characteristic()
  claim never panics
  claim terminates

  var roles = List.filled(@edge_count(), EdgeRole.leftover)
  tree = Forest.of(@nodes)
  proof has_an_edge_for_each_child(tree, @nodes, List.filled(@edge_count(), false))
  give_role(tree, edit roles, :tree)
  dual_tree = Forest.avoiding(@faces, roles.map(role => role == :tree))
  proof {
    is_in_tree = roles.map(role => role == :tree)
    a_tree_separates_nothing(self, tree, dual_tree, is_in_tree)
    trees_are_as_many(@nodes, @faces, tree, dual_tree, is_in_tree)
    has_an_edge_for_each_child(dual_tree, @faces, is_in_tree)
  }

  give_role(dual_tree, edit roles, :dual_tree)
  TreePair { surface: self, tree, dual_tree, roles }
}

fn give_role(forest: Forest, edit roles: [EdgeRole], role: EdgeRole) {
  proved require role != :leftover
    and has_role(forest, roles, :leftover)
    and uses_edges_once(forest)
  claim has_role(forest, roles, role)
  claim every counted: EdgeRole {
    roles.count(each => each == counted) - (old roles).count(each => each == counted)
      == change_in_count(counted, role, forest.visits.count(visit => visit.up is not none))
  }

  claim every edge in 0..roles.size {
    roles[edge] == (old roles)[edge]
      or (roles[edge] == role
        and any visit in forest.visits { visit.up is some(up) and up.edge == edge })
  }

  for at, visit in forest.visits {
    invariant every later in at..forest.visits.size {
      if forest.visits[later].up is some(up) { roles[up.edge] == :leftover }
    }

    if visit.up is some(up) { roles[up.edge] = role }
  }
}

pub fn TreePair.role(self, edge: Size) -> EdgeRole {
  require edge < @roles.size

  @roles[edge]
}

// How many edges have a role.
pub spec fn TreePair.count(self, role: EdgeRole) -> Int { @roles.count(each => each == role) }

// The edges that have a role, lowest first.
pub fn TreePair.edges(self, role: EdgeRole) -> List<Int> {
  claim every edge in result { 0 <= edge < @roles.size and @roles[edge] == role }
  claim result.size == @count(role) and every j in 0..result.size {
    every i in 0..j { result[i] < result[j] }
  }

  var edges = List<Int>()
  for edge, each in @roles {
    if each == role { edges.push(edge) }
  }

  edges
}

// The loop that an edge outside the tree makes with the tree. It takes that edge forward.
pub fn TreePair.loop_of(self, edge: Size) -> List<Dart> {
  require @role(edge) != :tree
  claim @surface.is_simple_loop(result) and result.has(Dart.forward(edge))
  claim every dart in result { dart.edge == edge or @role(dart.edge) == :tree }

  // The path grows toward the root at whichever end is deeper, until its ends meet.
  var path = Deque.of([Dart.forward(edge)])
  var start = @surface.tail(path[0]), end = @surface.head(path[0])
  while start != end {
    invariant @is_climbing(path.into_list(), edge, start, end)
    decreases @depth(start) + @depth(end)

    if @depth(end) >= @depth(start) {
      step = @up(end)
      proof end_climbs(self, path.into_list(), edge, start, end, step)
      path.push_back(step)
      end = @surface.head(step)
    } else {
      step = @up(start).reversed()
      proof start_climbs(self, path.into_list(), edge, start, end, step)
      path.push_front(step)
      start = @surface.tail(step)
    }
  }

  path.into_list()
}

fn TreePair.depth(self, node: Size) -> Size { @tree.visits[node].depth }

fn TreePair.up(self, node: Size) -> Dart {
  @tree.visits[node].up else panic("two nodes of one tree meet at its root or before")
}

// Returns two simple loops for each handle, one through each leftover edge of the tree pair. None
// separates, and nor do they all together. They may share edges, and needn't be the shortest, so
// their total length can grow as the square of the graph.
pub fn Surface.handle_loops(self) -> List<List<Dart>> {
  claim result.size == 2 * @handle_count()
  claim never panics
  claim terminates
  claim every darts in result {
    @is_simple_loop(darts) and any dart in darts {
      @are_joined(@right_face(dart), @left_face(dart), edges_of(darts))
    }
  }

  // These two make them independent, so that no sum of them is the boundary of some faces.
  claim every at in 0..result.size { has_its_own_edge(result, at) }
  claim every dart: Dart {
    if @has(dart) {
      @are_joined(@right_face(dart), @left_face(dart), edges_of(result.flat_map(darts => darts)))
    }
  }

  pair = @tree_pair()
  leftover = pair.edges(:leftover)
  var loops = List<List<Dart>>()
  for edge in leftover {
    darts = pair.loop_of(edge)
    proof dual_tree_goes_around(pair, Dart.forward(edge), edges_of(darts))
    loops.push(darts)
  }

  proof loops_are_independent(pair, loops, leftover)
  loops
}

// Whether one of the loops has an edge that none of the others does.
pub spec fn has_its_own_edge(loops: [List<Dart>], at: Int) -> Bool {
  require 0 <= at < loops.size

  any own in loops[at] {
    every other, darts in loops {
      other == at or every dart in darts { dart.edge != own.edge }
    }
  }
}
