part of surfaces

proof fn regions_are_what_can_be_joined(
  surface: Surface,
  walls: [Int],
  forest: Forest,
  is_wall: [Bool],
) {
  require is_wall == surface.marks_of(walls), forest.spans(surface.faces, is_wall)
  claim every from in 0..surface.face_count() {
    every to in 0..surface.face_count() {
      surface.are_joined(from, to, walls) == (forest.visits[from].tree == forest.visits[to].tree)
    }
  } by {
    if forest.visits[from].tree == forest.visits[to].tree {
      journey = Journey { steps: steps_between(surface, walls, forest, is_wall, from, to) }
      prove surface.is_journey(journey.steps, from, to, walls)
    } else {
      prove every journey: Journey { not surface.is_journey(journey.steps, from, to, walls) } by {
        if surface.is_journey(journey.steps, from, to, walls) {
          journey_stays_in_region(surface, walls, forest, is_wall, journey.steps, from, to)
        }
      }
    }
  }
}

proof fn roots_are_one_in_each_part(surface: Surface) {
  claim any choice: Choice {
    choice.nodes.size == surface.components and surface.has_one_in_each_part(choice.nodes)
  }

  forest = Forest.of(surface.nodes)
  regions_are_what_can_be_joined(
    surface.dual(),
    [],
    forest,
    List.filled(surface.edge_count(), false),
  )
  choice = Choice { nodes: forest.roots }
  prove every node, visit in forest.visits { surface.can_reach(choice.nodes[visit.tree], node) }
}

// A journey along a tree, up to its root and then down. It needn't be the shortest.
spec fn steps_between(
  surface: Surface,
  walls: [Int],
  forest: Forest,
  is_wall: [Bool],
  from: Size,
  to: Size,
) -> [Dart] {
  require forest.spans(surface.faces, is_wall)
  require every visit in forest.visits {
    if visit.up is some(up) { not walls.has(up.edge) }
  }

  require from < surface.face_count(), to < surface.face_count()
  require forest.visits[from].tree == forest.visits[to].tree
  claim surface.is_journey(result, from, to, walls)
  decreases forest.visits[from].depth + forest.visits[to].depth

  if forest.visits[from].up is some(up) {
    [up] + steps_between(surface, walls, forest, is_wall, surface.left_face(up), to)
  } else if forest.visits[to].up is some(up) {
    steps_between(surface, walls, forest, is_wall, from, surface.left_face(up)) + [up.reversed()]
  } else {
    []
  }
}

proof fn journey_stays_in_region(
  surface: Surface,
  walls: [Int],
  forest: Forest,
  is_wall: [Bool],
  steps: [Dart],
  from: Size,
  to: Size,
) {
  require is_wall == surface.marks_of(walls), forest.spans(surface.faces, is_wall)
  require from < surface.face_count(), to < surface.face_count()
  require surface.is_journey(steps, from, to, walls)
  claim forest.visits[from].tree == forest.visits[to].tree
  decreases steps.size

  if steps.size > 0 {
    journey_stays_in_region(
      surface,
      walls,
      forest,
      is_wall,
      steps[1..],
      surface.left_face(steps[0]),
      to,
    )
  }
}

// All the faces along one side of a simple loop can be joined, by going around its nodes.
proof fn each_side_is_one_region(
  surface: Surface,
  darts: [Dart],
  forest: Forest,
  is_wall: [Bool],
  last: Int,
) {
  require surface.is_simple_loop(darts), 0 <= last < darts.size
  require is_wall == surface.marks_of(edges_of(darts)), forest.spans(surface.faces, is_wall)
  claim every i in 0..=last {
    forest.visits[surface.right_face(darts[i])].tree
        == forest.visits[surface.right_face(darts[0])].tree
      and forest.visits[surface.left_face(darts[i])].tree
        == forest.visits[surface.left_face(darts[0])].tree
  }

  decreases last

  if last > 0 {
    each_side_is_one_region(surface, darts, forest, is_wall, last - 1)
    back = darts[last - 1].reversed()
    onward = darts[last]
    prove surface.tail(back) == surface.tail(onward) and back != onward

    // This is why the loop has to be simple: it has no other dart at this node.
    prove every dart: Dart {
      if surface.has(dart) and surface.tail(dart) == surface.tail(onward) and is_wall[dart.edge] {
        dart == back or dart == onward
      }
    }

    a_wedge_is_in_one_region(surface, forest, is_wall, back, onward, onward)
    a_wedge_is_in_one_region(surface, forest, is_wall, onward, back, back)
  }
}
