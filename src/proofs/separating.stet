part of surfaces

proof fn regions_are_what_can_be_joined(
  surface: Surface,
  walls: [Int],
  regions: Forest,
  is_wall: [Bool],
) {
  require is_wall == surface.marks_of(walls), regions.spans(surface.faces, is_wall)
  claim every from in 0..surface.face_count() {
    every to in 0..surface.face_count() {
      surface.are_joined(from, to, walls) == (regions.visits[from].tree == regions.visits[to].tree)
    }
  } by {
    if regions.visits[from].tree == regions.visits[to].tree {
      journey = Journey { steps: steps_between(surface, walls, regions, is_wall, from, to) }
      prove surface.is_journey(journey.steps, from, to, walls)
    } else {
      prove every journey: Journey { not surface.is_journey(journey.steps, from, to, walls) } by {
        if surface.is_journey(journey.steps, from, to, walls) {
          journey_stays_in_region(surface, walls, regions, is_wall, journey.steps, from, to)
        }
      }
    }
  }
}

proof fn roots_are_one_in_each_part(surface: Surface) {
  claim any choice: Choice {
    choice.nodes.size == surface.components and surface.has_one_in_each_part(choice.nodes)
  }

  forest = Forest.of(surface.nodes)
  regions_are_what_can_be_joined(
    surface.dual(),
    [],
    forest,
    List.filled(surface.edge_count(), false),
  )
  choice = Choice { nodes: forest.roots }
  prove every node, visit in forest.visits { surface.can_reach(choice.nodes[visit.tree], node) }
}

// The journey along a tree, which climbs from whichever end is deeper.
spec fn steps_between(
  surface: Surface,
  walls: [Int],
  regions: Forest,
  is_wall: [Bool],
  from: Size,
  to: Size,
) -> [Dart] {
  require regions.spans(surface.faces, is_wall)
  require every visit in regions.visits {
    if visit.up is some(up) { not walls.has(up.edge) }
  }

  require from < surface.face_count(), to < surface.face_count()
  require regions.visits[from].tree == regions.visits[to].tree
  claim surface.is_journey(result, from, to, walls)
  decreases regions.visits[from].depth + regions.visits[to].depth

  if regions.visits[from].up is some(up) {
    [up] + steps_between(surface, walls, regions, is_wall, surface.left_face(up), to)
  } else if regions.visits[to].up is some(up) {
    steps_between(surface, walls, regions, is_wall, from, surface.left_face(up)) + [up.reversed()]
  } else {
    []
  }
}

proof fn journey_stays_in_region(
  surface: Surface,
  walls: [Int],
  regions: Forest,
  is_wall: [Bool],
  steps: [Dart],
  from: Size,
  to: Size,
) {
  require is_wall == surface.marks_of(walls), regions.spans(surface.faces, is_wall)
  require from < surface.face_count(), to < surface.face_count()
  require surface.is_journey(steps, from, to, walls)
  claim regions.visits[from].tree == regions.visits[to].tree
  decreases steps.size

  if steps.size > 0 {
    journey_stays_in_region(
      surface,
      walls,
      regions,
      is_wall,
      steps[1..],
      surface.left_face(steps[0]),
      to,
    )
  }
}

// All the faces along one side of a simple loop can be joined, by going around its nodes.
proof fn each_side_is_one_region(
  surface: Surface,
  darts: [Dart],
  regions: Forest,
  is_wall: [Bool],
  last: Int,
) {
  require surface.is_simple_loop(darts), 0 <= last < darts.size
  require is_wall == surface.marks_of(edges_of(darts)), regions.spans(surface.faces, is_wall)
  claim every i in 0..=last {
    regions.visits[surface.right_face(darts[i])].tree
        == regions.visits[surface.right_face(darts[0])].tree
      and regions.visits[surface.left_face(darts[i])].tree
        == regions.visits[surface.left_face(darts[0])].tree
  }

  decreases last

  if last > 0 {
    each_side_is_one_region(surface, darts, regions, is_wall, last - 1)
    back = darts[last - 1].reversed()
    onward = darts[last]
    prove surface.tail(back) == surface.tail(onward) and back != onward

    // This is why the loop has to be simple: it has no other dart at this node.
    prove every dart: Dart {
      if surface.has(dart) and surface.tail(dart) == surface.tail(onward) and is_wall[dart.edge] {
        dart == back or dart == onward
      }
    }

    a_wedge_is_in_one_region(surface, regions, is_wall, back, onward, onward)
    a_wedge_is_in_one_region(surface, regions, is_wall, onward, back, back)
  }
}
