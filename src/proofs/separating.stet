part of surfaces

spec fn Surface.marks_edges(self, marks: [Bool], darts: [Dart]) -> Bool {
  marks.size == @edge_count() and every edge, is_marked in marks {
    is_marked == any dart in darts { dart.edge == edge }
  }
}

proof fn regions_are_what_can_be_joined(
  surface: Surface,
  wall: [Dart],
  regions: Forest,
  marks: [Bool],
) {
  require surface.marks_edges(marks, wall), regions.spans(surface.faces, marks)
  claim every from in 0..surface.face_count() {
    every to in 0..surface.face_count() {
      surface.can_join(from, to, wall) == (regions.visits[from].tree == regions.visits[to].tree)
    }
  } by {
    if regions.visits[from].tree == regions.visits[to].tree {
      journey = Journey { steps: steps_between(surface, wall, regions, marks, from, to) }
      prove surface.joins(journey.steps, from, to, wall)
    } else {
      prove every journey: Journey { not surface.joins(journey.steps, from, to, wall) } by {
        if surface.joins(journey.steps, from, to, wall) {
          journey_stays_in_region(surface, wall, regions, marks, journey.steps, from, to)
        }
      }
    }
  }
}

proof fn roots_are_one_in_each_part(surface: Surface) {
  claim any choice: Choice {
    choice.nodes.size == surface.components and surface.has_one_in_each_part(choice.nodes)
  }

  forest = Forest.of(surface.nodes)
  regions_are_what_can_be_joined(
    surface.dual(),
    [],
    forest,
    List.filled(surface.edge_count(), false),
  )
  choice = Choice { nodes: forest.roots }
  prove every node, visit in forest.visits { surface.can_reach(choice.nodes[visit.tree], node) }
}

// The journey along a tree, which climbs from whichever end is deeper.
spec fn steps_between(
  surface: Surface,
  wall: [Dart],
  regions: Forest,
  marks: [Bool],
  from: Size,
  to: Size,
) -> [Dart] {
  require regions.spans(surface.faces, marks)
  require every visit in regions.visits {
    if visit.up is some(up) {
      every dart in wall { dart.edge != up.edge }
    }
  }

  require from < surface.face_count(), to < surface.face_count()
  require regions.visits[from].tree == regions.visits[to].tree
  claim surface.joins(result, from, to, wall)
  decreases regions.visits[from].depth + regions.visits[to].depth

  if regions.visits[from].up is some(up) {
    [up] + steps_between(surface, wall, regions, marks, surface.left_face(up), to)
  } else if regions.visits[to].up is some(up) {
    steps_between(surface, wall, regions, marks, from, surface.left_face(up)) + [up.reversed()]
  } else {
    []
  }
}

proof fn journey_stays_in_region(
  surface: Surface,
  wall: [Dart],
  regions: Forest,
  marks: [Bool],
  steps: [Dart],
  from: Size,
  to: Size,
) {
  require surface.marks_edges(marks, wall), regions.spans(surface.faces, marks)
  require from < surface.face_count(), to < surface.face_count()
  require surface.joins(steps, from, to, wall)
  claim regions.visits[from].tree == regions.visits[to].tree
  decreases steps.size

  if steps.size > 0 {
    journey_stays_in_region(
      surface,
      wall,
      regions,
      marks,
      steps[1..],
      surface.left_face(steps[0]),
      to,
    )
  }
}

// All the faces along one side of a simple loop can be joined, by going around its nodes.
proof fn each_side_is_one_region(
  surface: Surface,
  darts: [Dart],
  regions: Forest,
  marks: [Bool],
  last: Int,
) {
  require surface.is_simple_loop(darts), 0 <= last < darts.size
  require surface.marks_edges(marks, darts), regions.spans(surface.faces, marks)
  claim every i in 0..=last {
    regions.visits[surface.right_face(darts[i])].tree
        == regions.visits[surface.right_face(darts[0])].tree
      and regions.visits[surface.left_face(darts[i])].tree
        == regions.visits[surface.left_face(darts[0])].tree
  }

  decreases last

  if last > 0 {
    each_side_is_one_region(surface, darts, regions, marks, last - 1)
    back = darts[last - 1].reversed()
    onward = darts[last]
    prove surface.tail(back) == surface.tail(onward) and back != onward

    // This is why the loop has to be simple: it has no other dart at this node.
    prove every dart: Dart {
      if surface.has(dart) and surface.tail(dart) == surface.tail(onward) and marks[dart.edge] {
        dart == back or dart == onward
      }
    }

    wedge_is_one_region(surface, regions, marks, back, onward, back)
    wedge_is_one_region(surface, regions, marks, onward, back, onward)
  }
}

// Turning around a node from one blocked dart to the only other crosses nothing that's blocked.
proof fn wedge_is_one_region(
  surface: Surface,
  regions: Forest,
  marks: [Bool],
  first: Dart,
  last: Dart,
  dart: Dart,
) {
  require regions.spans(surface.faces, marks)
  require surface.has(first), surface.has(last), surface.has(dart)
  require surface.tail(first) == surface.tail(last), surface.tail(dart) == surface.tail(last)
  require every other: Dart {
    if surface.has(other) and surface.tail(other) == surface.tail(last) and marks[other.edge] {
      other == first or other == last
    }
  }

  require 0 < turns_between(surface, dart, last) <= turns_between(surface, first, last)
  claim regions.visits[surface.left_face(dart)].tree
    == regions.visits[surface.right_face(last)].tree
  decreases turns_between(surface, dart, last)

  next = surface.next_at_node(dart)
  prove next == surface.next_in_face(dart.reversed())
  if next != last {
    wedge_is_one_region(surface, regions, marks, first, last, next)
  }
}

spec fn turns_between(surface: Surface, from: Dart, to: Dart) -> Int {
  require surface.has(from), surface.has(to)

  turns = surface.nodes.position_of(to) - surface.nodes.position_of(from)
  if turns < 0 { turns + surface.darts_at(surface.tail(to)).size } else { turns }
}
