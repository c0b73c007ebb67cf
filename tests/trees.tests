import surfaces { Dart, Surface }
import ./model
import ./samples { NewEdge, Sample, grown, pretzel, sample, torus }

// How far a loop on a board goes east and north in all.
fn travel(darts: [Dart]) -> [Int; 2] {
  var total = [0, 0]
  for dart in darts {
    total[dart.edge % 2] += if dart.is_backward { -1 } else { 1 }
  }

  total
}

test "any way around a board can be made from its two handle loops" {
  (width, height) = (each(1..=5), each(1..=5))
  [a, b] = torus(width, height).handle_loops().map(travel) else panic("a torus has two")
  expect (a[0] * b[1] - a[1] * b[0]).abs() == width * height
}

expect Surface.from_edges([[0, 0], []]).handle_loops().is_empty()

expect pretzel(2).handle_loops()
  == [[Dart.forward(0)], [Dart.forward(1)], [Dart.forward(2)], [Dart.forward(3)]]

test "a triangle's last edge is in the dual tree, and makes a loop with the other two" {
  pair = Surface.from_neighbors([[1, 2], [2, 0], [0, 1]]).tree_pair()
  expect pair.edges(:tree) == [0, 1] and pair.edges(:dual_tree) == [2]
  expect pair.loop_of(2) == [Dart.forward(0), Dart.forward(2), Dart.backward(1)]
}

fn is_spanned(surface: Surface, edges: [Int]) -> Bool {
  links = edges.map(edge => (surface.tail(Dart.forward(edge)), surface.head(Dart.forward(edge))))
  edges.size == surface.node_count() - surface.component_count()
    and model.groups(surface.node_count(), links) == model.node_groups(surface)
}

test "the trees span the graph and its dual, and leave two edges for each handle" (
  edges: List<NewEdge>,
  seed: u32,
) {
  surface = sample(each(Sample.all), edges, seed)
  pair = surface.tree_pair()
  expect is_spanned(surface, pair.edges(:tree))
  expect is_spanned(surface.dual(), pair.edges(:dual_tree))
  expect pair.edges(:leftover).size == 2 * surface.handle_count()
  for edge in pair.edges(:dual_tree) {
    expect pair.role(edge) == :dual_tree and pair.loop_of(edge).has(Dart.forward(edge))
    surface.check_loop(pair.loop_of(edge))
  }
}

test "the handle loops are independent, and together they separate nothing" (
  edges: List<NewEdge>,
  seed: u32,
) {
  surface = sample(each(Sample.all), edges, seed)
  loops = surface.handle_loops()
  expect loops.size == 2 * surface.handle_count()
  for darts in loops { expect not surface.is_separating(darts) }

  boundaries = model.boundaries(surface)
  expect model.rank(surface.edge_count(), boundaries + loops)
    == model.rank(surface.edge_count(), boundaries) + loops.size
  walls = loops.flat_map(darts => darts.map(dart => Int(dart.edge)))
  expect model.regions(surface, walls) == model.regions(surface, [])
}

// How many edges each node is from the lowest node of its component.
fn distances(surface: Surface, edges: [Int]) -> List<Int> {
  groups = model.node_groups(surface)
  var steps =
    List.filled_by(groups.size, node => if groups[node] == node { 0 } else { groups.size })
  for _ in 0..groups.size {
    for edge in edges {
      (a, b) = (surface.tail(Dart.forward(edge)), surface.head(Dart.forward(edge)))
      steps[a] = min(steps[a], steps[b] + 1)
      steps[b] = min(steps[b], steps[a] + 1)
    }
  }

  steps
}

test "both trees are breadth first, from each component's lowest node and face" (seed: u32) {
  (surface, dual) = (grown(seed), grown(seed).dual())
  pair = surface.tree_pair()
  outside_tree = pair.edges(:dual_tree) + pair.edges(:leftover)
  expect distances(surface, pair.edges(:tree))
    == distances(surface, pair.edges(:tree) + outside_tree)
  expect distances(dual, pair.edges(:dual_tree)) == distances(dual, outside_tree)
}
