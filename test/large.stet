// Runs each call on large graphs of awkward shapes, and fails if one is too slow to be linear. Deep
// recursion would show here too. An argument sets the number of nodes.
import random
import surfaces { Dart, Erasure, MergeError, Surface }
import ../demo/boards { wraparound_board }

// A single loop through every node.
fn necklace(size: Size) -> Surface {
  Surface.from_edges(List.filled_by(size, node => [node, (node + 1) % size]))
}

// One node, with self-loops in a random order.
fn tangle(size: Size) -> Surface {
  var order = List.filled_by(2 * size, index => Dart.at_index(index)), rng = random.new(1)
  rng.shuffle(edit order)
  Surface.from_darts([order])
}

// One self-loop, and many nodes that have no edges.
fn islands(size: Size) -> Surface {
  Surface.from_edges(List.filled_by(size, node => if node == 0 { [0, 0] } else { [] }))
}

// A self-loop, then a component with many faces, and then many nodes that have no edges.
fn mainland(size: Size) -> Surface {
  Surface.from_edges(List.filled_by(size, node => match node {
    0 => [0, 0]
    1 => List.filled_by(2 * size, end => 1 + end / 2)
    else => []
  }))
}

// A long path with a handle in its middle, so that both its ends are loose.
fn kite(size: Size) -> Surface {
  Surface.from_edges(List.filled_by(size, node => {
    path: List<Int> = [node - 1, node].filter(edge => 0 <= edge < size - 1)
    if node == size / 2 { path + [size - 1, size, size - 1, size] } else { path }
  }))
}

// A necklace with a chord from each node to the opposite one. It has a handle for every four nodes.
fn twisted_ladder(size: Size) -> Surface {
  count = size.round_up(2)
  Surface.from_neighbors(List.filled_by(count, node => {
    [1, count / 2, count - 1].map(step => (node + step) % count)
  }))
}

// Node 0 is joined to each of the others.
fn star_neighbors(size: Size) -> List<List<Int>> {
  List.filled_by(size, node => if node == 0 { List.filled_by(size - 1, i => i + 1) } else { [0] })
}

// The limit is a multiple of the time that some plain linear work takes, so it suits any machine.
// At the usual size, the slowest call takes a fifth of it, and a quadratic one several times it.
fn time_limit(size: Size) -> Duration {
  started = Clock.monotonic()
  var lists = Map<Int, List<Int>>()
  for number in 0..size { lists[number] = [number] }
  if lists.size != size { panic("the numbers are all different") }
  (Clock.monotonic() - started) * 250
}

// A busy machine can hold up any one run, so a call has three tries.
fn in_linear_time<T: Owned, E>(name: Str, size: Size, call: fn() -> T fails E) -> T fails E {
  for _ in 0..3 {
    limit = time_limit(size)
    started = Clock.monotonic()
    answer = call()
    taken = Clock.monotonic() - started
    Console.print("{name}: {taken}, of at most {limit}")
    if taken <= limit { return answer }
  }

  panic("a call is too slow to be linear")
}

// Makes each of the calls that take constant time, once for every dart.
fn answers_each_lookup(surface: Surface) -> Bool {
  List.filled_by(2 * surface.edge_count(), index => Dart.at_index(index)).all(dart => {
    dual = surface.dual()
    dual.handle_count() == surface.handle_count()
      and dual.component_count() == surface.component_count()
      and dual.head(dart) == surface.left_face(dart)
      and dual.next_at_node(dart) == surface.next_in_face(dart)
      and dual.darts_at(dual.tail(dart)).size == surface.boundary(surface.right_face(dart)).size
  })
}

fn exercise<E>(name: Str, size: Size, build: fn() -> Surface fails E) {
  surface = in_linear_time("{name}, build", size, build)
  if not in_linear_time("{name}, lookups", size, () => answers_each_lookup(surface)) {
    panic("the dual disagrees with the original")
  }

  loops = in_linear_time("{name}, handle_loops", size, () => surface.handle_loops())
  darts = if loops.is_empty() { copy surface.boundary(0) } else { loops[0] }
  is_separating = in_linear_time("{name}, is_separating", size, () => surface.is_separating(darts))
  pieces = in_linear_time("{name}, cut", size, () => surface.cut(darts))
  parts = in_linear_time("{name}, split of the dual", size, () => surface.dual().split())

  if loops.size != 2 * surface.handle_count() { panic("the wrong number of handle loops") }
  if is_separating != loops.is_empty() { panic("a loop was classified wrongly") }
  if pieces.size != surface.component_count() + Int(is_separating) { panic("the wrong pieces") }
  if parts.size != surface.component_count() { panic("the wrong parts") }
  if surface.dual().dual() != surface { panic("the dual twice isn't the original") }
  exercise_edge_lists(name, size, surface)
  exercise_edge_lists("dual of {name}", size, surface.dual())
}

// The calls that take a list of edges suit any surface, even one whose handle loops are too long.
fn exercise_edge_lists(name: Str, size: Size, surface: Surface) {
  exercise_walls(name, size, surface)
  exercise_erasing(name, size, surface)
}

// A cut along walls doubles them, so they count toward its size.
fn exercise_walls(name: Str, size: Size, surface: Surface) {
  seam = in_linear_time("{name}, seam", size, () => surface.seam())
  flat =
    in_linear_time("{name}, cut_along the seam", size + seam.size, () => surface.cut_along(seam))
  if flat.size != surface.component_count() { panic("the seam separated something") }
  if flat.any(piece => piece.surface.handle_count() > 0) { panic("the seam left a handle") }

  for step in [1, 3, 1000] {
    walls = List.filled_by(surface.edge_count() / step, at => at * step)
    label = "{name}, 1 edge in {step}"
    regions = in_linear_time("{label}, regions", size, () => surface.regions(walls))
    pieces = in_linear_time("{label}, cut_along", size + walls.size, () => surface.cut_along(walls))
    are_found = in_linear_time("{label}, region_of", size, () => {
      regions.list.all(region => {
        region.faces.all(face => regions.list[regions.region_of(face)].faces[0] == region.faces[0])
      })
    })

    if not are_found { panic("a face is in the wrong region") }
    if pieces.map(piece => piece.surface.handle_count())
        != regions.list.map(region => region.handle_count) {
      panic("the pieces disagree with the regions")
    }
  }
}

// Each edge of a tree in the dual merges two faces.
fn exercise_erasing(name: Str, size: Size, surface: Surface) {
  borders = surface.tree_pair().edges(:dual_tree)
  for erased in [borders[..borders.size / 2], borders[..]] {
    erasure = in_linear_time("{name}, erase {erased.size}", size, () => surface.erase(erased))
    if erasure.surface.face_count() != surface.face_count() - erased.size {
      panic("an erased border didn't merge two faces")
    }
  }

  all = List.filled_by(surface.edge_count(), edge => Int(edge))
  bare = erase_in_two_tries("{name}, erase every edge", size, surface, all)
  if bare.surface.face_count() != surface.component_count() { panic("a part has several faces") }
  for step in [2, 1000] {
    erased = all.filter(edge => edge % step != 0)
    _ = erase_in_two_tries("{name}, erase all but 1 edge in {step}", size, surface, erased)
  }
}

fn edges_to_keep(surface: Surface, erased: [Int]) -> List<Int> {
  _ = surface.erase(erased) catch MergeError(reason) { return reason.edges_to_keep }
  []
}

fn erase_in_two_tries(name: Str, size: Size, surface: Surface, erased: [Int]) -> Erasure {
  keep = Set.of(in_linear_time(name, size, () => edges_to_keep(surface, erased)))
  rest = erased.filter(edge => not keep.has(edge))
  erasure = in_linear_time("{name}, second try", size, () => surface.erase(rest))
  if erasure.surface.handle_count() != surface.handle_count()
      or erasure.surface.component_count() != surface.component_count() {
    panic("erasing changed the surface")
  }

  erasure
}

// Erasing the edge that goes north from each odd node of a board pairs off its squares. Doing so
// from every node makes each row a band, which is refused.
fn knock_squares_together(size: Size) {
  surface = wraparound_board(size.isqrt(), size.isqrt())
  north = List.filled_by(surface.node_count(), node => Int(surface.darts_at(node)[1].edge))
  from_odd_nodes = List.filled_by(north.size / 2, at => north[2 * at + 1])
  _ = erase_in_two_tries("board, erase to make pairs", size, surface, from_odd_nodes)
  _ = erase_in_two_tries("board, erase to make rows", size, surface, north)
}

fn follow_long_route(size: Size) {
  (surface, route) = (necklace(size), List.filled_by(size, node => Int(node)))
  darts = in_linear_time("necklace, loop_through", size, () => surface.loop_through(route))
  if darts.size != size { panic("the loop has the wrong length") }
}

fn expect_refusal<T: Owned, E>(name: Str, size: Size, call: fn() -> T fails E) {
  is_refused = in_linear_time(name, size, () => {
    _ = call() catch _ { return true }
    false
  })

  if not is_refused { panic("bad input was accepted") }
}

// In all but the first, the fault is at the end of the input.
fn refuse_large_inputs(size: Size) {
  neighbors = star_neighbors(size)
  star = Surface.from_neighbors(neighbors)
  to_each_leaf = List.filled_by(2 * (size - 1), at => if at % 2 == 0 { 0 } else { at / 2 + 1 })
  expect_refusal("a route that keeps coming back", size, () => star.loop_through(to_each_leaf))
  expect_refusal("a one-sided neighbor", size, () => Surface.from_neighbors(neighbors + [[0]]))

  edges = List.filled_by(2 * size, end => end / 2)
  expect_refusal("a gap in the edges", size, () => Surface.from_edges([edges, [size + 1]]))

  ring = necklace(size)
  expect_refusal("an open path", size, () => ring.cut(ring.boundary(0)[1..]))
  expect_refusal("a wall that's no edge", size, () => ring.cut_along(edges + [size]))
  expect_refusal("erasing what's no edge", size, () => ring.erase(edges + [size]))
}

fn main() {
  size = match Env.args() {
    [] => 100_000
    [word] => word.to_int() else panic("the size has to be a number")
    else => panic("give one size at most")
  }

  exercise("board", size, () => wraparound_board(size.isqrt(), size.isqrt()))
  exercise("necklace", size, () => necklace(size))
  exercise("tangle", size, () => tangle(size))
  exercise("islands", size, () => islands(size))
  exercise("mainland", size, () => mainland(size))
  exercise_edge_lists("kite", size, kite(size))
  exercise_edge_lists("twisted ladder", size, twisted_ladder(size))
  exercise_edge_lists("star", size, Surface.from_neighbors(star_neighbors(size)))
  knock_squares_together(size)
  follow_long_route(size)
  refuse_large_inputs(size)
}
