// Runs each call on large graphs of awkward shapes, where deep recursion or a quadratic step would
// show. An argument sets the number of nodes.
import random
import surfaces { Dart, Surface }

fn board(side: Size) -> Surface {
  Surface.from_neighbors(List.filled_by(side * side, node => {
    [(1, 0), (0, 1), (-1, 0), (0, -1)].map(((dx, dy)) => {
      (node / side + dy).floor_mod(side) * side + (node + dx).floor_mod(side)
    })
  }))
}

// A single loop through every node.
fn necklace(size: Size) -> Surface {
  Surface.from_edges(List.filled_by(size, node => [node, (node + 1) % size]))
}

// One node, with self-loops in a random order.
fn tangle(size: Size) -> Surface {
  var order = List.filled_by(2 * size, index => Dart.at_index(index)), rng = random.new(1)
  rng.shuffle(edit order)
  Surface.from_darts([order])
}

// One self-loop, and many nodes that have no edges.
fn islands(size: Size) -> Surface {
  Surface.from_edges(List.filled_by(size, node => if node == 0 { [0, 0] } else { [] }))
}

fn exercise<E>(name: Str, build: fn() -> Surface fails E) {
  started = Clock.monotonic()
  surface = build()
  built = Clock.monotonic()
  loops = surface.handle_loops()
  found = Clock.monotonic()
  darts = if loops.is_empty() { copy surface.boundary(0) } else { loops[0] }
  is_separating = surface.is_separating(darts)
  classified = Clock.monotonic()
  pieces = surface.cut(darts)
  Console.print(
    "{name}: build {built - started}, handle loops {found - built}, "
      + "classify {classified - found}, cut {Clock.monotonic() - classified}"
  )

  if loops.size != 2 * surface.handle_count() { panic("the wrong number of handle loops") }
  if is_separating != loops.is_empty() { panic("a loop was classified wrongly") }
  if pieces.size != surface.component_count() + Int(is_separating) { panic("the wrong pieces") }
  if surface.dual().dual() != surface { panic("the dual twice isn't the original") }
}

fn main() {
  size = match Env.args() {
    [] => 100_000
    [word] => word.to_int() else panic("the size has to be a number")
    else => panic("give one size at most")
  }

  exercise("board", () => board(size.isqrt()))
  exercise("necklace", () => necklace(size))
  exercise("tangle", () => tangle(size))
  exercise("islands", () => islands(size))
}
