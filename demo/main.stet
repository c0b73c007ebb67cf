// A game board that wraps both ways. A player builds walls on it, and wants to know which of them
// fence anything in, alone or together.
import surfaces { Surface }
import ./boards { wraparound_board }

fn describe_wall(board: Surface, nodes: [Int]) {
  wall = board.loop_through(nodes)
  verdict = if board.is_separating(wall) { "encloses something" } else { "encloses nothing" }
  Console.print("A wall through {nodes} {verdict}. Cutting there leaves:")
  for piece in board.cut(wall) {
    squares = piece.faces.count(face => face is :original(_))
    handles = piece.surface.handle_count()
    Console.print(
      "  {squares.with_noun("square", "squares")} with {handles.with_noun("handle", "handles")}"
    )
  }
}

fn edges_through(board: Surface, nodes: [Int]) -> List<Int> {
  board.loop_through(nodes).map(dart => Int(dart.edge))
}

fn describe_regions(board: Surface, name: Str, walls: [Int]) {
  regions = board.regions(walls).list
  Console.print("With {name}, there's:")
  for region in regions {
    rims = region.rims.size.with_noun("rim", "rims")
    handles = region.handle_count.with_noun("handle", "handles")
    Console.print("  a region of squares {region.faces}, with {rims} and {handles}")
  }
}

fn open_flat(board: Surface) {
  seam = board.seam()
  Console.print("Cutting along the seam, which is edges {seam}, leaves:")
  for piece in board.cut_along(seam) {
    flat = piece.surface
    Console.print("  a sheet of {flat.node_count()} nodes, with {flat.handle_count()} handles")
  }
}

fn knock_together(board: Surface, node: Size) {
  erasure = board.erase(board.darts_at(node).map(dart => Int(dart.edge)))
  Console.print("Erasing the edges at node {node} leaves {erasure.surface.face_count()} rooms.")
  Console.print("  The squares are now in rooms {erasure.new_faces}.")
}

fn main() {
  board = wraparound_board(4, 4)
  Console.print("The board has {board.face_count()} squares and {board.handle_count()} handle.")

  dual = board.dual()
  Console.print("Square 0 touches squares {dual.darts_at(0).map(dart => dual.head(dart))}.")

  for darts in board.handle_loops() {
    Console.print("One way around the handle is {darts.map(dart => board.tail(dart))}.")
  }

  describe_wall(board, [0, 1, 2, 6, 5, 4])
  describe_wall(board, [0, 1, 2, 3])

  row = edges_through(board, [0, 1, 2, 3])
  describe_regions(board, "walls along two rows", row + edges_through(board, [8, 9, 10, 11]))
  open_flat(board)
  knock_together(board, 5)
}
