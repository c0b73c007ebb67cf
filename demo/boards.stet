import surfaces { Surface }

// The nodes are numbered row by row from the bottom left, and each lists its neighbors
// counterclockwise: east, north, west and south. Both sizes have to be at least 3, or two edges
// would join the same nodes.
pub fn wraparound_board(width: Int, height: Int) -> Surface {
  var neighbors = List<List<Int>>()
  for y in 0..height {
    for x in 0..width {
      around = [(x + 1, y), (x, y + 1), (x - 1, y), (x, y - 1)]
      neighbors.push(around.map(((i, j)) => j.floor_mod(height) * width + i.floor_mod(width)))
    }
  }

  Surface.from_neighbors(neighbors)
}
