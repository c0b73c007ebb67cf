import system { FakeLog, FakeStdout }

test "one wall fences in two squares, a lap of the board fences in none, and two laps part it" {
  var stdout = FakeStdout.new()
  code = with Console = edit stdout, Log = FakeLog.new() { main() }
  expect code == 0
  expect stdout.out.utf8_lossy().lines() == [
    "The board has 16 squares and 1 handle.",
    "Square 0 touches squares [1, 4, 12, 3].",
    "One way around the handle is [0, 1, 2, 3].",
    "One way around the handle is [2, 6, 10, 14].",
    "A wall through [0, 1, 2, 6, 5, 4] encloses something. Cutting there leaves:",
    "  2 squares with 0 handles",
    "  14 squares with 1 handle",
    "A wall through [0, 1, 2, 3] encloses nothing. Cutting there leaves:",
    "  16 squares with 0 handles",
    "With walls along two rows, there's:",
    "  a region of squares [0, 3, 4, 6, 12, 13, 14, 15], with 2 rims and 0 handles",
    "  a region of squares [1, 2, 5, 7, 8, 9, 10, 11], with 2 rims and 0 handles",
    "Cutting along the seam, which is edges [7, 8, 11, 18, 20, 22, 23, 25, 27], leaves:",
    "  a sheet of 26 nodes, with 0 handles",
    "Erasing the edges at node 5 leaves 13 rooms.",
    "  The squares are now in rooms [0, 1, 2, 3, 4, 1, 5, 6, 1, 7, 1, 8, 9, 10, 11, 12].",
  ]
}
