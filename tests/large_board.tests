// Exact answers on a board of 300 by 300. test/large.stet times the same calls.
import surfaces { Surface }
import ./helpers { counts, refusal }
import ./model { numbers_below }
import ./samples { board }

const side = 300
const squares = side * side

fn edge_going_north(surface: Surface, node: Size) -> Int { surface.darts_at(node)[1].edge }

test "with a wall on every edge, each square is a disc" {
  surface = board(side)
  walls = numbers_below(surface.edge_count())
  (regions, pieces) = (surface.regions(walls), surface.cut_along(walls))
  expect regions.list.size == squares and pieces.size == squares
  for number, region in regions.list {
    expect region.faces == [number] and region.rims.size == 1 and region.handle_count == 0
    expect counts(pieces[number].surface) == [4, 4, 2, 0]
  }
}

test "erasing the edge that goes north from each odd node pairs off the squares" {
  surface = board(side)
  erasure = surface.erase(List.filled_by(squares / 2, at => edge_going_north(surface, 2 * at + 1)))
  expect counts(erasure.surface) == [squares, 3 * squares / 2, squares / 2, 1]

  var square_counts = List.filled(erasure.surface.face_count(), 0)
  for face in erasure.new_faces { square_counts[face] += 1 }
  for face, count in square_counts {
    expect count == 2 and erasure.surface.boundary(face).size == 6
  }
}

test "erasing it from every node is refused, and each row has to keep one" {
  surface = board(side)
  erased = List.filled_by(squares, node => edge_going_north(surface, node))
  reason = refusal(surface, erased)
  expect reason.face == 0 and reason.fault == :several_rims and reason.edges_to_keep.size == side

  keep = Set.of(reason.edges_to_keep)
  rows = surface.erase(erased.filter(edge => not keep.has(edge))).surface
  expect counts(rows) == [squares, squares + side, side, 1] and rows.component_count() == 1
}
