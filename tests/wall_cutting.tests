import surfaces { Dart, Piece, Region, Surface }
import ./helpers { counts }
import ./model { from_lowest, numbers_below, was }
import ./samples { NewEdge, Sample, all_darts, board, random_walls, sample, walls_through }

fn copies_of(piece: Piece, node: Int) -> Int { piece.nodes.count(each => each == node) }

test "cutting along two rows of the board makes two bands" {
  pieces = board(4).cut_along(walls_through(board(4), [[0, 1, 2, 3], [8, 9, 10, 11]]))
  expect pieces.map(piece => counts(piece.surface)) == [[12, 20, 10, 0], [12, 20, 10, 0]]
}

test "cutting along a row and a column opens the board flat" {
  pieces = board(4).cut_along(walls_through(board(4), [[0, 1, 2, 3], [0, 4, 8, 12]]))
  expect pieces.map(piece => counts(piece.surface)) == [[25, 40, 17, 0]]
  expect numbers_below(16).map(node => copies_of(pieces[0], node))
    == [4, 2, 2, 2, 2, 1, 1, 1, 2, 1, 1, 1, 2, 1, 1, 1]
}

test "cutting along one edge makes a slit" {
  expect board(4).cut_along([0, 0]).map(piece => counts(piece.surface)) == [[16, 33, 17, 1]]
}

test "the first number that's no edge is refused" {
  expect board(4).cut_along([0, 32, -1]) fails :unknown_edge(32)
  expect board(4).cut_along([0, -1, 32]) fails :unknown_edge(-1)
}

test "the corner where two squares touched is in the rest of the board twice" {
  pieces = board(4).cut_along(walls_through(board(4), [[0, 1, 5, 4], [5, 6, 10, 9]]))
  expect pieces.map(piece => counts(piece.surface)) == [[17, 32, 15, 1], [4, 4, 2, 0], [4, 4, 2, 0]]
  expect copies_of(pieces[0], 5) == 2
}

test "a torus with one node opens into a square" {
  [square] = Surface.from_edges([[0, 1, 0, 1]]).cut_along([1, 0]) else panic("there's one piece")
  expect square.nodes == [0, 0, 0, 0] and square.edges == [0, 0, 1, 1]
  expect square.faces == [:original(0), :rim_cap(0)]
  expect square.surface.darts_at(0) == [Dart.forward(1), Dart.forward(2)]
}

test "two handles open with two rims, or with one" {
  surface = Surface.from_edges([[0, 1, 0, 1, 2], [2, 3, 4, 3, 4]])
  expect surface.cut_along([0, 1, 3, 4]).map(piece => counts(piece.surface)) == [[8, 9, 3, 0]]
  expect surface.cut_along([0, 1, 2, 3, 4]).map(piece => counts(piece.surface)) == [[10, 10, 2, 0]]
}

test "cutting the edge between two handles makes a slit, and leaves both" {
  surface = Surface.from_edges([[0, 1, 0, 1, 2], [2, 3, 4, 3, 4]])
  [piece] = surface.cut_along([2]) else panic("there's one piece")
  expect piece.surface.handle_count() == 2
  expect piece.nodes == [0, 1] and piece.edges == [0, 1, 2, 2, 3, 4]
  expect piece.faces == [:original(0), :rim_cap(0)]
}

test "with no walls, the pieces are those of a split" {
  surface = Surface.from_neighbors([[1, 2], [2, 0], [0, 1], []])
  expect surface.cut_along([]) == surface.split()
  expect Surface.from_edges([]).cut_along([]).is_empty()
}

test "the pieces are in order of their faces, and not their nodes" {
  surface = Surface.from_edges([[], [1, 1], [], [0, 0]])
  expect surface.cut_along([]).map(piece => piece.nodes) == [[3], [1], [0], [2]]
  expect surface.dual().cut_along([]).map(piece => piece.nodes) == [[4], [2, 3], [5], [0, 1]]
}

// The piece has the region's faces unchanged, and a cap that goes back along each of its rims.
fn expect_faces_kept(surface: Surface, region: Region, piece: Piece) {
  expect piece.faces.size == piece.surface.face_count()
  var faces = List<Int>(), caps = List<Int>()
  for face, source in piece.faces {
    boundary = from_lowest(piece.surface.boundary(face).map(dart => was(piece, dart)))
    match source {
      :original(number) => {
        expect boundary == from_lowest(surface.boundary(number))
        faces.push(number)
      }
      :rim_cap(number) => {
        expect boundary == from_lowest(region.rims[number].reversed().map(dart => dart.reversed()))
        caps.push(number)
      }
      :left_cap | :right_cap => expect false
    }
  }

  expect faces.sorted() == region.faces and caps.sorted() == numbers_below(region.rims.size)
}

fn is_cap(piece: Piece, face: Size) -> Bool { piece.faces[face] is :rim_cap(_) }

// Nodes and edges keep their order, and their copies are in the one that's documented.
fn expect_order_kept(surface: Surface, walls: [Int], piece: Piece) {
  expect piece.nodes.size == piece.surface.node_count() and piece.nodes.is_sorted()
  expect piece.edges.size == piece.surface.edge_count() and piece.edges.is_sorted()
  for edge in 1..max(1, piece.edges.size) {
    if piece.edges[edge - 1] == piece.edges[edge] {
      expect is_cap(piece, piece.surface.left_face(Dart.forward(edge - 1)))
      expect is_cap(piece, piece.surface.right_face(Dart.forward(edge)))
    }
  }

  var previous = (-1, 0)
  for node, source in piece.nodes {
    order = piece.surface.darts_at(node).map(dart => was(piece, dart))
    before = surface.darts_at(source)
    if not before.any(dart => walls.has(dart.edge)) {
      expect order == before
      continue
    }

    at = before.find(order[0]) else panic("a dart leaves the node that it did")
    expect order == (before + before + before)[at..at + order.size] and previous < (source, at)
    expect order.map(dart => walls.has(dart.edge))
      == [true] + List.filled(order.size - 2, false) + [true]
    previous = (source, at)
  }
}

test "each region becomes a piece, and nothing is lost" (
  edges: List<NewEdge>,
  seed: u32,
  wall_seed: u32,
) {
  surface = sample(each(Sample.all), edges, seed)
  walls = random_walls(surface, wall_seed)
  (regions, pieces) = (surface.regions(walls).list, surface.cut_along(walls))
  expect pieces.size == regions.size
  for number, piece in pieces {
    expect piece.surface.component_count() == 1
    expect piece.surface.handle_count() == regions[number].handle_count
    expect_faces_kept(surface, regions[number], piece)
    expect_order_kept(surface, walls, piece)
  }

  wall_darts = all_darts(surface).filter(dart => walls.has(dart.edge))
  tails = wall_darts.map(dart => Int(surface.tail(dart)))
  expect pieces.flat_map(piece => piece.nodes).sorted()
    == (numbers_below(surface.node_count()).filter(node => not tails.has(node)) + tails).sorted()
  expect pieces.flat_map(piece => piece.edges).sorted()
    == (numbers_below(surface.edge_count()) + Set.of(walls).keys()).sorted()
}

test "with no walls, any surface has the pieces of its split" (edges: List<NewEdge>, seed: u32) {
  surface = sample(each(Sample.all), edges, seed)
  expect surface.cut_along([]).sorted_by(piece => piece.nodes[0]) == surface.split()
}

test "a piece can be cut along walls again" (edges: List<NewEdge>, seed: u32, wall_seed: u32) {
  surface = sample(each(Sample.all), edges, seed)
  for first in surface.cut_along(random_walls(surface, wall_seed)).first_items(2) {
    walls = random_walls(first.surface, seed)
    regions = first.surface.regions(walls).list
    for number, piece in first.surface.cut_along(walls) {
      expect_faces_kept(first.surface, regions[number], piece)
    }
  }
}
