part of surfaces

// Cuts along all the walls at once, and returns a piece for each region, in the regions' order.
// This takes linear time.
//
// A piece keeps the order of the nodes and edges. A wall's copy for its right side comes before the
// one for its left. A node's copies are in the order of the wall darts that leave it, and each has
// the corners from its dart counterclockwise to the next wall.
pub fn Surface.cut_along(self, walls: [Int]) -> List<Piece> fails WallError {
  is_wall = @wall_marks(walls)
  @pieces(@opened_at(is_wall, @regions_within(is_wall)))
}

fn Surface.opened_at(self, is_wall: [Bool], regions: Regions) -> Opening {
  (edges, copies) = doubled_edges(is_wall)
  var orders = List<List<Dart>>(), nodes = List<Int>(), homes = List<Size>()
  faces_at_nodes = @faces_at_nodes()
  for node, face in faces_at_nodes {
    if not @touches_wall(node, is_wall) {
      orders.push(@darts_at(node).map(dart => copy_of(dart, copies)))
      nodes.push(node)
      homes.push(regions.region_of(face))
    }

    for dart in @darts_at(node) {
      if not is_wall[dart.edge] { continue }
      orders.push(@wedge(dart, is_wall, copies))
      nodes.push(node)
      homes.push(regions.region_of(@left_face(dart)))
    }
  }

  rings = Rings.of(orders) catch _ { panic("each dart went to one wedge of its node") }
  Opening {
    rings: Frozen.of(rings),
    nodes,
    edges,
    caps: rim_caps(regions, copies),
    homes,
    piece_count: regions.list.size,
    faces_at_nodes,
  }
}

// Lists the edges with each wall twice. Also gives, by each dart's index, the position of the copy
// that keeps the face on the dart's right.
fn doubled_edges(is_wall: [Bool]) -> (List<Int>, List<Size>) {
  var edges = List<Int>(), copies = List<Size>()
  for edge, is_doubled in is_wall {
    copies.push(edges.size)
    if is_doubled { edges.push(edge) }
    copies.push(edges.size)
    edges.push(edge)
  }

  (edges, copies)
}

// The copy of a dart that keeps the face on its right.
fn copy_of(dart: Dart, copies: [Size]) -> Dart { Dart { ..dart, edge: copies[dart.index()] } }

// The order at the copy of a node that goes from one wall counterclockwise to the next.
fn Surface.wedge(self, first: Dart, is_wall: [Bool], copies: [Size]) -> List<Dart> {
  last = @next_wall(first, is_wall)
  [copy_of(first.reversed(), copies).reversed()]
    + @darts_between(first, last).map(dart => copy_of(dart, copies))
    + [copy_of(last, copies)]
}

// A rim has its region on its right, so its cap is on the right of the darts that go the other way.
fn rim_caps(regions: Regions, copies: [Size]) -> Map<Dart, FaceSource> {
  var caps = Map<Dart, FaceSource>()
  for region in regions.list {
    for number, rim in region.rims {
      for dart in rim { caps[copy_of(dart, copies).reversed()] = :rim_cap(number) }
    }
  }

  caps
}
