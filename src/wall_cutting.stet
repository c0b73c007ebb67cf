// Cutting along any walls, which makes a piece of each region.
part of surfaces

// Whether the pieces have each face once, each wall twice and each other edge once, and each node
// once for each wall dart that leaves it, and have come apart at the walls and nowhere else.
pub spec fn Surface.is_cut_by_walls_into(self, pieces: [Piece], walls: [Int]) -> Bool {
  @are_edges(walls)
    and (every piece in pieces {
      piece.is_true_to(self) and piece.is_capped_at(walls) and piece.has_caps_first()
    })
    and (every face in 0..@face_count() { face_copies(pieces, face) == 1 })
    and (every node in 0..@node_count() {
      node_copies(pieces, node) == max(1, @darts_at(node).count(dart => walls.has(dart.edge)))
    })
    and every edge in 0..@edge_count() { edge_copies(pieces, edge) == 1 + Int(walls.has(edge)) }
}

// Cuts along all the walls at once, and returns a piece for each region, in the regions' order.
// This takes linear time.
//
// A piece keeps the order of the nodes and edges. A wall's copy for its right side comes before the
// one for its left. A node's copies are in the order of the wall darts that leave it, and each has
// the corners from its dart counterclockwise to the next wall.
pub fn Surface.cut_along(self, walls: [Int]) -> List<Piece> fails WallError {
  claim succeeds == @are_edges(walls)
  claim if fails WallError(reason) { @is_fault_of_walls(reason, walls) }
  claim if succeeds { @is_cut_by_walls_into(result, walls) }
  claim if succeeds {
    every piece in result { piece.surface.component_count() == 1 }
  }

  claim if succeeds {
    every a in 0..@face_count() {
      every b in 0..@face_count() {
        (any piece in result { piece.has_face(a) and piece.has_face(b) })
          == @are_joined(a, b, walls)
      }
    }
  }

  claim if succeeds and @regions(walls) returns regions {
    result.size == regions.list.size
      and every face in 0..@face_count() { result[regions.region_of(face)].has_face(face) }
  }

  claim if succeeds and @separates_nothing(walls) { result.size == @component_count() }
  claim terminates

  is_wall = @wall_marks(walls)
  regions = @regions_within(is_wall)
  opening = @wall_opening(is_wall, regions)
  pieces = @pieces(opening)
  proof walls_are_cut(self, walls, regions.forest, opening, pieces)
  proof pieces_are_the_regions(self, walls, pieces, regions.forest)
  proof regions_are_what_can_be_joined(self, walls, regions.forest, is_wall)
  prove if @separates_nothing(walls) { pieces.size == @component_count() } by {
    trees_are_as_many(@nodes, @faces, Forest.of(@nodes), regions.forest, is_wall)
  }

  prove every at, piece in pieces { piece.surface.component_count() == 1 } by {
    a_piece_is_connected(self, walls, pieces, regions.forest, at)
  }

  pieces
}

fn Surface.wall_opening(self, is_wall: [Bool], regions: Regions) -> Opening {
  proved require regions.forest.spans(@faces, is_wall) and regions.lists_rims_of(self, is_wall)
  proved require regions.list.size == regions.forest.roots.size
  claim @is_opened_as(result) and @opens_walls(result, is_wall, regions.forest)

  doubling = Doubling.of(is_wall)
  faces_at_nodes = @faces_at_nodes()
  spec forest = regions.forest
  var orders = List<List<Dart>>(), nodes = List<Int>(), homes = List<Size>()
  for node, face in faces_at_nodes {
    invariant @are_node_copies(orders, nodes, homes, doubling, forest, faces_at_nodes)
    invariant every each: Int {
      nodes.count_of(each) == if 0 <= each < node { @copy_count(each, is_wall) } else { 0 }
    }

    spec earlier = nodes
    if not @touches_wall(node, is_wall) {
      order = @darts_at(node).map(dart => doubling.copy_of(dart))
      proof an_inland_node_is_in_order(self, is_wall, doubling, forest, node, face, order)
      orders.push(order)
      nodes.push(node)
      homes.push(regions.region_of(face))
      continue
    }

    for at, dart in @darts_at(node) {
      invariant @are_node_copies(orders, nodes, homes, doubling, forest, faces_at_nodes)
      invariant every each: Int {
        nodes.count_of(each)
          == earlier.count_of(each)
            + if each == node {
              @darts_at(node)[..at].count(passed => is_wall[passed.edge])
            } else {
              0
            }
      }

      if not is_wall[dart.edge] { continue }
      order = @wedge(dart, is_wall, doubling)
      proof a_wedge_is_in_order(self, is_wall, doubling, forest, dart, order)
      orders.push(order)
      nodes.push(node)
      homes.push(regions.region_of(@left_face(dart)))
    }
  }

  rings = Rings.of(orders) catch _ { panic("each dart went to one copy of its node") }
  if rings.edge_count != doubling.edges.size { panic("no edge was left out") }
  proof rims_have_the_caps(self, is_wall, regions, doubling)
  caps = rim_caps(regions, doubling)
  spec doubled = doubling
  opening = Opening {
    rings: Frozen.of(rings),
    nodes,
    edges: doubling.edges,
    caps,
    homes,
    piece_count: regions.list.size,
    faces_at_nodes,
  }

  proof doubled_walls_are_an_opening(self, is_wall, doubled, forest, opening)
  opening
}

// The edges with each wall twice. By each dart's index, `copies` has the position of the one that
// keeps the face on the dart's right.
data Doubling { edges: List<Int>, copies: List<Size> }

fn Doubling.of(is_wall: [Bool]) -> Doubling {
  claim result.doubles(is_wall)

  var doubling = Doubling { edges: [], copies: [] }
  for edge, is_doubled in is_wall {
    doubling.copies.push(doubling.edges.size)
    if is_doubled { doubling.edges.push(edge) }
    doubling.copies.push(doubling.edges.size)
    doubling.edges.push(edge)
  }

  doubling
}

// The copy of a dart that keeps the face on its right.
fn Doubling.copy_of(self, dart: Dart) -> Dart { Dart { ..dart, edge: @copies[dart.index()] } }

// The order at the copy of a node that goes from one wall counterclockwise to the next.
fn Surface.wedge(self, first: Dart, is_wall: [Bool], doubling: Doubling) -> List<Dart> {
  proved require is_wall.size == @edge_count() and @is_wall_dart(first, is_wall)
  proved require doubling.doubles(is_wall)
  claim @is_wedge(result, first, is_wall, doubling)

  last = @next_wall(first, is_wall)
  between = @darts_between(first, last)
  proof darts_between_are_in_turn(self, between, first, last, between.size)
  [doubling.copy_of(first.reversed()).reversed()]
    + between.map(dart => doubling.copy_of(dart))
    + [doubling.copy_of(last)]
}

// A rim has its region on its right, so its cap is on the right of the darts that go the other way.
fn rim_caps(regions: Regions, doubling: Doubling) -> Map<Dart, FaceSource> {
  claim every _, cap in result { cap is :rim_cap(_) }
  claim every dart: Dart {
    result.has(dart) == any region in regions.list {
      any rim in region.rims { doubling.runs_back_along(dart, rim) }
    }
  }

  var caps = Map<Dart, FaceSource>()
  for region in regions.list {
    for number, rim in region.rims {
      for dart in rim { caps[doubling.copy_of(dart).reversed()] = :rim_cap(number) }
    }
  }

  caps
}
