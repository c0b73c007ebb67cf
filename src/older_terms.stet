// Public terms that the package's own claims no longer use. They're here so that a caller's claims
// still compile, and mean what they did.
part of surfaces

pub spec fn Surface.can_join(self, from: Int, to: Int, wall: [Dart]) -> Bool {
  @are_joined(from, to, edges_of(wall))
}

pub spec fn Surface.joins(self, steps: [Dart], from: Int, to: Int, wall: [Dart]) -> Bool {
  @is_journey(steps, from, to, edges_of(wall))
}

pub spec fn Surface.darts_along(self, walls: [Int]) -> [Dart] {
  require @are_edges(walls)
  claim edges_of(result) == walls

  walls.map(edge => Dart.forward(edge))
}

pub spec fn Piece.is_capped_along(self, darts: [Dart]) -> Bool {
  require @edges.size == @surface.edge_count(), @faces.size == @surface.face_count()

  @is_capped_at(edges_of(darts))
}

pub spec fn Surface.is_shared_among(self, pieces: [Piece], darts: [Dart]) -> Bool {
  @is_cut_by_loop_into(pieces, darts)
}

pub spec fn Surface.is_cut_into(self, pieces: [Piece], walls: [Int]) -> Bool {
  @is_cut_by_walls_into(pieces, walls)
}
