// What a cut returns, whether it's along a loop or along walls, and the terms for claims about it.
part of surfaces

// A new face closes each rim of a cut. A loop leaves a rim on each of its sides. After a cut along
// walls, a cap has the position of its rim among those of its region.
pub type FaceSource = original(Size) | left_cap | right_cap | rim_cap(Size)

// A connected surface, with what each of its nodes, edges and faces was before. Edges keep their
// directions. A node or an edge is listed once for each time that the piece's rims pass it, if any
// do.
pub data Piece { surface: Surface, nodes: List<Int>, edges: List<Int>, faces: List<FaceSource> }

pub spec fn Piece.has_face(self, face: Size) -> Bool { @faces.has(:original(face)) }

spec fn Piece.is_cap(self, face: Size) -> Bool {
  require face < @faces.size

  @faces[face] is not :original(_)
}

pub spec fn Piece.cap_count(self) -> Int { @faces.count(source => source is not :original(_)) }

spec fn face_copies(pieces: [Piece], face: Size) -> Int {
  pieces.sum(piece => piece.faces.count_of(:original(face)))
}

spec fn node_copies(pieces: [Piece], node: Int) -> Int {
  pieces.sum(piece => piece.nodes.count_of(node))
}

spec fn edge_copies(pieces: [Piece], edge: Int) -> Int {
  pieces.sum(piece => piece.edges.count_of(edge))
}

// Whether a piece's lists say truly what each of its nodes, edges and faces was.
pub spec fn Piece.is_true_to(self, whole: Surface) -> Bool {
  @nodes.size == @surface.node_count()
    and @edges.size == @surface.edge_count()
    and @faces.size == @surface.face_count()
    and (every node in @nodes { 0 <= node < whole.node_count() })
    and (every edge in @edges { 0 <= edge < whole.edge_count() })
    and (every face, source in @faces {
      if @surface.boundary(face).size == 0 { source is :original(was) and whole.is_bare_face(was) }
    })
    and every dart: Dart {
      if @surface.has(dart) { @keeps_dart(whole, dart) }
    }
}

// A dart leaves the node that it did. Unless it's on a cap, it has the same face and next dart.
spec fn Piece.keeps_dart(self, whole: Surface, dart: Dart) -> Bool {
  require @surface.has(dart), @edges.size == @surface.edge_count()
  require @nodes.size == @surface.node_count(), @faces.size == @surface.face_count()
  require every edge in @edges { 0 <= edge < whole.edge_count() }

  @nodes[@surface.tail(dart)] == whole.tail(old_dart(@edges, dart))
    and if @faces[@surface.right_face(dart)] is :original(face) {
      face == whole.right_face(old_dart(@edges, dart))
        and old_dart(@edges, @surface.next_in_face(dart))
          == whole.next_in_face(old_dart(@edges, dart))
    }
}

// Whether each copy of a wall has a cap on just one side, and no other edge has any. So no two
// faces still meet across a wall.
pub spec fn Piece.is_capped_at(self, walls: [Int]) -> Bool {
  require @edges.size == @surface.edge_count(), @faces.size == @surface.face_count()

  every dart: Dart {
    if @surface.has(dart) {
      Int(@is_cap(@surface.left_face(dart))) + Int(@is_cap(@surface.right_face(dart)))
        == Int(walls.has(@edges[dart.edge]))
    }
  }
}

// Whether only a node's first dart can have a cap on its right, so that caps pass it once at most.
pub spec fn Piece.has_caps_first(self) -> Bool {
  require @faces.size == @surface.face_count()

  every dart: Dart {
    if @surface.has(dart) and @is_cap(@surface.right_face(dart)) {
      @surface.darts_at(@surface.tail(dart))[0] == dart
    }
  }
}
