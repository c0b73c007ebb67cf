// Why each bare face has exactly one node.
part of surfaces

proof fn bare_nodes_have_their_own_faces(surface: Surface, a: Size, b: Size) {
  require a < surface.node_count(), b < surface.node_count()
  require surface.darts_at(a).size == 0, surface.face_at(a) == surface.face_at(b)
  claim a == b
}

// Finds the node of a bare face, which is among those below a number.
spec fn Surface.node_of_bare_face(self, at: Int, limit: Int) -> Size {
  require 0 <= limit <= @node_count(), 0 <= at < bare_count(@nodes.lists[..limit])
  claim result < limit and @darts_at(result).size == 0
  claim bare_count(@nodes.lists[..result]) == at

  if bare_count(@nodes.lists[..limit - 1]) > at {
    @node_of_bare_face(at, limit - 1)
  } else {
    Size(limit - 1)
  }
}

proof fn a_bare_face_has_a_node(surface: Surface, face: Size) {
  require surface.is_bare_face(face)
  claim any node in 0..surface.node_count() { surface.face_at(node) == face }

  if surface.bare_faces_below(surface.face_count()).find(face) is some(at) {
    prove surface.face_at(surface.node_of_bare_face(at, surface.node_count())) == face
  }
}
