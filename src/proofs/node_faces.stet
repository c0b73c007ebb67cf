// Why each bare face has exactly one node, and when one face at a node can stand for the others.
part of surfaces

proof fn bare_nodes_have_their_own_faces(surface: Surface, a: Size, b: Size) {
  require a < surface.node_count(), b < surface.node_count()
  require surface.darts_at(a).size == 0, surface.face_at(a) == surface.face_at(b)
  claim a == b
}

// Finds the node of a bare face, which is among those below a number.
spec fn Surface.node_of_bare_face(self, at: Int, limit: Int) -> Size {
  require 0 <= limit <= @node_count(), 0 <= at < bare_count(@nodes.lists[..limit])
  claim result < limit and @darts_at(result).size == 0
  claim bare_count(@nodes.lists[..result]) == at

  if bare_count(@nodes.lists[..limit - 1]) > at {
    @node_of_bare_face(at, limit - 1)
  } else {
    Size(limit - 1)
  }
}

proof fn a_bare_face_has_a_node(surface: Surface, face: Size) {
  require surface.is_bare_face(face)
  claim any node in 0..surface.node_count() { surface.face_at(node) == face }

  if surface.bare_faces_below(surface.face_count()).find(face) is some(at) {
    prove surface.face_at(surface.node_of_bare_face(at, surface.node_count())) == face
  }
}

// If no edge at a node has different labels on its two sides, all the faces there have one label.
proof fn corners_share_a_label(surface: Surface, labels: [Int], dart: Dart) {
  require labels.size == surface.face_count(), surface.has(dart)
  require every each in surface.darts_at(surface.tail(dart)) {
    labels[surface.right_face(each)] == labels[surface.left_face(each)]
  }

  claim labels[surface.right_face(dart)] == labels[surface.face_at(surface.tail(dart))]
  decreases surface.nodes.position_of(dart)

  at = surface.nodes.position_of(dart)
  if at > 0 {
    previous = surface.darts_at(surface.tail(dart))[at - 1]
    prove dart == surface.next_in_face(previous.reversed())
    corners_share_a_label(surface, labels, previous)
  }
}
