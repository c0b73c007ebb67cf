// The package's laws, stated with its public calls alone. This file is only here for its proofs.
import ../surfaces { Dart, Surface, edges_of }

// Each side of every edge is in one face's boundary, at one position, and nowhere else.
pub proof fn each_side_is_in_exactly_one_face(surface: Surface, dart: Dart) {
  require surface.has(dart)
  claim surface.right_face(dart) < surface.face_count()
  claim every face in 0..surface.face_count() {
    surface.boundary(face).has(dart) == (face == surface.right_face(dart))
  }

  claim surface.boundary(surface.right_face(dart)).all_distinct(each => each)
}

// A boundary holds only real darts, and goes on from each by the next dart at its far end.
pub proof fn faces_follow_the_order(surface: Surface, face: Size, at: Size) {
  require face < surface.face_count(), at < surface.boundary(face).size

  spec boundary = surface.boundary(face)
  spec next = boundary[if at + 1 < boundary.size { at + 1 } else { 0 }]
  claim surface.has(boundary[at])
  claim next == surface.next_in_face(boundary[at])
  claim next == surface.next_at_node(boundary[at].reversed())
}

pub proof fn each_bare_node_has_one_empty_face(surface: Surface) {
  claim range_list(0, surface.face_count()).count(face => surface.boundary(face).size == 0)
    == range_list(0, surface.node_count()).count(node => surface.darts_at(node).size == 0)
}

pub proof fn darts_follow_the_order(surface: Surface, node: Size, at: Size) {
  require node < surface.node_count(), at < surface.darts_at(node).size

  spec order = surface.darts_at(node)
  claim surface.has(order[at]) and surface.tail(order[at]) == node
  claim surface.next_at_node(order[at]) == order[if at + 1 < order.size { at + 1 } else { 0 }]
}

pub proof fn the_dual_trades_nodes_and_faces(surface: Surface) {
  spec dual = surface.dual()
  claim dual.node_count() == surface.face_count() and dual.face_count() == surface.node_count()
  claim dual.edge_count() == surface.edge_count()
  claim every face in 0..surface.face_count() { dual.darts_at(face) == surface.boundary(face) }
  claim every dart: Dart {
    if surface.has(dart) {
      dual.tail(dart) == surface.right_face(dart) and dual.head(dart) == surface.left_face(dart)
    }
  }
}

pub proof fn the_dual_twice_is_the_original(surface: Surface) {
  claim surface.dual().dual() == surface
}

// These two check the rule for separating against what a loop is known to do.

pub proof fn a_loop_around_one_face_encloses_it(surface: Surface, face: Size) {
  require face < surface.face_count(), surface.is_simple_loop(surface.boundary(face))
  claim if surface.is_separating(surface.boundary(face)) returns answer { answer }

  darts = surface.boundary(face)
  prove not surface.are_joined(face, surface.left_face(darts[0]), edges_of(darts))
}

pub proof fn a_handle_loop_encloses_nothing(surface: Surface) {
  claim if surface.handle_loops() returns loops {
    every darts in loops {
      if surface.is_separating(darts) returns answer { not answer }
    }
  }
}
