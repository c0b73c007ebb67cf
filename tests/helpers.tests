// Short ways for the tests to read an answer.
import surfaces { MergeError, Surface }

// The nodes, edges, faces and handles.
pub fn counts(surface: Surface) -> List<Int> {
  [surface.node_count(), surface.edge_count(), surface.face_count(), surface.handle_count()]
}

// The nodes that a face's darts leave.
pub fn corners(surface: Surface, face: Size) -> List<Int> {
  surface.boundary(face).map(dart => Int(surface.tail(dart)))
}

// Why a list of edges can't be erased.
pub fn refusal(surface: Surface, erased: [Int]) -> MergeError {
  _ = surface.erase(erased) catch MergeError(reason) { return reason }
  panic("the list was accepted")
}
