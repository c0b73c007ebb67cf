// A face that touches each node. A bare node or face is one with no darts, so nothing shows which
// of those go together, and they're paired in order.
part of surfaces

spec fn Surface.is_bare_face(self, face: Size) -> Bool {
  face < @face_count() and @boundary(face).size == 0
}

spec fn Surface.bare_faces_below(self, limit: Int) -> [Size] {
  require 0 <= limit <= @face_count()
  claim result.size == bare_count(@faces.lists[..limit])
  claim every j, face in result {
    face < limit and @is_bare_face(face) and every i in 0..j { result[i] < face }
  }

  claim every face in 0..limit {
    if @is_bare_face(face) { result.has(face) }
  }

  if limit == 0 { return [] }
  lower = @bare_faces_below(limit - 1)
  if @is_bare_face(limit - 1) { lower + [Size(limit - 1)] } else { lower }
}

fn Surface.bare_faces(self) -> List<Size> {
  claim result == @bare_faces_below(@face_count())

  var bare_faces = List<Size>()
  for face, boundary in @faces.lists {
    if boundary.is_empty() { bare_faces.push(face) }
  }

  bare_faces
}

// The face that stands for a node, which is on the right of its first dart if it has one.
spec fn Surface.face_at(self, node: Int) -> Size {
  opaque

  require 0 <= node < @node_count()
  claim match @darts_at(node).first() {
    some(dart) => result == @right_face(dart)
    none => @is_bare_face(result)
  }

  match @darts_at(node).first() {
    some(dart) => @right_face(dart)
    none => @bare_faces_below(@face_count())[bare_count(@nodes.lists[..node])]
  }
}

spec fn Surface.are_faces_at_nodes(self, faces: [Size]) -> Bool {
  faces.size == @node_count() and every node, face in faces { face == @face_at(node) }
}

fn Surface.faces_at_nodes(self) -> List<Size> {
  claim @are_faces_at_nodes(result)

  bare_faces = @bare_faces()
  var faces = List<Size>(), paired = 0
  faces.reserve(@node_count())
  for node, order in @nodes.lists {
    invariant faces.size == node and every earlier, face in faces { face == @face_at(earlier) }
    invariant paired == bare_count(@nodes.lists[..node])

    if order.first() is some(dart) {
      faces.push(@right_face(dart))
    } else {
      faces.push(bare_faces[paired])
      paired += 1
    }
  }

  faces
}
