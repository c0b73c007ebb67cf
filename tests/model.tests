// Slow, plain answers, which use only a surface's nodes and faces.
import surfaces { Dart, Piece, Surface }

// Gives each item the lowest number that it's linked to, directly or not.
pub fn groups(count: Size, links: [(Size, Size)]) -> List<Int> {
  var labels = List.filled_by(count, item => Int(item))
  for (a, b) in links {
    (low, high) = (min(labels[a], labels[b]), max(labels[a], labels[b]))
    labels = labels.map(label => if label == high { low } else { label })
  }

  labels
}

pub fn node_groups(surface: Surface) -> List<Int> {
  groups(
    surface.node_count(),
    List.filled_by(surface.edge_count(), edge => {
      (surface.tail(Dart.forward(edge)), surface.head(Dart.forward(edge)))
    }),
  )
}

// How many of these sets of edges are independent, if two sets add up to the edges that are in just
// one of them.
pub fn rank(edge_count: Size, sets: [List<Dart>]) -> Int {
  var basis = Map<Int, List<Bool>>()
  for set in sets {
    var row = List.filled(edge_count, false)
    for dart in set { row[dart.edge] = not row[dart.edge] }
    while row.find(true) is some(first) and basis.get(first) is some(other) {
      row = List.filled_by(edge_count, edge => row[edge] != other[edge])
    }

    if row.find(true) is some(first) { basis[first] = row }
  }

  basis.size
}

pub fn boundaries(surface: Surface) -> List<List<Dart>> {
  List.filled_by(surface.face_count(), face => copy surface.boundary(face))
}

// The number of independent loops, less those that are sums of faces' boundaries. There are two for
// each handle.
pub fn free_loop_count(surface: Surface) -> Int {
  stars = List.filled_by(surface.node_count(), node => copy surface.darts_at(node))
  edges = surface.edge_count()
  edges - rank(edges, stars) - rank(edges, boundaries(surface))
}

// Labels the faces, so that two are alike if they can be joined without crossing a wall.
pub fn regions(surface: Surface, walls: [Int]) -> List<Int> {
  var links = List<(Size, Size)>()
  for edge in 0..surface.edge_count() {
    if walls.has(edge) { continue }
    links.push((surface.left_face(Dart.forward(edge)), surface.right_face(Dart.forward(edge))))
  }

  groups(surface.face_count(), links)
}

// A surface with just these nodes and edges, which are numbered by their positions in the lists.
fn restricted(surface: Surface, nodes: [Int], edges: [Int]) -> Surface {
  Surface.from_darts(nodes.map(node => {
    surface.darts_at(node)
      .filter_map(dart => edges.find(dart.edge).map(edge => Dart { ..dart, edge }))
  }))
}

// The faces that the walls would have if there were no other edges, from their lowest darts.
pub fn rims(surface: Surface, walls: [Int]) -> List<List<Dart>> {
  edges = Set.of(walls).keys().sorted()
  boundaries(restricted(surface, numbers_below(surface.node_count()), edges))
    .filter(darts => not darts.is_empty())
    .map(darts => darts.map(dart => Dart { ..dart, edge: edges[dart.edge] }))
}

// Twice a region's handles. That's how many independent loops cross its edges from face to face,
// less those that are sums of loops around its nodes and along its rims.
pub fn free_loop_count_within(surface: Surface, walls: [Int], faces: [Int]) -> Int {
  inland = List
    .filled_by(surface.edge_count(), edge => Dart.forward(edge))
    .filter(dart => not walls.has(dart.edge) and faces.has(surface.right_face(dart)))

  // A loop that hugs a rim crosses each edge that leaves the rim's corners.
  var trivial = List<List<Dart>>()
  for rim in rims(surface, walls) {
    var crossed = List<Dart>()
    for dart in rim {
      var next = surface.next_in_face(dart)
      while not walls.has(next.edge) {
        crossed.push(next)
        next = surface.next_at_node(next)
      }
    }

    if faces.has(surface.right_face(rim[0])) { trivial.push(crossed) }
  }

  for node in 0..surface.node_count() {
    order = surface.darts_at(node)
    if order.all(dart => inland.has(Dart.forward(dart.edge))) { trivial.push(copy order) }
  }

  inland.size - (faces.size - 1) - rank(surface.edge_count(), trivial)
}

// The same circular list, starting at its lowest dart.
pub fn from_lowest(darts: [Dart]) -> List<Dart> {
  at = darts.find_min_by(dart => dart.index()) else return []
  darts[at..] + darts[..at]
}

pub fn was(piece: Piece, dart: Dart) -> Dart { Dart { ..dart, edge: piece.edges[dart.edge] } }

pub fn numbers_below(count: Size) -> List<Int> { List.filled_by(count, number => Int(number)) }

// The nodes that still have an edge after erasing, and the lowest of each part that has none.
pub fn nodes_left(surface: Surface, erased: [Int]) -> List<Int> {
  parts = node_groups(surface)
  linked = numbers_below(surface.node_count())
    .filter(node => surface.darts_at(node).any(dart => not erased.has(dart.edge)))
  numbers_below(surface.node_count()).filter(node => {
    linked.has(node) or (parts[node] == node and linked.all(other => parts[other] != node))
  })
}

pub fn edges_left(surface: Surface, erased: [Int]) -> List<Int> {
  numbers_below(surface.edge_count()).filter(edge => not erased.has(edge))
}

// What's left after erasing, numbered afresh and built again.
pub fn rebuilt(surface: Surface, erased: [Int]) -> Surface {
  restricted(surface, nodes_left(surface, erased), edges_left(surface, erased))
}

// For each old face, all the faces of the rebuilt surface that it would be part of. Those are the
// ones beside a remaining edge that it can get to by crossing only erased edges. If its part has no
// edges left, it's the empty face of that part's node.
pub fn new_faces(surface: Surface, erased: [Int]) -> List<List<Int>> {
  (after, edges) = (rebuilt(surface, erased), edges_left(surface, erased))
  labels = regions(surface, edges)
  (parts, nodes) = (node_groups(surface), nodes_left(surface, erased))
  lone_nodes = bare_faces(after.dual()).map(node => nodes[node])
  numbers_below(surface.face_count()).map(face => {
    if lone_nodes.find(parts[node_at(surface, face)]) is some(at) { return [bare_faces(after)[at]] }
    numbers_below(after.face_count()).filter(new => {
      after.boundary(new).any(dart => {
        labels[surface.right_face(Dart { ..dart, edge: edges[dart.edge] })] == labels[face]
      })
    })
  })
}

// Says of each old face whether there's a handle within the faces that it would be merged with.
pub fn merges_a_handle(surface: Surface, erased: [Int]) -> List<Bool> {
  edges = edges_left(surface, erased)
  labels = regions(surface, edges)
  has_handle = Map.of(Set.of(labels).keys(), label => {
    faces = numbers_below(surface.face_count()).filter(face => labels[face] == label)
    (label, free_loop_count_within(surface, edges, faces) > 0)
  })

  labels.map(label => has_handle[label])
}

// A node that a face touches. The empty faces and the nodes with no edges are in the same order.
fn node_at(surface: Surface, face: Size) -> Int {
  match bare_faces(surface).find(face) {
    some(at) => bare_faces(surface.dual())[at]
    none => surface.tail(surface.boundary(face)[0])
  }
}

fn bare_faces(surface: Surface) -> List<Int> {
  numbers_below(surface.face_count()).filter(face => surface.boundary(face).is_empty())
}
