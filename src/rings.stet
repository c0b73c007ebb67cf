// Every dart of a graph, dealt into circular lists. The darts around each node are such a set of
// rings, and so are the darts around each face.
import ./darts { Dart }

part proofs/rings

pub type OrderError = missing(Dart) | repeated(Dart) | negative_edge(Int)

OrderError is Shown {
  fn text(self) -> Text {
    match self {
      :missing(dart) => "no node lists {dart}"
      :repeated(dart) => "{dart} is listed more than once"
      :negative_edge(number) => "edges are numbered from 0, so there's no edge {number}"
    }
  }
}

// Whether what a refusal says about these lists is true.
pub spec fn OrderError.is_true_of(self, lists: [List<Dart>]) -> Bool {
  match self {
    :missing(dart) => not is_listed(lists, dart)
      and any other: Dart { is_listed(lists, other) and other.edge >= dart.edge }
    :repeated(dart) => any a: Place {
      is_at(lists, a, dart) and any b: Place { is_at(lists, b, dart) and a != b }
    }
    :negative_edge(_) => false
  }
}

// from_edges gives the largest edge to any number that's larger, so a refusal mustn't name it.
pub spec fn OrderError.is_below_largest_edge(self) -> Bool {
  match self {
    :missing(dart) | :repeated(dart) => dart.edge < Size.largest()
    :negative_edge(_) => true
  }
}

spec fn is_listed(lists: [List<Dart>], dart: Dart) -> Bool {
  any list in lists { list.has(dart) }
}

data Place { ring: Size, at: Size }

pub type Rings {
  pub readonly lists: List<List<Dart>>,
  pub readonly edge_count: Size,
  places: List<Place>,  // By each dart's index.
}
  claim @places.size == 2 * @edge_count
  claim every ring, list in @lists {
    every at, dart in list {
      dart.edge < @edge_count and @places[dart.index()] == Place { ring, at }
    }
  }
  claim every dart: Dart {
    if dart.edge < @edge_count { is_at(@lists, @places[dart.index()], dart) }
  }

Rings is Equal

spec fn is_at(lists: [List<Dart>], place: Place, dart: Dart) -> Bool {
  place.ring < lists.size
    and place.at < lists[place.ring].size
    and lists[place.ring][place.at] == dart
}

// The edges have to be numbered from 0 with no gaps, and each of their darts listed once.
pub fn Rings.of(take lists: List<List<Dart>>) -> Rings fails OrderError {
  claim if succeeds { result.lists == old lists }
  claim if succeeds {
    every reason: OrderError { not reason.is_true_of(old lists) }
  }

  claim if fails OrderError(reason) { reason.is_true_of(old lists) }
  claim if fails OrderError(reason) { reason.is_below_largest_edge() }

  edge_count = lists.sum(list => list.size).ceil_div(2)
  var places = List.filled(2 * edge_count, Place { ring: 0, at: 0 })
  var is_placed = List.filled(2 * edge_count, false)
  for ring, list in lists {
    invariant is_placed.count(placed => placed) == lists[..ring].sum(each => each.size)

    for at, dart in list {
      invariant are_placed_before(lists, places, is_placed, ring, at)
      invariant is_placed.count(placed => placed) == lists[..ring].sum(each => each.size) + at

      // There are too few darts in the lists for all the edges up to this one.
      if dart.edge >= edge_count { fail :missing(first_missing(lists)) }
      if is_placed[dart.index()] { fail :repeated(dart) }
      is_placed[dart.index()] = true
      places[dart.index()] = Place { ring, at }
    }
  }

  if is_placed.find(false) is some(index) {
    proof only_one_is_false(is_placed, index, Dart.at_index(index).reversed().index())

    // At most one dart is left over, so this edge's other dart was listed.
    prove is_listed(lists, Dart.at_index(index).reversed())
    fail :missing(Dart.at_index(index))
  }

  Rings { lists, edge_count, places }
}

fn first_missing(lists: [List<Dart>]) -> Dart {
  claim not is_listed(lists, result) and result.index() <= lists.sum(list => list.size)

  var listed = Set<Dart>()
  for ring, list in lists {
    invariant listed.size <= lists[..ring].sum(each => each.size)
    invariant every dart: Dart { listed.has(dart) == is_listed(lists[..ring], dart) }

    listed.extend(list)
  }

  for index in 0..listed.size {
    if not listed.has(Dart.at_index(index)) { return Dart.at_index(index) }
  }

  proof one_is_left_out(listed)
  Dart.at_index(listed.size)
}

pub fn Rings.ring_of(self, dart: Dart) -> Size {
  require dart.edge < @edge_count
  claim result < @lists.size and @lists[result].has(dart)
  claim never panics

  @places[dart.index()].ring
}

// How many of the lists have no darts.
pub spec fn bare_count(lists: [List<Dart>]) -> Int { lists.count(list => list.size == 0) }

// Where the dart is in its ring's list.
pub fn Rings.position_of(self, dart: Dart) -> Size {
  require dart.edge < @edge_count
  claim never panics

  @places[dart.index()].at
}

// The dart that follows this one in its ring.
pub fn Rings.after(self, dart: Dart) -> Dart {
  require dart.edge < @edge_count
  claim result.edge < @edge_count and @ring_of(result) == @ring_of(dart)
  claim never panics

  place = @places[dart.index()]
  list = @lists[place.ring]
  list[if place.at + 1 < list.size { place.at + 1 } else { 0 }]
}

// The dart that follows this one in the other set of rings. Given the nodes, that's the next dart
// around a face: go along the edge, and leave its far end by the next dart there.
pub fn Rings.turn(self, dart: Dart) -> Dart {
  require dart.edge < @edge_count
  claim result.edge < @edge_count

  @after(dart.reversed())
}

// Whether the faces follow from the order at these nodes, with an empty one for each bare node.
pub spec fn Rings.has_faces(self, faces: Rings) -> Bool {
  faces.edge_count == @edge_count
    and bare_count(faces.lists) == bare_count(@lists)
    and every dart: Dart {
      if dart.edge < @edge_count { faces.after(dart) == @turn(dart) }
    }
}

// Returns the faces of these nodes, in order of their lowest darts. After those come the faces of
// the nodes that have no edges, which have no darts either.
pub fn Rings.trace_faces(self) -> Rings {
  claim @has_faces(result)

  var faces = List<List<Dart>>()
  var places = List.filled(2 * @edge_count, Place { ring: 0, at: 0 })
  var is_placed = List.filled(2 * @edge_count, false)
  for index in 0..places.size {
    invariant are_placed_before(faces, places, is_placed, faces.size, 0)
    invariant every face in faces { @is_closed_walk(face) }
    invariant every earlier in 0..index { is_placed[earlier] }

    if is_placed[index] { continue }
    face = @trace_face(Dart.at_index(index))
    proof none_is_placed(self, faces, places, is_placed, face, 0)
    faces.push(face)
    for at, dart in faces[faces.size - 1] {
      invariant are_placed_before(faces, places, is_placed, faces.size - 1, at)

      is_placed[dart.index()] = true
      places[dart.index()] = Place { ring: faces.size - 1, at }
    }
  }

  faces.grow_by(@lists.count(list => list.is_empty()), [])
  Rings { lists: faces, edge_count: @edge_count, places }
}

fn Rings.trace_face(self, start: Dart) -> List<Dart> {
  require start.edge < @edge_count
  claim result.size > 0 and result[0] == start
  claim @is_closed_walk(result) and result.all_distinct(dart => dart)

  var face: List<Dart> = [start], next = @turn(start)
  while next != start {
    invariant face.size > 0 and face[0] == start and @is_walk(face)
    invariant next == @turn(face[face.size - 1])
    invariant face.all_distinct(dart => dart)
    decreases 2 * @edge_count - face.size

    // No two darts lead to the same one, so the first to come up again is the start.
    prove every i in 1..face.size { face[i] != next } by {
      turn_is_one_to_one(self, face[i - 1], face[face.size - 1])
    }

    proof pigeonhole_in_range(face + [next], dart => dart.index(), 0, 2 * @edge_count)
    face.push(next)
    next = @turn(next)
  }

  face
}
