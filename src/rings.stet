// Every dart of a graph, dealt into circular lists. The darts around each node are such a set of
// rings, and so are the darts around each face.
import ./darts { Dart }

pub type OrderError = missing(Dart) | repeated(Dart)

OrderError is Shown {
  fn text(self) -> Text {
    match self {
      :missing(dart) => "no node lists {dart}"
      :repeated(dart) => "{dart} is listed more than once"
    }
  }
}

data Place { ring: Size, at: Size }

pub type Rings {
  pub readonly lists: List<List<Dart>>,
  pub readonly edge_count: Size,
  places: List<Place>,  // By each dart's index.
}
  claim @places.size == 2 * @edge_count
  claim every ring, list in @lists {
    every at, dart in list {
      dart.edge < @edge_count and @places[dart.index()] == Place { ring, at }
    }
  }
  claim every dart: Dart {
    if dart.edge < @edge_count { is_at(@lists, @places[dart.index()], dart) }
  }

spec fn is_at(lists: [List<Dart>], place: Place, dart: Dart) -> Bool {
  place.ring < lists.size
    and place.at < lists[place.ring].size
    and lists[place.ring][place.at] == dart
}

// The darts that have a place are those that come before `lists[ring][at]`, and it's the right one.
spec fn are_placed_before(
  lists: [List<Dart>],
  places: [Place],
  is_placed: [Bool],
  ring: Int,
  at: Int,
) -> Bool {
  places.size == is_placed.size
    and (every r, list in lists {
      every i, dart in list {
        if r < ring or (r == ring and i < at) {
          dart.index() < places.size
            and is_placed[dart.index()]
            and places[dart.index()].ring == r
            and places[dart.index()].at == i
        }
      }
    })
    and every dart: Dart {
      if dart.index() < places.size and is_placed[dart.index()] {
        is_at(lists, places[dart.index()], dart)
          and (places[dart.index()].ring < ring
            or (places[dart.index()].ring == ring and places[dart.index()].at < at))
      }
    }
}

// The edges have to be numbered from 0 with no gaps, and each of their darts listed once.
pub fn Rings.of(take lists: List<List<Dart>>) -> Rings fails OrderError {
  claim if succeeds { result.lists == old lists }

  edge_count = lists.sum(list => list.size).ceil_div(2)
  var places = List.filled(2 * edge_count, Place { ring: 0, at: 0 })
  var is_placed = List.filled(2 * edge_count, false)
  for ring, list in lists {
    invariant are_placed_before(lists, places, is_placed, ring, 0)

    for at, dart in list {
      invariant are_placed_before(lists, places, is_placed, ring, at)

      // There are too few darts in the lists for all the edges up to this one.
      if dart.edge >= edge_count { fail :missing(first_missing(lists)) }
      if is_placed[dart.index()] { fail :repeated(dart) }
      is_placed[dart.index()] = true
      places[dart.index()] = Place { ring, at }
    }
  }

  if is_placed.find(false) is some(index) { fail :missing(Dart.at_index(index)) }
  Rings { lists, edge_count, places }
}

fn first_missing(lists: [List<Dart>]) -> Dart {
  var listed = Set<Dart>()
  for list in lists { listed.extend(list) }
  for index in 0..listed.size {
    if not listed.has(Dart.at_index(index)) { return Dart.at_index(index) }
  }

  Dart.at_index(listed.size)
}

pub fn Rings.ring_of(self, dart: Dart) -> Size {
  require dart.edge < @edge_count
  claim result < @lists.size and @lists[result].has(dart)

  @places[dart.index()].ring
}

// Where the dart is in its ring's list.
pub fn Rings.position_of(self, dart: Dart) -> Size {
  require dart.edge < @edge_count

  @places[dart.index()].at
}

// The dart that follows this one in its ring.
pub fn Rings.after(self, dart: Dart) -> Dart {
  require dart.edge < @edge_count
  claim result.edge < @edge_count and @ring_of(result) == @ring_of(dart)

  place = @places[dart.index()]
  list = @lists[place.ring]
  list[if place.at + 1 < list.size { place.at + 1 } else { 0 }]
}
