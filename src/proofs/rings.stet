part of rings

// The darts that have a place are those that come before `lists[ring][at]`, and it's the right one.
spec fn are_placed_before(
  lists: [List<Dart>],
  places: [Place],
  is_placed: [Bool],
  ring: Int,
  at: Int,
) -> Bool {
  places.size == is_placed.size
    and (every r, list in lists {
      every i, dart in list {
        if r < ring or (r == ring and i < at) {
          dart.index() < places.size
            and is_placed[dart.index()]
            and places[dart.index()].ring == r
            and places[dart.index()].at == i
        }
      }
    })
    and every dart: Dart {
      if dart.index() < places.size and is_placed[dart.index()] {
        is_at(lists, places[dart.index()], dart)
          and (places[dart.index()].ring < ring
            or (places[dart.index()].ring == ring and places[dart.index()].at < at))
      }
    }
}

spec fn Rings.is_walk(self, darts: [Dart]) -> Bool {
  (every dart in darts { dart.edge < @edge_count })
    and every i in 1..darts.size { darts[i] == @turn(darts[i - 1]) }
}

spec fn Rings.is_closed_walk(self, darts: [Dart]) -> Bool {
  darts.size > 0 and @is_walk(darts) and darts[0] == @turn(darts[darts.size - 1])
}

proof fn turn_is_one_to_one(rings: Rings, a: Dart, b: Dart) {
  require a.edge < rings.edge_count, b.edge < rings.edge_count
  claim if rings.turn(a) == rings.turn(b) { a == b }
}

// A face that's been traced leads only to its own darts, so a new face shares none of them.
proof fn none_is_placed(
  rings: Rings,
  faces: [List<Dart>],
  places: [Place],
  is_placed: [Bool],
  face: [Dart],
  from: Int,
) {
  require places.size == 2 * rings.edge_count
  require are_placed_before(faces, places, is_placed, faces.size, 0)
  require every traced in faces { rings.is_closed_walk(traced) }
  require rings.is_closed_walk(face), not is_placed[face[0].index()], 0 <= from <= face.size
  claim every i in from..face.size { not is_placed[face[i].index()] }
  decreases face.size - from

  if from < face.size {
    none_is_placed(rings, faces, places, is_placed, face, from + 1)
  }
}

proof fn only_one_is_false(flags: [Bool], a: Int, b: Int) {
  require 0 <= a < flags.size, 0 <= b < flags.size, a != b
  require flags.count(flag => flag) >= flags.size - 1
  claim flags[a] or flags[b]
}

proof fn one_is_left_out(listed: Set<Dart>) {
  require every index in 0..listed.size { listed.has(Dart.at_index(index)) }
  claim not listed.has(Dart.at_index(listed.size))

  if listed.has(Dart.at_index(listed.size)) {
    indexes = listed.keys().map(dart => dart.index())

    pigeonhole(range_list(0, listed.size + 1), index => index, indexes)
  }
}
