// A piece or an erasure numbers its nodes and edges afresh, and lists what each one was before.
// These are the terms for claims about such lists.
part of surfaces

pub spec fn is_rising_below(numbers: [Int], limit: Int) -> Bool {
  every j, number in numbers {
    0 <= number < limit and every i in 0..j { numbers[i] < number }
  }
}

// The dart that a new one was, given what each edge was. A dart's edge has to fit in a Size.
pub spec fn old_dart(edges: [Int], dart: Dart) -> Dart {
  require dart.edge < edges.size, 0 <= edges[dart.edge] <= Size.largest()

  Dart { ..dart, edge: edges[dart.edge] }
}
