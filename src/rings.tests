const a = Dart.forward(0)
const b = Dart.forward(1)

test "each dart is found in its ring, and the last is followed by the first" {
  rings = Rings.of([[b, a, b.reversed()], [], [a.reversed()]])
  expect rings.edge_count == 2
  expect rings.ring_of(a) == 0 and rings.position_of(a) == 1 and rings.ring_of(a.reversed()) == 2
  expect rings.after(b) == a and rings.after(b.reversed()) == b
  expect rings.after(a.reversed()) == a.reversed()
}

expect Rings.of([[a]]) fails :missing(Dart.backward(0))
expect Rings.of([[a], [a]]) fails :repeated(Dart.forward(0))
expect Rings.of([[b], [b.reversed()]]) fails :missing(Dart.forward(0))

// A huge number is refused before any memory is set aside for it.
expect Rings.of([[a, a.reversed(), Dart.forward(1 << 50)]]) fails :missing(Dart.forward(1))

test "lists are refused exactly when a dart is missing or repeated, and it's named" {
  darts = List.filled_by(each(0..=4), _ => Dart.at_index(each(0..5)))
  split = each(0..=darts.size)
  is_sound = darts.size % 2 == 0
    and darts.map(dart => dart.index()).sorted() == List.filled_by(darts.size, index => index)
  _ = Rings.of([copy darts[..split], copy darts[split..]]) catch e {
    expect not is_sound
    match e {
      :missing(dart) => expect not darts.has(dart) and darts.any(other => other.edge >= dart.edge)
      :repeated(dart) => expect darts.count(other => other == dart) > 1
      :negative_edge(_) => expect false
    }

    return
  }

  expect is_sound
}
