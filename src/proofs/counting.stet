// Facts about lists, which have nothing to do with surfaces.

// If the flags that are set in one list lead to different ones that are set in another, that has at
// least as many.
pub proof fn pairing_bounds_count(from: [Bool], to: [Bool], partner: [Int]) {
  require partner.size == from.size
  require every i, is_set in from {
    if is_set { 0 <= partner[i] < to.size and to[partner[i]] }
  }

  require every j in 0..from.size {
    every i in 0..j {
      if from[i] and from[j] { partner[i] != partner[j] }
    }
  }

  claim from.count(is_set => is_set) <= to.count(is_set => is_set)
  decreases from.size

  if from.size > 0 {
    last = from.size - 1
    rest = if from[last] { to.with_item_at(partner[last], false) } else { to }
    pairing_bounds_count(from[..last], rest, partner[..last])
  }
}
