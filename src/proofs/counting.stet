// Facts about lists, which have nothing to do with surfaces.

// If the flags that are set in one list lead to different ones that are set in another, that has at
// least as many.
pub proof fn pairing_bounds_count(from: [Bool], to: [Bool], partner: [Int]) {
  require partner.size == from.size
  require every i, is_set in from {
    if is_set { 0 <= partner[i] < to.size and to[partner[i]] }
  }

  require every j in 0..from.size {
    every i in 0..j {
      if from[i] and from[j] { partner[i] != partner[j] }
    }
  }

  claim from.count(is_set => is_set) <= to.count(is_set => is_set)
  decreases from.size

  if from.size > 0 {
    last = from.size - 1
    rest = if from[last] { to.with_item_at(partner[last], false) } else { to }
    pairing_bounds_count(from[..last], rest, partner[..last])
  }
}

// If each label but one is the same as the next around a circle, so is that one.
pub proof fn a_circle_cannot_change_once(labels: [Int], at: Int) {
  require 0 <= at < labels.size
  require every i, label in labels {
    i == at or label == labels[if i + 1 < labels.size { i + 1 } else { 0 }]
  }

  claim labels[at] == labels[if at + 1 < labels.size { at + 1 } else { 0 }]

  a_run_has_one_label(labels, 0, at)
  if at + 1 < labels.size { a_run_has_one_label(labels, at + 1, labels.size - 1) }
}

proof fn a_run_has_one_label(labels: [Int], first: Int, last: Int) {
  require 0 <= first <= last < labels.size, every i in first..last { labels[i] == labels[i + 1] }
  claim labels[first] == labels[last]
  decreases last - first

  if first < last { a_run_has_one_label(labels, first, last - 1) }
}
