// Why it takes one link fewer than there are items to join them all. This has nothing to do with
// surfaces.
import ./counting { pairing_bounds_count }

pub spec data Pair { a: Int, b: Int }

// The one item that stands for all those that some pairs join to this one.
pub spec fn leader(pairs: [Pair], item: Int) -> Int {
  last = pairs.last() else return item
  rest = pairs[..pairs.size - 1]
  if leader(rest, item) == leader(rest, last.b) { leader(rest, last.a) } else { leader(rest, item) }
}

pub proof fn a_pair_has_one_leader(pairs: [Pair], at: Int) {
  require 0 <= at < pairs.size
  claim leader(pairs, pairs[at].a) == leader(pairs, pairs[at].b)
  decreases pairs.size

  if at < pairs.size - 1 { a_pair_has_one_leader(pairs[..pairs.size - 1], at) }
}

// Says of each item whether it's counted and is its own leader.
spec fn leaders(pairs: [Pair], is_counted: [Bool]) -> [Bool] {
  range_list(0, is_counted.size).map(item => is_counted[item] and leader(pairs, item) == item)
}

proof fn each_pair_ousts_one_leader(pairs: [Pair], is_counted: [Bool]) {
  claim leaders(pairs, is_counted).count(is_set => is_set)
    >= is_counted.count(is_set => is_set) - pairs.size
  decreases pairs.size

  if pairs.last() is some(last) {
    rest = pairs[..pairs.size - 1]
    each_pair_ousts_one_leader(rest, is_counted)
    (earlier, ousted) = (leaders(rest, is_counted), leader(rest, last.b))
    others = if 0 <= ousted < earlier.size { earlier.with_item_at(ousted, false) } else { earlier }

    pairing_bounds_count(others, leaders(pairs, is_counted), range_list(0, others.size))
  }
}

pub proof fn joining_takes_pairs(pairs: [Pair], is_counted: [Bool]) {
  require every a in 0..is_counted.size {
    every b in 0..is_counted.size {
      if is_counted[a] and is_counted[b] { leader(pairs, a) == leader(pairs, b) }
    }
  }

  claim is_counted.count(is_set => is_set) <= pairs.size + 1

  each_pair_ousts_one_leader(pairs, is_counted)

  // The items that are counted have just one leader between them.
  pairing_bounds_count(leaders(pairs, is_counted), [true], is_counted.map(_ => 0))
}
