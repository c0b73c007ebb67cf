// Facts about lists, which have nothing to do with surfaces.

// If the flags that are set in one list lead to different ones that are set in another, that has at
// least as many.
pub proof fn pairing_bounds_count(from: [Bool], to: [Bool], partner: [Int]) {
  require partner.size == from.size
  require every i, is_set in from {
    if is_set { 0 <= partner[i] < to.size and to[partner[i]] }
  }

  require every j in 0..from.size {
    every i in 0..j {
      if from[i] and from[j] { partner[i] != partner[j] }
    }
  }

  claim from.count(is_set => is_set) <= to.count(is_set => is_set)
  decreases from.size

  if from.size > 0 {
    last = from.size - 1
    rest = if from[last] { to.with_item_at(partner[last], false) } else { to }
    pairing_bounds_count(from[..last], rest, partner[..last])
  }
}

// If each label but one is the same as the next around a circle, so is that one.
pub proof fn a_circle_cannot_change_once(labels: [Int], at: Int) {
  require 0 <= at < labels.size
  require every i, label in labels {
    i == at or label == labels[if i + 1 < labels.size { i + 1 } else { 0 }]
  }

  claim labels[at] == labels[if at + 1 < labels.size { at + 1 } else { 0 }]

  // The other way around the circle is a run up to this label, and a run after it.
  a_run_has_one_label(labels, 0, at)
  if at + 1 < labels.size { a_run_has_one_label(labels, at + 1, labels.size - 1) }
}

proof fn a_run_has_one_label(labels: [Int], first: Int, last: Int) {
  require 0 <= first <= last < labels.size, every i in first..last { labels[i] == labels[i + 1] }
  claim labels[first] == labels[last]
  decreases last - first

  if first < last { a_run_has_one_label(labels, first, last - 1) }
}

// Whether each number in one list is replaced by its name in another.
pub spec fn is_renamed(before: [Int], names: [Int], after: [Int]) -> Bool {
  before.size == after.size
    and every at, number in before { 0 <= number < names.size and after[at] == names[number] }
}

// If some lists have each number once between them, then after renaming they have each name as
// often as it was given.
pub proof fn renamed_lists_keep_counts<A: Exact, B: Exact>(
  before: [A],
  list_before: fn(A) -> [Int],
  names: [Int],
  after: [B],
  list_after: fn(B) -> [Int],
  name: Int,
) {
  require before.size == after.size
  require every at, item in before { is_renamed(list_before(item), names, list_after(after[at])) }
  require every number in 0..names.size {
    before.sum(item => list_before(item).count_of(number)) == 1
  }

  claim after.sum(item => list_after(item).count_of(name)) == names.count_of(name)

  low_numbers_keep_counts(before, list_before, names, name, names.size)
  prove every at, item in before {
    list_after(after[at]).count_of(name) == named_below(list_before(item), names, name, names.size)
  }
}

// How many of the numbers are below a limit, and have a name.
spec fn named_below(numbers: [Int], names: [Int], name: Int, limit: Int) -> Int {
  numbers.count(number => 0 <= number < limit and names.get(number) == name)
}

proof fn low_numbers_keep_counts<A: Exact>(
  items: [A],
  list: fn(A) -> [Int],
  names: [Int],
  name: Int,
  limit: Int,
) {
  require 0 <= limit <= names.size
  require every number in 0..names.size { items.sum(item => list(item).count_of(number)) == 1 }
  claim items.sum(item => named_below(list(item), names, name, limit))
    == names[..limit].count_of(name)
  decreases limit

  if limit > 0 {
    last = limit - 1
    low_numbers_keep_counts(items, list, names, name, last)
    one_more_number_is_counted(items, list, names, name, last)
  }
}

proof fn one_more_number_is_counted<A: Exact>(
  items: [A],
  list: fn(A) -> [Int],
  names: [Int],
  name: Int,
  number: Int,
) {
  require 0 <= number < names.size
  claim items.sum(item => named_below(list(item), names, name, number + 1))
    == items.sum(item => named_below(list(item), names, name, number))
      + if names[number] == name { items.sum(item => list(item).count_of(number)) } else { 0 }
  decreases items.size

  if items.size > 0 {
    last = items.size - 1
    one_more_number_is_counted(items[..last], list, names, name, number)
  }
}

pub proof fn is_listed_once<T: Exact>(items: [T], at: Int, item: T) {
  require 0 <= at < items.size, every i, each in items { identical(each, item) == (i == at) }
  claim items.count_of(item) == 1
}

pub proof fn has_one_place<T: Exact>(items: [T], a: Int, b: Int) {
  require 0 <= a < items.size, 0 <= b < items.size, identical(items[a], items[b])
  require items.count_of(items[a]) == 1
  claim a == b
}

pub proof fn only_one_term_counts<T: Exact>(items: [T], term: fn(T) -> Int, a: Int, b: Int) {
  require every item in items { term(item) >= 0 }
  require 0 <= a < items.size, 0 <= b < items.size, term(items[a]) > 0, term(items[b]) > 0
  require items.sum(term) == 1
  claim a == b
}

// Whether the labels are the numbers below a count, each at least once.
pub spec fn uses_each_label(labels: [Int], count: Int) -> Bool {
  count >= 0
    and (every label in labels { 0 <= label < count })
    and every label in 0..count { labels.has(label) }
}

// Whether two items have the same label in one list exactly when they do in the other.
pub spec fn group_alike(a: [Int], b: [Int]) -> Bool {
  a.size == b.size and every i in 0..a.size {
    every j in 0..a.size { (a[i] == a[j]) == (b[i] == b[j]) }
  }
}

pub spec fn first_with(labels: [Int], label: Int) -> Int {
  require labels.has(label)
  claim 0 <= result < labels.size and labels[result] == label

  labels.find(label) else 0
}

pub proof fn labels_are_as_many(a: [Int], a_count: Int, b: [Int], b_count: Int) {
  require uses_each_label(a, a_count), uses_each_label(b, b_count), group_alike(a, b)
  claim a_count == b_count

  in_b = range_list(0, a_count).map(label => b[first_with(a, label)])
  pigeonhole_in_range(in_b, label => label, 0, b_count)
  in_a = range_list(0, b_count).map(label => a[first_with(b, label)])
  pigeonhole_in_range(in_a, label => label, 0, a_count)
}
