// Facts about marked items, and why the lowest are those that a sort would put last.
part of marks

pub proof fn picked_in_parts<T: Owned>(items: [Item<T>], marks: [Bool], from: Int, to: Int) {
  require 0 <= from <= to <= items.size, items.size == marks.size
  decreases to - from
  claim every wanted: Bool {
    identical(
      picked(items[..to], marks, wanted),
      picked(items[..from], marks, wanted) + picked(items[from..to], marks[from..to], wanted),
    )
  }

  if from < to { picked_in_parts(items, marks, from, to - 1) }
}

pub proof fn none_marked<T: Owned>(items: [Item<T>], marks: [Bool], from: Int, to: Int) {
  require 0 <= from <= to <= items.size, items.size == marks.size
  require every i in from..to { not marks[i] }
  decreases to - from
  claim identical(picked(items[..to], marks, true), picked(items[..from], marks, true))
  claim identical(
    picked(items[..to], marks, false),
    picked(items[..from], marks, false) + items[from..to],
  )
  claim picked(items[..to], marks, true).size + picked(items[..to], marks, false).size == to

  picked_sizes(items[..to], marks)
  if from < to { none_marked(items, marks, from, to - 1) }
}

pub proof fn picked_sizes<T: Owned>(items: [Item<T>], marks: [Bool]) {
  require items.size <= marks.size
  decreases items.size
  claim picked(items, marks, true).size == marks[..items.size].count(mark => mark)
  claim picked(items, marks, true).size + picked(items, marks, false).size == items.size

  if items.size > 0 { picked_sizes(items[..items.size - 1], marks) }
}

proof fn lower_rises(keys: [Int], low: Int, high: Int) {
  require low < high
  decreases keys.size
  claim count_lower(keys, low) + count_ties(keys, low) <= count_lower(keys, high)

  if keys.size > 0 { lower_rises(keys[..keys.size - 1], low, high) }
}

// How the count of those weaker than one key compares with the counts for another.
proof fn weaker_beside(keys: [Int], at: Int, key: Int) {
  require 0 <= at < keys.size
  claim if keys[at] < key {
    count_weaker(keys, at) < count_lower(keys, key)
  } else if keys[at] > key {
    count_weaker(keys, at) >= count_lower(keys, key) + count_ties(keys, key)
  } else {
    count_weaker(keys, at) == count_lower(keys, key) + count_ties(keys[at + 1..], key)
  }

  if keys[at] != key { lower_rises(keys, min(keys[at], key), max(keys[at], key)) }
  prove keys == keys[..at] + [keys[at]] + keys[at + 1..]
}

proof fn weaker_in_order(keys: [Int], at: Int, other: Int) {
  require 0 <= at < keys.size, 0 <= other < keys.size
  claim if keys[at] < keys[other] or (keys[at] == keys[other] and at > other) {
    count_weaker(keys, at) < count_weaker(keys, other)
  }

  weaker_beside(keys, at, keys[other])
  if at > other {
    prove keys[other + 1..] == keys[other + 1..at] + [keys[at]] + keys[at + 1..]
  }
}

// Whether sorting down would put every marked item after all the others.
spec fn are_marked_last<T: Owned>(items: [Item<T>], marks: [Bool]) -> Bool {
  items.size <= marks.size and every i in 0..items.size {
    every j in 0..items.size {
      if marks[i] and not marks[j] {
        items[i].key < items[j].key or (items[i].key == items[j].key and i > j)
      }
    }
  }
}

proof fn lowest_marked_last<T: Owned>(items: [Item<T>], count: Int) {
  claim are_marked_last(items, lowest_marks(keys_of(items), count))

  keys = keys_of(items)
  prove every i in 0..items.size {
    every j in 0..items.size {
      if keys[i] < keys[j] or (keys[i] == keys[j] and i > j) {
        count_weaker(keys, i) < count_weaker(keys, j)
      }
    }
  } by {
    weaker_in_order(keys, i, j)
  }
}

spec fn highest_marked<T: Owned>(items: [Item<T>], marks: [Bool]) -> Int {
  opaque

  require items.size <= marks.size
  claim every i in 0..items.size { not marks[i] or items[i].key <= result }
  claim result == Int.min_value() or any i in 0..items.size { marks[i] and items[i].key == result }

  last = items.last() else return Int.min_value()
  earlier = highest_marked(items[..items.size - 1], marks)
  if marks[items.size - 1] { max(earlier, last.key) } else { earlier }
}

proof fn picked_within<T: Owned>(
  items: [Item<T>],
  marks: [Bool],
  wanted: Bool,
  low: Int,
  high: Int,
) {
  require items.size <= marks.size
  require every i in 0..items.size { marks[i] != wanted or low <= items[i].key <= high }
  decreases items.size
  claim keys_within(picked(items, marks, wanted), low, high)

  if items.size > 0 {
    picked_within(items[..items.size - 1], marks, wanted, low, high)
  }
}

proof fn picked_once<T: Owned>(items: [Item<T>], marks: [Bool]) {
  require items.size <= marks.size
  decreases items.size
  claim is_permutation(picked(items, marks, false) + picked(items, marks, true), items)

  if items.size > 0 { picked_once(items[..items.size - 1], marks) }
}

proof fn picked_with_key<T: Owned>(items: [Item<T>], marks: [Bool], key: Int) {
  require are_marked_last(items, marks)
  decreases items.size
  claim identical(
    with_key(picked(items, marks, false), key) + with_key(picked(items, marks, true), key),
    with_key(items, key),
  )

  if items.size == 0 { return }
  (front, last) = (items[..items.size - 1], items[items.size - 1])
  picked_with_key(front, marks, key)
  if last.key == key and not marks[front.size] {
    // A tie that stays has no marked tie before it, so the two kinds never change places.
    picked_within(front, marks, true, Int.min_value(), key - 1)
    orders.no_such_key(picked(front, marks, true), key)
  }
}

proof fn sorted_by_marks<T: Owned>(items: [Item<T>], marks: [Bool]) {
  require are_marked_last(items, marks)

  spec kept = picked(items, marks, false)
  spec dropped = orders.sorted(picked(items, marks, true), :descending)
  claim identical(orders.sorted(items, :descending), orders.sorted(kept, :descending) + dropped)
  claim every i in 0..kept.size {
    every j in 0..dropped.size { kept[i].key >= dropped[j].key }
  }

  (marked, cutoff) = (picked(items, marks, true), highest_marked(items, marks))
  picked_within(items, marks, false, cutoff, Int.max_value())
  orders.sorted_within(marked, :descending, Int.min_value(), cutoff)
  prove every key: Int {
    identical(with_key(kept + marked, key), with_key(items, key))
  } by {
    picked_with_key(items, marks, key)
  }

  orders.sorted_alike(kept + marked, items, :descending)
  orders.sorted_in_turn(kept, marked, :descending, cutoff)
}

proof fn all_marked<T: Owned>(items: [Item<T>], marks: [Bool], from: Int) {
  require 0 <= from <= items.size <= marks.size, every i in from..items.size { marks[i] }
  decreases items.size
  claim identical(picked(items, marks, false), picked(items[..from], marks, false))

  if from < items.size { all_marked(items[..items.size - 1], marks, from) }
}

proof fn weaker_are_later(keys: [Int], at: Int) {
  require 0 <= at < keys.size
  require every i in 0..keys.size {
    if i < at { keys[i] >= keys[at] } else { keys[i] <= keys[at] }
  }

  decreases keys.size
  claim count_weaker(keys, at) == keys.size - 1 - at

  if at + 1 < keys.size { weaker_are_later(keys[..keys.size - 1], at) }
}

pub proof fn lowest_are_last<T: Owned>(items: [Item<T>], count: Int) {
  require in_order(items, :descending), 0 <= count <= items.size
  claim identical(without_lowest(items, count), items[..items.size - count])
  claim identical(orders.sorted(items, :descending), items)

  keys = keys_of(items)
  prove every at in 0..keys.size { count_weaker(keys, at) == keys.size - 1 - at } by {
    weaker_are_later(keys, at)
  }

  none_marked(items, lowest_marks(keys, count), 0, items.size - count)
  all_marked(items, lowest_marks(keys, count), items.size - count)
}

pub proof fn none_dropped<T: Owned>(items: [Item<T>]) {
  claim identical(without_lowest(items, 0), items)

  none_marked(items, lowest_marks(keys_of(items), 0), 0, items.size)
}

// What a drop does to its range, given that it takes as many as it should.
pub proof fn lowest_dropped<T: Owned>(items: [Item<T>], count: Int) {
  require 0 <= count, without_lowest(items, count).size == items.size - count

  spec marks = lowest_marks(keys_of(items), count)
  spec kept = without_lowest(items, count)
  spec dropped = orders.sorted(items, :descending)[items.size - count..]
  claim identical(dropped, orders.sorted(picked(items, marks, true), :descending))
  claim is_permutation(kept + dropped, items)
  claim every i in 0..kept.size {
    every j in 0..count { kept[i].key >= dropped[j].key }
  }

  marked = picked(items, marks, true)
  lowest_marked_last(items, count)
  sorted_by_marks(items, marks)
  picked_once(items, marks)
  orders.range_sorted(marked, 0, marked.size, :descending)
}
