// Chooses the items that a drop takes, and parts them from the rest. Each item of a range has a
// mark, which is true if it goes.
import sorted { select_nth }
import ../rangesort { Item }
import ./orders { in_order, keys_of, keys_within, with_key }

part proofs/marks

// The items that have one kind of mark, in the order that they had.
pub spec fn picked<T: Owned>(items: [Item<T>], marks: [Bool], wanted: Bool) -> [Item<T>] {
  opaque

  last = items.last() else return []
  at = items.size - 1
  picked(items[..at], marks, wanted) + if marks.get(at) == wanted { [last] } else { [] }
}

// The items that a drop leaves, in the order that they had.
pub spec fn without_lowest<T: Owned>(items: [Item<T>], count: Int) -> [Item<T>] {
  picked(items, lowest_marks(keys_of(items), count), false)
}

spec fn lowest_marks(keys: [Int], count: Int) -> [Bool] {
  opaque

  claim result.size == keys.size
  claim every at in 0..keys.size { result[at] == (count_weaker(keys, at) < count) }

  range_list(0, keys.size).map(at => count_weaker(keys, at) < count)
}

// How many would go before the key at an index: all the lower ones, and its later ties.
spec fn count_weaker(keys: [Int], at: Int) -> Int {
  opaque

  claim result >= 0

  key = keys.get(at) else return 0
  count_lower(keys, key) + count_ties(keys[at + 1..], key)
}

spec fn count_lower(keys: [Int], key: Int) -> Int { keys.count(other => other < key) }

spec fn count_ties(keys: [Int], key: Int) -> Int { keys.count(other => other == key) }

// Marks the `count` lowest keys. Where the cut falls among equal keys, it marks the later ones.
pub fn lowest(keys: [Int], count: Int) -> List<Bool> {
  claim result == lowest_marks(keys, count), result.count(mark => mark) == count

  cutoff = key_of_rank(keys, count - 1)
  var ties_wanted = count - keys.count(key => key < cutoff)

  // `select_nth` claims nothing about its order, so the proof relies on this check.
  if not 0 < ties_wanted <= keys.count(key => key == cutoff) { panic("the cut falls at that key") }

  var marks = List.filled(keys.size, false)
  for at, key in reverse keys {
    invariant ties_wanted == count - count_lower(keys, cutoff) - count_ties(keys[at..], cutoff)
    invariant marks.size == keys.size
    invariant every i in at..keys.size { marks[i] == (count_weaker(keys, i) < count) }
    invariant marks[at..].count(mark => mark)
        + max(ties_wanted, 0)
        + count_lower(keys[..at], cutoff)
      == count

    proof weaker_beside(keys, at, cutoff)
    marks[at] = (key < cutoff) | ((key == cutoff) & (ties_wanted > 0))
    ties_wanted -= Int(key == cutoff)
  }

  marks
}

// Returns the key that would be at an index if they were sorted up.
fn key_of_rank(take keys: List<Int>, rank: Int) -> Int {
  select_nth(edit keys, rank, (a, b) => a < b)
  keys[rank]
}

// Returns how many marks, from a first one that's true, can be dealt with together. The last is
// true and ends a run, and fewer than `limit` are false.
pub fn cluster_size(marks: [Bool], limit: Int) -> Int {
  claim 0 < result <= marks.size

  var size = marks.first_items(limit).find_last(true) else panic("the first is true")
  while size < marks.size and marks[size] { size += 1 }
  size
}

// Adds the marked items to `removed`, and returns the others. Both keep their order.
pub fn sift<T: Owned>(
  take items: List<Item<T>>,
  marks: [Bool],
  edit removed: List<Item<T>>,
) -> List<Item<T>> {
  spec all = old items
  proved require items.size == marks.size
  claim identical(result, picked(all, marks, false)), result.size == marks.count(mark => not mark)
  claim identical(removed, old removed + picked(all, marks, true))

  var kept = List<Item<T>>()
  kept.reserve_exact(marks.count(mark => not mark))
  for at, item in take items {
    if marks[at] { removed.push(item) } else { kept.push(item) }
  }

  kept
}
