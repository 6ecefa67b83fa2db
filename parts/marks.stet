// Chooses the items that a drop takes, and parts them from the rest. Each item of a range has a
// mark, which is true if it goes.
import sorted { select_nth }

// Marks the `count` lowest keys. Where the cut falls among equal keys, it marks the later ones.
pub fn lowest(keys: [Int], count: Int) -> List<Bool> {
  cutoff = key_of_rank(keys, count - 1)
  var marks = List.filled(keys.size, false)
  var ties_wanted = count - keys.count(key => key < cutoff)
  for at, key in reverse keys {
    marks[at] = (key < cutoff) | ((key == cutoff) & (ties_wanted > 0))
    ties_wanted -= Int(key == cutoff)
  }

  marks
}

// Returns the key that would be at an index if they were sorted up.
fn key_of_rank(take keys: List<Int>, rank: Int) -> Int {
  select_nth(edit keys, rank, (a, b) => a < b)
  keys[rank]
}

// Returns how many marks, from a first one that's true, can be dealt with together. The last is
// true and ends a run, and fewer than `limit` are false.
pub fn cluster_size(marks: [Bool], limit: Int) -> Int {
  var size = marks.first_items(limit).find_last(true) else panic("the first is true")
  while size < marks.size and marks[size] { size += 1 }
  size
}

// Adds the marked items to `removed`, and returns the others. Both keep their order.
pub fn sift<V: Owned>(take items: List<V>, marks: [Bool], edit removed: List<V>) -> List<V> {
  var kept = List<V>()
  kept.reserve_exact(marks.count(mark => not mark))
  for at, item in take items {
    if marks[at] { removed.push(item) } else { kept.push(item) }
  }

  kept
}
