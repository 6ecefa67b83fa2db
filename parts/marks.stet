// Chooses the items that a drop takes. Each item of a range has a mark, which is true if it goes.
import sorted { select_nth }

// Marks the `count` lowest keys. Where the cut falls among equal keys, it marks the later ones.
pub fn lowest(keys: [Int], count: Int) -> List<Bool> {
  cutoff = key_of_rank(keys, count - 1)
  var marks = List.filled(keys.size, false)
  var ties_wanted = count - keys.count(key => key < cutoff)
  for at, key in reverse keys {
    marks[at] = (key < cutoff) | ((key == cutoff) & (ties_wanted > 0))
    ties_wanted -= Int(key == cutoff)
  }

  marks
}

// Returns the key that would be at an index if they were sorted up.
fn key_of_rank(take keys: List<Int>, rank: Int) -> Int {
  select_nth(edit keys, rank, (a, b) => a < b)
  keys[rank]
}
