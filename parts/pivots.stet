// Where a binary trie forks, given its lowest and highest keys.

// Returns the lowest key that belongs on the right. It has the leading bits that the two share,
// then the next bit of `high`, and then zeros.
pub fn pivot(low: Int, high: Int) -> Int {
  require low < high
  claim low < result <= high
  claim lowest_under(result) <= low, high <= highest_under(result)

  bit = fork_bit(low, high)
  (high >> bit) << bit
}

// The range of the keys that a fork with this pivot can have.
pub spec fn lowest_under(middle: Int) -> Int {
  opaque
  if middle == 0 { Int.min_value() } else { middle & (middle - 1) }
}

pub spec fn highest_under(middle: Int) -> Int {
  opaque
  if middle == 0 { Int.max_value() } else { middle | (middle - 1) }
}

// Whether a key has all the leading bits that are shared by the keys of a fork with this pivot.
pub fn is_under(key: Int, middle: Int) -> Bool {
  claim if middle > Int.min_value() {
    result == (lowest_under(middle) <= key <= highest_under(middle))
  }

  u64.wrap(key ^ middle) <= u64.wrap(middle ^ (middle -% 1))
}

// Returns the highest bit at which two keys differ.
fn fork_bit(low: Int, high: Int) -> Int {
  require low < high
  claim 0 <= result < 64
  claim low >> result < high >> result

  u64.wrap(low ^ high).bit_width() - 1
}

// A fork that's under another, and isn't the same, lies wholly on one side of it.
pub proof fn forks_nest(outer: Int, inner: Int) {
  require Int.min_value() < outer <= Int.max_value(), Int.min_value() < inner <= Int.max_value()
  require lowest_under(outer) < inner <= highest_under(outer)
  claim lowest_under(outer) <= lowest_under(inner), highest_under(inner) <= highest_under(outer)
  claim if inner < outer { highest_under(inner) < outer }
  claim if inner > outer { lowest_under(inner) >= outer }
}

// This is why a merge can pair off the children of two tries that both lie across its pivot.
pub proof fn same_pivot_across(low: Int, high: Int, inner_low: Int, inner_high: Int) {
  require low <= inner_low < inner_high <= high
  require inner_low < pivot(low, high) <= inner_high
  claim pivot(inner_low, inner_high) == pivot(low, high)

  // Each pair differs at the bit where the other forks, so they fork at the same one.
  outer = fork_bit(low, high)
  inner = fork_bit(inner_low, inner_high)
  shift_keeps_order(inner_high, high, inner)
  fork_is_highest(low, high, inner)
  below_rounded(inner_high, high, outer)
  fork_is_highest(inner_low, inner_high, outer)
}

proof fn fork_is_highest(low: Int, high: Int, bit: Int) {
  require low < high, 0 <= bit < 64
  claim if low >> bit < high >> bit { bit <= fork_bit(low, high) }
}

proof fn shift_keeps_order(a: Int, b: Int, bit: Int) {
  require a <= b, 0 <= bit < 64
  claim a >> bit <= b >> bit
}

proof fn below_rounded(key: Int, high: Int, bit: Int) {
  require 0 <= bit < 64
  claim (key < ((high >> bit) << bit)) == (key >> bit < high >> bit)
}
