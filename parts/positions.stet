// A set of positions that can quickly find its nearest member to the left of any position.

// The first level has a bit for each position. Each level above it has a bit for each word of the
// one below, which is set if that word isn't zero, so a search steps over a long gap at once.
pub type PositionSet { levels: List<List<u64>> }

// Makes an empty set for the positions below `size`.
pub fn PositionSet.new(size: Size) -> PositionSet {
  var levels = List<List<u64>>(), bits: Int = size
  loop {
    words = bits.ceil_div(64)
    levels.push(List.filled(words, u64(0)))
    if words <= 1 { return PositionSet { levels } }
    bits = words
  }
}

pub fn PositionSet.add(edit self, position: Size) {
  var at = position
  for edit words in @levels {
    was_empty = words[at / 64] == 0
    words[at / 64] |= u64(1) << (at % 64)
    if not was_empty { return }
    at /= 64
  }
}

pub fn PositionSet.remove(edit self, position: Size) {
  var at = position
  for edit words in @levels {
    words[at / 64] &= ~(u64(1) << (at % 64))
    if words[at / 64] != 0 { return }
    at /= 64
  }
}

pub fn PositionSet.set(edit self, position: Size, is_member: Bool) {
  if is_member { @add(position) } else { @remove(position) }
}

// Returns the largest member that isn't above `position`.
pub fn PositionSet.last_up_to(self, position: Size) -> Size? {
  var at = position
  for level, words in @levels {
    word = words[at / 64] & (u64.max_value() >> (63 - at % 64))
    if word != 0 { return @last_under(level, at / 64 * 64 + highest_bit(word)) }
    if at < 64 { break }
    at = at / 64 - 1
  }

  none
}

// Returns the largest member among those that one set bit of a level stands for.
fn PositionSet.last_under(self, level: Size, bit: Size) -> Size {
  var at = bit
  for below in reverse 0..level { at = at * 64 + highest_bit(@levels[below][at]) }
  at
}

fn highest_bit(word: u64) -> Size {
  require word != 0
  claim result < 64 and word >> result == 1

  word.bit_width() - 1
}
