// Says which of a trie's items a stretch holds, when several stretches share the trie.
import ./tries { Direction }

// The trie's items were dealt out to its stretches in one direction. This one got the keys of the
// ranks from `low` up to `high`, and may have been sorted the other way since.
pub data Window { low: Int, high: Int, dealt: Direction, direction: Direction }

pub fn Window.whole(size: Int, direction: Direction) -> Window {
  Window { low: 0, high: size, dealt: direction, direction }
}

// Returns the same window, with its ranks counted from `rank`.
pub fn Window.from(self, rank: Int) -> Window {
  Window { ..self, low: @low - rank, high: @high - rank }
}

// Returns the ranks that have the same keys as the stretch has from offset `start` up to `end`.
pub fn Window.ranks(self, start: Int, end: Int) -> (Int, Int) {
  if @direction is :ascending { (@low + start, @low + end) } else { (@high - end, @high - start) }
}

// Returns a rank that has the same key as the stretch has at an offset.
pub fn Window.rank(self, offset: Int) -> Int { @ranks(offset, offset + 1).0 }

// That isn't always the very item, because ties are dealt and read from the left in either
// direction. Given the ranks of all the ties around `rank`, this returns the rank of the item, and
// how many ties the stretch has from there on.
pub fn Window.among_ties(self, rank: Int, ties_start: Int, ties_end: Int) -> (Int, Int) {
  (start, end) = (max(ties_start, @low), min(ties_end, @high))
  dealt_earlier = if @dealt is :ascending { start - ties_start } else { ties_end - end }
  read_earlier = if @direction is :ascending { rank - start } else { end - 1 - rank }
  (ties_start + dealt_earlier + read_earlier, end - start - read_earlier)
}
