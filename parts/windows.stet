// Says which of a trie's items a stretch holds, when several stretches share the trie.
import ../rangesort { Item }
import ./orders { in_order, is_run, key_total, moved_to, run_around, sorted }
import ./tries { Direction }

// The trie's items were dealt out to its stretches in one direction. This one got the keys of the
// ranks from `low` up to `high`, and may have been sorted the other way since.
pub data Window { low: Int, high: Int, dealt: Direction, direction: Direction }

pub fn Window.whole(size: Int, direction: Direction) -> Window {
  Window { low: 0, high: size, dealt: direction, direction }
}

// Returns the same window, with its ranks counted from `rank`.
pub fn Window.from(self, rank: Int) -> Window {
  Window { ..self, low: @low - rank, high: @high - rank }
}

// Returns the ranks that have the same keys as the stretch has from offset `start` up to `end`.
pub fn Window.ranks(self, start: Int, end: Int) -> (Int, Int) {
  if @direction is :ascending { (@low + start, @low + end) } else { (@high - end, @high - start) }
}

// Returns a rank that has the same key as the stretch has at an offset.
pub fn Window.rank(self, offset: Int) -> Int { @ranks(offset, offset + 1).0 }

// That isn't always the very item, because ties are dealt and read from the left in either
// direction. Given the ranks of all the ties around `rank`, this returns the rank of the item, and
// how many ties the stretch has from there on.
pub fn Window.among_ties(self, rank: Int, ties_start: Int, ties_end: Int) -> (Int, Int) {
  (start, end) = (max(ties_start, @low), min(ties_end, @high))
  dealt_earlier = if @dealt is :ascending { start - ties_start } else { ties_end - end }
  read_earlier = if @direction is :ascending { rank - start } else { end - 1 - rank }
  (ties_start + dealt_earlier + read_earlier, end - start - read_earlier)
}

pub spec fn Window.fits(self, size: Int) -> Bool { 0 <= @low < @high <= size <= tries.max_size }

// What the stretch has, given the trie's items in order of rank.
pub spec fn Window.shows<T: Owned>(self, items: [Item<T>]) -> [Item<T>] {
  opaque

  require @fits(items.size)
  claim result.size == @high - @low

  dealt = sorted(items, @dealt)
  sorted(
    if @dealt is :ascending {
      dealt[@low..@high]
    } else {
      dealt[items.size - @high..items.size - @low]
    },
    @direction,
  )
}

// The same as `rank`, with no limit on the numbers.
pub spec fn Window.key_rank(self, offset: Int) -> Int {
  if @direction is :ascending { @low + offset } else { @high - 1 - offset }
}

// The rank that `among_ties` finds.
pub spec fn Window.tied_rank(self, rank: Int, ties_start: Int, ties_end: Int) -> Int {
  (start, end) = (max(ties_start, @low), min(ties_end, @high))
  (if @dealt is :ascending { start } else { ties_start + ties_end - end })
    + if @direction is :ascending { rank - start } else { end - 1 - rank }
}

// The rank of the very item that the stretch has at an offset.
pub spec fn Window.item_rank<T: Owned>(self, items: [Item<T>], offset: Int) -> Int {
  opaque

  require @fits(items.size), 0 <= offset < @high - @low
  claim 0 <= result < items.size

  (start, end) = run_around(items, @key_rank(offset))
  @tied_rank(@key_rank(offset), start, end)
}

// How many of the trie's items were dealt out before this stretch's.
pub spec fn Window.dealt_before(self, size: Int) -> Int {
  if @dealt is :ascending { @low } else { size - @high }
}

// Whether dealing the items, and then sorting the stretch, takes the one of a rank to an offset.
pub spec fn Window.moves<T: Owned>(self, items: [Item<T>], rank: Int, offset: Int) -> Bool {
  require @fits(items.size), 0 <= rank < items.size

  first = @dealt_before(items.size)
  held = sorted(items, @dealt)[first..first + @high - @low]
  index = moved_to(items, :ascending, @dealt, rank) - first
  0 <= index < held.size and moved_to(held, @dealt, @direction, index) == offset
}

pub proof fn shown_at<T: Owned>(window: Window, items: [Item<T>], offset: Int) {
  require window.fits(items.size),
    in_order(items, :ascending),
    0 <= offset < window.high - window.low

  spec rank = window.item_rank(items, offset)
  claim identical(window.shows(items)[offset], items[rank]), window.moves(items, rank, offset)

  (start, end) = run_around(items, window.key_rank(offset))
  shown_item(window, items, offset, start, end)
}

pub proof fn shown_key<T: Owned>(window: Window, items: [Item<T>], offset: Int) {
  require window.fits(items.size),
    in_order(items, :ascending),
    0 <= offset < window.high - window.low
  claim window.shows(items)[offset].key == items[window.key_rank(offset)].key

  (size, dealt) = (window.high - window.low, sorted(items, window.dealt))
  first = if window.dealt is :ascending { window.low } else { items.size - window.high }
  held = dealt[first..first + size]
  orders.sorted_in_order(items, window.dealt)
  orders.turned_key(held, window.dealt, window.direction, offset)
  orders.turned_key(
    items,
    :ascending,
    window.dealt,
    first + if window.dealt == window.direction { offset } else { size - 1 - offset },
  )
}

// This is which item a window reads among ties.
pub proof fn shown_item<T: Owned>(
  window: Window,
  items: [Item<T>],
  offset: Int,
  start: Int,
  end: Int,
) {
  require window.fits(items.size),
    in_order(items, :ascending),
    0 <= offset < window.high - window.low
  require is_run(items, start, end), start <= window.key_rank(offset) < end

  spec rank = window.tied_rank(window.key_rank(offset), start, end)
  claim start <= rank < end
  claim identical(window.shows(items)[offset], items[rank])
  claim window.moves(items, rank, offset)

  (size, dealt) = (window.high - window.low, sorted(items, window.dealt))
  is_up = window.dealt is :ascending
  first = if is_up { window.low } else { items.size - window.high }
  held = dealt[first..first + size]
  orders.sorted_in_order(items, window.dealt)

  // The run as it was dealt, and then the part of that which the stretch got.
  dealt_start = if is_up { start } else { items.size - end }
  (from, to) = (max(dealt_start - first, 0), min(dealt_start + end - start - first, size))
  index = dealt_start + rank - start - first
  dealt_run(items, window.dealt, start, end, rank)
  orders.only_one_run(items, rank, start, end)
  if window.dealt == window.direction {
    orders.sorted_already(held, window.dealt)
  } else {
    orders.turned_item(held, window.dealt, window.direction, from, to, index)
  }
}

proof fn dealt_run<T: Owned>(items: [Item<T>], dealt: Direction, start: Int, end: Int, rank: Int) {
  require in_order(items, :ascending), is_run(items, start, end), start <= rank < end

  spec dealt_start = if dealt is :ascending { start } else { items.size - end }
  claim is_run(sorted(items, dealt), dealt_start, dealt_start + end - start)
  claim identical(sorted(items, dealt)[dealt_start + rank - start], items[rank])

  if dealt is :ascending {
    orders.sorted_already(items, dealt)
  } else {
    orders.turned_item(items, :ascending, dealt, start, end, rank)
    prove every i in 0..items.size {
      sorted(items, dealt)[i].key == items[items.size - 1 - i].key
    } by {
      orders.turned_key(items, :ascending, dealt, i)
    }
  }
}

pub proof fn shown_total<T: Owned>(window: Window, items: [Item<T>], start: Int, end: Int) {
  require window.fits(items.size),
    in_order(items, :ascending),
    0 <= start <= end <= window.high - window.low

  spec low = if window.direction is :ascending { window.low + start } else { window.high - end }

  decreases end - start

  claim key_total(window.shows(items)[start..end]) == key_total(items[low..low + end - start])

  if start == end { return }
  shown_total(window, items, start, end - 1)
  shown_key(window, items, end - 1)
}
