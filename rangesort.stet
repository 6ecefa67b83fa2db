// A list in which any range can be sorted up or down, again and again, at low amortized cost, and
// whose items can come and go as cheaply.
//
// Positions count from 0, and a range includes its start but not its end, as a slice does.

pub module

import ./parts/marks { without_lowest }
import ./parts/orders { in_order, same_ties, sorted }
import ./parts/row { Limits, Row }
import ./parts/tries

pub const max_size = tries.max_size

// Either :ascending or :descending.
pub type Direction = tries.Direction

// Counts of `splits` and `merges`.
pub type Work = row.Work

// Only the key decides the order. The value goes wherever its key does.
pub data Item<T: Owned> { key: Int, value: T }

// A range that ends before it starts, or that doesn't lie within a list of this size.
pub data OutOfRange { start: Int, end: Int, size: Int }

OutOfRange is Shown {
  fn text(self) -> Text { "{@start}..{@end} isn't a range in a list of size {@size}" }
}

pub data NoSuchPosition { position: Int, size: Int }

NoSuchPosition is Shown {
  fn text(self) -> Text { "{@position} isn't a position in a list of size {@size}" }
}

// Adding this many items to a list of this size would take it past `max_size`.
pub data TooManyItems { added: Int, size: Int }

TooManyItems is Shown {
  fn text(self) -> Text {
    "a list of size {@size} has no room for {@added} more, as the limit is {max_size}"
  }
}

// A count of items to drop that's negative, or more than its range has.
pub data InvalidCount { count: Int, range_size: Int }

InvalidCount is Shown {
  fn text(self) -> Text { "can't drop {@count} from a range of size {@range_size}" }
}

pub type SortableList<T: Owned> { row: Row<T> }
  claim @row.is_valid()
  claim @row.is_packed()
  claim every pub method {
    if (old self).has_few_blocks() { @has_few_blocks() }
  }

// The plain list that this one acts as. The claims below say what each call does to it.
pub spec fn SortableList.plain(self) -> [Item<T>] { @row.plain }

// Whether a range is just one stretch, which neither starts earlier nor ends later.
pub spec fn SortableList.is_one_stretch(self, start: Int, end: Int) -> Bool {
  @row.is_one_stretch(start, end)
}

// Whether any two neighboring blocks have more than 128 items between them. The number is written
// out, since a row is always packed to its own limit, however small that is.
pub spec fn SortableList.has_few_blocks(self) -> Bool {
  @row.is_packed() and @row.singles_limit >= 128
}

// Makes a list of the items, in the order given.
pub fn SortableList.new(take items: List<Item<T>>) -> SortableList<T> {
  require items.size <= max_size
  claim result.size() == old items.size, identical(result.plain(), items)
  claim result.has_few_blocks()

  SortableList.with_limits(items, Limits {})
}

internal fn SortableList.with_limits(take items: List<Item<T>>, limits: Limits) -> SortableList<T> {
  claim identical(result.plain(), items), result.row.singles_limit == limits.block_singles

  SortableList { row: Row.new(items, limits) }
}

pub fn SortableList.size(self) -> Size {
  claim result == @plain().size

  @row.size
}

// Returns the item at a position, without copying it.
pub fn SortableList.get(self, position: Int) -> read Item<T>? {
  claim (result is none) == (position < 0 or position >= @size())
  claim identical(result, @plain().get(position))

  if 0 <= position < @size() { @row.item_at(position) } else { none }
}

// Returns copies of the items in a range. That's quicker than a `get` for each of them.
pub fn SortableList.items<T: Owned + Copy>(self, start: Int, end: Int) -> List<Item<T>>
    fails OutOfRange {
  claim succeeds == (0 <= start <= end <= @size())
  claim if succeeds { identical(result, @plain()[start..end]) }

  @check_range(start, end)
  @row.items(start, end)
}

// Puts an item at a position, and returns the one that was there. No other item moves.
pub fn SortableList.replace(edit self, position: Int, take item: Item<T>) -> ignorable Item<T>
    fails NoSuchPosition {
  claim succeeds == (0 <= position < @size())
  claim if fails { identical(self, old self) }
  claim if succeeds { identical(some(result), (old self).get(position)) }
  claim if succeeds {
    identical(@plain(), (old self).plain().with_item_at(position, item))
  }

  claim @size() == (old self).size()

  if not 0 <= position < @size() { fail NoSuchPosition { position, size: @size() } }

  @row.replace(position, item)
}

// Puts items at a position, in the order given, and moves the later ones up. The position may be
// the list's size, which appends them.
pub fn SortableList.insert(edit self, position: Int, take items: List<Item<T>>)
    fails NoSuchPosition | TooManyItems {
  spec was = (old self).plain()
  spec count = old items.size
  claim if not 0 <= position <= was.size {
    fails NoSuchPosition
  } else if was.size + count > 1 << 31 {
    fails TooManyItems
  } else {
    succeeds and identical(@plain(), was[..position] + items + was[position..])
  }

  claim if fails or count == 0 { identical(self, old self) }
  claim @work().merges == (old self).work().merges, @work().splits <= (old self).work().splits + 1

  if not 0 <= position <= @size() { fail NoSuchPosition { position, size: @size() } }
  if items.size > max_size - @size() { fail TooManyItems { added: items.size, size: @size() } }

  if not items.is_empty() { @row.insert(position, items) }
}

// Takes a range out, and returns its items in the order that they had. The later ones move down.
pub fn SortableList.remove(edit self, start: Int, end: Int) -> ignorable List<Item<T>>
    fails OutOfRange {
  spec was = (old self).plain()
  claim succeeds == (0 <= start <= end <= was.size)
  claim if succeeds {
    identical(result, was[start..end]) and identical(@plain(), was[..start] + was[end..])
  }

  // Nothing is lost: putting the items back would give the list that it was.
  claim if succeeds {
    identical(@plain()[..start] + result + @plain()[start..], was)
  }

  claim if fails or start == end { identical(self, old self) }
  claim @work().merges == (old self).work().merges, @work().splits <= (old self).work().splits + 2

  @check_range(start, end)
  if start == end { [] } else { @row.remove(start, end) }
}

// Takes out the `count` items that would come last if a range were sorted down, and returns them in
// that order. So among equal keys the later ones go. The items that stay keep their order.
//
// If the range runs down already, this costs what `remove` does. Otherwise it reads all its keys.
pub fn SortableList.drop_lowest(
  edit self,
  start: Int,
  end: Int,
  count: Int,
) -> ignorable List<Item<T>> fails OutOfRange | InvalidCount {
  spec was = (old self).plain()
  claim if not 0 <= start <= end <= was.size {
    fails OutOfRange
  } else if not 0 <= count <= end - start {
    fails InvalidCount
  } else {
    succeeds
      and identical(result, sorted(was[start..end], :descending)[end - start - count..])
      and identical(@plain(), was[..start] + without_lowest(was[start..end], count) + was[end..])
  }

  // These don't rely on `sorted` or `without_lowest`. As many go as were asked for, each of the
  // range's items either stays or is returned, and none that stays is lower than one that went.
  claim if succeeds { result.size == count and @size() == was.size - count }
  claim if succeeds {
    is_permutation(@plain()[start..end - count] + result, was[start..end])
  }

  claim if succeeds {
    every at in start..end - count {
      every i in 0..count { @plain()[at].key >= result[i].key }
    }
  }

  claim if fails or count == 0 { identical(self, old self) }
  claim @work().merges == (old self).work().merges
  claim if succeeds and in_order(was[start..end], :descending) {
    @work().splits <= (old self).work().splits + 2
  }

  @check_range(start, end)
  if not 0 <= count <= end - start { fail InvalidCount { count, range_size: end - start } }

  dropped = if count == 0 { [] } else { @row.drop_lowest(start, end, count) }
  proof {
    marks.none_dropped(was[start..end])
    marks.lowest_dropped(was[start..end], count)
  }

  dropped
}

// Sorts a range by key. In either direction, items with equal keys keep the order that they had.
// A range that's already in order is left alone, with no splitting or merging.
pub fn SortableList.sort(edit self, start: Int, end: Int, direction: Direction) fails OutOfRange {
  spec was = (old self).plain()
  claim succeeds == (0 <= start <= end <= @size()), @size() == (old self).size()
  claim if fails { identical(self, old self) }
  claim if succeeds {
    identical(@plain(), was[..start] + sorted(was[start..end], direction) + was[end..])
  }

  // These don't rely on `sorted`. No item is altered, lost or repeated, none outside the range
  // moves, and the range ends up in order, with the items of each key in the order that they had.
  claim is_permutation(@plain(), was)
  claim every at in 0..was.size { start <= at < end or identical(@plain()[at], was[at]) }
  claim if succeeds {
    in_order(@plain()[start..end], direction) and same_ties(@plain()[start..end], was[start..end])
  }

  // A sort does nothing if it needn't, and otherwise leaves one stretch.
  claim if succeeds {
    if in_order(was[start..end], direction) {
      identical(self, old self)
    } else {
      @is_one_stretch(start, end)
    }
  }

  claim @work().splits <= (old self).work().splits + 2

  @check_range(start, end)
  @row.sort(start, end, direction)
  proof orders.range_sorted(was, start, end, direction)
}

// Returns the exact total of the keys in a range, which may be too large for an Int.
pub fn SortableList.total(self, start: Int, end: Int) -> i128 fails OutOfRange {
  claim succeeds == (0 <= start <= end <= @size())
  claim if succeeds { result == @plain()[start..end].sum(item => item.key) }

  @check_range(start, end)
  @row.total(start, end)
}

// Says whether sorting a range would leave it as it is. Equal keys are in order both ways.
pub fn SortableList.is_sorted(self, start: Int, end: Int, direction: Direction) -> Bool
    fails OutOfRange {
  claim succeeds == (0 <= start <= end <= @size())
  claim if succeeds { result == in_order(@plain()[start..end], direction) }

  @check_range(start, end)
  @row.is_sorted(start, end, direction)
}

// Returns how much splitting and merging of stretches this list has done since it was made.
pub fn SortableList.work(self) -> Work { @row.work }

fn SortableList.check_range(self, start: Int, end: Int) {
  if not 0 <= start <= end <= @size() { fail OutOfRange { start, end, size: @size() } }
}
