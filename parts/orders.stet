// The order that a sort puts items in, and the facts about it that the other proofs use.
import ../rangesort { Item }
import ./tries { Direction }

part proofs/orders

pub spec fn precedes(key: Int, other: Int, direction: Direction) -> Bool {
  if direction is :ascending { key < other } else { key > other }
}

pub spec fn in_order<T: Owned>(items: [Item<T>], direction: Direction) -> Bool {
  every j in 0..items.size {
    every i in 0..j { not precedes(items[j].key, items[i].key, direction) }
  }
}

// The stable sort of a plain list, by insertion. `sorted_is_stable` shows that it is one.
pub spec fn sorted<T: Owned>(items: [Item<T>], direction: Direction) -> [Item<T>] {
  opaque

  claim result.size == items.size

  last = items.last() else return []
  rest = sorted(items[..items.size - 1], direction)
  at = place_for(last.key, rest, direction)
  rest[..at] + [last] + rest[at..]
}

// An item goes before the first one that it precedes.
spec fn place_for<T: Owned>(key: Int, items: [Item<T>], direction: Direction) -> Int {
  opaque

  claim 0 <= result <= items.size
  claim every i in 0..result { not precedes(key, items[i].key, direction) }
  claim result == items.size or precedes(key, items[result].key, direction)

  items.find_where(item => precedes(key, item.key, direction)) else items.size
}

pub spec fn with_key<T: Owned>(items: [Item<T>], key: Int) -> [Item<T>] {
  items.filter(item => item.key == key)
}

// Whether two lists have the same items, and those of each key in the same order.
pub spec fn same_ties<T: Owned>(a: [Item<T>], b: [Item<T>]) -> Bool {
  every key: Int { identical(with_key(a, key), with_key(b, key)) }
}

pub spec fn keys_within<T: Owned>(items: [Item<T>], low: Int, high: Int) -> Bool {
  every i in 0..items.size { low <= items[i].key <= high }
}

pub spec fn keys_of<T: Owned>(items: [Item<T>]) -> [Int] { items.map(item => item.key) }

pub spec fn key_total<T: Owned>(items: [Item<T>]) -> Int { items.sum(item => item.key) }

pub spec fn count_below<T: Owned>(items: [Item<T>], key: Int) -> Int {
  items.count(item => item.key < key)
}

pub spec fn lowest_key<T: Owned>(items: [Item<T>]) -> Int {
  sorted(items, :ascending).first()?.key else 0
}

pub spec fn highest_key<T: Owned>(items: [Item<T>]) -> Int {
  sorted(items, :ascending).last()?.key else 0
}

// Where a sort moves an item of a list that was in order already, one way or the other.
pub spec fn moved_to<T: Owned>(
  items: [Item<T>],
  was: Direction,
  direction: Direction,
  index: Int,
) -> Int {
  require 0 <= index < items.size

  (start, end) = run_around(items, index)
  if was == direction { index } else { items.size - end + index - start }
}

// Whether a range has all the neighboring items with one key.
pub spec fn is_run<T: Owned>(items: [Item<T>], start: Int, end: Int) -> Bool {
  0 <= start < end <= items.size
    and (every i in start..end { items[i].key == items[start].key })
    and (start == 0 or items[start - 1].key != items[start].key)
    and (end == items.size or items[end].key != items[start].key)
}

// The run that an index is in.
pub spec fn run_around<T: Owned>(items: [Item<T>], index: Int) -> (Int, Int) {
  opaque

  require 0 <= index < items.size
  claim result.0 <= index < result.1 and is_run(items, result.0, result.1)

  (run_start(items, index), run_end(items, index))
}

// Sorts items that lie side by side. Those with equal keys keep their order.
pub fn sort<T: Owned>(edit items: [Item<T>], direction: Direction) {
  claim identical(items, sorted(old items, direction))

  match direction {
    :ascending => items.sort_by_int(item => item.key)
    :descending => items.sort_by_int(item => -1 - item.key)  // The lowest Int has no negation.
  }

  proof agrees_with_std(items, old items, direction)
}
