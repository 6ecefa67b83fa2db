// What's known of a run of keys without reading them.
import ../rangesort { Item }
import ./orders { highest_key, in_order, lowest_key, precedes, sorted }
import ./tries { Direction }

// It `rises` if some key is above the one before it, and `falls` if some key is below.
pub data Outline { first: Int, last: Int, rises: Bool, falls: Bool }

// What an outline of some items has to say.
pub spec fn outline_for<T: Owned>(items: [Item<T>]) -> Outline {
  opaque

  claim if items.size > 0 {
    result.first == items[0].key and result.last == items[items.size - 1].key
  }

  Outline {
    first: items.first()?.key else 0,
    last: items.last()?.key else 0,
    rises: not in_order(items, :descending),
    falls: not in_order(items, :ascending),
  }
}

// The outline of some pieces, one after another.
pub spec fn chained(pieces: [Outline]) -> Outline {
  opaque

  claim if pieces.size > 0 {
    result.first == pieces[0].first and result.last == pieces[pieces.size - 1].last
  }

  last = pieces.last() else return Outline.sorted(0, 0)
  if pieces.size == 1 { last } else { chained(pieces[..pieces.size - 1]).then(last) }
}

// Returns the outline of keys that are in order, in one direction or the other.
pub fn Outline.sorted(first: Int, last: Int) -> Outline {
  Outline { first, last, rises: first < last, falls: first > last }
}

pub fn Outline.running(direction: Direction, lowest: Int, highest: Int) -> Outline {
  match direction {
    :ascending => Outline.sorted(lowest, highest)
    :descending => Outline.sorted(highest, lowest)
  }
}

pub fn Outline.first_key(self) -> Outline { Outline.sorted(@first, @first) }

pub fn Outline.last_key(self) -> Outline { Outline.sorted(@last, @last) }

// Returns the outline of these keys followed by the next.
pub fn Outline.then(self, next: Outline) -> Outline {
  Outline {
    first: @first,
    last: next.last,
    rises: @rises | next.rises | (@last < next.first),
    falls: @falls | next.falls | (@last > next.first),
  }
}

// Returns the outline of some pieces, one after another. It stops reading them once it has seen
// both a rise and a fall, which for keys that aren't in order is almost at once.
pub inline fn Outline.of<P>(pieces: [P], outline_of: fn(P) -> Outline) -> Outline {
  spec outlines = pieces.map(piece => outline_of(piece))
  claim result == chained(outlines)

  var outline = outline_of(pieces[0])
  for index in 1..pieces.size {
    invariant outline == chained(outlines[..index])

    if outline.rises & outline.falls { break }

    outline = outline.then(outline_of(pieces[index]))
  }

  Outline { ..outline, last: outline_of(pieces[pieces.size - 1]).last }
}

pub fn outline_of<T: Owned>(items: [Item<T>]) -> Outline {
  claim result == outline_for(items)

  outline = Outline.of(items, item => Outline.sorted(item.key, item.key))
  proof outline_by_items(items, items.map(item => Outline.sorted(item.key, item.key)))
  outline
}

pub fn Outline.is_sorted(self, direction: Direction) -> Bool {
  if direction is :ascending { not @falls } else { not @rises }
}

pub proof fn outline_tells_order<T: Owned>(items: [Item<T>], direction: Direction) {
  claim outline_for(items).is_sorted(direction) == in_order(items, direction)
}

pub proof fn outline_in_order<T: Owned>(items: [Item<T>], direction: Direction) {
  require items.size > 0, in_order(items, direction)
  claim outline_for(items) == Outline.sorted(items[0].key, items[items.size - 1].key)
}

pub proof fn order_joined<T: Owned>(a: [Item<T>], b: [Item<T>], direction: Direction) {
  require a.size > 0, b.size > 0
  claim in_order(a + b, direction)
    == (in_order(a, direction)
      and in_order(b, direction)
      and not precedes(b[0].key, a[a.size - 1].key, direction))
}

pub proof fn outline_joined<T: Owned>(a: [Item<T>], b: [Item<T>]) {
  require a.size > 0, b.size > 0
  claim outline_for(a + b) == outline_for(a).then(outline_for(b))
}

pub proof fn chained_step(pieces: [Outline], index: Int) {
  require 0 <= index < pieces.size
  claim chained(pieces[..index + 1])
    == if index == 0 { pieces[0] } else { chained(pieces[..index]).then(pieces[index]) }
}

pub proof fn chained_joined(a: [Outline], b: [Outline]) {
  require a.size > 0, b.size > 0
  decreases b.size
  claim chained(a + b) == chained(a).then(chained(b))

  if b.size > 1 { chained_joined(a, b[..b.size - 1]) }
}

proof fn outline_by_items<T: Owned>(items: [Item<T>], pieces: [Outline]) {
  require pieces.size == items.size > 0
  require every i in 0..items.size { pieces[i] == Outline.sorted(items[i].key, items[i].key) }
  decreases items.size
  claim chained(pieces) == outline_for(items)

  (front, last) = (items[..items.size - 1], items[items.size - 1..])
  if items.size > 1 { outline_by_items(front, pieces[..front.size]) }
}

pub proof fn outline_in_parts<T: Owned>(items: [Item<T>], start: Int, middle: Int, end: Int) {
  require 0 <= start < middle < end <= items.size
  claim outline_for(items[start..end])
    == outline_for(items[start..middle]).then(outline_for(items[middle..end]))
}

pub proof fn outline_of_one<T: Owned>(items: [Item<T>], index: Int) {
  require 0 <= index < items.size
  claim outline_for(items[index..index + 1]) == Outline.sorted(items[index].key, items[index].key)
}

// A range is in order if its head and its tail are, and so is all from the one to the other.
pub proof fn order_in_three<T: Owned>(
  items: [Item<T>],
  start: Int,
  head_end: Int,
  tail_start: Int,
  end: Int,
  direction: Direction,
) {
  require 0 <= start < head_end <= tail_start < end <= items.size
  claim in_order(items[start..end], direction)
    == (outline_for(items[head_end - 1..tail_start + 1]).is_sorted(direction)
      and in_order(items[start..head_end], direction)
      and in_order(items[tail_start..end], direction))
}

pub proof fn outline_of_sort<T: Owned>(items: [Item<T>], direction: Direction) {
  require items.size > 0
  claim outline_for(sorted(items, direction))
    == Outline.running(direction, lowest_key(items), highest_key(items))

  orders.sorted_in_order(items, direction)
}
