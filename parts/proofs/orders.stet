// Facts about stable sorts.
part of orders

pub proof fn sorted_in_order<T: Owned>(items: [Item<T>], direction: Direction) {
  claim in_order(sorted(items, direction), direction)

  if items.size > 0 { sorted_in_order(items[..items.size - 1], direction) }
}

pub proof fn no_such_key<T: Owned>(items: [Item<T>], key: Int) {
  require every i in 0..items.size { items[i].key != key }
  claim with_key(items, key).size == 0
}

proof fn sorted_with_key<T: Owned>(items: [Item<T>], direction: Direction, key: Int) {
  claim identical(with_key(sorted(items, direction), key), with_key(items, key))

  if items.size == 0 { return }
  (front, last) = (items[..items.size - 1], items[items.size - 1])
  rest = sorted(front, direction)
  at = place_for(last.key, rest, direction)
  sorted_with_key(front, direction, key)
  sorted_in_order(front, direction)
  if last.key == key { no_such_key(rest[at..], key) }
  prove identical(items, front + [last]), identical(rest, rest[..at] + rest[at..])
}

proof fn with_key_joined<T: Owned>(a: [Item<T>], b: [Item<T>], key: Int) {
  claim identical(with_key(a + b, key), with_key(a, key) + with_key(b, key))
}

// The result is in order, no item is lost or repeated, and equal keys keep their order.
pub proof fn sorted_is_stable<T: Owned>(items: [Item<T>], direction: Direction) {
  claim in_order(sorted(items, direction), direction)
  claim same_ties(sorted(items, direction), items)

  prove every key: Int {
    identical(with_key(sorted(items, direction), key), with_key(items, key))
  } by {
    sorted_with_key(items, direction, key)
  }
}

proof fn first_with_key<T: Owned>(items: [Item<T>], key: Int) {
  require items.size > 0
  claim identical(
    with_key(items, key),
    (if items[0].key == key { [items[0]] } else { [] }) + with_key(items[1..], key),
  )
}

// No other list is both in order and stable.
pub proof fn only_one_order<T: Owned>(a: [Item<T>], b: [Item<T>], direction: Direction) {
  require in_order(a, direction), in_order(b, direction), same_ties(a, b)
  decreases a.size
  claim identical(a, b)

  if a.size > 0 {
    first_with_key(a, a[0].key)
    if b.size == 0 or precedes(a[0].key, b[0].key, direction) { no_such_key(b, a[0].key) }
  }

  if b.size > 0 { first_with_key(b, b[0].key) }

  if a.size == 0 { return }

  only_one_order(a[1..], b[1..], direction)
}

pub proof fn is_the_sort<T: Owned>(
  result_items: [Item<T>],
  items: [Item<T>],
  direction: Direction,
) {
  require in_order(result_items, direction), same_ties(result_items, items)
  claim identical(result_items, sorted(items, direction))

  sorted_is_stable(items, direction)
  only_one_order(result_items, sorted(items, direction), direction)
}

// Where each item of the sorted list was.
spec fn sources<T: Owned>(items: [Item<T>], direction: Direction) -> [Int] {
  opaque

  claim result.size == items.size

  last = items.last() else return []
  front = items[..items.size - 1]
  rest = sources(front, direction)
  at = place_for(last.key, sorted(front, direction), direction)
  rest[..at] + [front.size] + rest[at..]
}

proof fn sources_are_right<T: Owned>(items: [Item<T>], direction: Direction) {
  spec from = sources(items, direction)
  spec out = sorted(items, direction)
  claim every i in 0..items.size {
    0 <= from[i] < items.size and identical(out[i], items[from[i]])
  }

  claim every j in 0..items.size {
    every i in 0..j { from[i] < from[j] or out[i].key != out[j].key }
  }

  if items.size == 0 { return }
  sources_are_right(items[..items.size - 1], direction)
  sorted_in_order(items[..items.size - 1], direction)
}

proof fn agrees_with_std<T: Owned>(out: [Item<T>], items: [Item<T>], direction: Direction) {
  require in_order(out, direction)
  require if direction is :ascending {
    keeps_ties(out, items, (a, b) => a.key < b.key)
  } else {
    keeps_ties(out, items, (a, b) => -1 - a.key < -1 - b.key)
  }

  claim identical(out, sorted(items, direction))

  model = sorted(items, direction)
  sorted_in_order(items, direction)
  sources_are_right(items, direction)
  if direction is :ascending {
    keeps_ties_by_indexes(model, items, sources(items, direction), (a, b) => a.key < b.key)
    stable_sorts_agree(out, model, items, (a, b) => a.key < b.key)
  } else {
    keeps_ties_by_indexes(
      model,
      items,
      sources(items, direction),
      (a, b) => -1 - a.key < -1 - b.key,
    )
    stable_sorts_agree(out, model, items, (a, b) => -1 - a.key < -1 - b.key)
  }
}

pub proof fn sorted_already<T: Owned>(items: [Item<T>], direction: Direction) {
  require in_order(items, direction)
  claim identical(sorted(items, direction), items)
}

pub proof fn sorted_alike<T: Owned>(a: [Item<T>], b: [Item<T>], direction: Direction) {
  require same_ties(a, b)
  claim identical(sorted(a, direction), sorted(b, direction))

  sorted_is_stable(a, direction)
  is_the_sort(sorted(a, direction), b, direction)
}

// A sort hides any sort before it.
pub proof fn sorted_again<T: Owned>(items: [Item<T>], first: Direction, second: Direction) {
  claim identical(sorted(sorted(items, first), second), sorted(items, second))

  sorted_is_stable(items, first)
  sorted_alike(sorted(items, first), items, second)
}

// A part can be swapped for any that sorts to the same.
pub proof fn sorted_in_parts<T: Owned>(
  a: [Item<T>],
  b: [Item<T>],
  c: [Item<T>],
  d: [Item<T>],
  direction: Direction,
) {
  require identical(sorted(a, direction), sorted(c, direction))
  require identical(sorted(b, direction), sorted(d, direction))
  claim identical(sorted(a + b, direction), sorted(c + d, direction))

  prove every key: Int { identical(with_key(a + b, key), with_key(c + d, key)) } by {
    sorted_with_key(a, direction, key)
    sorted_with_key(b, direction, key)
    sorted_with_key(c, direction, key)
    sorted_with_key(d, direction, key)
  }

  sorted_alike(a + b, c + d, direction)
}

pub proof fn sorted_within<T: Owned>(items: [Item<T>], direction: Direction, low: Int, high: Int) {
  claim keys_within(sorted(items, direction), low, high) == keys_within(items, low, high)

  if items.size == 0 { return }
  (front, last) = (items[..items.size - 1], items[items.size - 1])
  sorted_within(front, direction, low, high)
}

pub proof fn within_joined<T: Owned>(a: [Item<T>], b: [Item<T>], low: Int, high: Int) {
  claim keys_within(a + b, low, high) == (keys_within(a, low, high) and keys_within(b, low, high))
}

pub proof fn sorted_total<T: Owned>(items: [Item<T>], direction: Direction) {
  claim key_total(sorted(items, direction)) == key_total(items)

  if items.size > 0 { sorted_total(items[..items.size - 1], direction) }
}

pub proof fn sorted_count<T: Owned>(items: [Item<T>], direction: Direction, key: Int) {
  claim count_below(sorted(items, direction), key) == count_below(items, key)

  if items.size > 0 { sorted_count(items[..items.size - 1], direction, key) }
}

// Two parts that don't overlap are sorted one by one.
pub proof fn sorted_in_turn<T: Owned>(
  a: [Item<T>],
  b: [Item<T>],
  direction: Direction,
  middle: Int,
) {
  require every i in 0..a.size { not precedes(middle, a[i].key, direction) }
  require every i in 0..b.size { not precedes(b[i].key, middle, direction) }
  claim identical(sorted(a + b, direction), sorted(a, direction) + sorted(b, direction))

  (x, y) = (sorted(a, direction), sorted(b, direction))
  sorted_in_order(a, direction)
  prove every i in 0..x.size { not precedes(middle, x[i].key, direction) } by {
    sources_are_right(a, direction)
  }

  prove every i in 0..y.size { not precedes(y[i].key, middle, direction) }

  sorted_already(x + y, direction)
  sorted_in_parts(a, b, x, y, direction)
}

pub proof fn sorted_either_way<T: Owned>(
  low: [Item<T>],
  high: [Item<T>],
  direction: Direction,
  middle: Int,
) {
  require every i in 0..low.size { low[i].key < middle }
  require every i in 0..high.size { high[i].key >= middle }

  spec (x, y) = (sorted(low, direction), sorted(high, direction))
  claim identical(
    sorted(low + high, direction),
    if direction is :ascending { x + y } else { y + x },
  )
  claim identical(sorted(high + low, direction), sorted(low + high, direction))

  prove every key: Int {
    identical(with_key(high + low, key), with_key(low + high, key))
  } by {
    with_key_joined(low, high, key)
  }

  sorted_alike(high + low, low + high, direction)
  if direction is :ascending {
    sorted_in_turn(low, high, direction, middle)
  } else {
    sorted_in_turn(high, low, direction, middle)
  }
}

// Two lists that are cut at the same key are merged half by half.
pub proof fn sorted_across<T: Owned>(
  a_low: [Item<T>],
  a_high: [Item<T>],
  b_low: [Item<T>],
  b_high: [Item<T>],
  middle: Int,
) {
  require every i in 0..a_low.size { a_low[i].key < middle }
  require every i in 0..b_low.size { b_low[i].key < middle }
  require every i in 0..a_high.size { a_high[i].key >= middle }
  require every i in 0..b_high.size { b_high[i].key >= middle }
  claim identical(
    sorted((a_low + a_high) + (b_low + b_high), :ascending),
    sorted(a_low + b_low, :ascending) + sorted(a_high + b_high, :ascending),
  )

  sorted_either_way(b_low, a_high, :ascending, middle)
  sorted_between(a_low, a_high + b_low, b_low + a_high, b_high, :ascending)
  sorted_either_way(a_low + b_low, a_high + b_high, :ascending, middle)
}

pub proof fn sorted_between<T: Owned>(
  front: [Item<T>],
  a: [Item<T>],
  b: [Item<T>],
  back: [Item<T>],
  direction: Direction,
) {
  require identical(sorted(a, direction), sorted(b, direction))
  claim identical(sorted(front + a + back, direction), sorted(front + b + back, direction))

  sorted_in_parts(front, a, front, b, direction)
  sorted_in_parts(front + a, back, front + b, back, direction)
}

// Each step of a merge takes the lower of two first items, or the earlier one if they tie.
pub proof fn merge_step<T: Owned>(a: [Item<T>], b: [Item<T>]) {
  require in_order(a, :ascending), in_order(b, :ascending), a.size > 0
  claim if b.size > 0 and b[0].key < a[0].key {
    identical(sorted(a + b, :ascending), [b[0]] + sorted(a + b[1..], :ascending))
  } else {
    identical(sorted(a + b, :ascending), [a[0]] + sorted(a[1..] + b, :ascending))
  }

  if b.size > 0 and b[0].key < a[0].key {
    sorted_either_way([b[0]], a, :ascending, a[0].key)
    sorted_in_parts(a + [b[0]], b[1..], [b[0]] + a, b[1..], :ascending)
    sorted_in_turn([b[0]], a + b[1..], :ascending, b[0].key)
  } else {
    sorted_in_turn([a[0]], a[1..] + b, :ascending, a[0].key)
  }
}

spec fn run_start<T: Owned>(items: [Item<T>], index: Int) -> Int {
  require 0 <= index < items.size
  decreases index
  claim 0 <= result <= index
  claim every i in result..index + 1 { items[i].key == items[index].key }
  claim result == 0 or items[result - 1].key != items[index].key

  if index > 0 and items[index - 1].key == items[index].key {
    run_start(items, index - 1)
  } else {
    index
  }
}

spec fn run_end<T: Owned>(items: [Item<T>], index: Int) -> Int {
  require 0 <= index < items.size
  decreases items.size - index
  claim index < result <= items.size
  claim every i in index..result { items[i].key == items[index].key }
  claim result == items.size or items[result].key != items[index].key

  if index + 1 < items.size and items[index + 1].key == items[index].key {
    run_end(items, index + 1)
  } else {
    index + 1
  }
}

pub proof fn only_one_run<T: Owned>(items: [Item<T>], index: Int, start: Int, end: Int) {
  require is_run(items, start, end), start <= index < end
  claim run_around(items, index) == (start, end)
}

// Sorting the other way turns the runs around, and leaves each of them as it is.
pub proof fn turned_run<T: Owned>(
  items: [Item<T>],
  was: Direction,
  direction: Direction,
  start: Int,
  end: Int,
) {
  require was != direction, in_order(items, was), is_run(items, start, end)
  claim identical(
    sorted(items, direction),
    sorted(items[end..], direction) + items[start..end] + sorted(items[..start], direction),
  )

  turned_with(items, was, direction, start, end, items[start..end])
}

proof fn turned_with<T: Owned>(
  items: [Item<T>],
  was: Direction,
  direction: Direction,
  start: Int,
  end: Int,
  run: [Item<T>],
) {
  require was != direction,
    in_order(items, was),
    is_run(items, start, end),
    keys_within(run, items[start].key, items[start].key)
  claim identical(
    sorted(items[..start] + run + items[end..], direction),
    sorted(items[end..], direction) + run + sorted(items[..start], direction),
  )

  (front, back) = (items[..start], items[end..])
  key = items[start].key
  sorted_already(run, direction)
  if was is :ascending {
    sorted_either_way(front, run, direction, key)
    sorted_either_way(front + run, back, direction, key + 1)
  } else {
    sorted_either_way(run, front, direction, key + 1)
    sorted_either_way(back, front + run, direction, key)
  }
}

// Taking an item out, or exchanging it for a tie, comes to the same before a sort as after it.
pub proof fn sorted_spliced<T: Owned>(
  items: [Item<T>],
  was: Direction,
  direction: Direction,
  index: Int,
  added: [Item<T>],
) {
  require in_order(items, was),
    0 <= index < items.size,
    keys_within(added, items[index].key, items[index].key)

  spec at = moved_to(items, was, direction, index)
  spec all = sorted(items, direction)
  claim 0 <= at < items.size
  claim identical(
    sorted(items[..index] + added + items[index + 1..], direction),
    all[..at] + added + all[at + 1..],
  )

  if was == direction {
    sorted_already(items[..index] + added + items[index + 1..], direction)
    return
  }

  (start, end) = run_around(items, index)
  run = items[start..index] + added + items[index + 1..end]
  turned_run(items, was, direction, start, end)
  turned_with(items, was, direction, start, end, run)
}

pub proof fn turned_item<T: Owned>(
  items: [Item<T>],
  was: Direction,
  direction: Direction,
  start: Int,
  end: Int,
  index: Int,
) {
  require was != direction, in_order(items, was), is_run(items, start, end), start <= index < end
  claim identical(sorted(items, direction)[items.size - end + index - start], items[index])

  turned_run(items, was, direction, start, end)
}

pub proof fn turned_key<T: Owned>(
  items: [Item<T>],
  was: Direction,
  direction: Direction,
  index: Int,
) {
  require in_order(items, was), 0 <= index < items.size
  claim sorted(items, direction)[index].key
    == items[if was == direction { index } else { items.size - 1 - index }].key

  if was == direction {
    sorted_already(items, direction)
  } else {
    (start, end) = run_around(items, items.size - 1 - index)
    turned_item(items, was, direction, start, end, index - items.size + end + start)
  }
}

// In a list that's in order, the keys below one are a count of the first items.
pub proof fn count_below_is<T: Owned>(items: [Item<T>], key: Int, count: Int) {
  require 0 <= count <= items.size
  require every i in 0..items.size { (items[i].key < key) == (i < count) }
  claim count_below(items, key) == count
}

pub proof fn count_below_splits<T: Owned>(items: [Item<T>], direction: Direction, key: Int) {
  require in_order(items, direction)

  spec count = count_below(items, key)

  decreases items.size

  claim 0 <= count <= items.size
  claim every i in 0..items.size {
    (items[i].key < key)
      == if direction is :ascending { i < count } else { i >= items.size - count }
  }

  if items.size == 0 { return }
  front = items[..items.size - 1]
  count_below_splits(front, direction, key)
}

// One more item goes among its ties, after those that it follows.
pub proof fn sorted_with_one_more<T: Owned>(front: [Item<T>], item: Item<T>, back: [Item<T>]) {
  spec rank = count_below(front, item.key + 1) + count_below(back, item.key)
  spec others = sorted(front + back, :ascending)
  claim 0 <= rank <= others.size
  claim identical(
    sorted(front + [item] + back, :ascending),
    others[..rank] + [item] + others[rank..],
  )

  (a, b) = (sorted(front, :ascending), sorted(back, :ascending))
  (i, j) = (count_below(a, item.key + 1), count_below(b, item.key))
  sorted_count(front, :ascending, item.key + 1)
  sorted_count(back, :ascending, item.key)
  sorted_in_order(front, :ascending)
  count_below_splits(a, :ascending, item.key + 1)
  count_below_splits(b, :ascending, item.key)
  sorted_in_parts(front, back, a, b, :ascending)
  sorted_in_parts(front + [item], back, a + [item], b, :ascending)
  sorted_around(a[..i], a[i..], [item], b[..j], b[j..], item.key)
  sorted_around(a[..i], a[i..], [], b[..j], b[j..], item.key)
}

proof fn sorted_around<T: Owned>(
  a_low: [Item<T>],
  a_high: [Item<T>],
  tied: [Item<T>],
  b_low: [Item<T>],
  b_high: [Item<T>],
  key: Int,
) {
  require every i in 0..a_low.size { a_low[i].key <= key }
  require every i in 0..a_high.size { a_high[i].key > key }
  require keys_within(tied, key, key)
  require every i in 0..b_low.size { b_low[i].key < key }
  require every i in 0..b_high.size { b_high[i].key >= key }
  claim identical(
    sorted((a_low + a_high) + tied + (b_low + b_high), :ascending),
    sorted(a_low + b_low, :ascending) + tied + sorted(a_high + b_high, :ascending),
  )

  // The item's ties change places only with other keys.
  (low, high) = (a_low + b_low, a_high + b_high)
  sorted_either_way(tied + b_low, a_high, :ascending, key + 1)
  sorted_either_way(b_low, tied, :ascending, key)
  sorted_in_parts(tied + b_low, a_high, b_low + tied, a_high, :ascending)
  sorted_between(a_low, a_high + (tied + b_low), b_low + tied + a_high, b_high, :ascending)
  sorted_in_turn(low + tied, high, :ascending, key)
  sorted_in_turn(low, tied, :ascending, key)
  sorted_already(tied, :ascending)
}

pub proof fn total_in_parts<T: Owned>(items: [Item<T>], start: Int, middle: Int, end: Int) {
  require 0 <= start <= middle <= end <= items.size
  claim key_total(items[start..end])
    == key_total(items[start..middle]) + key_total(items[middle..end])
}

pub proof fn same_keys_total<T: Owned>(a: [Item<T>], b: [Item<T>]) {
  require a.size == b.size, every i in 0..a.size { a[i].key == b[i].key }
  decreases a.size
  claim key_total(a) == key_total(b)

  if a.size > 0 { same_keys_total(a[..a.size - 1], b[..a.size - 1]) }
}

pub proof fn count_in_parts<T: Owned>(
  items: [Item<T>],
  start: Int,
  middle: Int,
  end: Int,
  key: Int,
) {
  require 0 <= start <= middle <= end <= items.size
  claim count_below(items[start..end], key)
    == count_below(items[start..middle], key) + count_below(items[middle..end], key)
}

proof fn within_extremes<T: Owned>(items: [Item<T>], low: Int, high: Int) {
  require items.size > 0
  claim keys_within(items, low, high) == (low <= lowest_key(items) and highest_key(items) <= high)

  sorted_within(items, :ascending, low, high)
}

pub proof fn extremes_joined<T: Owned>(a: [Item<T>], b: [Item<T>]) {
  require a.size > 0, b.size > 0
  claim lowest_key(a + b) == min(lowest_key(a), lowest_key(b))
  claim highest_key(a + b) == max(highest_key(a), highest_key(b))

  extremes_bound(a, b, lowest_key(a + b), highest_key(a + b))
  extremes_bound(a, b, min(lowest_key(a), lowest_key(b)), max(highest_key(a), highest_key(b)))
}

proof fn extremes_bound<T: Owned>(a: [Item<T>], b: [Item<T>], low: Int, high: Int) {
  require a.size > 0, b.size > 0
  claim (low <= lowest_key(a + b) and highest_key(a + b) <= high)
    == (low <= min(lowest_key(a), lowest_key(b)) and max(highest_key(a), highest_key(b)) <= high)

  within_joined(a, b, low, high)
  within_extremes(a, low, high)
}

pub proof fn extremes_in_order<T: Owned>(items: [Item<T>], direction: Direction) {
  require items.size > 0, in_order(items, direction)
  claim lowest_key(items) == min(items[0].key, items[items.size - 1].key)
  claim highest_key(items) == max(items[0].key, items[items.size - 1].key)

  turned_key(items, direction, :ascending, 0)
}

// What sorting a range does to the whole list.
pub proof fn range_sorted<T: Owned>(items: [Item<T>], start: Int, end: Int, direction: Direction) {
  require 0 <= start <= end <= items.size

  spec range = items[start..end]
  spec after = items[..start] + sorted(range, direction) + items[end..]
  claim is_permutation(after, items)
  claim in_order(after[start..end], direction), same_ties(after[start..end], range)

  sorted_is_stable(range, direction)
  sources_are_right(range, direction)
  keeps_ties_by_indexes(
    sorted(range, direction),
    range,
    sources(range, direction),
    (a, b) => a.key < b.key,
  )
  prove is_permutation(sorted(range, direction), range)
  prove identical(items, items[..start] + range + items[end..]),
    identical(after[start..end], sorted(range, direction))
}
