// Facts about stable sorts.
part of orders

pub proof fn sorted_in_order<T: Owned>(items: [Item<T>], direction: Direction) {
  claim in_order(sorted(items, direction), direction)

  unfold sorted(items, direction)
  if items.size > 0 { sorted_in_order(items[..items.size - 1], direction) }
}

proof fn no_such_key<T: Owned>(items: [Item<T>], key: Int) {
  require every i in 0..items.size { items[i].key != key }
  claim with_key(items, key).size == 0
}

proof fn sorted_with_key<T: Owned>(items: [Item<T>], direction: Direction, key: Int) {
  claim identical(with_key(sorted(items, direction), key), with_key(items, key))

  unfold sorted(items, direction)
  if items.size == 0 { return }
  (front, last) = (items[..items.size - 1], items[items.size - 1])
  rest = sorted(front, direction)
  at = place_for(last.key, rest, direction)
  sorted_with_key(front, direction, key)
  sorted_in_order(front, direction)
  if last.key == key { no_such_key(rest[at..], key) }
  prove identical(items, front + [last]), identical(rest, rest[..at] + rest[at..])
  with_key_joined(front, [last], key)
  with_key_joined(rest[..at], rest[at..], key)
  with_key_joined(rest[..at], [last], key)
  with_key_joined(rest[..at] + [last], rest[at..], key)
}

proof fn with_key_joined<T: Owned>(a: [Item<T>], b: [Item<T>], key: Int) {
  claim identical(with_key(a + b, key), with_key(a, key) + with_key(b, key))
}

// The result is in order, no item is lost or repeated, and equal keys keep their order.
pub proof fn sorted_is_stable<T: Owned>(items: [Item<T>], direction: Direction) {
  claim in_order(sorted(items, direction), direction)
  claim same_ties(sorted(items, direction), items)

  sorted_in_order(items, direction)
  prove every key: Int {
    identical(with_key(sorted(items, direction), key), with_key(items, key))
  } by {
    sorted_with_key(items, direction, key)
  }
}

proof fn first_with_key<T: Owned>(items: [Item<T>], key: Int) {
  require items.size > 0
  claim identical(
    with_key(items, key),
    (if items[0].key == key { [items[0]] } else { [] }) + with_key(items[1..], key),
  )

  prove identical(items, [items[0]] + items[1..])

  with_key_joined([items[0]], items[1..], key)
}

// No other list is both in order and stable.
pub proof fn only_one_order<T: Owned>(a: [Item<T>], b: [Item<T>], direction: Direction) {
  require in_order(a, direction), in_order(b, direction), same_ties(a, b)
  decreases a.size
  claim identical(a, b)

  if a.size > 0 {
    first_with_key(a, a[0].key)
    if b.size == 0 or precedes(a[0].key, b[0].key, direction) { no_such_key(b, a[0].key) }
  }

  if b.size > 0 {
    first_with_key(b, b[0].key)
    if a.size == 0 or precedes(b[0].key, a[0].key, direction) { no_such_key(a, b[0].key) }
  }

  if a.size == 0 { return }
  prove b.size > 0 and a[0].key == b[0].key
  prove identical(with_key(a, a[0].key)[0], a[0]), identical(with_key(b, a[0].key)[0], b[0])
  prove identical(a[0], b[0])
  prove every key: Int { identical(with_key(a[1..], key), with_key(b[1..], key)) } by {
    first_with_key(a, key)
    first_with_key(b, key)
  }

  only_one_order(a[1..], b[1..], direction)
  prove identical(a, [a[0]] + a[1..]), identical(b, [b[0]] + b[1..])
}

pub proof fn is_the_sort<T: Owned>(
  result_items: [Item<T>],
  items: [Item<T>],
  direction: Direction,
) {
  require in_order(result_items, direction), same_ties(result_items, items)
  claim identical(result_items, sorted(items, direction))

  sorted_is_stable(items, direction)
  only_one_order(result_items, sorted(items, direction), direction)
}

// Where each item of the sorted list was.
spec fn sources<T: Owned>(items: [Item<T>], direction: Direction) -> [Int] {
  opaque

  claim result.size == items.size

  last = items.last() else return []
  front = items[..items.size - 1]
  rest = sources(front, direction)
  at = place_for(last.key, sorted(front, direction), direction)
  rest[..at] + [front.size] + rest[at..]
}

proof fn sources_are_right<T: Owned>(items: [Item<T>], direction: Direction) {
  spec from = sources(items, direction)
  spec out = sorted(items, direction)
  claim every i in 0..items.size {
    0 <= from[i] < items.size and identical(out[i], items[from[i]])
  }

  claim every j in 0..items.size {
    every i in 0..j { from[i] < from[j] or out[i].key != out[j].key }
  }

  unfold sources(items, direction)
  unfold sorted(items, direction)
  if items.size == 0 { return }
  sources_are_right(items[..items.size - 1], direction)
  sorted_in_order(items[..items.size - 1], direction)
}

proof fn agrees_with_std<T: Owned>(out: [Item<T>], items: [Item<T>], direction: Direction) {
  require in_order(out, direction)
  require if direction is :ascending {
    keeps_ties(out, items, (a, b) => a.key < b.key)
  } else {
    keeps_ties(out, items, (a, b) => -1 - a.key < -1 - b.key)
  }

  claim identical(out, sorted(items, direction))

  model = sorted(items, direction)
  sorted_in_order(items, direction)
  sources_are_right(items, direction)
  if direction is :ascending {
    keeps_ties_by_indexes(model, items, sources(items, direction), (a, b) => a.key < b.key)
    stable_sorts_agree(out, model, items, (a, b) => a.key < b.key)
  } else {
    keeps_ties_by_indexes(
      model,
      items,
      sources(items, direction),
      (a, b) => -1 - a.key < -1 - b.key,
    )
    stable_sorts_agree(out, model, items, (a, b) => -1 - a.key < -1 - b.key)
  }
}

pub proof fn sorted_already<T: Owned>(items: [Item<T>], direction: Direction) {
  require in_order(items, direction)
  claim identical(sorted(items, direction), items)

  is_the_sort(items, items, direction)
}

proof fn sorted_alike<T: Owned>(a: [Item<T>], b: [Item<T>], direction: Direction) {
  require same_ties(a, b)
  claim identical(sorted(a, direction), sorted(b, direction))

  sorted_is_stable(a, direction)
  is_the_sort(sorted(a, direction), b, direction)
}

// A sort hides any sort before it.
pub proof fn sorted_again<T: Owned>(items: [Item<T>], first: Direction, second: Direction) {
  claim identical(sorted(sorted(items, first), second), sorted(items, second))

  sorted_is_stable(items, first)
  sorted_alike(sorted(items, first), items, second)
}

// A part can be swapped for any that sorts to the same.
pub proof fn sorted_in_parts<T: Owned>(
  a: [Item<T>],
  b: [Item<T>],
  c: [Item<T>],
  d: [Item<T>],
  direction: Direction,
) {
  require identical(sorted(a, direction), sorted(c, direction))
  require identical(sorted(b, direction), sorted(d, direction))
  claim identical(sorted(a + b, direction), sorted(c + d, direction))

  prove every key: Int { identical(with_key(a + b, key), with_key(c + d, key)) } by {
    sorted_with_key(a, direction, key)
    sorted_with_key(b, direction, key)
    sorted_with_key(c, direction, key)
    sorted_with_key(d, direction, key)
    with_key_joined(a, b, key)
    with_key_joined(c, d, key)
  }

  sorted_alike(a + b, c + d, direction)
}

pub proof fn sorted_within<T: Owned>(items: [Item<T>], direction: Direction, low: Int, high: Int) {
  require keys_within(items, low, high)
  claim keys_within(sorted(items, direction), low, high)

  sources_are_right(items, direction)
}

pub proof fn sorted_total<T: Owned>(items: [Item<T>], direction: Direction) {
  claim key_total(sorted(items, direction)) == key_total(items)

  unfold sorted(items, direction)
  if items.size > 0 { sorted_total(items[..items.size - 1], direction) }
}
