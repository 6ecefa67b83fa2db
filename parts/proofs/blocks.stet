// What a valid block's parts say of its items.
part of blocks

proof fn block_facts<T: Owned>(block: Block<T>) {
  require block.is_valid()
  claim block.has_totals(), block.parts.size > 0, block.edge(0) == 0, block.dealt_at(0) == 0
}

proof fn part_facts<T: Owned>(block: Block<T>, index: Int) {
  require block.is_valid(), 0 <= index < block.parts.size

  spec part = block.parts[index]
  spec cover = block.cover()
  claim block.has_totals(), cover.has_room_for(part), cover.holds(part)
  claim block.edge(index + 1) == part.end, block.dealt_at(index + 1) == part.dealt_through()
  claim part.outline == outline_for(block.slice(part.start, part.end))
  claim identical(
    block.slice(part.start, part.end),
    if part.direction is some(direction) {
      sorted(cover.drawn_by(part), direction)
    } else {
      cover.drawn_by(part)
    },
  )
}

proof fn edges_rise<T: Owned>(block: Block<T>, first: Int, last: Int) {
  require block.is_valid(), 0 <= first <= last <= block.parts.size
  decreases last - first
  claim block.edge(first) + last - first <= block.edge(last)
  claim block.dealt_at(first) <= block.dealt_at(last),
    block.singles_at(first) <= block.singles_at(last)

  if first == last { return }
  edges_rise(block, first, last - 1)
  part_facts(block, last - 1)
}

proof fn index_is<T: Owned>(block: Block<T>, index: Int, position: Int) {
  require block.is_valid(),
    0 <= index < block.parts.size,
    block.parts[index].start <= position < block.parts[index].end
  claim block.index_at(position) == index

  found = block.index_at(position)
  if found < index { edges_rise(block, found + 1, index) }
}

proof fn position_facts<T: Owned>(block: Block<T>, position: Int) {
  require block.is_valid(), 0 <= position < block.size

  spec index = block.index_at(position)
  claim 0 <= index < block.parts.size, block.parts[index].start <= position < block.parts[index].end
}

proof fn held_in_order<T: Owned>(block: Block<T>) {
  require block.is_valid()
  claim in_order(block.held, :ascending)

  orders.sorted_in_order(block.held, :ascending)
}

proof fn stretch_facts<T: Owned>(block: Block<T>, index: Int, direction: Direction) {
  require block.is_valid(), 0 <= index < block.parts.size, block.parts[index].direction == direction

  spec part = block.parts[index]
  spec window = block.window_of(part)
  claim window.fits(block.held.size), block.trie is not none
  claim identical(window.shows(block.held), block.slice(part.start, part.end))
  claim in_order(block.slice(part.start, part.end), direction)

  part_facts(block, index)
  orders.sorted_in_order(block.cover().drawn_by(part), direction)
}

// The parts at the two ends of a range.
proof fn ends_facts<T: Owned>(block: Block<T>, start: Int, end: Int) {
  require block.is_valid(), 0 <= start < end <= block.size

  spec first = block.part_at(start)
  spec last = block.part_at(end - 1)
  spec next = block.index_at(start) + 1
  claim block.has_totals(), block.index_at(last.start) == block.index_at(end - 1)
  claim block.edge(next) == first.end, block.dealt_at(next) == first.dealt_through()
  claim if first.start == last.start {
    first == last
  } else {
    first.end <= last.start and next <= block.index_at(end - 1)
  }

  claim block.items.get(first.end - 1)?.key == first.outline.last
  claim block.items.get(last.start)?.key == last.outline.first

  (i, j) = (block.index_at(start), block.index_at(end - 1))
  part_facts(block, i)
  part_facts(block, j)
  index_is(block, j, last.start)
}

proof fn range_facts<T: Owned>(block: Block<T>, part: Part, start: Int, end: Int) {
  require block.is_valid(), block.is_in_part(part, start, end)

  spec skipped = part.dealt_before
  claim block.has_totals(), block.cover().has_room_for(part), part.start <= start
  claim identical(
    block.slice(start, end),
    block.slice(part.start, part.end)[start - part.start..end - part.start],
  )
  claim if part.direction is none {
    identical(block.slice(start, end), block.singles[start - skipped..end - skipped])
  }
}

proof fn order_in_part<T: Owned>(
  block: Block<T>,
  part: Part,
  start: Int,
  end: Int,
  wanted: Direction,
) {
  require block.is_valid(), block.is_in_part(part, start, end)

  spec window = block.window_of(part)
  spec is_in_order = in_order(block.slice(start, end), wanted)
  claim if part.direction == wanted or part.outline.is_sorted(wanted) { is_in_order }
  claim outline_for(block.slice(start, end)).is_sorted(wanted) == is_in_order
  claim if part.direction is some(direction) and direction != wanted {
    is_in_order
      == (block.held.get(window.key_rank(start - part.start))?.key
        == block.held.get(window.key_rank(end - 1 - part.start))?.key)
  }

  (whole, range) = (block.slice(part.start, part.end), block.slice(start, end))
  part_facts(block, block.index_at(start))
  range_facts(block, part, start, end)

  if part.direction is some(direction) {
    stretch_facts(block, block.index_at(start), direction)
    slice_in_order(whole, start - part.start, end - part.start, direction)
    outlines.outline_in_order(range, direction)
    held_in_order(block)
    windows.shown_key(window, block.held, start - part.start)
  }
}

proof fn slice_in_order<T: Owned>(items: [Item<T>], start: Int, end: Int, direction: Direction) {
  require in_order(items, direction), 0 <= start <= end <= items.size
  claim in_order(items[start..end], direction),
    identical(sorted(items[start..end], direction), items[start..end])
}

proof fn parts_outline<T: Owned>(block: Block<T>, count: Int) {
  require block.is_valid(), 0 < count <= block.parts.size
  decreases count
  claim chained(block.parts.map(part => part.outline)[..count])
    == outline_for(block.slice(0, block.edge(count)))

  if count == 1 { return }
  parts_outline(block, count - 1)
  outlines.outline_in_parts(block.items, 0, block.edge(count - 1), block.edge(count))
}

// The first few parts have the same keys as they draw from the deal and from the singles.
proof fn drawn_before<T: Owned>(block: Block<T>, index: Int, key: Int) {
  require block.is_valid(), 0 <= index <= block.parts.size

  spec shown = block.items[0..block.edge(index)]
  spec dealt = sorted(block.held, block.dealt)[0..block.dealt_at(index)]
  spec singles = block.singles[0..block.singles_at(index)]

  decreases index

  claim 0 <= block.dealt_at(index) <= block.held.size,
    0 <= block.singles_at(index) <= block.singles.size
  claim key_total(shown) == key_total(dealt) + key_total(singles)
  claim count_below(shown, key) == count_below(dealt, key) + count_below(singles, key)

  block_facts(block)
  if index == 0 { return }
  (part, cover) = (block.parts[index - 1], block.cover())
  drawn_before(block, index - 1, key)
  part_facts(block, index - 1)
  keys_in_parts(block.items, part.start, part.end, key)
  keys_in_parts(cover.deal, part.dealt_before, part.dealt_through(), key)
  keys_in_parts(block.singles, cover.singles_before(part), cover.singles_through(part), key)
  if part.direction is some(direction) {
    orders.sorted_total(cover.drawn_by(part), direction)
    orders.sorted_count(cover.drawn_by(part), direction, key)
  }
}

proof fn keys_in_parts<T: Owned>(items: [Item<T>], middle: Int, end: Int, key: Int) {
  require 0 <= middle <= end <= items.size
  claim key_total(items[0..end]) == key_total(items[0..middle]) + key_total(items[middle..end])
  claim count_below(items[0..end], key)
    == count_below(items[0..middle], key) + count_below(items[middle..end], key)
}

pub proof fn whole_total_is<T: Owned>(block: Block<T>) {
  require block.is_valid()
  claim key_total(block.items) == key_total(block.held) + key_total(block.singles)

  drawn_before(block, block.parts.size, 0)
  orders.sorted_total(block.held, block.dealt)
}

// The total of the parts from one index up to another.
proof fn total_between<T: Owned>(block: Block<T>, first: Int, last: Int) {
  require block.is_valid(), 0 <= first <= last <= block.parts.size

  spec low = if block.dealt is :ascending {
    block.dealt_at(first)
  } else {
    block.held.size - block.dealt_at(last)
  }

  spec high = low + block.dealt_at(last) - block.dealt_at(first)
  claim 0 <= low <= high <= block.held.size,
    0 <= block.singles_at(first) <= block.singles_at(last) <= block.singles.size
  claim block.edge(first) <= block.edge(last)
  claim key_total(block.slice(block.edge(first), block.edge(last)))
    == key_total(block.held[low..high])
      + key_total(block.singles[block.singles_at(first)..block.singles_at(last)])

  deal = sorted(block.held, block.dealt)
  edges_rise(block, first, last)
  drawn_before(block, first, 0)
  drawn_before(block, last, 0)
  keys_in_parts(deal, block.dealt_at(first), block.dealt_at(last), 0)
  if block.held.size == 0 { return }
  whole = Window.whole(block.held.size, block.dealt)
  held_in_order(block)
  windows.shown_total(whole, block.held, block.dealt_at(first), block.dealt_at(last))
}

proof fn part_extremes<T: Owned>(block: Block<T>, index: Int) {
  require block.is_valid(), block.trie is not none, 0 <= index < block.parts.size

  spec outline = block.parts[index].outline
  spec before = block.slice(0, block.edge(index))
  spec through = block.slice(0, block.edge(index + 1))
  claim lowest_key(through) == min(
    if index == 0 { Int.max_value() } else { lowest_key(before) },
    min(outline.first, outline.last),
  )
  claim highest_key(through) == max(
    if index == 0 { Int.min_value() } else { highest_key(before) },
    max(outline.first, outline.last),
  )

  part = block.parts[index]
  shown = block.slice(part.start, part.end)
  block_facts(block)
  part_facts(block, index)
  edges_rise(block, 0, index)
  if part.direction is some(direction) { stretch_facts(block, index, direction) }
  orders.extremes_in_order(shown, part.direction else :ascending)
  prove identical(through, before + shown)
  if index > 0 { orders.extremes_joined(before, shown) }
}

proof fn one_part<T: Owned>(block: Block<T>) {
  require block.has_totals(), block.parts.size == 1

  spec part = block.parts[0]

  require part.start == 0,
    part.end == block.size,
    part.dealt_before == 0,
    part.outline == outline_for(block.items)
  require if block.trie is none {
    part.direction is none and identical(block.items, block.singles)
  } else {
    part.direction == block.dealt and identical(block.items, sorted(block.held, block.dealt))
  }

  require every index: Int {
    if block.joins.has(index) { block.trie is none and 0 < index < block.singles.size }
  }

  claim block.is_valid(), block.is_among_singles(0, block.size) == (block.trie is none)
  claim every position in 1..block.size {
    block.is_joined(position) == (block.trie is not none or block.joins.has(position))
  }

  orders.sorted_again(block.held, block.dealt, block.dealt)
}
