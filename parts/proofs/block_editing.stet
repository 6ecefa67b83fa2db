// Why each edit of a block leaves it valid.
part of blocks

spec fn Block.has_sound_joins(self) -> Bool {
  every index: Int {
    if @joins.has(index) { @trie is none and 0 < index < @singles.size }
  }
}

spec fn Block.is_inside_part(self, index: Int, position: Int) -> Bool {
  0 <= index < @parts.size and @parts[index].start < position < @parts[index].end
}

spec fn Part.is_moved(self, was: Part, positions: Int, dealt: Int) -> Bool {
  @start == was.start - positions
    and @end == was.end - positions
    and @dealt_before == was.dealt_before - dealt
    and @direction == was.direction
    and @outline == was.outline
}

proof fn joins_facts<T: Owned>(block: Block<T>) {
  require block.is_valid()
  claim block.has_sound_joins()
  claim if block.trie is none {
    every position: Int { block.is_joined(position) == block.joins.has(position) }
  }
}

proof fn joined_in_part<T: Owned>(block: Block<T>, index: Int) {
  require block.is_valid(), block.trie is not none, 0 <= index < block.parts.size

  spec part = block.parts[index]
  claim every position in part.start..part.end {
    block.is_joined(position) == (position > part.start)
  }

  claim not block.is_joined(part.end)

  prove every position in part.start..part.end {
    block.is_joined(position) == (position > part.start)
  } by {
    index_is(block, index, position)
  }

  if index + 1 < block.parts.size { index_is(block, index + 1, part.end) }
}

proof fn trie_totals<T: Owned>(forest: Forest<T>, trie: Trie?) {
  require forest.is_valid(), trie is none or forest.has(trie)

  spec held = forest.items_of(trie)
  claim identical(sorted(held, :ascending), held)
  claim if trie is some(found) {
    found.size() == held.size and found.tally.total() == key_total(held)
  } else {
    held.size == 0
  }

  tries.trie_is_sorted(forest, trie)
}

// Only the part that has a position can lie across it.
proof fn parts_around<T: Owned>(block: Block<T>, position: Int) {
  require block.is_valid(), 0 <= position <= block.size
  claim if position == block.size or block.part_at(position).start == position {
    block.is_split_from(block, position)
  }

  if position < block.size and block.part_at(position).start != position { return }
  prove every at in 0..block.size {
    not block.part_at(at).start < position < block.part_at(at).end
  } by {
    if block.part_at(at).start < position < block.part_at(at).end {
      index_is(block, block.index_at(at), position)
    }
  }
}

// Whether a cover starts with all that another has before a part, and has no trie if that has none.
spec fn Cover.starts_like(self, was: Cover<T>, next: Part) -> Bool {
  (shown, dealt, singles) = (Int(next.start), Int(next.dealt_before), was.singles_before(next))
  was.has_room_for(next)
    and (was.deal.size > 0 or @deal.size == 0)
    and shown <= @items.size
    and identical(@items[..shown], was.items[..shown])
    and dealt <= @deal.size
    and identical(@deal[..dealt], was.deal[..dealt])
    and singles <= @singles.size
    and identical(@singles[..singles], was.singles[..singles])
}

// The same, for ending with all that it has after some items, of which so many were dealt.
spec fn Cover.ends_like(self, was: Cover<T>, shown: Int, dealt: Int) -> Bool {
  (was.deal.size > 0 or @deal.size == 0)
    and @items.size == @deal.size + @singles.size
    and was.items.size == was.deal.size + was.singles.size
    and ends_with(@items, was.items, shown)
    and ends_with(@deal, was.deal, dealt)
    and ends_with(@singles, was.singles, shown - dealt)
}

spec fn ends_with<T: Owned>(items: [Item<T>], was: [Item<T>], from: Int) -> Bool {
  0 <= from <= was.size
    and was.size - from <= items.size
    and identical(items[items.size - (was.size - from)..], was[from..])
}

proof fn same_head<T: Owned>(a: [Item<T>], b: [Item<T>], size: Int, start: Int, end: Int) {
  require 0 <= start <= end <= size <= min(a.size, b.size), identical(a[..size], b[..size])
  claim identical(a[start..end], b[start..end])
}

proof fn earlier_part_holds<T: Owned>(block: Block<T>, now: Cover<T>, earlier: Int, index: Int) {
  require block.is_valid(),
    0 <= earlier < index < block.parts.size,
    now.starts_like(block.cover(), block.parts[index])
  claim now.holds(block.parts[earlier])

  (was, part, next) = (block.cover(), block.parts[earlier], block.parts[index])
  part_facts(block, earlier)
  edges_rise(block, earlier + 1, index)
  same_head(now.items, was.items, Int(next.start), part.start, part.end)
}

proof fn later_part_holds<T: Owned>(
  block: Block<T>,
  now: Cover<T>,
  index: Int,
  later: Int,
  moved: Part,
) {
  require block.is_valid(), 0 <= index <= later < block.parts.size
  require now.ends_like(block.cover(), block.edge(index), block.dealt_at(index))
  require moved.is_moved(
    block.parts[later],
    block.size - now.items.size,
    block.held.size - now.deal.size,
  )
  claim now.holds(moved)

  part_facts(block, later)
  edges_rise(block, index, later)
}

// One part has changed, along with what it shows and draws.
proof fn part_changed<T: Owned>(before: Block<T>, after: Block<T>, index: Int) {
  require before.is_valid(), 0 <= index < before.parts.size == after.parts.size

  spec was = before.parts[index]
  spec part = after.parts[index]
  spec fewer = before.held.size - after.held.size

  require after.size == before.size, after.has_totals(), after.has_sound_joins()
  require every i in 0..index { after.parts[i] == before.parts[i] }
  require every i in index + 1..after.parts.size {
    after.parts[i].is_moved(before.parts[i], 0, fewer)
  }

  require part.start == was.start,
    part.end == was.end,
    part.dealt_before == was.dealt_before,
    part.dealt_through() == was.dealt_through() - fewer
  require after.cover().holds(part), after.cover().starts_like(before.cover(), was)
  require after.cover().ends_like(before.cover(), was.end, was.dealt_through())

  claim after.is_valid()

  prove every i in 0..after.parts.size { after.cover().holds(after.parts[i]) } by {
    if i < index { earlier_part_holds(before, after.cover(), i, index) }
    if i > index {
      later_part_holds(before, after.cover(), index + 1, i, after.parts[i])
    }
  }

  prove every i in 1..after.parts.size {
    after.parts[i].start == after.parts[i - 1].end
      and after.parts[i].dealt_before == after.parts[i - 1].dealt_through()
  } by {
    part_facts(before, i - 1)
  }
}

// Whether a part has become two.
spec fn Block.has_halves(self, before: Block<T>, index: Int, position: Int) -> Bool {
  was = before.parts.get(index) else return false
  head = @parts.get(index) else return false
  tail = @parts.get(index + 1) else return false
  @parts.size == before.parts.size + 1
    and head.start == was.start
    and head.end == position == tail.start
    and tail.end == was.end
    and head.direction == was.direction
    and tail.direction == was.direction
    and head.dealt_before == was.dealt_before
    and tail.dealt_before == head.dealt_through()
}

proof fn part_split<T: Owned>(before: Block<T>, after: Block<T>, index: Int, position: Int) {
  require before.is_valid(),
    before.is_inside_part(index, position),
    after.has_halves(before, index, position),
    after.has_sound_joins()
  require identical(after, Block { ..before, parts: after.parts, joins: after.joins })
  require every i in 0..index { after.parts[i] == before.parts[i] }
  require every i in index + 2..after.parts.size { after.parts[i] == before.parts[i - 1] }
  require before.cover().holds(after.parts[index]), before.cover().holds(after.parts[index + 1])
  claim after.is_like(before), after.is_split_from(before, position)

  prove every i in 0..after.parts.size { after.cover().holds(after.parts[i]) }

  prove every i in 1..after.parts.size {
    after.parts[i].start == after.parts[i - 1].end
      and after.parts[i].dealt_before == after.parts[i - 1].dealt_through()
  } by {
    if i > index + 1 { part_facts(before, i - 2) }
  }

  prove after.is_valid()

  prove every at in 0..after.size {
    (part, was) = (after.part_at(at), before.part_at(at))
    part.direction == was.direction
      and part.start == (if was.start < position <= at { position } else { Int(was.start) })
      and part.end == if at < position < was.end { position } else { Int(was.end) }
  } by {
    i = before.index_at(at)
    if i < index { edges_rise(before, i + 1, index) }

    if i > index { edges_rise(before, index + 1, i) }
  }
}

proof fn singles_split<T: Owned>(block: Block<T>, index: Int, position: Int) {
  require block.is_valid(),
    block.is_inside_part(index, position),
    block.parts[index].direction is none

  spec part = block.parts[index]
  spec skipped = part.dealt_before
  claim block.has_totals(), block.cover().has_room_for(part)
  claim block.cover().holds(Part {
    ..part,
    end: u32(position),
    outline: outline_for(block.singles[part.start - skipped..position - skipped]),
  })

  claim block.cover().holds(Part {
    ..part,
    start: u32(position),
    outline: outline_for(block.singles[position - skipped..part.end - skipped]),
  })
}

// A stretch that runs the way it was dealt shows a slice of the deal.
proof fn shows_the_deal<T: Owned>(block: Block<T>, index: Int, start: Int, end: Int) {
  require block.is_valid(),
    0 <= index < block.parts.size,
    block.parts[index].direction == block.dealt

  spec part = block.parts[index]
  spec shown = block.slice(start, end)

  require part.start <= start < end <= part.end

  claim block.has_totals(), block.cover().has_room_for(part)
  claim identical(
    shown,
    sorted(block.held, block.dealt)[
      part.dealt_before + start - part.start..part.dealt_before + end - part.start
    ],
  )
  claim identical(sorted(shown, block.dealt), shown),
    outline_for(shown) == Outline.sorted(shown[0].key, shown[shown.size - 1].key)

  deal = sorted(block.held, block.dealt)
  part_facts(block, index)
  orders.sorted_in_order(block.held, block.dealt)
  slice_in_order(deal, part.dealt_before, part.dealt_through(), block.dealt)
  slice_in_order(
    deal,
    part.dealt_before + start - part.start,
    part.dealt_before + end - part.start,
    block.dealt,
  )
  outlines.outline_in_order(shown, block.dealt)
}

proof fn stretch_split<T: Owned>(block: Block<T>, index: Int, position: Int) {
  require block.is_valid(),
    block.is_inside_part(index, position),
    block.parts[index].direction == block.dealt

  spec part = block.parts[index]
  spec head = Part {
    ..part,
    end: u32(position),
    outline: Outline.sorted(part.outline.first, block.items[position - 1].key),
  }

  spec tail = Part {
    ..part,
    start: u32(position),
    dealt_before: u32(part.dealt_before + position - part.start),
    outline: Outline.sorted(block.items[position].key, part.outline.last),
  }

  claim block.has_totals(),
    block.cover().has_room_for(part),
    block.cover().holds(head),
    block.cover().holds(tail)

  part_facts(block, index)
  shows_the_deal(block, index, part.start, position)
  shows_the_deal(block, index, position, part.end)
}

proof fn dealt_again<T: Owned>(before: Block<T>, after: Block<T>, index: Int) {
  require before.is_valid(), 0 <= index < before.parts.size

  spec part = before.parts[index]

  require before.is_in_stretch_as_dealt(part.start, part.end), part.direction == after.dealt
  require identical(after, Block { ..before, dealt: after.dealt })

  claim after.is_valid()

  part_facts(before, index)
  index_is(before, index, part.start)
  if after.dealt != before.dealt {
    prove identical(before.cover().drawn_by(part), before.cover().deal),
      identical(after.cover().drawn_by(part), after.cover().deal)
    orders.sorted_again(before.held, before.dealt, after.dealt)
    orders.sorted_again(before.held, after.dealt, after.dealt)
  }

  part_changed(before, after, index)
}

proof fn stretch_turned<T: Owned>(
  before: Block<T>,
  after: Block<T>,
  index: Int,
  direction: Direction,
) {
  require before.is_valid(),
    0 <= index < before.parts.size,
    before.parts[index].direction is not none

  spec was = before.parts[index]
  spec shown = before.slice(was.start, was.end)
  spec part = Part {
    ..was,
    direction,
    outline: Outline.sorted(was.outline.last, was.outline.first),
  }

  require not in_order(shown, direction),
    after.shows_at(before, was.start, sorted(shown, direction))
  require after.parts == before.parts.with_item_at(index, part)
  require identical(after, Block { ..before, parts: after.parts, items: after.items })

  claim after.is_valid(), after.is_one_stretch(was.start, was.end)

  other = was.direction else direction
  part_facts(before, index)
  stretch_facts(before, index, other)
  joins_facts(before)
  orders.sorted_again(before.cover().drawn_by(was), other, direction)
  orders.sorted_in_order(shown, direction)
  orders.turned_key(shown, other, direction, 0)
  orders.turned_key(shown, other, direction, shown.size - 1)
  outlines.outline_in_order(sorted(shown, direction), direction)
  splice_facts(before.items, after.items, was.start, shown.size, sorted(shown, direction))
  prove after.cover().holds(part)
  part_changed(before, after, index)
  joined_in_part(after, index)
}

proof fn splice_facts<T: Owned>(
  was: [Item<T>],
  now: [Item<T>],
  at: Int,
  gone: Int,
  added: [Item<T>],
) {
  require 0 <= at <= at + gone <= was.size, identical(now, was[..at] + added + was[at + gone..])
  claim now.size == was.size + added.size - gone
  claim identical(now[..at], was[..at]),
    identical(now[at..at + added.size], added),
    ends_with(now, was, at + gone)
  claim key_total(now) == key_total(was) + key_total(added) - key_total(was[at..at + gone])
}

// The same, of a splice that lies inside a range.
proof fn splice_inside<T: Owned>(
  was: [Item<T>],
  now: [Item<T>],
  at: Int,
  added: [Item<T>],
  start: Int,
  end: Int,
) {
  require 0 <= start <= at,
    at + added.size <= end <= was.size,
    identical(now, was[..at] + added + was[at + added.size..])
  claim now.size == was.size, identical(now[..start], was[..start]), ends_with(now, was, end)
  claim identical(
    now[start..end],
    was[start..end][..at - start] + added + was[start..end][at - start + added.size..],
  )
  claim key_total(now) == key_total(was) + key_total(added) - key_total(was[at..at + added.size])
}

proof fn singles_changed<T: Owned>(
  before: Block<T>,
  after: Block<T>,
  position: Int,
  added: [Item<T>],
) {
  require before.is_valid(),
    before.is_among_singles(position, position + added.size),
    position + added.size <= before.size

  spec index = before.index_at(position)
  spec was = before.part_at(position)
  spec skipped = was.dealt_before

  require 0 <= index < before.parts.size,
    0 <= was.start - skipped <= position - skipped,
    was.end - skipped <= before.singles.size
  require after.shows_at(before, position, added), after.has_sound_joins()
  require identical(
    after.singles,
    before.singles[..position - skipped]
      + added
      + before.singles[position - skipped + added.size..],
  )
  require after.singles_total
    == before.singles_total
      + key_total(added)
      - key_total(before.slice(position, position + added.size))
  require after.parts == before.parts.with_item_at(index, Part {
    ..was,
    outline: outline_for(after.singles[was.start - skipped..was.end - skipped]),
  })

  require after.trie == before.trie, after.dealt == before.dealt, identical(after.held, before.held)

  claim after.is_valid()

  part_facts(before, index)
  range_facts(before, was, position, position + added.size)
  splice_inside(before.items, after.items, position, added, was.start, was.end)
  splice_inside(
    before.singles,
    after.singles,
    position - skipped,
    added,
    was.start - skipped,
    was.end - skipped,
  )
  prove after.cover().holds(after.parts[index]) by {
    unfold after.cover().holds(after.parts[index])
  }

  part_changed(before, after, index)
}

proof fn tie_exchanged<T: Owned>(before: Block<T>, after: Block<T>, position: Int, item: Item<T>) {
  require before.is_valid(),
    0 <= position < before.size,
    before.part_at(position).direction is not none

  spec rank = before.rank_at(position)

  require 0 <= rank < before.held.size,
    item.key == before.held[rank].key,
    item.key == before.items[position].key
  require after.shows_at(before, position, [item]),
    identical(after.held, before.held[..rank] + [item] + before.held[rank + 1..])
  require identical(sorted(after.held, :ascending), after.held),
    after.trie?.tally.total() == key_total(after.held)
  require identical(after, Block { ..before, items: after.items, held: after.held })

  claim after.is_valid()

  (index, part) = (before.index_at(position), before.part_at(position))
  (window, offset) = (before.window_of(part), position - part.start)
  (was, now) = (before.cover(), after.cover())
  position_facts(before, position)
  part_facts(before, index)
  stretch_facts(before, index, window.direction)
  held_in_order(before)
  joins_facts(before)
  windows.shown_at(window, before.held, offset)
  unfold before.rank_at(position)
  at = orders.moved_to(before.held, :ascending, before.dealt, rank)
  orders.sorted_spliced(before.held, :ascending, before.dealt, rank, [item])
  prove part.dealt_before <= at < part.dealt_through()
  splice_inside(was.deal, now.deal, at, [item], part.dealt_before, part.dealt_through())
  splice_inside(was.items, now.items, position, [item], part.start, part.end)
  orders.sorted_in_order(before.held, before.dealt)
  slice_in_order(was.deal, part.dealt_before, part.dealt_through(), before.dealt)
  prove was.drawn_by(part)[at - part.dealt_before].key == item.key
  orders.sorted_spliced(
    was.drawn_by(part),
    before.dealt,
    window.direction,
    at - part.dealt_before,
    [item],
  )
  prove identical(now.shown_by(part), sorted(now.drawn_by(part), window.direction))
  orders.sorted_in_order(now.drawn_by(part), window.direction)
  outlines.outline_in_order(now.shown_by(part), window.direction)
  outlines.outline_in_order(was.shown_by(part), window.direction)
  prove now.holds(part) by { unfold now.holds(part) }
  part_changed(before, after, index)
}

// Whether taking out the item of a rank takes the one at an index out of the deal.
spec fn is_dealt_at<T: Owned>(held: [Item<T>], dealt: Direction, rank: Int, index: Int) -> Bool {
  opaque
  deal = sorted(held, dealt)
  0 <= rank < held.size
    and 0 <= index < held.size
    and identical(sorted(held[..rank] + held[rank + 1..], dealt), deal[..index] + deal[index + 1..])
}

proof fn dealt_without<T: Owned>(block: Block<T>, position: Int) {
  require block.is_valid(),
    block.is_in_stretch_as_dealt(position, position + 1),
    position < block.size

  spec part = block.part_at(position)
  spec direction = part.direction else block.dealt
  claim is_dealt_at(
    block.held,
    direction,
    block.rank_at(position),
    part.dealt_before + position - part.start,
  )

  (window, offset, rank) = (block.window_of(part), position - part.start, block.rank_at(position))
  as_dealt = Window { ..window, dealt: direction }
  prove rank == as_dealt.item_rank(block.held, offset)

  windows.shown_at(as_dealt, block.held, offset)
  orders.sorted_spliced(block.held, :ascending, direction, rank, [])
}

proof fn single_made<T: Owned>(
  before: Block<T>,
  after: Block<T>,
  index: Int,
  rank: Int,
  item: Item<T>,
) {
  require before.is_valid(),
    0 <= index < before.parts.size == after.parts.size,
    0 <= rank < before.held.size

  spec was = before.parts[index]
  spec at = before.singles_at(index)

  require was.end == was.start + 1,
    was.direction is not none,
    is_dealt_at(before.held, before.dealt, rank, was.dealt_before)
  require after.shows_at(before, was.start, [item]),
    after.dealt == before.dealt,
    after.has_sound_joins()
  require identical(after.held, before.held[..rank] + before.held[rank + 1..]),
    identical(sorted(after.held, :ascending), after.held)
  require if after.trie is some(trie) {
    trie.size() == after.held.size > 0 and trie.tally.total() == key_total(after.held)
  } else {
    after.held.size == 0
  }

  require 0 <= at <= before.singles.size,
    identical(after.singles, before.singles[..at] + [item] + before.singles[at..])
  require after.singles_total == before.singles_total + item.key
  require after.parts[index]
    == Part { ..was, direction: none, outline: Outline.sorted(item.key, item.key) }
  require every i in 0..index { after.parts[i] == before.parts[i] }
  require every i in index + 1..after.parts.size { after.parts[i].is_moved(before.parts[i], 0, 1) }

  claim after.is_valid()

  part_facts(before, index)
  splice_facts(before.items, after.items, was.start, 1, [item])
  splice_facts(before.singles, after.singles, at, 0, [item])
  splice_facts(before.cover().deal, after.cover().deal, was.dealt_before, 1, [])
  prove after.cover().holds(after.parts[index])

  part_changed(before, after, index)
}

// Whether the trie and the totals of a piece of a block go with its items.
spec fn Block.is_piece_of(self, whole: Block<T>, start: Int) -> Bool {
  @dealt == whole.dealt
    and @has_sound_joins()
    and @singles_total == key_total(@singles)
    and identical(@items, whole.slice(start, start + @size))
    and identical(sorted(@held, :ascending), @held)
    and if @trie is some(trie) {
      trie.size() == @held.size > 0 and trie.tally.total() == key_total(@held)
    } else {
      @held.size == 0
    }
}

proof fn head_is_valid<T: Owned>(whole: Block<T>, head: Block<T>, index: Int) {
  require whole.is_valid(), 0 <= index < whole.parts.size, head.is_piece_of(whole, 0)
  require 0 < head.size == whole.edge(index), head.parts == whole.parts[..index]
  require whole.cover().has_room_for(whole.parts[index]),
    identical(head.singles, whole.singles[..whole.singles_at(index)])
  require identical(head.cover().deal, whole.cover().deal[..whole.dealt_at(index)])
  claim head.is_valid()

  prove every i in 0..index { head.cover().holds(head.parts[i]) } by {
    earlier_part_holds(whole, head.cover(), i, index)
  }
}

proof fn tail_is_valid<T: Owned>(whole: Block<T>, tail: Block<T>, index: Int) {
  require whole.is_valid(),
    0 <= index < whole.parts.size,
    tail.is_piece_of(whole, whole.edge(index))
  require tail.size == whole.size - whole.edge(index), tail.parts.size == whole.parts.size - index
  require every i in 0..tail.parts.size {
    tail.parts[i].is_moved(whole.parts[index + i], whole.edge(index), whole.dealt_at(index))
  }

  require whole.cover().has_room_for(whole.parts[index]),
    identical(tail.singles, whole.singles[whole.singles_at(index)..])
  require identical(tail.cover().deal, whole.cover().deal[whole.dealt_at(index)..])
  claim tail.is_valid()

  prove every i in 0..tail.parts.size { tail.cover().holds(tail.parts[i]) } by {
    later_part_holds(whole, tail.cover(), index, index + i, tail.parts[i])
  }
}

spec fn Block.has_reached(self, index: Int) -> Bool {
  0 <= index <= @parts.size
    and 0 <= @edge(index) <= @size
    and @dealt_at(index) <= @held.size
    and 0 <= @singles_at(index) <= @singles.size
}

// What the first few parts show, followed by the rest of the deal.
spec fn Block.mixed(self, index: Int) -> [Item<T>] {
  opaque
  @slice(0, @edge(index)) + sorted(@held, @dealt)[min(@dealt_at(index), @held.size)..]
}

proof fn mixed_ends<T: Owned>(block: Block<T>) {
  require block.is_valid()
  claim identical(block.mixed(0), sorted(block.held, block.dealt)),
    identical(block.mixed(block.parts.size), block.items)
}

proof fn mixed_step<T: Owned>(block: Block<T>, index: Int) {
  require block.is_valid(), block.trie is not none, 0 <= index < block.parts.size

  spec part = block.parts[index]
  spec from = part.start
  spec to = part.end
  spec mixed = block.mixed(index)
  claim block.has_reached(index + 1),
    block.edge(index + 1) == part.end,
    block.dealt_at(index + 1) == part.dealt_through(),
    0 <= from < to
  claim if part.direction is some(direction) {
    to <= mixed.size
      and identical(
        block.mixed(index + 1),
        mixed[..from] + sorted(mixed[from..to], direction) + mixed[to..],
      )
      and (direction != block.dealt or identical(block.mixed(index + 1), mixed))
  } else {
    to == from + 1
      and from <= mixed.size
      and 0 <= block.singles_at(index)
      and identical(
        block.mixed(index + 1),
        mixed[..from] + [block.singles[block.singles_at(index)]] + mixed[from..],
      )
  }

  cover = block.cover()
  part_facts(block, index)
  if part.direction is none { return }

  orders.sorted_in_order(block.held, block.dealt)
  slice_in_order(cover.deal, part.dealt_before, part.dealt_through(), block.dealt)
}

proof fn singles_are_all<T: Owned>(block: Block<T>) {
  require block.is_valid(), block.trie is none
  claim identical(block.singles, block.items)

  prove every i in 0..block.items.size { identical(block.singles[i], block.items[i]) } by {
    position = i
    range_facts(block, block.part_at(position), position, position + 1)
  }
}

proof fn stretch_passed<T: Owned>(block: Block<T>, index: Int) {
  require block.is_valid(),
    block.trie is not none,
    0 <= index < block.parts.size,
    block.parts[index].direction is not none
  claim block.has_reached(index + 1), block.singles_at(index + 1) == block.singles_at(index)
  claim identical(
    sorted(block.mixed(index + 1), :ascending),
    sorted(block.mixed(index), :ascending),
  )

  (part, mixed) = (block.parts[index], block.mixed(index))
  (from, to, direction) = (part.start, part.end, part.direction else block.dealt)
  mixed_step(block, index)
  orders.sorted_again(mixed[from..to], direction, :ascending)
  orders.sorted_between(
    mixed[..from],
    sorted(mixed[from..to], direction),
    mixed[from..to],
    mixed[to..],
    :ascending,
  )
}

proof fn stretches_passed<T: Owned>(block: Block<T>, index: Int) {
  require block.is_valid(),
    block.trie is not none,
    block.has_reached(index),
    block.singles_at(index) == block.singles.size
  decreases block.parts.size - index
  claim identical(sorted(block.items, :ascending), sorted(block.mixed(index), :ascending))

  if index == block.parts.size { return }
  stretch_passed(block, index)
  stretches_passed(block, index + 1)
}

// How many of the first few parts are singles with a key below this one.
spec fn singles_below(parts: [Part], count: Int, key: Int) -> Int {
  parts[..count.clamp(0, parts.size)].count(
    part => part.direction is none and part.outline.first < key
  )
}

spec fn singles_ahead(parts: [Part], count: Int, dealt: Direction, key: Int) -> Int {
  if dealt is :ascending {
    singles_below(parts, count, key + 1)
  } else {
    singles_below(parts, count, 1 << 63) - singles_below(parts, count, key)
  }
}

spec fn is_seat_of_last(seat: Seat, parts: [Part], dealt: Direction) -> Bool {
  single = parts.last() else return false
  (count, key) = (parts.size - 1, single.outline.first)
  seat.direction == dealt
    and seat.ahead == single.dealt_before + singles_ahead(parts, count, dealt, key)
    and seat.tied == singles_below(parts, count, key + 1) - singles_below(parts, count, key)
}

proof fn singles_counted<T: Owned>(block: Block<T>, count: Int, limit: Int, key: Int) {
  require block.is_valid(), block.trie is not none, 0 <= count <= limit <= block.parts.size
  decreases count
  claim 0 <= block.singles_at(count) <= block.singles.size
  claim singles_below(block.parts[..limit], count, key)
    == count_below(block.singles[0..block.singles_at(count)], key)

  if count == 0 { return }
  (part, at) = (block.parts[count - 1], block.singles_at(count - 1))
  singles_counted(block, count - 1, limit, key)
  part_facts(block, count - 1)
  if part.direction is not none { return }
}

// In a list that's in order, the keys below one are all at one end.
proof fn count_in_head<T: Owned>(items: [Item<T>], direction: Direction, size: Int, key: Int) {
  require in_order(items, direction), 0 <= size <= items.size

  spec all = count_below(items, key)
  claim count_below(items[0..size], key)
    == if direction is :ascending { min(all, size) } else { max(all - (items.size - size), 0) }
  claim count_below(items[size..], key) == all - count_below(items[0..size], key),
    0 <= all <= items.size
}

// A single's seat is after the ties that are shown before it, and no others.
proof fn single_passed<T: Owned>(block: Block<T>, index: Int, item: Item<T>, seat: Seat) {
  require block.is_valid(),
    block.trie is not none,
    0 <= index < block.parts.size,
    block.parts[index].direction is none
  require block.singles.get(block.singles_at(index)) is some(single) and identical(single, item)

  spec others = sorted(block.mixed(index), :ascending)
  spec rank = seat.rank_in(others, item.key)

  require is_seat_of_last(seat, block.parts[..index + 1], block.dealt)

  claim block.has_reached(index + 1), block.singles_at(index + 1) == block.singles_at(index) + 1
  claim 0 < others.size < tries.max_size, 0 <= rank <= others.size
  claim identical(
    sorted(block.mixed(index + 1), :ascending),
    others[..rank] + [item] + others[rank..],
  )

  (part, key) = (block.parts[index], item.key)
  (front, back) = (block.slice(0, part.start), sorted(block.held, block.dealt)[part.dealt_before..])
  part_facts(block, index)
  mixed_step(block, index)
  prove identical(block.mixed(index), front + back)
  orders.sorted_with_one_more(front, item, back)
  counts_at(block, index, key)
  counts_at(block, index, key + 1)
  singles_counted(block, index, index + 1, 1 << 63)
  prove count_below(block.cover().deal, key) <= count_below(block.cover().deal, key + 1)
  prove singles_below(block.parts[..index + 1], index, key)
    <= singles_below(block.parts[..index + 1], index, key + 1)
  prove rank == count_below(front, key + 1) + count_below(back, key)
}

proof fn counts_at<T: Owned>(block: Block<T>, index: Int, key: Int) {
  require block.is_valid(), block.trie is not none, 0 <= index < block.parts.size

  spec deal = sorted(block.held, block.dealt)
  spec size = block.dealt_at(index)
  spec all = count_below(deal, key)
  spec dealt = if block.dealt is :ascending {
    min(all, size)
  } else {
    max(all - (deal.size - size), 0)
  }

  spec singles = singles_below(block.parts[..index + 1], index, key)
  claim size <= deal.size, 0 <= all <= deal.size, count_below(deal[size..], key) == all - dealt
  claim count_below(block.slice(0, block.edge(index)), key) == dealt + singles
  claim count_below(sorted(block.mixed(index), :ascending), key) == all + singles

  drawn_before(block, index, key)
  singles_counted(block, index, index + 1, key)
  orders.sorted_in_order(block.held, block.dealt)
  count_in_head(deal, block.dealt, size, key)
  orders.sorted_count(block.mixed(index), :ascending, key)
}
