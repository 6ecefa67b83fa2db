// What's true of a block between calls. Only the proofs use this.
part of blocks

// Whether the parts lie end to end, and between them show each of the trie's items and each single.
pub spec fn Block.is_valid(self) -> Bool {
  opaque

  claim if result { 0 < @size <= tries.max_size and @items.size == @size }

  claim if result { (@trie is none) == (@held.size == 0) }

  @has_totals() and @has_parts() and every index: Int {
    if @joins.has(index) { @trie is none and 0 < index < @singles.size }
  }
}

// Whether it's valid, and its trie has the items that it counts on.
pub spec fn Block.is_in(self, forest: Forest<T>) -> Bool {
  @is_valid() and forest.is_valid() and identical(forest.items_of(@trie), @held)
}

// The items at some of its positions.
pub spec fn Block.slice(self, start: Int, end: Int) -> [Item<T>] {
  if 0 <= start <= end <= @items.size { @items[start..end] } else { [] }
}

// Whether a position is in the same stretch as the one before it.
pub spec fn Block.is_joined(self, position: Int) -> Bool {
  opaque

  claim if result { 0 < position < @size }

  0 < position < @size
    and if @trie is none { @joins.has(position) } else { @part_at(position).start < position }
}

// Whether a call has put these items at a position, and left the rest where they were.
pub spec fn Block.shows_at(self, before: Block<T>, position: Int, items: [Item<T>]) -> Bool {
  @size == before.size and identical(@items, before.spliced(position, items))
}

spec fn Block.spliced(self, position: Int, items: [Item<T>]) -> [Item<T>] {
  @slice(0, position) + items + @slice(position + items.size, @size)
}

pub spec fn Block.is_one_stretch(self, start: Int, end: Int) -> Bool {
  not @is_joined(start)
    and not @is_joined(end)
    and every position in start + 1..end { @is_joined(position) }
}

// Whether the parts are as they were, but that none now lies across a position.
pub spec fn Block.is_split_from(self, before: Block<T>, position: Int) -> Bool {
  every at in 0..@size {
    (part, was) = (@part_at(at), before.part_at(at))
    part.direction == was.direction
      and part.start == (if was.start < position <= at { position } else { Int(was.start) })
      and part.end == if at < position < was.end { position } else { Int(was.end) }
  }
}

// Whether a call has at most regrouped the items.
pub spec fn Block.is_like(self, before: Block<T>) -> Bool {
  @is_valid()
    and @size == before.size
    and @trie == before.trie
    and identical(@items, before.items)
    and identical(@held, before.held)
}

// Whether the item at a position is kept at a place.
pub spec fn Block.keeps_at(self, forest: Forest<T>, position: Int, place: Place) -> Bool {
  part = @part_at(position)
  item = @items.get(position) else return false
  match place {
    :single(index) =>
      part.direction is none and @singles.get(index) is some(single) and identical(single, item)
    :in_trie(spot) => part.direction is not none
      and @trie is some(trie)
      and forest.has_spot(trie, spot)
      and identical(forest.items_of(trie)[spot.rank], item)
      and spot.rank == @rank_at(position)
  }
}

pub spec fn Block.is_in_stretch_as_dealt(self, start: Int, end: Int) -> Bool {
  part = @part_at(start)
  0 <= start < end <= part.end
    and part.direction is some(direction)
    and (direction == @dealt or part.end - part.start == @held.size)
}

pub spec fn Block.is_among_singles(self, start: Int, end: Int) -> Bool {
  0 <= start < end <= @part_at(start).end and @part_at(start).direction is none
}

spec fn Block.is_in_part(self, part: Part, start: Int, end: Int) -> Bool {
  0 <= start < end <= min(part.end, @size) and part == @part_at(start)
}

spec fn Block.rank_at(self, position: Int) -> Int {
  opaque
  part = @part_at(position)
  window = @window_of(part)
  offset = position - part.start
  if window.fits(@held.size) and 0 <= offset < window.high - window.low {
    window.item_rank(@held, offset)
  } else {
    0
  }
}

spec fn Block.window_of(self, part: Part) -> Window {
  size = min(@held.size, tries.max_size)
  (first, last) = (part.dealt_before, part.dealt_before + part.end - part.start)
  (low, high) = if @dealt is :ascending { (first, last) } else { (size - last, size - first) }
  Window { low, high, dealt: @dealt, direction: part.direction else @dealt }
}

spec fn Block.index_at(self, position: Int) -> Int { index_in(@parts, position) }

spec fn index_in(parts: [Part], position: Int) -> Int {
  opaque
  parts.find_where(part => position < part.end) else 0
}

spec fn Block.part_at(self, position: Int) -> Part {
  @parts.get(@index_at(position))
    else Part { start: 0, end: 0, dealt_before: 0, direction: none, outline: Outline.sorted(0, 0) }
}

spec fn Block.has_totals(self) -> Bool {
  0 < @size <= tries.max_size
    and @items.size == @size == @held.size + @singles.size
    and @singles_total == key_total(@singles)
    and identical(sorted(@held, :ascending), @held)
    and if @trie is some(trie) {
      @held.size > 0 and trie.size() == @held.size and trie.tally.total() == key_total(@held)
    } else {
      @held.size == 0
    }
}

spec fn Block.has_parts(self) -> Bool {
  are_end_to_end(@parts, @size, @held.size)
    and every i in 0..@parts.size { @cover().holds(@parts[i]) }
}

spec fn are_end_to_end(parts: [Part], end: Int, dealt_through: Int) -> Bool {
  opaque
  parts.size > 0
    and parts[0].start == 0
    and parts[0].dealt_before == 0
    and parts[parts.size - 1].end == end
    and parts[parts.size - 1].dealt_through() == dealt_through
    and every i in 1..parts.size {
      parts[i].start == parts[i - 1].end and parts[i].dealt_before == parts[i - 1].dealt_through()
    }
}

spec fn Part.dealt_through(self) -> Int {
  @dealt_before + if @direction is none { 0 } else { @end - @start }
}

// What a block's parts draw on. The deal is the trie's items, in the order that they were dealt.
spec data Cover<T: Owned> { items: List<Item<T>>, deal: List<Item<T>>, singles: List<Item<T>> }

spec fn Block.cover(self) -> Cover<T> {
  Cover { items: @items, deal: sorted(@held, @dealt), singles: @singles }
}

spec fn Cover.singles_before(self, part: Part) -> Int { part.start - part.dealt_before }

spec fn Cover.singles_through(self, part: Part) -> Int { part.end - part.dealt_through() }

spec fn Cover.has_room_for(self, part: Part) -> Bool {
  part.start < part.end <= @items.size
    and part.dealt_through() <= @deal.size
    and 0 <= @singles_before(part)
    and @singles_through(part) <= @singles.size
    and (part.direction is not none or @deal.size == 0 or part.end == part.start + 1)
}

spec fn Cover.shown_by(self, part: Part) -> [Item<T>] {
  require @has_room_for(part)

  @items[part.start..part.end]
}

spec fn Cover.drawn_by(self, part: Part) -> [Item<T>] {
  require @has_room_for(part)

  if part.direction is none {
    @singles[@singles_before(part)..@singles_through(part)]
  } else {
    @deal[part.dealt_before..part.dealt_through()]
  }
}

// Whether a part shows the items that it draws, sorted its own way if it's a stretch.
spec fn Cover.holds(self, part: Part) -> Bool {
  opaque
  @has_room_for(part)
    and part.outline == outline_for(@shown_by(part))
    and identical(
      @shown_by(part),
      if part.direction is some(direction) {
        sorted(@drawn_by(part), direction)
      } else {
        @drawn_by(part)
      },
    )
}

// Where the part with an index starts, or else where the last one ends.
spec fn Block.edge(self, index: Int) -> Int {
  if @parts.get(index) is some(part) { part.start } else { @size }
}

spec fn Block.dealt_at(self, index: Int) -> Int {
  if @parts.get(index) is some(part) { part.dealt_before } else { @held.size }
}

spec fn Block.singles_at(self, index: Int) -> Int { @edge(index) - @dealt_at(index) }
