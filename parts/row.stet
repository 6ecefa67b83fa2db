// A list's items, as a row of stretches that are each already sorted.
import ../rangesort { Item }
import ./positions { PositionSet }
import ./totals { RunningTotals }
import ./tries { Direction, Forest, Trie }

// How many times a stretch has been split in two, and how many times two have become one.
pub data Work { splits: Int = 0, merges: Int = 0 }

type Stretch { trie: Trie, direction: Direction }

pub type Row<T: Owned> {
  forest: Forest<T>,
  starts: PositionSet,
  stretches: List<Stretch>,  // By position. Only the entries at `starts` are in use.
  // These are only right at the edges of stretches. A merge leaves that true with nothing to do.
  totals: RunningTotals,
  // Where keys go up, and where they go down. A step from one stretch to the next is marked at the
  // start of the second. The steps inside a stretch all share one mark, just after its start.
  rises: PositionSet,
  falls: PositionSet,
  pub readonly work: Work,
}

// At first, each item is a stretch by itself.
pub fn Row.new(take items: List<Item<T>>, leaf_limit: Int) -> Row<T> {
  require items.size <= tries.max_size

  keys = items.map(item => item.key)
  var forest = Forest<T>.new(leaf_limit), stretches = List<Stretch>()
  for item in take items {
    stretches.push(Stretch { trie: forest.single(item), direction: :ascending })
  }

  var starts = PositionSet.new(keys.size)
  var rises = PositionSet.new(keys.size), falls = PositionSet.new(keys.size)
  for position, key in keys {
    starts.add(position)
    if position > 0 and keys[position - 1] < key { rises.add(position) }
    if position > 0 and keys[position - 1] > key { falls.add(position) }
  }

  Row { forest, starts, stretches, totals: RunningTotals.new(keys), rises, falls, work: Work {} }
}

pub fn Row.size(self) -> Size { @stretches.size }

pub fn Row.item_at(self, position: Size) -> edit Item<T> {
  start = @start_of(position)
  stretch = @stretches[start]
  @forest.item_at(stretch.trie, stretch.direction, position - start)
}

pub fn Row.items<T: Owned + Copy>(self, start: Size, end: Size) -> List<Item<T>> {
  var items = List<Item<T>>()
  if start == end { return items }

  items.reserve_exact(end - start)

  var at = @start_of(start)
  while at < end {
    Stretch { trie, direction } = @stretches[at]
    @forest.collect(trie, direction, start - at, end - at, edit items)
    at = @end_of(at)
  }

  items
}

// Returns the total of the keys to the left of a position.
pub fn Row.total_before(self, position: Size) -> i128 {
  if position == @stretches.size { return @totals.before(position) }
  start = @start_of(position)
  Stretch { trie, direction } = @stretches[start]
  @totals.before(start) + match direction {
    :ascending => @forest.total_below(trie, position - start)
    :descending => trie.tally.total() - @forest.total_below(trie, trie.size() - (position - start))
  }
}

pub fn Row.is_sorted(self, start: Size, end: Size, direction: Direction) -> Bool {
  tested claim if @is_inside_stretch(start, end, direction) { result }

  if end - start < 2 { return true }
  first = @start_of(start)
  first_end = @end_of(first)
  if end <= first_end { return @is_part_sorted(first, start, end, direction) }

  // The marks cover all but the stretches at the two ends, which may be only partly in the range.
  last = @start_of(end - 1)
  wrong_step = match direction {
    :ascending => @falls.last_up_to(last)
    :descending => @rises.last_up_to(last)
  }

  if wrong_step is some(position) and position >= first_end { return false }
  @is_part_sorted(first, start, first_end, direction)
    and @is_part_sorted(last, last, end, direction)
}

// Tests a range inside the stretch that starts at `holder`. If that runs the other way, the range
// is only in order if all of its keys are equal.
fn Row.is_part_sorted(self, holder: Size, start: Size, end: Size, wanted: Direction) -> Bool {
  Stretch { trie, direction } = @stretches[holder]
  direction == wanted
    or @forest.item_at(trie, direction, start - holder).key
      == @forest.item_at(trie, direction, end - 1 - holder).key
}

pub fn Row.sort(edit self, start: Size, end: Size, direction: Direction) {
  tested claim if (old self).is_inside_stretch(start, end, direction) { identical(self, old self) }
  tested claim if (old self).is_sorted(start, end, direction) {
    identical(self, old self)
      and Forest.split never called
      and Forest.merge never called
      and Forest.gather never called
  }

  tested claim @work.splits <= old @work.splits + 2

  if @is_sorted(start, end, direction) { return }

  @cut(start)
  @cut(end)
  var (trie, next) = @take_stretches(start, end)
  while next < end {
    (later, after) = @take_stretches(next, end)
    trie = @forest.merge(trie, later)
    @work.merges += 1
    next = after
  }

  @starts.add(start)

  @stretches[start] = Stretch { trie, direction }
  @mark_edge(start)
  @mark_inside(start)
  @mark_edge(end)
}

// Puts an item at a position, and returns the old one. An item with another key becomes a stretch
// by itself, since it may not fit where it is.
pub fn Row.replace(edit self, position: Size, take item: Item<T>) -> Item<T> {
  change = i128(item.key) - @item_at(position).key
  if change == 0 { return replace(edit @item_at(position), item) }

  @cut(position)
  @cut(position + 1)
  @totals.add(position, change)
  var old_items = @forest.uproot(@stretches[position].trie)
  @stretches[position].trie = @forest.single(item)
  @mark_edge(position)
  @mark_edge(position + 1)
  old_items.remove(0)
}

// Makes a stretch start at `position`, unless one does already or that's the end of the row.
fn Row.cut(edit self, position: Size) {
  if position == @stretches.size { return }
  start = @start_of(position)
  if start == position { return }

  Stretch { trie, direction } = @stretches[start]
  (head, tail) = match direction {
    :ascending => @forest.split(trie, direction, position - start)
    :descending => {
      (low, high) = @forest.split(trie, direction, @end_of(start) - position)
      (high, low)
    }
  }

  @stretches[start].trie = head
  @stretches[position] = Stretch { trie: tail, direction }
  @starts.add(position)
  @totals.set_before(position, @totals.before(start) + head.tally.total())
  @mark_inside(start)
  @mark_edge(position)
  @mark_inside(position)
  @work.splits += 1
}

// Takes the stretch at `start` out of the row, or else all the single items from there to `limit`
// that come before a longer stretch. Returns their trie, and where they ended.
fn Row.take_stretches(edit self, start: Size, limit: Size) -> (Trie, Size) {
  var end = @dissolve(start)
  if end > start + 1 { return (@stretches[start].trie, end) }

  while end < limit and @end_of(end) == end + 1 { end = @dissolve(end) }
  @work.merges += end - start - 1
  var items = List<Item<T>>()
  for position in start..end { items.append(@forest.uproot(@stretches[position].trie)) }
  (@forest.gather(items), end)
}

// Forgets the start and the marks of a stretch, and returns its end.
fn Row.dissolve(edit self, start: Size) -> Size {
  end = @end_of(start)
  @starts.remove(start)
  for position in start..min(start + 2, end) {
    @rises.remove(position)
    @falls.remove(position)
  }

  end
}

// Marks the step between the stretches that meet at a position, if two do.
fn Row.mark_edge(edit self, position: Size) {
  if position == 0 or position == @stretches.size { return }
  (_, before) = @end_keys(@start_of(position - 1))
  (after, _) = @end_keys(position)
  @mark_step(position, before, after)
}

// Marks the steps inside the stretch that starts at `start`, if it has any.
fn Row.mark_inside(edit self, start: Size) {
  if @end_of(start) == start + 1 { return }
  (first, last) = @end_keys(start)
  @mark_step(start + 1, first, last)
}

fn Row.mark_step(edit self, position: Size, before: Int, after: Int) {
  @rises.set(position, before < after)
  @falls.set(position, before > after)
}

// Returns the first and last keys of the stretch that starts at `start`.
fn Row.end_keys(self, start: Size) -> (Int, Int) {
  Stretch { trie, direction } = @stretches[start]
  (low, high) = (@forest.key_at(trie, 0), @forest.key_at(trie, trie.size() - 1))
  match direction {
    :ascending => (low, high)
    :descending => (high, low)
  }
}

// Returns the start of the stretch that holds a position.
fn Row.start_of(self, position: Size) -> Size {
  @starts.last_up_to(position) else panic("the first stretch starts at 0")
}

// Returns the end of the stretch that starts at `start`.
fn Row.end_of(self, start: Size) -> Size { start + @stretches[start].trie.size() }

// Whether a range lies inside one stretch that runs in this direction.
pub spec fn Row.is_inside_stretch(self, start: Size, end: Size, direction: Direction) -> Bool {
  @starts.last_up_to(start) is some(holder)
    and @stretches.get(holder) is some(stretch)
    and stretch.direction == direction
    and end <= holder + stretch.trie.size()
}
