// The order of a list's items, as a row of stretches that are each already sorted.
//
// This knows each item only by its key and its slot, which is where it was when the list was made.
import ./positions { PositionSet }
import ./totals { RunningTotals }
import ./tries { Direction, Forest, Trie }

// How many times a stretch has been split in two, and how many times two have become one.
pub data Work { splits: Int = 0, merges: Int = 0 }

type Stretch { trie: Trie, direction: Direction }

pub type Row {
  forest: Forest,
  starts: PositionSet,
  stretches: List<Stretch>,  // By position. Only the entries at `starts` are in use.
  // These are only right at the edges of stretches. A merge leaves that true with nothing to do.
  totals: RunningTotals,
  pub readonly work: Work,
}

// At first, each item is a stretch by itself.
pub fn Row.new(keys: [Int]) -> Row {
  require keys.size <= tries.max_size

  var starts = PositionSet.new(keys.size)
  for position in 0..keys.size { starts.add(position) }

  Row {
    forest: Forest.new(keys),
    starts,
    stretches: List.filled_by(keys.size, slot => Stretch {
      trie: tries.leaf(slot),
      direction: :ascending,
    }),
    totals: RunningTotals.new(keys),
    work: Work {},
  }
}

pub fn Row.slot_at(self, position: Size) -> Size {
  start = @start_of(position)
  stretch = @stretches[start]
  @forest.slot_at(stretch.trie, stretch.direction, position - start)
}

// Returns the total of the keys to the left of a position.
pub fn Row.total_before(self, position: Size) -> i128 {
  if position == @stretches.size { return @totals.before(position) }
  start = @start_of(position)
  stretch = @stretches[start]
  @totals.before(start) + @forest.total_before(stretch.trie, stretch.direction, position - start)
}

pub fn Row.sort(edit self, start: Size, end: Size, direction: Direction) {
  if end - start < 2 { return }
  holder = @start_of(start)
  if end <= @end_of(holder) and @stretches[holder].direction == direction { return }

  @cut(start)
  @cut(end)
  var trie = @stretches[start].trie, next = @end_of(start)
  while next < end {
    later = @stretches[next].trie
    @starts.remove(next)
    next = @end_of(next)
    trie = @forest.merge(trie, later)
    @work.merges += 1
  }

  @stretches[start] = Stretch { trie, direction }
}

// Changes the key at a position. The item leaves its stretch, since it may no longer fit there.
pub fn Row.set_key(edit self, position: Size, key: Int) {
  @cut(position)
  @cut(position + 1)
  @totals.add(position, key - @forest.summary(@stretches[position].trie).total)
  @forest.set_key(@slot_at(position), key)
}

// Makes a stretch start at `position`, unless one does already or that's the end of the row.
fn Row.cut(edit self, position: Size) {
  if position == @stretches.size { return }
  start = @start_of(position)
  if start == position { return }

  Stretch { trie, direction } = @stretches[start]
  (head, tail) = @forest.split(trie, direction, position - start)
  @stretches[start].trie = head
  @stretches[position] = Stretch { trie: tail, direction }
  @starts.add(position)
  @totals.set_before(position, @totals.before(start) + @forest.summary(head).total)
  @work.splits += 1
}

// Returns the start of the stretch that holds a position.
fn Row.start_of(self, position: Size) -> Size {
  @starts.last_up_to(position) else panic("the first stretch starts at 0")
}

// Returns the end of the stretch that starts at `start`.
fn Row.end_of(self, start: Size) -> Size { start + @forest.size(@stretches[start].trie) }
