// A block is a run of the row's positions. It holds either one stretch, or some single items, each
// of which counts as a stretch by itself.
//
// Positions here are the row's, and have to be in the block.
import ../rangesort { Item }
import ./outlines { Outline }
import ./tallies { tally_of }
import ./tries { Direction, Forest, Spot, Trie }
import ./windows { Window }

pub type Block<T: Owned> {
  pub readonly start: Int,
  pub readonly end: Int,
  pub readonly trie: Trie?,
  direction: Direction = :ascending,
  pub singles: List<Item<T>> = [],
}

pub type Place = single(Int) | in_trie(Spot)

pub fn Block.of_singles(start: Int, take singles: List<Item<T>>) -> Block<T> {
  Block { start, end: start + singles.size, trie: none, singles }
}

pub fn Block.of_trie(start: Int, trie: Trie, direction: Direction) -> Block<T> {
  Block { start, end: start + trie.size(), trie, direction }
}

pub fn Block.stretch_count(self) -> Int { @singles.size + Int(@trie is not none) }

// Whether a position is in a stretch that started before it.
pub fn Block.is_mid_stretch(self, position: Int) -> Bool { @trie is not none and position > @start }

pub fn Block.locate(self, forest: Forest<T>, position: Int) -> Place {
  trie = @trie else return :single(position - @start)
  :in_trie(forest.locate(trie, Window.whole(trie.size(), @direction), position - @start))
}

// Adds to `out` the items of a range, which may go on past the block.
pub fn Block.collect<T: Owned + Copy>(
  self,
  forest: Forest<T>,
  start: Int,
  end: Int,
  edit out: List<Item<T>>,
) {
  trie = @trie else return out.extend(@singles[start - @start..min(end, @end) - @start])
  window = Window.whole(trie.size(), @direction)
  forest.collect(trie, window, start - @start, min(end, @end) - @start, edit out)
}

pub fn Block.whole_total(self) -> i128 {
  (@trie?.tally.total() else 0) + tally_of(@singles).total()
}

pub fn Block.total(self, forest: Forest<T>, start: Int, end: Int) -> i128 {
  trie = @trie else return tally_of(@singles[start - @start..end - @start]).total()
  (low, high) = @ranks(start, end)
  forest.total_below(trie, high) - forest.total_below(trie, low)
}

// Returns the outline of a range that isn't empty.
pub fn Block.outline(self, forest: Forest<T>, start: Int, end: Int) -> Outline {
  trie = @trie else return outline_of(@singles[start - @start..end - @start])
  (low, high) = @ranks(start, end)
  (lowest, highest) = (forest.key_at(trie, low), forest.key_at(trie, high - 1))
  match @direction {
    :ascending => Outline.sorted(lowest, highest)
    :descending => Outline.sorted(highest, lowest)
  }
}

pub fn Block.is_sorted(self, forest: Forest<T>, start: Int, end: Int, wanted: Direction) -> Bool {
  @is_one_stretch_running(wanted) or @outline(forest, start, end).is_sorted(wanted)
}

pub fn Block.is_one_stretch_running(self, direction: Direction) -> Bool {
  @trie is not none and @direction == direction
}

// Ends the block at a position inside it, and returns the rest.
pub fn Block.split_off(edit self, edit forest: Forest<T>, position: Int) -> Block<T> {
  (head_size, tail_size) = (position - @start, @end - position)
  @end = position
  trie = @trie else {
    tail = @singles.split_off(head_size)
    @singles.shrink_to_fit()
    return Block.of_singles(position, tail)
  }

  is_ascending = @direction is :ascending
  (low, high) = forest.split(trie, @direction, if is_ascending { head_size } else { tail_size })
  @trie = if is_ascending { low } else { high }
  Block.of_trie(position, if is_ascending { high } else { low }, @direction)
}

// Returns the ranks in the trie that have the same keys as a range of positions.
fn Block.ranks(self, start: Int, end: Int) -> (Int, Int) {
  match @direction {
    :ascending => (start - @start, end - @start)
    :descending => (@end - end, @end - start)
  }
}

fn outline_of<T: Owned>(items: [Item<T>]) -> Outline {
  var outline = Outline.sorted(items[0].key, items[0].key)
  for item in items[1..] { outline = outline.then(Outline.sorted(item.key, item.key)) }
  outline
}
