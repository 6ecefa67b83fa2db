// Takes the same steps on a SortableList and on a plain list, and compares all that a user can see.
import random
import ../parts/row { Limits }
import ../rangesort { Direction, Item, SortableList, Work }

const tiny = Limits { leaf_items: 1, block_singles: 1, block_parts: 4, page_entries: 4 }
const small = Limits { leaf_items: 8, block_singles: 7, block_parts: 12, page_entries: 6 }
const usual = Limits {}

// With the usual limits a short list never needs a trie, so these give it one with the usual
// leaves.
const unpacked = Limits { block_singles: 1 }
const all_limits = [tiny, small, usual, unpacked]

// The numbers in a step are fitted to the size of the list.
type Step = sort(u16, u16, Direction) | replace(u16, Int)

type Pair {
  list: SortableList<Int>,
  plain: List<Item<Int>>,
  next_value: Int,
  is_edge: List<Bool>,  // Whether a stretch starts or ends at each position.
  work: Work = Work {},
}

// No two items have the same value, so a swap of equal keys is noticed.
fn Pair.new(keys: [Int], limits: Limits) -> Pair {
  plain = List.filled_by(keys.size, at => Item<Int> { key: keys[at], value: at })
  is_edge = List.filled(keys.size + 1, true)
  list = SortableList.with_limits(plain, limits)
  Pair { list, plain, next_value: keys.size, is_edge }
}

fn Pair.range(self, a: Int, b: Int) -> (Int, Int) {
  ends = (a % (@plain.size + 1), b % (@plain.size + 1))
  (min(ends.0, ends.1), max(ends.0, ends.1))
}

fn Pair.apply(edit self, step: Step) {
  match step {
    :sort(a, b, direction) => {
      (start, end) = @range(a, b)
      work = @list.work()
      @list.sort(start, end, direction)
      expect @list.work().splits <= work.splits + 2
      if is_in_order(@plain[start..end], direction) {
        expect @list.work() == work
      } else {
        @make_stretch(start, end)
      }

      @plain[start..end].sort_with((x, y) => must_precede(x, y, direction))
    }
    :replace(pick, key) => if @plain.size > 0 {
      position = Int(pick) % @plain.size
      item = Item { key, value: @next_value }
      @next_value += 1
      expect @list.replace(position, item) == @plain[position]
      if key != @plain[position].key { @make_stretch(position, position + 1) }
      @plain[position] = item
    }
  }

  expect @list.work() == @work
}

fn Pair.insert(edit self, position: Int, keys: [Int]) {
  items = List.filled_by(keys.size, at => Item<Int> { key: keys[at], value: @next_value + at })
  @next_value += keys.size
  @list.insert(position, items)
  if keys.size > 0 { @make_edge(position) }
  @is_edge.replace_range(position, position, List.filled(keys.size, true))
  @plain.replace_range(position, position, items)
  expect @list.work() == @work
}

fn Pair.remove(edit self, start: Int, end: Int) {
  expect @list.remove(start, end) == @plain[start..end]
  @take_out(start, end)
  expect @list.work() == @work
}

fn Pair.drop_lowest(edit self, start: Int, end: Int, count: Int) {
  var ranked = copy @plain[start..end]
  ranked.sort_with((x, y) => must_precede(x, y, :descending))
  lowest = ranked.last_items(count)
  expect @list.drop_lowest(start, end, count) == lowest

  going = Set.of(lowest.map(item => item.value))
  goes = @plain[start..end].map(item => going.has(item.value))
  var at = start
  for run in goes.chunks_by(is_going => is_going) {
    if run[0] { @take_out(at, at + run.size) } else { at += run.size }
  }

  expect @list.work() == @work
}

// Removes a range from the plain list, and counts the splits that it takes.
fn Pair.take_out(edit self, start: Int, end: Int) {
  if start < end {
    @make_edge(start)
    @make_edge(end)
  }

  @is_edge.remove_range(start, end)
  @plain.remove_range(start, end)
}

// Counts the splits and merges that it takes to make a range one stretch.
fn Pair.make_stretch(edit self, start: Int, end: Int) {
  @make_edge(start)
  @make_edge(end)
  @work.merges += @is_edge[start + 1..end].count(is_edge => is_edge)
  @is_edge[start + 1..end].fill(false)
}

fn Pair.make_edge(edit self, position: Int) {
  if not @is_edge[position] { @work.splits += 1 }
  @is_edge[position] = true
}

fn must_precede(a: Item<Int>, b: Item<Int>, direction: Direction) -> Bool {
  match direction {
    :ascending => a.key < b.key
    :descending => a.key > b.key
  }
}

fn is_in_order(items: [Item<Int>], direction: Direction) -> Bool {
  for at in 1..items.size {
    if must_precede(items[at], items[at - 1], direction) { return false }
  }

  true
}

fn Pair.compare_items(self) {
  expect @list.size() == @plain.size
  for position, item in @plain { expect @list.get(position) == item }
}

fn Pair.compare_range(self, start: Int, end: Int) {
  slice = @plain[start..end]
  expect @list.items(start, end) == slice
  expect @list.total(start, end) == slice.sum(item => i128(item.key))
  for direction in Direction.all {
    expect @list.is_sorted(start, end, direction) == is_in_order(slice, direction)
  }
}

fn Pair.compare_every_range(self) {
  for start in 0..=@plain.size {
    for end in start..=@plain.size { @compare_range(start, end) }
  }
}

test "it acts like a plain list, with any keys" (keys: List<Int>, steps: List<Step>) {
  var pair = Pair.new(keys, each(all_limits))
  for step in steps {
    pair.apply(step)
    pair.compare_items()
  }

  pair.compare_every_range()
}

test "it acts like a plain list, for any three sorts of a short one" {
  var pair = Pair.new(each([2, 1, 2, 0], [1, 0, 1, 1]), each(tiny, usual, unpacked))
  for _ in 0..3 {
    start = each(0..3)
    pair.apply(:sort(u16(start), u16(each(start + 2..=4)), each(Direction.all)))
    pair.compare_items()
  }

  pair.compare_every_range()
}

// Most ranges are short, so that there are many stretches for the long ones to merge.
test "it acts like a plain list, over a long run" {
  size = 300
  spread = each(1, 2, 20, 1 << 62)
  var rng = random.new(7)
  var pair = Pair.new(List.filled_by(size, _ => rng.below(spread) - spread / 2), each(all_limits))
  for _ in 0..400 {
    start = rng.below(size)
    end = min(start + rng.below(if rng.below(8) == 0 { size } else { 30 }), size)
    pair.apply(:sort(u16(start), u16(end), Direction.all[rng.below(2)]))
    if rng.below(3) == 0 {
      pair.apply(:replace(u16(rng.below(size)), rng.below(spread) - spread / 2))
    }

    pair.compare_items()
    pair.compare_range(start, end)
    for _ in 0..10 {
      near = rng.below(size)
      pair.compare_range(near, min(near + rng.below(40), size))
    }
  }
}

// Keys that are spread unevenly make deep tries, with tiny leaves beside long runs of ties.
type Keys = few | extremes | powers_of_two | mostly_zero | near_lowest | near_highest

fn Keys.draw(self, edit rng: random.Rng) -> Int {
  power = 1 << rng.below(63)
  match self {
    :few => rng.below(5) - 2
    :extremes => [Int.min_value(), Int.min_value() + 1, -1, 0, 1, Int.max_value()][rng.below(6)]
    :powers_of_two => if rng.below(2) == 0 { power } else { -power }
    :mostly_zero => if rng.below(6) == 0 { power } else { 0 }
    :near_lowest => Int.min_value() + rng.below(power)
    :near_highest => Int.max_value() - rng.below(power)
  }
}

// The proofs don't show that a call returns, so this looks for a panic or a hang as well. The list
// is long enough to fill several of the usual leaves, and most steps fall near the one before.
test "it acts like a plain list, with uneven keys and any limits" (
  seed: u64,
  first_keys: Keys,
  later_keys: Keys,
  drawn: Limits?,
) {
  var rng = random.new(seed), start = 0
  size = 1 + rng.below(1500)
  var pair = Pair.new(List.filled_by(size, _ => first_keys.draw(edit rng)), drawn else usual)
  for _ in 0..8 {
    longest = [3, 20, 200, size][rng.below(4)]
    for _ in 0..15 {
      start = if rng.below(4) == 0 { rng.below(size) } else { (start + rng.below(5)) % size }
      end = min(start + rng.below(longest + 1), size)
      pair.apply(:sort(u16(start), u16(end), Direction.all[rng.below(2)]))
      if rng.below(2) == 0 { pair.apply(:replace(u16(end), later_keys.draw(edit rng))) }
    }

    pair.compare_range(start, start + rng.below(size - start + 1))
  }

  pair.compare_items()
}

// Several singles and turned stretches come to share one trie, among its ties, before a sort takes
// them all in.
test "it acts like a plain list, when many steps fall inside one stretch" (seed: u32) {
  size = 60
  var rng = random.new(seed)
  spread = [2, 4, 12, 1000][rng.below(4)]
  limits = all_limits[rng.below(all_limits.size)]
  var pair = Pair.new(List.filled_by(size, _ => rng.below(spread)), limits)
  for _ in 0..3 {
    pair.apply(:sort(u16(rng.below(3)), u16(size - rng.below(3)), Direction.all[rng.below(2)]))
    for _ in 0..8 {
      start = rng.below(size)
      end = min(start + rng.below(12), size)
      pair.apply(
        if rng.below(3) == 0 {
          :sort(u16(start), u16(end), Direction.all[rng.below(2)])
        } else {
          :replace(u16(start), rng.below(spread))
        }
      )

      (from, to) = pair.range(rng.below(size + 1), rng.below(size + 1))
      pair.compare_range(from, to)
      pair.compare_range(start, end)
    }

    pair.compare_items()
  }
}

test "it acts like a plain list, when every item of a stretch is replaced" {
  size = 40
  var pair = Pair.new(List.filled_by(size, at => at % 7), each(all_limits))
  pair.apply(:sort(0, u16(size), each(Direction.all)))
  stride = each(1, 11, 39)
  for turn in 0..size {
    pair.apply(:replace(u16(turn * stride % size), 10 + turn % 3))
    pair.compare_range(0, size)
  }

  pair.apply(:sort(1, u16(size), :ascending))
  pair.compare_items()
}

test "it acts like a plain list, for any insertion into a stretch that's been partly turned" {
  var pair = Pair.new([2, 1, 2, 0, 1], each(tiny, usual, unpacked))
  pair.apply(:sort(0, 5, each(Direction.all)))
  pair.apply(:sort(u16(each(0, 1)), 5, each(Direction.all)))
  pair.insert(each(0..=5), [1, 2, 0].first_items(each(0..=3)))
  pair.compare_every_range()
  pair.apply(:sort(0, u16(pair.plain.size), each(Direction.all)))
  pair.compare_items()
}

test "it acts like a plain list, for any removal from a stretch that's been partly turned" {
  var pair = Pair.new([2, 1, 2, 0, 1, 1], each(tiny, usual, unpacked))
  pair.apply(:sort(0, 6, each(Direction.all)))
  pair.apply(:sort(u16(each(0, 1)), u16(each(5, 6)), each(Direction.all)))
  start = each(0..=6)
  pair.remove(start, each(start..=6))
  pair.compare_every_range()
  pair.apply(:sort(0, u16(pair.plain.size), each(Direction.all)))
  pair.compare_items()
}

test "it acts like a plain list, for any drop from a stretch that's been partly turned" {
  var pair = Pair.new([2, 1, 2, 0, 1, 1], each(tiny, usual, unpacked))
  pair.apply(:sort(0, u16(each(0, 6)), each(Direction.all)))
  pair.apply(:sort(u16(each(0, 1)), u16(each(4, 6)), each(Direction.all)))
  start = each(0..=6)
  end = each(start..=6)
  pair.drop_lowest(start, end, each(0..=end - start))
  pair.compare_every_range()
  pair.apply(:sort(0, u16(pair.plain.size), each(Direction.all)))
  pair.compare_items()
}

// The list starts empty, and is sometimes emptied again. Most steps fall near the one before.
test "it acts like a plain list, as rows come and go" (seed: u64, keys: Keys, drawn: Limits?) {
  var rng = random.new(seed), start = 0
  var pair = Pair.new([], drawn else all_limits[rng.below(all_limits.size)])
  for _ in 0..4 {
    pair.insert(
      rng.below(pair.plain.size + 1),
      List.filled_by(rng.below(400), _ => keys.draw(edit rng)),
    )
    if rng.below(3) > 0 {
      pair.apply(:sort(0, u16(pair.plain.size), Direction.all[rng.below(2)]))
    }

    for _ in 0..45 {
      size = pair.plain.size
      start = if rng.below(3) == 0 { rng.below(size + 1) } else { min(start + rng.below(5), size) }
      length = rng.below([2, 4, 20, 200][rng.below(4)])
      end = min(start + length, size)
      match rng.below(6) {
        0 => pair.insert(start, List.filled_by(length, _ => keys.draw(edit rng)))
        1 => pair.remove(start, end)
        2 => pair.apply(:replace(u16(end), keys.draw(edit rng)))
        3 => pair.drop_lowest(start, end, rng.below(end - start + 1))
        4 => pair.drop_lowest(0, size, end - start)
        else => pair.apply(:sort(u16(start), u16(end), Direction.all[rng.below(2)]))
      }

      pair.compare_range(max(start - 3, 0), min(start + 3, pair.plain.size))
    }

    (from, to) = pair.range(rng.below(1 << 16), rng.below(1 << 16))
    pair.compare_range(from, to)
    if rng.below(4) == 0 { pair.remove(0, pair.plain.size) }
  }

  pair.compare_items()
}

// Each time that it halves, its blocks move, with their turned stretches, singles and joins.
test "it acts like a plain list, as it dwindles to nothing" (
  seed: u64,
  keys: Keys,
  drawn: Limits?,
) {
  var rng = random.new(seed)
  limits = drawn else all_limits[rng.below(all_limits.size)]
  var pair = Pair.new(List.filled_by(rng.below(1500), _ => keys.draw(edit rng)), limits)
  while pair.plain.size > 0 {
    size = pair.plain.size
    for longest in [size, 200, 20, 3] {
      length = rng.below(min(longest, size) + 1)
      at = rng.below(size - length + 1)
      pair.apply(:sort(u16(at), u16(at + length), Direction.all[rng.below(2)]))
    }

    pair.apply(:replace(u16(rng.below(size)), keys.draw(edit rng)))
    count = 1 + rng.below(size.ceil_div(2))
    start = rng.below(size - count + 1)
    if rng.below(3) == 0 {
      pair.drop_lowest(start, size, count)
    } else {
      pair.remove(start, start + count)
    }

    pair.compare_range(0, size - count)
  }
}
