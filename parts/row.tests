// Checks what a row costs, by counting its pieces. That gives the same answer on every machine.
import random

// The first three have long ranges, and the rest leave the row in short stretches.
type Pattern = scattered | flipping | halves | sliding | threes | mixed | replacing

// These are an eighth of the usual limits, so that a few thousand items have many blocks and
// levels.
const scaled = Limits { leaf_items: 40, block_singles: 16, block_parts: 4, page_entries: 8 }

fn sorted_row(size: Int, spread: Int, edit rng: random.Rng, limits: Limits = scaled) -> Row<Int> {
  items = List.filled_by(size, at => Item<Int> { key: rng.below(spread), value: at })
  var row = Row.new(items, limits)
  row.sort(0, size, :ascending)
  row
}

fn step(edit row: Row<Int>, pattern: Pattern, turn: Int, spread: Int, edit rng: random.Rng) {
  in_turn = Direction.all[turn % 2]
  at = rng.below(row.size)
  match pattern {
    :scattered => row.sort(at, at + rng.below(row.size - at + 1), in_turn)
    :flipping => row.sort(turn % 3, row.size - turn % 5, in_turn)
    :halves => row.sort(turn % (row.size / 2), turn % (row.size / 2) + row.size / 2, in_turn)
    :sliding => row.sort(turn % (row.size - 100), turn % (row.size - 100) + 100, in_turn)
    :threes => row.sort(at, min(at + 3, row.size), in_turn)
    :mixed => {
      row.sort(at, min(at + (1 << rng.below(14)), row.size), in_turn)
      _ = row.replace(rng.below(row.size), Item { key: rng.below(spread), value: turn })
    }
    :replacing => _ = row.replace(at, Item { key: rng.below(spread), value: turn })
  }
}

// Checks that no block has too much to look through, and returns their sizes.
fn checked_sizes(row: Row<Int>) -> List<Int> {
  var sizes = List<Int>(), at = 0
  while at < row.size {
    block = row.block_at(at).1
    if block.trie is none {
      expect block.size <= scaled.block_singles
    } else {
      expect block.stretch_count() <= scaled.block_parts + 1
    }

    sizes.push(block.size)
    at += block.size
  }

  sizes
}

test "sorting again and again never leaves many blocks or nodes" {
  size = 2000
  (pattern, spread) = (each(Pattern.all), each(2, 50, 1 << 30))
  var rng = random.new(8), row = sorted_row(size, spread, edit rng)
  for turn in 0..size {
    step(edit row, pattern, turn, spread, edit rng)
    if turn % 50 != 0 { continue }

    sizes = checked_sizes(row)
    expect every at in 1..sizes.size { sizes[at - 1] + sizes[at] > scaled.block_singles }
    expect sizes.size == row.blocks.slots.size - row.blocks.vacant.size
  }

  expect row.blocks.slots.size <= 2 * size / scaled.block_singles
  expect row.forest.peak_nodes() <= 8 * size / scaled.leaf_items
}

// The bounds are written out, so that they don't move if the limits do.
test "with the usual limits, a row has many items for each block and node" {
  size = 10_000
  (pattern, spread) = (each(Pattern.all), each(50, 1 << 30))
  var rng = random.new(10), row = sorted_row(size, spread, edit rng, Limits {})
  for turn in 0..size / 2 { step(edit row, pattern, turn, spread, edit rng) }
  expect row.blocks.slots.size <= size / 64
  expect row.forest.peak_nodes() <= size / 40
}

// Takes a row apart as a sort of all of it would, and returns the most singles that it gathers at
// once. That takes new memory for them all, and as much again to sort them.
fn longest_gather(take row: Row<Int>) -> Int {
  batch = row.batch_size()
  var longest = 0
  while row.size > 0 {
    is_singles = row.block_at(0).1.trie is none
    size = row.take_blocks(0, row.size, batch).trie.size()
    if is_singles { longest = max(longest, size) }
  }

  longest
}

test "a long sort after many short ones doesn't need room for a second copy of the row" {
  size = 100_000
  var rng = random.new(11), row = sorted_row(size, 1 << 30, edit rng, Limits {})
  for tile in [20, 23] {
    for turn in 0..(size - 1) / tile {
      row.sort(turn * tile, (turn + 1) * tile + 1, Direction.all[turn % 2])
    }
  }

  expect longest_gather(row) <= size / 10
}

test "whatever has split a row up, a later sort gathers only a small share of it at once" {
  size = 8000
  (pattern, spread) = (each(Pattern.all), each(2, 50, 1 << 30))
  var rng = random.new(12), row = sorted_row(size, spread, edit rng)
  for turn in 1..=4 * size {
    step(edit row, pattern, turn, spread, edit rng)
    if turn % size == 0 { expect longest_gather(row) <= size / 10 }
  }
}

// The most is 28 nodes. A sort that took its range apart would make thousands of nodes, as the
// first sort does.
test "a step makes only a few nodes and blocks for each level of the tries" {
  (size, steps) = (1 << 16, 1000)
  (pattern, spread) = (each(Pattern.all), each(2, 50, 1 << 30))
  var rng = random.new(9), row = sorted_row(size, spread, edit rng)
  (nodes, blocks) = (row.forest.nodes_made(), row.blocks.added)
  for turn in 0..steps { step(edit row, pattern, turn, spread, edit rng) }
  expect row.forest.nodes_made() - nodes <= 40 * steps
  expect row.blocks.added - blocks <= 6 * steps
}

// Ways for rows to come and go. In `thinning`, a few rows outlive each batch that they came with.
type Turnover = feed | anywhere | ranking | thinning | refilling

fn new_items(count: Int, spread: Int, edit rng: random.Rng) -> List<Item<Int>> {
  List.filled_by(count, at => Item<Int> { key: rng.below(spread), value: at })
}

// Removes some rows and inserts as many. Returns how many that was.
fn turn_over(edit row: Row<Int>, turnover: Turnover, spread: Int, edit rng: random.Rng) -> Int {
  size = row.size
  (count, removed_at, inserted_at) = match turnover {
    :feed => (1, size - 1, 0)
    :anywhere => (1, rng.below(size), rng.below(size))
    :ranking => (1, 0, size / 2)
    :thinning => (50, rng.below(size - 50), rng.below(size - 50))
    :refilling => (size, 0, 0)
  }

  _ = row.remove(removed_at, removed_at + count)
  row.insert(inserted_at, new_items(count, spread, edit rng))
  if turnover is :ranking { row.sort(0, size, :ascending) }
  if turnover is :thinning | :refilling { row.sort(inserted_at, inserted_at + count, :descending) }
  count
}

test "rows that come and go never leave many blocks or nodes" {
  size = 1000
  (turnover, spread) = (each(Turnover.all), each(2, 50, 1 << 30))
  var rng = random.new(13), row = sorted_row(size, spread, edit rng)
  for _ in 0..100 {
    var passed = 0
    while passed < size / 10 { passed += turn_over(edit row, turnover, spread, edit rng) }

    sizes = checked_sizes(row)
    expect every at in 1..sizes.size { sizes[at - 1] + sizes[at] > scaled.block_singles }
    expect sizes.size == row.blocks.slots.size - row.blocks.vacant.size
  }

  expect row.blocks.slots.size <= 2 * size / scaled.block_singles
  expect row.forest.peak_nodes() <= 8 * size / scaled.leaf_items
}

// It looks in the vacant slots too.
fn items_kept(row: Row<Int>) -> Int {
  row.forest.items_kept() + row.blocks.slots.sum(block => block.singles.size)
}

test "a row keeps nothing of the items that were removed" {
  size = 1000
  (turnover, spread) = (each(Turnover.all), each(2, 1 << 30))
  var rng = random.new(14), row = sorted_row(size, spread, edit rng)
  for turn in 0..50 {
    step(edit row, :mixed, turn, spread, edit rng)
    _ = turn_over(edit row, turnover, spread, edit rng)
    expect items_kept(row) == size
  }

  _ = row.remove(0, size)
  expect items_kept(row) == 0 and row.blocks.vacant.size == row.blocks.slots.size
}

test "a row's coming or going makes only a few nodes and blocks, and so does the next sort" {
  (size, steps) = (1 << 16, 1000)
  (turnover, spread) = (each(Turnover.feed, :anywhere, :ranking), each(2, 50, 1 << 30))
  var rng = random.new(15), row = sorted_row(size, spread, edit rng)
  (nodes, blocks) = (row.forest.nodes_made(), row.blocks.added)
  for _ in 0..steps {
    _ = turn_over(edit row, turnover, spread, edit rng)
    row.sort(0, size, :ascending)
  }

  // Each step has three calls, and each call gets what a sort does above.
  expect row.forest.nodes_made() - nodes <= 40 * 3 * steps
  expect row.blocks.added - blocks <= 6 * 3 * steps
}

test "a row that's grown one item at a time has as few blocks as any other" {
  size = 2000
  place = each(0..4)
  var rng = random.new(16), row = Row<Int>.new([], scaled)
  for count in 0..size {
    row.insert([0, count / 2, count, rng.below(count + 1)][place], new_items(1, 50, edit rng))
  }

  expect checked_sizes(row).sum() == size
  expect row.blocks.slots.size <= 2 * size / scaled.block_singles
}

test "dropping again and again leaves few blocks and nodes, and nothing of what was dropped" {
  size = 1000
  (pattern, spread, count) = (each(Pattern.all), each(2, 1 << 30), each(5, 100, 900))
  var rng = random.new(19), row = sorted_row(size, spread, edit rng)
  for turn in 0..40 {
    step(edit row, pattern, turn, spread, edit rng)
    _ = row.drop_lowest(0, size, count)
    sizes = checked_sizes(row)
    expect every at in 1..sizes.size { sizes[at - 1] + sizes[at] > scaled.block_singles }
    expect items_kept(row) == size - count
    row.insert(rng.below(row.size + 1), new_items(count, spread, edit rng))
  }

  expect row.blocks.slots.size <= 2 * size / scaled.block_singles
  expect row.forest.peak_nodes() <= 8 * size / scaled.leaf_items
}

test "a drop that has to search makes only a few nodes and blocks, and so does the next sort" {
  (size, steps) = (1 << 15, 20)
  (direction, spread) = (each(Direction.all), each(2, 50, 1 << 30))
  var rng = random.new(20), row = sorted_row(size, spread, edit rng)
  (nodes, blocks) = (row.forest.nodes_made(), row.blocks.added)
  for turn in 0..steps {
    row.insert(rng.below(row.size), [Item { key: -1, value: turn }])
    _ = row.drop_lowest(0, row.size, 2)
    row.sort(0, row.size, direction)
  }

  expect row.forest.nodes_made() - nodes <= 40 * 3 * steps
  expect row.blocks.added - blocks <= 6 * 3 * steps
}

// Compacting makes every node and block again, so doing it too often would make hundreds a call.
test "a row whose size goes down and up makes only a few nodes and blocks a call" {
  size = 2048
  (lowest, spread) = (each(0, size / 2 - 1, size / 2, size - 1), each(2, 1 << 30))
  var rng = random.new(21), row = sorted_row(size, spread, edit rng), calls = 0
  (nodes, blocks) = (row.forest.nodes_made(), row.blocks.added)

  // It wavers at each size on its way down.
  for _ in 0..2 {
    while row.size > lowest {
      at = rng.below(row.size)
      row.insert(at, row.remove(at, at + 1))
      _ = row.remove(at, at + 1)
      calls += 3
    }

    while row.size < size {
      row.insert(rng.below(row.size + 1), new_items(1, spread, edit rng))
      row.sort(0, row.size, :ascending)
      calls += 2
    }
  }

  expect row.forest.nodes_made() - nodes <= 20 * calls
  expect row.blocks.added - blocks <= 6 * calls
}

test "a range's keys are those of its items" {
  size = 500
  (pattern, spread) = (each(Pattern.all), each(2, 50, 1 << 30))
  var rng = random.new(17), row = sorted_row(size, spread, edit rng)
  for turn in 0..100 {
    step(edit row, pattern, turn, spread, edit rng)
    start = rng.below(size + 1)
    end = start + rng.below(size - start + 1)
    expect row.keys(start, end) == row.items(start, end).map(item => item.key)
  }
}

// Each mark differs from the one before it with a chance of one in `run_size`.
fn random_marks(count: Int, run_size: Int, edit rng: random.Rng) -> List<Bool> {
  var marks = List.filled(count, rng.below(2) == 0)
  for at in 1..count { marks[at] = marks[at - 1] != (rng.below(run_size) == 0) }
  marks
}

test "removing marked items is just like removing each run of them" {
  size = 500
  (pattern, spread, run_size) = (each(Pattern.all), each(2, 1 << 30), each(1, 3, 20, 200))
  var rng = random.new(18), before = sorted_row(size, spread, edit rng)
  for turn in 0..100 {
    step(edit before, pattern, turn, spread, edit rng)
    if turn % 10 != 0 { continue }

    var at = rng.below(size), at_once = copy before, by_runs = copy before
    marks = random_marks(rng.below(size - at + 1), run_size, edit rng)
    removed = at_once.remove_marked(at, marks)
    var expected = List<Item<Int>>()
    for run in marks.chunks_by(mark => mark) {
      if run[0] { expected.append(by_runs.remove(at, at + run.size)) } else { at += run.size }
    }

    left = size - removed.size
    expect removed == expected and at_once.items(0, left) == by_runs.items(0, left)
    expect checked_sizes(at_once).sum() == left and items_kept(at_once) == left

    // A sort's merges show how many stretches were left.
    for direction in Direction.all {
      at_once.sort(0, left, direction)
      by_runs.sort(0, left, direction)
    }

    expect at_once.work == by_runs.work
  }
}
