// Checks what a row costs, by counting its pieces. That gives the same answer on every machine.
import random

// The first three have long ranges, and the rest leave the row in short stretches.
type Pattern = scattered | flipping | halves | sliding | threes | mixed | replacing

// These are an eighth of the usual limits, so that a few thousand items have many blocks and
// levels.
const scaled = Limits { leaf_items: 40, block_singles: 16, block_parts: 4, page_entries: 8 }

fn sorted_row(size: Int, spread: Int, edit rng: random.Rng, limits: Limits = scaled) -> Row<Int> {
  items = List.filled_by(size, at => Item<Int> { key: rng.below(spread), value: at })
  var row = Row.new(items, limits)
  row.sort(0, size, :ascending)
  row
}

fn step(edit row: Row<Int>, pattern: Pattern, turn: Int, spread: Int, edit rng: random.Rng) {
  in_turn = Direction.all[turn % 2]
  at = rng.below(row.size)
  match pattern {
    :scattered => row.sort(at, at + rng.below(row.size - at + 1), in_turn)
    :flipping => row.sort(turn % 3, row.size - turn % 5, in_turn)
    :halves => row.sort(turn % (row.size / 2), turn % (row.size / 2) + row.size / 2, in_turn)
    :sliding => row.sort(turn % (row.size - 100), turn % (row.size - 100) + 100, in_turn)
    :threes => row.sort(at, min(at + 3, row.size), in_turn)
    :mixed => {
      row.sort(at, min(at + (1 << rng.below(14)), row.size), in_turn)
      _ = row.replace(rng.below(row.size), Item { key: rng.below(spread), value: turn })
    }
    :replacing => _ = row.replace(at, Item { key: rng.below(spread), value: turn })
  }
}

// Checks that no block has too much to look through, and returns their sizes.
fn checked_sizes(row: Row<Int>) -> List<Int> {
  var sizes = List<Int>(), at = 0
  while at < row.size {
    block = row.block_at(at).1
    if block.trie is none {
      expect block.size <= scaled.block_singles
    } else {
      expect block.stretch_count() <= scaled.block_parts + 1
    }

    sizes.push(block.size)
    at += block.size
  }

  sizes
}

test "sorting again and again never leaves many blocks or nodes" {
  size = 2000
  (pattern, spread) = (each(Pattern.all), each(2, 50, 1 << 30))
  var rng = random.new(8), row = sorted_row(size, spread, edit rng)
  for turn in 0..size {
    step(edit row, pattern, turn, spread, edit rng)
    if turn % 50 != 0 { continue }

    sizes = checked_sizes(row)
    expect every at in 1..sizes.size { sizes[at - 1] + sizes[at] > scaled.block_singles }
    expect sizes.size == row.blocks.slots.size - row.blocks.vacant.size
  }

  expect row.blocks.slots.size <= 2 * size / scaled.block_singles
  expect row.forest.peak_nodes() <= 8 * size / scaled.leaf_items
}

// The bounds are written out, so that they don't move if the limits do.
test "with the usual limits, a row has many items for each block and node" {
  size = 10_000
  (pattern, spread) = (each(Pattern.all), each(50, 1 << 30))
  var rng = random.new(10), row = sorted_row(size, spread, edit rng, Limits {})
  for turn in 0..size / 2 { step(edit row, pattern, turn, spread, edit rng) }
  expect row.blocks.slots.size <= size / 64
  expect row.forest.peak_nodes() <= size / 40
}

// Takes a row apart as a sort of all of it would, and returns the most singles that it gathers at
// once. That takes new memory for them all, and as much again to sort them.
fn longest_gather(take row: Row<Int>) -> Int {
  batch = row.batch_size()
  var longest = 0
  while row.size > 0 {
    is_singles = row.block_at(0).1.trie is none
    size = row.take_blocks(0, row.size, batch).trie.size()
    if is_singles { longest = max(longest, size) }
  }

  longest
}

test "a long sort after many short ones doesn't need room for a second copy of the row" {
  size = 100_000
  var rng = random.new(11), row = sorted_row(size, 1 << 30, edit rng, Limits {})
  for tile in [20, 23] {
    for turn in 0..(size - 1) / tile {
      row.sort(turn * tile, (turn + 1) * tile + 1, Direction.all[turn % 2])
    }
  }

  expect longest_gather(row) <= size / 10
}

test "whatever has split a row up, a later sort gathers only a small share of it at once" {
  size = 8000
  (pattern, spread) = (each(Pattern.all), each(2, 50, 1 << 30))
  var rng = random.new(12), row = sorted_row(size, spread, edit rng)
  for turn in 1..=4 * size {
    step(edit row, pattern, turn, spread, edit rng)
    if turn % size == 0 { expect longest_gather(row) <= size / 10 }
  }
}

// The most is 28 nodes. A sort that took its range apart would make thousands of nodes, as the
// first sort does.
test "a step makes only a few nodes and blocks for each level of the tries" {
  (size, steps) = (1 << 16, 1000)
  (pattern, spread) = (each(Pattern.all), each(2, 50, 1 << 30))
  var rng = random.new(9), row = sorted_row(size, spread, edit rng)
  (nodes, blocks) = (row.forest.nodes_made(), row.blocks.added)
  for turn in 0..steps { step(edit row, pattern, turn, spread, edit rng) }
  expect row.forest.nodes_made() - nodes <= 40 * steps
  expect row.blocks.added - blocks <= 6 * steps
}
