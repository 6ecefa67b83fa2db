// Leaves a million rows in short stretches, so that the peak memory can be measured from outside,
// as by `/usr/bin/time -v`. Its arguments are a pattern, the number of rows in each sort, and the
// step between the places where a sort can start. A tile is a step long, plus up to that many rows.
import random
import rangesort { Direction, Item, SortableList }

const size = 1_000_000

type Pattern = once | sliding | scattered | tiling

fn run(pattern: Pattern, length: Int, step: Int) {
  var rng = random.new(1)
  var list = SortableList.new(List.filled_by(size, at => Item<Int> {
    key: rng.below(1_000_000_000),
    value: at,
  }))

  list.sort(0, size, :ascending)
  match pattern {
    :once => {}
    :sliding => for turn in 0..(size - length) / step {
      list.sort(turn * step, turn * step + length, Direction.all[turn % 2])
    }
    :scattered => for _ in 0..2 * size / step {
      start = rng.below(size - length).round_down(step)
      list.sort(start, start + length, Direction.all[rng.below(2)])
    }
    // Each round covers the list with sorts of a new length, so the blocks keep changing in size.
    :tiling => for round in 0..1000 {
      tile = step + rng.below(length + 1)
      for turn in 0..(size - 1) / tile {
        list.sort(turn * tile, (turn + 1) * tile + 1, Direction.all[turn % 2])
      }

      if round % 2 == 0 { list.sort(0, size, :ascending) }
    }
  }

  Console.print("{list.work().splits} splits, {list.work().merges} merges")
}

fn main() -> u8 {
  given = Env.args()
  numbers = given.filter_map(arg => arg.to_int())
  if given.first() is some(name)
      and Pattern.from_name(name.utf8_lossy()) is some(pattern)
      and numbers is [length, step]
      and 0 <= length < size
      and 0 < step <= size {
    run(pattern, length, step)
    return 0
  }

  Log.line("the arguments have to be once, sliding, scattered or tiling, and then ROWS and STEP")
  2
}
