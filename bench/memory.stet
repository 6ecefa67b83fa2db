// Leaves a million rows in short stretches, so that the peak memory can be measured from outside,
// as by `/usr/bin/time -v`. Its arguments are a pattern and the number of rows in each sort.
import random
import rangesort { Direction, Item, SortableList }

const size = 1_000_000

type Pattern = once | sliding | scattered

fn run(pattern: Pattern, length: Int) {
  var rng = random.new(1)
  var list = SortableList.new(List.filled_by(size, at => Item<Int> {
    key: rng.below(1_000_000_000),
    value: at,
  }))

  list.sort(0, size, :ascending)
  match pattern {
    :once => {}
    :sliding => for start in 0..size - length {
      list.sort(start, start + length, Direction.all[start % 2])
    }
    :scattered => for _ in 0..2 * size {
      start = rng.below(size - length)
      list.sort(start, start + length, Direction.all[rng.below(2)])
    }
  }

  Console.print("{list.work().splits} splits, {list.work().merges} merges")
}

fn main() -> u8 {
  if Env.args() is [name, number]
      and Pattern.from_name(name.utf8_lossy()) is some(pattern)
      and number.to_int() is some(length)
      and 0 <= length < size {
    run(pattern, length)
    return 0
  }

  Log.line("the arguments have to be once, sliding or scattered, and then a number of rows")
  2
}
