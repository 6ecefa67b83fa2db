// Leaves a million rows in short stretches, so that the peak memory can be measured from outside,
// as by `/usr/bin/time -v`. Its arguments are a pattern, the number of rows in each sort, and the
// step between the places where a sort can start. A tile is a step long, plus up to that many rows.
//
// In a feed or a churn, that many rows come and go at once, until STEP million have passed through.
// A grown list starts empty, and gets them that many at a time, at multiples of the step.
// Culling is like a feed, but the rows that go are the lowest, wherever they are.
import random
import rangesort { Direction, Item, SortableList }

const size = 1_000_000

type Pattern = once | sliding | scattered | tiling | feed | churn | culling | grown

fn new_rows(count: Int, edit rng: random.Rng) -> List<Item<Int>> {
  List.filled_by(count, at => Item<Int> { key: rng.below(1_000_000_000), value: at })
}

fn run(pattern: Pattern, length: Int, step: Int) {
  var rng = random.new(1)
  batch = max(length, 1)
  var list = SortableList.new(new_rows(if pattern is :grown { 0 } else { size }, edit rng))
  while list.size() < size {
    list.insert(rng.below(list.size() + 1).round_down(step), new_rows(batch, edit rng))
  }

  list.sort(0, size, :ascending)
  match pattern {
    :once | :grown => {}
    :sliding => for turn in 0..(size - length) / step {
      list.sort(turn * step, turn * step + length, Direction.all[turn % 2])
    }
    :scattered => for _ in 0..2 * size / step {
      start = rng.below(size - length).round_down(step)
      list.sort(start, start + length, Direction.all[rng.below(2)])
    }
    // Each round covers the list with sorts of a new length, so the blocks keep changing in size.
    :tiling => for round in 0..1000 {
      tile = step + rng.below(length + 1)
      for turn in 0..(size - 1) / tile {
        list.sort(turn * tile, (turn + 1) * tile + 1, Direction.all[turn % 2])
      }

      if round % 2 == 0 { list.sort(0, size, :ascending) }
    }
    :feed => for _ in 0..step * size / batch {
      list.insert(0, new_rows(batch, edit rng))
      list.remove(size, size + batch)
    }
    :culling => for _ in 0..step * size / batch {
      list.insert(0, new_rows(batch, edit rng))
      list.drop_lowest(0, size + batch, batch)
    }
    :churn => for _ in 0..step * size / batch {
      list.insert(rng.below(size + 1), new_rows(batch, edit rng))
      start = rng.below(size + 1)
      list.remove(start, start + batch)
      if rng.below(100_000) < batch { list.sort(0, size, Direction.all[rng.below(2)]) }
    }
  }

  Console.print("{list.work().splits} splits, {list.work().merges} merges")
}

fn main() -> u8 {
  given = Env.args()
  numbers = given.filter_map(arg => arg.to_int())
  if given.first() is some(name)
      and Pattern.from_name(name.utf8_lossy()) is some(pattern)
      and numbers is [length, step]
      and 0 <= length < size
      and 0 < step <= size {
    run(pattern, length, step)
    return 0
  }

  names = Pattern.all.map(each => each.name).join(", ")
  Log.line("the arguments have to be one of {names}, and then ROWS and STEP")
  2
}
