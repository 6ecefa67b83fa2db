// Checks that no kind of call costs much on a million items, whatever was done to them before. The
// limit is a time from the same machine, so a slow one doesn't need a looser limit.
import random
import rangesort { Direction, Item, SortableList }

const size = 1_000_000
const calls = 4000

// No call may take as long as a plain sort of this many items. The slowest takes about a tenth.
const plain_size = 5000

type Call =
  | long_sort
  | short_sort
  | sliding_sort
  | replace
  | get
  | items
  | total
  | is_sorted
  | move_anywhere
  | move_to_front
  | move_to_middle
  | move_to_end
  | move_and_sort
  | sort_and_drop

// What's done to the list before the calls are timed.
type History = unsorted | sorted | short_stretches | busy | grown

data TooSlow { what: Text }

fn make_call(edit list: SortableList<Int>, call: Call, turn: Int, edit rng: random.Rng) -> i128 {
  start = rng.below(size)
  end = start + rng.below(size - start + 1)
  direction = Direction.all[turn % 2]
  match call {
    :long_sort => list.sort(start, end, direction)
    :short_sort => list.sort(start, min(start + 2 + rng.below(30), size), direction)
    :sliding_sort => list.sort(turn % (size / 2), turn % (size / 2) + size / 2, direction)
    :replace => return list.replace(start, list.get(rng.below(size)) else panic("it's there")).key
    :get => return list.get(start)?.key else 0
    :items => return list.items(start, min(start + 20, size)).size
    :total => return list.total(start, end)
    :is_sorted => return Int(list.is_sorted(start, end, direction))
    :move_anywhere => move(edit list, start, rng.below(size))
    :move_to_front => move(edit list, size - 1, 0)
    :move_to_middle => move(edit list, 0, size / 2)
    :move_to_end => move(edit list, size / 2, size - 1)
    :move_and_sort => {
      move(edit list, start, rng.below(size))
      list.sort(0, size, :ascending)
    }
    :sort_and_drop => {
      list.sort(0, size, :descending)
      lowest = list.drop_lowest(0, start + 1, 1)
      list.insert(rng.below(size), lowest)
    }
  }

  0
}

fn move(edit list: SortableList<Int>, from: Int, to: Int) {
  row = list.remove(from, from + 1)
  list.insert(to, row)
}

// How many of the list's calls it makes.
table count_of(call: Call) -> Int {
  :move_and_sort or :sort_and_drop => 3
  :move_anywhere or :move_to_front or :move_to_middle or :move_to_end => 2
  else                             => 1
}

fn prepared(spread: Int, history: History) -> SortableList<Int> {
  var rng = random.new(1)
  var list =
    SortableList.new(List.filled_by(size, at => Item<Int> { key: rng.below(spread), value: at }))
  if history is :unsorted { return list }
  if history is :grown {
    var grown = SortableList<Int>.new([])
    for item in list.remove(0, size) { grown.insert(rng.below(grown.size() + 1), [item]) }
    return grown
  }

  list.sort(0, size, :ascending)
  for turn in 0..size / 16 {
    if history is :short_stretches { list.sort(16 * turn, 16 * turn + 9, :descending) }
    if history is :busy {
      _ = make_call(edit list, Call.all[rng.below(4)], turn, edit rng)
    }
  }

  list
}

// Returns the least mean time of several rounds. That leaves out the pauses of a busy machine, and
// the first round's merging of all that earlier calls left apart.
fn best_time<E>(count: Int, action: fn(Int) fails E) -> Duration fails E {
  var best = 24h
  for round in 0..5 {
    started = Clock.monotonic()
    for turn in round * count..(round + 1) * count { action(turn) }
    best = min(best, (Clock.monotonic() - started) / count)
  }

  best
}

// Returns the least time of several tries, each on a new copy of the list.
fn best_first_time<E>(
  before: SortableList<Int>,
  action: fn(edit SortableList<Int>) fails E,
) -> Duration fails E {
  var best = 24h
  for _ in 0..3 {
    var list = copy before
    started = Clock.monotonic()
    action(edit list)
    best = min(best, Clock.monotonic() - started)
  }

  best
}

// A drop from a range that doesn't run down has its own limit, of five first sorts of random keys.
// The slowest takes about two. The sort is timed afresh, since the machine's load may change.
fn check_searching_drops(before: SortableList<Int>, name: Str) {
  unsorted = prepared(1 << 40, :unsorted)
  limit = best_first_time(unsorted, (edit list) => list.sort(0, size, :descending)) * 5
  for count in [1, size / 10, size / 2, size] {
    time = best_first_time(before, (edit list) => { _ = list.drop_lowest(0, size, count) })
    if time > limit {
      fail TooSlow { what: "dropping {count}, {name}: {time}, against {limit}" }
    }
  }
}

fn main() {
  var rng = random.new(2), answers = i128(0)
  limit = best_time(100, _ => {
    var plain = List.filled_by(plain_size, at => Item<Int> { key: rng.below(1 << 40), value: at })
    plain.sort_by_int(item => item.key)
    answers += plain[0].value
  })

  for spread in [3, 1000, 1 << 40] {
    for history in History.all {
      before = prepared(spread, history)
      check_searching_drops(before, "{history.name}, keys below {spread}")
      for call in Call.all {
        var list = copy before
        time = best_time(calls, turn => answers += make_call(edit list, call, turn, edit rng))
          / count_of(call)
        what = "{call.name}, {history.name}, keys below {spread}: {time}, against {limit}"
        if time > limit { fail TooSlow { what } }
      }
    }
  }

  // The answers are printed so that the calls can't be dropped.
  Console.print("{answers}")
}
