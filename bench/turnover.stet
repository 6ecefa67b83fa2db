// Times inserting and removing on a million rows, in each kind of place and after each history.
import random
import rangesort { Item, SortableList }

const size = 1_000_000
const calls = 50_000

type History = unsorted | sorted | short_stretches | grown
type Place = front | middle | end | anywhere

fn Place.pick(self, last: Int, edit rng: random.Rng) -> Int {
  match self {
    :front => 0
    :middle => last / 2
    :end => last
    :anywhere => rng.below(last + 1)
  }
}

fn new_rows(count: Int, edit rng: random.Rng) -> List<Item<Int>> {
  List.filled_by(count, at => Item<Int> { key: rng.below(1 << 40), value: at })
}

fn prepared(history: History, edit rng: random.Rng) -> SortableList<Int> {
  var list = SortableList.new(new_rows(if history is :grown { 0 } else { size }, edit rng))
  while list.size() < size {
    list.insert(rng.below(list.size() + 1), new_rows(1, edit rng))
  }

  if history is :sorted | :short_stretches { list.sort(0, size, :ascending) }
  if history is :short_stretches {
    for start in 0..size by 16 { list.sort(start, start + 9, :descending) }
  }

  list
}

// Returns the mean time of a call, in nanoseconds.
fn time<E>(count: Int, call: fn() fails E) -> Text fails E {
  started = Clock.monotonic()
  for _ in 0..count { call() }
  ((Clock.monotonic() - started).micros() * 1000 / count).with_commas().pad_start(8)
}

fn main() {
  var rng = random.new(1)
  for history in History.all {
    before = prepared(history, edit rng)
    for place in Place.all {
      var line = "{history.name}, {place.name}".pad_end(26)
      for rows in [1, 1000] {
        var list = copy before
        inserting = time(
          calls / rows,
          () => list.insert(place.pick(list.size(), edit rng), new_rows(rows, edit rng)),
        )
        list = copy before
        removing = time(calls / rows, () => {
          start = place.pick(list.size() - rows, edit rng)
          _ = list.remove(start, start + rows)
        })

        line.add("  insert {rows}:{inserting} ns  remove {rows}:{removing} ns")
      }

      Console.print(line)
    }
  }
}
