// Times loads that are unlike a grid's, so that tuning for one doesn't quietly slow down the rest.
import random
import rangesort { Direction, Item, SortableList }

const size = 1_000_000
const calls = 300_000

// The answer is printed too, so that the work can't be dropped and two builds can be compared.
fn time<E>(name: Str, load: fn(edit random.Rng) -> i128 fails E) fails E {
  var rng = random.new(1)
  started = Clock.monotonic()
  answer = load(edit rng)
  ms = (Clock.monotonic() - started).ms()
  Console.print("{name.pad_end(36)}{ms.with_commas().pad_start(7)} ms  ({answer})")
}

fn list_of(count: Int, key_at: fn(Int) -> Int) -> SortableList<Int> {
  SortableList.new(List.filled_by(count, at => Item<Int> { key: key_at(at), value: at }))
}

// Takes turns to sort a range and to replace an item. Returns the total of what it sorted.
fn churn<T: Owned + Copy>(
  edit list: SortableList<T>,
  edit rng: random.Rng,
  rounds: Int,
  longest: Int,
) -> i128 {
  var answer = i128(0)
  for _ in 0..rounds {
    start = rng.below(list.size())
    end = min(start + 1 + rng.below(longest), list.size())
    list.sort(start, end, Direction.all[rng.below(2)])
    answer += list.total(start, end)
    other = list.get(rng.below(list.size())) else panic("it's in the list")
    list.replace(rng.below(list.size()), other)
  }

  answer % 1000
}

fn main() {
  time("lists of 8 items", (edit rng) => {
    var answer = i128(0)
    for _ in 0..calls {
      var list = list_of(8, _ => rng.below(100))
      answer += churn(edit list, edit rng, 4, 8)
    }

    answer
  })

  for longest in [3, 100, 3000] {
    time("only sorts of up to {longest} items", (edit rng) => {
      var list = list_of(size, _ => rng.below(1 << 40))
      churn(edit list, edit rng, calls, longest)
    })
  }

  time("keys that are powers of two", (edit rng) => {
    var list = list_of(size, _ => (1 << rng.below(62)) + rng.below(2))
    churn(edit list, edit rng, calls, size)
  })

  time("values of 256 bytes", (edit rng) => {
    var list = SortableList.new(List.filled_by(size, at => Item<[Int; 32]> {
      key: rng.below(1 << 40),
      value: [at; 32],
    }))

    churn(edit list, edit rng, calls, size)
  })

  for is_sorted_first in [false, true] {
    time(
      "replace each item, {if is_sorted_first { "once sorted" } else { "unsorted" }}",
      (edit rng) => {
        var list = list_of(size, _ => rng.below(1 << 40))
        if is_sorted_first { list.sort(0, size, :ascending) }
        for at in 0..size { list.replace(at, Item { key: -at, value: at }) }
        Int(list.is_sorted(0, size, :descending))
      },
    )
  }

  time("sort short runs, then all", (edit rng) => {
    var list = list_of(size, _ => rng.below(1 << 40))
    for start in 0..size by 20 { list.sort(start, start + 20, :ascending) }
    list.sort(0, size, :descending)
    list.total(0, 10) % 1000
  })

  time("ask about a list that came in order", (edit rng) => {
    list = list_of(size, at => at)
    var answer = i128(0)
    for _ in 0..calls {
      start = rng.below(size)
      end = start + rng.below(size - start)
      answer += list.total(start, end) + Int(list.is_sorted(start, end, :ascending))
    }

    answer % 1000
  })
}
