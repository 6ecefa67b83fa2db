// Checks what a copy costs, in the bytes that it asks for. That counts all that a list holds,
// wherever it's kept, and a copy's time goes on filling those bytes.
import random
import sim
import ../rangesort { Direction, Item, SortableList }

type Keys = few | wide | uneven

// Each step works on a share of the list, which is from a half to all of it.
type Step =
  | insert
  | sort
  | sort_in_groups
  | replace
  | remove_at_once
  | remove_row_by_row
  | thin_evenly
  | drop_at_once
  | drop_row_by_row

fn new_items(count: Int, keys: Keys, edit rng: random.Rng) -> List<Item<Int>> {
  List.filled_by(count, at => {
    key = match keys {
      :few => rng.below(3)
      :wide => rng.below(1 << 40)
      :uneven => (1 << rng.below(62)) + rng.below(2)
    }

    Item<Int> { key, value: at }
  })
}

fn apply(edit list: SortableList<Int>, step: Step, keys: Keys, edit rng: random.Rng) {
  size = list.size()
  rest = size >> (1 + rng.below(8))
  (start, count) = (rng.below(rest + 1), size - rest)
  match step {
    :insert => list.insert(start, new_items(count + 1, keys, edit rng))
    :sort => list.sort(start, start + count, Direction.all[rng.below(2)])
    :sort_in_groups => {
      group = 2 + rng.below(500)
      for at in start..start + count by group {
        list.sort(at, min(at + group, size), Direction.all[rng.below(2)])
      }
    }
    :replace => for item in new_items(count / 20, keys, edit rng) {
      list.replace(start + rng.below(count), item)
    }
    :remove_at_once => { list.remove(start, start + count) }
    :remove_row_by_row => for _ in 0..count {
      at = rng.below(list.size())
      list.remove(at, at + 1)
    }
    :thin_evenly => for at in 0..rest { list.remove(at, at + count / rest) }
    :drop_at_once => { list.drop_lowest(0, size, count) }
    :drop_row_by_row => {
      list.sort(0, size, :descending)
      for _ in 0..count { list.drop_lowest(0, list.size(), 1) }
    }
  }
}

fn bytes_to_copy(list: SortableList<Int>) -> Int {
  var kept: SortableList<Int>? = none
  bytes = sim.bytes_allocated(() => kept = copy list)
  expect kept?.size() == list.size()
  bytes
}

// An item takes 16 bytes, so the lower bound shows that a copy was really made.
test "a copy's memory follows its rows, whatever its original went through" (
  seed: u64,
  keys: Keys,
  steps: [Step; 6],
) {
  var rng = random.new(seed)
  var list = SortableList.new(new_items(rng.below(8000), keys, edit rng))
  for step in steps {
    apply(edit list, step, keys, edit rng)
    expect 16 * list.size() <= bytes_to_copy(list) <= 32 * list.size() + 2000
  }
}
