# rangesort
A list in which any range can be sorted up or down, again and again, at low amortized cost. It suits ranking experiments and data grids that sort one stretch of rows, then an overlapping one, thousands of times over. The result is always that of stably sorting the same slice of a plain list.

Add it to your project with `stet add DIR local/rangesort`, where DIR is this folder.

```stet
import local/rangesort { Item, SortableList }

fn main() {
  var board = SortableList<Text>.new([
    Item { key: 40, value: "Ada" },
    Item { key: 75, value: "Bo" },
    Item { key: 40, value: "Cy" },
    Item { key: 90, value: "Di" },
  ])

  board.sort(0, 3, :descending)  // Bo, Ada, Cy, Di
  board.sort(1, 4, :descending)  // Bo, Di, Ada, Cy
  board.replace(0, Item { key: 95, value: "Ed" })

  for item in board.items(0, board.size()) { Console.print("{item.value} {item.key}") }
  Console.print("{board.total(0, 2)}")  // 185
  Console.print("{board.is_sorted(0, 4, :descending)}")  // true
}
```

A key is any Int, and a value is any type that holds no borrows. A list keeps the size that it was made with, which can be up to 2^31. Positions count from 0, and a range includes its start but not its end. demo/main.stet is a longer example.

| Call | What it does | On a million items |
|-|-|-|
| `SortableList.new(items)` | Makes a list in the order given. | 15 ms |
| `sort(start, end, direction)` | Sorts a range `:ascending` or `:descending`. Either way, equal keys keep their order. | 4 to 8 µs |
| `get(position)` | Returns the item, or none if there's no such position. | 1 µs |
| `items(start, end)` | Returns copies of a range's items. | |
| `replace(position, item)` | Puts an item there, and returns the old one. | 2 µs |
| `total(start, end)` | Returns the exact total of a range's keys, as an i128. | 2 µs |
| `is_sorted(start, end, direction)` | Says whether a range is in order. Equal keys are, both ways. | 0.6 µs |
| `size()` | Returns the number of items. | |
| `work()` | Returns the counts of `splits` and `merges` so far. | |

A range that's backward or isn't within the list fails with `OutOfRange`, and `replace` fails with `NoSuchPosition`. An empty range is allowed.

## Cost
The list is a row of sorted stretches, each a binary trie with counts. A sort splits the stretches at the ends of its range, and merges everything between. If the range is in order already, it does neither.

With n items and keys of w bits, `get`, `replace`, `total` and `is_sorted` take O(w + log n) steps. So does `sort`, on average over a run, once each item has been through its first sort. One sort can take longer, and the first sort of a million items takes 0.1 s. A list takes about 90 bytes an item besides its values, however often it's sorted.

The times above are for random ranges, where a plain list takes 2 to 3 ms a sort. To measure your own machine, run `stet build bench/main.stet -o tmp/bench && tmp/bench`.

## What's proved
These hold for every call that doesn't panic, and the proofs are checked for Int values.
- A range or a position is refused exactly when it isn't in the list, and a refusal changes nothing.
- Sorting a range inside one stretch that already runs in that direction does no splitting or merging, and changes nothing. Nor does sorting any range that `is_sorted` accepts. Finding the stretch that holds a position is only tested.
- A sort adds at most two to the count of splits.
- A sort never alters a stored item, or parts a value from its key. Which position each one ends up at is only tested.
- `replace` returns the item that `get` would have.

parts/pivots.stet also proves the bit arithmetic that lets two tries be merged child by child. The merge itself is only tested.

## What's only tested
- That sorts are right and stable, that nothing outside the range moves, and that reads, replacements, totals and `is_sorted` are right. tests/model.tests compares them all with a plain list, on generated steps, on every three sorts of two short lists, and on long runs with few and many ties.
- That tries keep their shape, that ties stay balanced, and that splitting and merging need no more memory (parts/tries.tests).
- That sorts stay cheap. test/large.stet does 50,000 on a million items under a time limit, in several patterns, and then compares with a plain list.

Indexes, arithmetic and the limit of 2^31 items are checked at run time wherever they aren't proved.
