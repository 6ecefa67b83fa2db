# rangesort
A list in which any range can be sorted up or down, again and again, at low amortized cost. It suits ranking experiments and data grids that sort one stretch of rows, then an overlapping one, thousands of times over. The result is always that of stably sorting the same slice of a plain list.

Add it to your project with `stet add DIR local/rangesort`, where DIR is this folder.

```stet
import local/rangesort { Item, SortableList }

fn main() {
  var board = SortableList<Text>.new([
    Item { key: 40, value: "Ada" },
    Item { key: 75, value: "Bo" },
    Item { key: 40, value: "Cy" },
    Item { key: 90, value: "Di" },
  ])

  board.sort(0, 3, :descending)  // Bo, Ada, Cy, Di
  board.sort(1, 4, :descending)  // Bo, Di, Ada, Cy
  board.replace(0, Item { key: 95, value: "Ed" })

  for item in board.items(0, board.size()) { Console.print("{item.value} {item.key}") }
  Console.print("{board.total(0, 2)}")  // 185
  Console.print("{board.is_sorted(0, 4, :descending)}")  // true
}
```

A key is any Int, and a value is any type that holds no borrows. A list keeps the size that it was made with, which can be up to 2^31. Positions count from 0, and a range includes its start but not its end. demo/main.stet is a longer example.

| Call | What it does | On a million items |
|-|-|-|
| `SortableList.new(items)` | Makes a list in the order given. | 10 ms |
| `sort(start, end, direction)` | Sorts a range `:ascending` or `:descending`. Either way, equal keys keep their order. | 2 to 3 µs |
| `get(position)` | Returns the item, or none if there's no such position. | 0.2 µs |
| `items(start, end)` | Returns copies of a range's items. | |
| `replace(position, item)` | Puts an item there, and returns the old one. | 1.5 µs |
| `total(start, end)` | Returns the exact total of a range's keys, as an i128. | 0.7 µs |
| `is_sorted(start, end, direction)` | Says whether a range is in order. Equal keys are, both ways. | 0.06 µs |
| `size()` | Returns the number of items. | |
| `work()` | Returns the counts of `splits` and `merges` so far. | |

A range that's backward or isn't within the list fails with `OutOfRange`, and `replace` fails with `NoSuchPosition`. An empty range is allowed.

## Cost
The list is a row of sorted stretches, kept in binary tries with counts, whose leaves hold up to 320 items side by side. A sort splits the stretches at the ends of its range, and merges everything between. If the range is in order already, it does neither. The halves of a split stretch go on sharing its trie until a merge needs them apart.

With n items and keys of w bits, `get`, `replace`, `total` and `is_sorted` take O(w + log n) steps. So does `sort`, on average over a run, once each item has been through its first sort. One sort can take longer, and the first sort of a million items takes 25 ms.

A list takes about 10 bytes an item besides its values, however often it's sorted. A stretch can add up to about 300 bytes, which only matters if most stretches are a few items long. Items move within their leaves, so keep a value of more than about 100 bytes in a Box.

The times above are for random ranges, where a plain list takes 1 to 3 ms a sort. To measure your own machine, run `stet build bench/main.stet -o tmp/bench && tmp/bench`. There are two more benchmarks:
- bench/grid.stet is a busy data grid of a million rows. Its 500,000 rounds, each with a sort, four reads and a replacement, take 1.2 to 1.8 s, and the program peaks at 40 MB.
- bench/unusual.stet has tiny lists, tiny sorts, large values and lists that are never sorted.

## What's proved
These hold for every call that doesn't panic, and the proofs are checked for Int values.
- A range or a position is refused exactly when it isn't in the list, and a refusal changes nothing.
- Sorting a range inside one stretch that already runs in that direction does no splitting or merging, and changes nothing. Nor does sorting any range that `is_sorted` accepts. Finding the stretch that holds a position is only tested.

parts/pivots.stet also proves that two tries which lie across a pivot both fork there, which lets them be merged child by child. The merge itself is only tested.

## What's only tested
- That sorts are right and stable, that nothing outside the range moves, that no item is altered or parted from its key, and that reads, replacements, totals, `is_sorted` and `work` are right. tests/model.tests compares them all with a plain list, on generated steps, on every three sorts of two short lists, and on long runs with few and many ties. It also uses tiny leaves and pages, so that short lists have many levels.
- That a sort adds at most two to the count of splits, and that `replace` returns the item that `get` would have. These are marked `tested claim`.
- That tries keep their shape, that ties stay balanced, and that splitting and merging lose no nodes (parts/tries.tests). Memory in bytes is only measured by hand.
- That sorts stay cheap. test/large.stet does 50,000 on a million items under a time limit, in several patterns, and then compares with a plain list. It also checks every answer of a busy grid of 30,000 rows.

Indexes, arithmetic and the limit of 2^31 items are checked at run time wherever they aren't proved.
