# rangesort
A list in which any range can be sorted up or down, again and again, at low amortized cost. It suits ranking experiments and data grids that sort one stretch of rows, then an overlapping one, thousands of times over. The result is always that of stably sorting the same slice of a plain list. Rows can be inserted and removed anywhere, for about the cost of a sort, and one call drops the lowest rows of a range.

Add it to your project with `stet add DIR local/rangesort`, where DIR is this folder.

```stet
import local/rangesort { Item, SortableList }

fn main() {
  var board = SortableList<Text>.new([
    Item { key: 40, value: "Ada" },
    Item { key: 75, value: "Bo" },
    Item { key: 40, value: "Cy" },
    Item { key: 90, value: "Di" },
  ])

  board.sort(0, 3, :descending)  // Bo, Ada, Cy, Di
  board.sort(1, 4, :descending)  // Bo, Di, Ada, Cy
  board.replace(0, Item { key: 95, value: "Ed" })

  for item in board.items(0, board.size()) { Console.print("{item.value} {item.key}") }
  Console.print("{board.total(0, 2)}")  // 185
  Console.print("{board.is_sorted(0, 4, :descending)}")  // true

  board.insert(1, [Item { key: 60, value: "Flo" }])  // Ed, Flo, Di, Ada, Cy
  gone = board.remove(2, 4)  // Ed, Flo, Cy
  Console.print("{gone[0].value} and {gone[1].value} left")  // Di and Ada left

  cut = board.drop_lowest(0, board.size(), 2)  // Ed
  Console.print("{cut[0].value} and {cut[1].value} were cut")  // Flo and Cy were cut
}
```

A key is any Int, and a value is any type that holds no borrows, unless it's a `must finish` type or holds one. A list of those doesn't compile. A list can have up to 2^31 items. Positions count from 0, and a range includes its start but not its end. demo/main.stet is a longer example.

| Call | What it does | On a million items |
|-|-|-|
| `SortableList.new(items)` | Makes a list in the order given. | 10 ms |
| `sort(start, end, direction)` | Sorts a range `:ascending` or `:descending`. Either way, equal keys keep their order. | 2 to 3 µs |
| `get(position)` | Returns the item, or none if there's no such position. | 0.2 µs |
| `items(start, end)` | Returns copies of a range's items. | |
| `replace(position, item)` | Puts an item there, and returns the old one. | 1.5 µs |
| `insert(position, items)` | Puts items there, in the order given, and moves the later ones up. At `size()`, it appends. | 0.3 to 3 µs for one, 4 to 10 µs for 1,000 |
| `remove(start, end)` | Takes a range out, and returns its items in the order that they had. | 0.2 to 3.5 µs for one, 2 to 16 µs for 1,000 |
| `drop_lowest(start, end, count)` | Takes out the `count` items that would come last if the range were sorted down, and returns them in that order. So among equal keys, the later ones go. The items that stay keep their order. | As `remove` if the range runs down, or else 2 to 45 ms |
| `total(start, end)` | Returns the exact total of a range's keys, as an i128. | 0.7 µs |
| `is_sorted(start, end, direction)` | Says whether a range is in order. Equal keys are, both ways. | 0.06 µs |
| `size()` | Returns the number of items. | |
| `work()` | Returns the counts of `splits` and `merges` so far. | |

A range that's backward or isn't within the list fails with `OutOfRange`, and a wrong position for `replace` or `insert` with `NoSuchPosition`. Growing past 2^31 items fails with `TooManyItems`, but `SortableList.new` panics if it's given more than that. If the range for `drop_lowest` is right, but the count is negative or more than the range has, it fails with `InvalidCount`. A refusal leaves the list as it was, but doesn't hand back the items that it was given. An empty range is allowed, and so is inserting or dropping no items.

## Cost
The list is a row of sorted stretches, kept in binary tries with counts, whose leaves hold up to 320 items side by side. A sort splits the stretches at the ends of its range, and merges everything between. If the range is in order already, it does neither. The halves of a split stretch go on sharing its trie until a merge needs them apart. The row is kept in blocks of one or more stretches, and short neighboring blocks are packed into one, whose items lie side by side with no trie. Inserting and removing split the stretches at their ends, and then add or take whole blocks. No block knows its position, so the later ones move without being touched.

With n items and keys of w bits, `get`, `replace`, `total` and `is_sorted` take O(w + log n) steps. So does `sort`, on average over a run, once each item has been through its first sort. So do `insert` and `remove`, plus a few steps for each item, and the stretches that stay are still sorted for the next sort. One sort can take much longer. The first sort of a million items takes 25 ms, or about twice that if a stretch has been split already. A sort that merges hundreds or thousands of stretches can take about ten times as long as a first sort: after a million random keys were sorted in groups of 100 to 2,000, sorting them all took 450 to 660 ms, on a slower machine where a first sort took about 60 ms.

On a range that runs down, `drop_lowest` is a `remove` of its last rows, and counts the same work. On any other, it reads all the range's keys to find the lowest, and takes those out where they stand. That counts a split wherever a row that goes meets one that stays inside a stretch, and no merges, and the stretches that stay are still sorted for the next sort. Out of a million, dropping one row that way takes 2 to 14 ms, and dropping many scattered ones up to 45 ms. So if you'll drop from a range again and again, sort it down first.

A list takes about 10 bytes an item besides its values. Short stretches, spare room in the leaves and very unevenly spread keys can add to that, but not by more with each sort. A million rows with random keys and Int values peak at 37 MB as they're made and first sorted. Later sorts at random places stay under 40 MB, and replacing rows takes it to 45 MB. The most that sorts were measured to need is 54 MB, when the whole list is covered again and again with short sorts of changing lengths. Memory follows the rows that a list has, and not how many it once had or how many have passed through it. A feed of a million rows still peaks at 37 MB after 16 million more, and one whose rows come and go at random places, between sorts, at 43 MB. A list that's grown row by row needs about as much as one that's made whole. A drop from a range that doesn't run down briefly needs up to 16 more bytes for each of its rows, and room to sort those that go. A million rows that gain and drop 10,000 at a time peak at 45 MB, or at 53 MB with 100,000 and 70 MB with 500,000. Items move within their leaves, so keep a value of more than about 100 bytes in a Box.

A copy takes memory and time in proportion to the rows that it has, whatever its original once held. With Int values, that's 17 to 22 bytes a row for a long list, and 2 to 2.5 KB and 1 or 2 µs for 100 rows, even if they're all that's left of a million. A copy of a list that has shrunk takes up to about three times as long as one of a list that was always that size.

You don't have to call anything for that. A list compacts itself when a removal or a drop leaves it under half its peak since the last time, unless that peak was 128 rows or fewer. That adds 2 to 7 ms to the call that leaves half a million rows, and less with fewer. So shrinking stays cheap on average, even if the size keeps going up and down. Cutting a million rows to 100 peaks at up to 50 MB, which includes the rows that are returned.

The times above are for random keys and ranges, where a plain list takes 1 to 3 ms a sort. Very uneven keys make deeper tries, where a sort can take several times as long. To measure your own machine, run `stet build bench/main.stet -o tmp/bench && tmp/bench`. There are six more benchmarks:
- bench/turnover.stet times `insert` and `remove` at the front, in the middle, at the end and at random places, which are the slowest. It tries a list that's unsorted, sorted, in short stretches, or grown row by row.
- bench/dropping.stet times `drop_lowest` beside `remove` on a ranking, and beside a first sort on five kinds of list that don't run down.
- bench/shrinking.stet times three ways of shrinking a million rows, and copies of what's left.
- bench/grid.stet is a busy data grid of a million rows. Its 500,000 rounds, each with a sort, four reads and a replacement, take 1.2 to 1.8 s, and the program peaks at 38 MB.
- bench/unusual.stet has tiny lists, tiny sorts, large values and lists that are never sorted.
- bench/memory.stet leaves a million rows in short stretches, or has them come and go. Run it under `/usr/bin/time -v`, with arguments such as `sliding 1000 1`, `scattered 3 1`, `tiling 60 4`, `feed 1 16`, `churn 1 4`, `culling 100000 32` or `grown 1 1`.

## What's proved
These rules are proved for every call that returns or is refused. That a call ends without a panic, how long it takes and the exact counts in `work` are only tested.

- A sort gives just the stable sort of that slice of a plain list, in either direction. Items outside the range stay where they are, and no item is altered, lost, repeated or parted from its key.
- Sorting a range that's in order does no splitting or merging, and changes nothing. That covers any range inside one stretch that runs in that direction.
- Any other sort leaves its range as exactly one stretch, and counts at most two splits.
- A new list has its items in the order given. `size`, `get`, `items`, `total` and `is_sorted` answer as a plain list would, whatever was done before.
- `replace` returns the item that was at its position, and changes only that position.
- `insert` puts its items at its position, in the order given. `remove` takes out just its range, and returns those items in order.
- `drop_lowest` takes out just the `count` items that would come last if the range were sorted down, and returns them in that order. No item that stays in the range has a lower key than one that went. If the range doesn't run down, the search for the key where the cut falls isn't proved. Its answer is checked on every call, so a wrong one would panic.
- Inserting, removing and dropping keep all the other items in order, and count no merges. With no items to add or take, they change nothing. `insert` counts at most one split, and `remove` at most two, as does a drop from a range that runs down.
- Compacting a list changes none of its items, stretches or counts of work. That it keeps copies small is only tested.
- A range or a position is refused exactly when it isn't in the list, except that `insert` also accepts the list's size. Otherwise, `insert` is refused exactly when the list would pass 2^31 items, and `drop_lowest` exactly when its count isn't from 0 to the range's size. A refusal changes nothing.
- Short stretches don't each take a block of memory: any two neighboring blocks together hold more than 128 items. That freed blocks are used again is only tested, and what a block costs in bytes is only measured.

Stet proves these for one type of value at a time. Here they're all proved for Int values, and for Text too, except those about `insert`, `remove` and `drop_lowest`. If your program's own claims rely on them, Stet proves what it needs again for your type. In such a claim, `list.plain()` is the plain list that a list acts as.

The claims are in rangesort.stet, and the words that they use are defined in parts/orders.stet, parts/marks.stet and parts/row_rules.stet. Each layer below has claims of its own, down to which item a window reads among ties. The files parts/*_rules.stet say what the row, a block and the tries keep true, and parts/proofs/ has most of the lemmas. Proving it all from nothing takes two to four minutes on four cores.

## What's only tested
- That calls return, the exact counts in `work`, and where stretches start and end after inserting, removing or dropping. tests/model.tests compares every answer with a plain list's, on generated steps, on every three sorts of two short lists, and on long runs with few and many ties, with very uneven keys, and with rows that come and go, or dwindle to none. It also uses tiny leaves and pages, so that short lists have many levels. test/large.stet compares on a million items, and on a busy grid of 30,000 rows, and test/turnover.stet runs two live rankings, a feed and scattered drops on a million.
- That tries and the directory stay shallow and balanced, that no node is lost, and that a leaf limits its own count of its spare room (parts/tries.tests, parts/directory.tests and parts/leaves.tests).
- That memory doesn't keep growing. parts/row.tests counts the blocks, their parts, the nodes and the items that a sort gathers at once, under seven patterns of long sorts, short sorts and replacements. It also counts the blocks and nodes under five patterns of inserting and removing, and under repeated drops, and checks that no removed item is left in any of them. Peak memory is only measured by hand, with bench/memory.stet, so no test would notice a list inside that kept its spare room.
- That a copy's memory follows its rows. tests/copies.tests counts a copy's bytes after each step of generated histories, and allows 32 for each row with an Int value, plus 2,000. test/shrinking.stet cuts a million rows to 100 in four ways, and keeps 5,000 copies, within 10 seconds and a loose cap of 150 MB. The time of one copy is only measured.
- That calls stay cheap. parts/row.tests limits the nodes and blocks that those patterns make, which counts the work inside the tries, and does the same for a list whose size goes down and up. test/cheap.stet times each kind of call on a million items, after five kinds of history, and none may take as long on average as a plain sort of 5,000 items. That's about ten times what the slowest needs, so a smaller slowdown would pass. A drop from a range that doesn't run down has its own limit, of five first sorts of random keys, and needs about two at most.

## What's checked at run time
Indexes, arithmetic and the limit of 2^31 items are checked wherever they aren't proved. So are a few assumptions, such as that a block is only split where one of its parts starts, and that a stretch which was turned around gets its own trie before it's split. `drop_lowest` checks the key that Stet's `select_nth` finds for it. Only a bug could make one of those panic.
