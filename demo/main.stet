// A leaderboard whose rows are sorted a range at a time, as a data grid's might be.
import rangesort { Item, SortableList }

fn show(title: Str, board: SortableList<Text>) {
  rows = board.items(0, board.size()).map(item => "{item.value} {item.key}")
  Console.print("{title.pad_end(19)}{rows.join(", ")}")
}

fn main() {
  var board = SortableList<Text>.new([
    Item { key: 40, value: "Ada" },
    Item { key: 75, value: "Bo" },
    Item { key: 40, value: "Cy" },
    Item { key: 90, value: "Di" },
    Item { key: 15, value: "Ed" },
    Item { key: 60, value: "Flo" },
  ])

  show("At first:", board)

  // Ada and Cy are tied, so Ada stays ahead in both directions.
  board.sort(0, 4, :descending)
  show("First four, down:", board)
  board.sort(2, 6, :ascending)
  show("Last four, up:", board)

  left = board.replace(2, Item { key: 70, value: "Gus" })
  show("Gus replaces {left.value}:", board)

  Console.print("The first three have {board.total(0, 3)} points.")
  if board.is_sorted(0, 5, :descending) {
    Console.print("The first five are in order, best first.")
  }
}
