// Each item's value is the position that it started at.
fn numbered(keys: [Int]) -> SortableList<Int> {
  SortableList.new(List.filled_by(keys.size, at => Item<Int> { key: keys[at], value: at }))
}

fn values(list: SortableList<Int>) -> List<Int> {
  List.filled_by(list.size(), at => list.get(at)?.value else panic("it's in the list"))
}

test "overlapping ranges are sorted, and the rest stays where it was" {
  var list = numbered([50, 40, 30, 20, 10, 0])
  list.sort(1, 4, :ascending)
  expect values(list) == [0, 3, 2, 1, 4, 5]
  list.sort(2, 5, :descending)
  expect values(list) == [0, 3, 1, 2, 4, 5]
}

test "equal keys keep their order in both directions" {
  var list = numbered([1, 2, 1, 2, 1])
  list.sort(0, 5, :descending)
  expect values(list) == [1, 3, 0, 2, 4]
  list.sort(0, 5, :ascending)
  expect values(list) == [0, 2, 4, 1, 3]
}

test "sorting inside a stretch that runs that way does no splitting or merging" {
  direction = each(Direction.all)
  var list = numbered([3, 1, 4, 1, 5, 9, 2, 6])
  list.sort(1, 7, direction)
  expect list.work() == Work { splits: 0, merges: 5 }
  start = each(1..=7)
  list.sort(start, each(start..=7), direction)
  expect list.work() == Work { splits: 0, merges: 5 }
}

test "sorting equal keys against their stretch does no splitting or merging" {
  var list = numbered([2, 1, 2, 3, 2])
  list.sort(0, 5, :ascending)
  list.sort(1, 4, :descending)
  expect list.work() == Work { splits: 0, merges: 4 }
}

test "sorting inside a stretch that runs the other way splits it at both ends" {
  var list = numbered([3, 1, 4, 1, 5, 9, 2, 6])
  list.sort(0, 8, :ascending)
  list.sort(2, 6, :descending)
  expect list.work() == Work { splits: 2, merges: 7 }
}

test "a replacement stays where it's put, and ties are then settled by that position" {
  var list = numbered([3, 1, 2, 3])
  list.sort(0, 4, :ascending)
  expect list.replace(0, Item { key: 3, value: 9 }) == Item { key: 1, value: 1 }
  expect values(list) == [9, 2, 0, 3]
  list.sort(0, 4, :ascending)
  expect values(list) == [2, 9, 0, 3]
}

test "a replacement with the same key leaves its stretch whole" {
  var list = numbered([3, 1, 2])
  list.sort(0, 3, :ascending)
  list.replace(1, Item { key: 2, value: 9 })
  expect values(list) == [1, 9, 0] and list.work().splits == 0
}

test "a total is of the keys that are in the range now" {
  var list = numbered([50, -40, 30, 20, 10])
  expect list.total(0, 2) == 10
  list.sort(0, 5, :descending)
  expect list.total(0, 2) == 80 and list.total(1, 4) == 60 and list.total(3, 3) == 0
  list.replace(2, Item { key: 1, value: 9 })
  expect list.total(1, 4) == 41 and list.total(0, 5) == 51
}

test "a total can be beyond the range of an Int" {
  key = each(Int.min_value(), Int.max_value())
  var list = numbered([key, 0, key, key])
  list.sort(0, 4, :ascending)
  expect list.total(0, 4) == i128(key) * 3
}

test "a range can be in order without having been sorted as one" {
  var list = numbered([2, 1, 3, 5, 4, 0])
  list.sort(0, 2, :ascending)
  list.sort(3, 5, :ascending)
  expect list.is_sorted(0, 5, :ascending) and not list.is_sorted(0, 6, :ascending)
  expect list.is_sorted(4, 6, :descending) and not list.is_sorted(3, 6, :descending)
  list.replace(2, Item { key: 9, value: 9 })
  expect list.is_sorted(0, 3, :ascending) and not list.is_sorted(0, 4, :ascending)
}

test "equal keys are in order both ways" {
  var list = numbered([2, 1, 2, 3, 2])
  list.sort(0, 5, :ascending)
  expect list.is_sorted(1, 4, :descending)
  expect not list.is_sorted(0, 4, :descending) and not list.is_sorted(1, 5, :descending)
}

test "a copy of a list is sorted apart from the original" {
  var list = SortableList<Text>.new([Item { key: 2, value: "b" }, Item { key: 1, value: "a" }])
  list.sort(0, 2, :ascending)
  saved = list
  list.sort(0, 2, :descending)
  expect saved.items(0, 2).map(item => item.value) == ["a", "b"]
  expect list.items(0, 2).map(item => item.value) == ["b", "a"]
}

unique type Ticket { holder: Text }

test "values that can't be copied are moved along with their keys" {
  var list = SortableList.new(List.filled_by(1000, at => Item<Ticket> {
    key: at % 10,
    value: Ticket { holder: "{at}" },
  }))

  list.sort(0, 1000, :descending)
  left = list.replace(1, Item { key: 0, value: Ticket { holder: "new" } })
  list.sort(0, 999, :ascending)
  expect left.key == 9 and left.value.holder == "19"
  expect list.get(0)?.value.holder == "new" and list.get(998)?.value.holder == "999"
}

// Reads items such as "5a", which has the key 5 and the value "a".
fn rows(text: Str) -> List<Item<Text>> {
  text.words().map(word => Item<Text> {
    key: word[..word.size - 1].to_int() else panic("it starts with a key"),
    value: word[word.size - 1..],
  })
}

fn expect_rows(list: SortableList<Text>, text: Str, splits: Int, merges: Int) {
  expect list.items(0, list.size()) == rows(text)
  expect list.work() == Work { splits, merges }
}

test "an inserted item's place among its ties follows from where it stands" {
  var list = SortableList.new(rows("5a 3b 5c 1d"))
  list.sort(0, 4, :ascending)
  expect_rows(list, "1d 3b 5a 5c", splits: 0, merges: 3)
  list.insert(3, rows("5e 2f"))
  expect_rows(list, "1d 3b 5a 5e 2f 5c", splits: 1, merges: 3)
  expect list.size() == 6 and list.total(2, 5) == 12
  expect list.is_sorted(0, 4, :ascending) and not list.is_sorted(0, 5, :ascending)
  list.sort(0, 6, :descending)
  expect_rows(list, "5a 5e 5c 3b 2f 1d", splits: 1, merges: 6)
}

test "removing from a stretch that runs down returns the items as they stood" {
  var list = SortableList.new(rows("7a 4b 7c 7d 9e 4f"))
  list.sort(0, 6, :descending)
  expect_rows(list, "9e 7a 7c 7d 4b 4f", splits: 0, merges: 5)
  expect list.remove(2, 5) == rows("7c 7d 4b")
  expect_rows(list, "9e 7a 4f", splits: 2, merges: 5)
  expect list.total(0, 3) == 20 and list.get(3) is none
  list.sort(0, 3, :descending)
  expect_rows(list, "9e 7a 4f", splits: 2, merges: 5)
  list.sort(0, 3, :ascending)
  expect_rows(list, "4f 7a 9e", splits: 2, merges: 6)
}

test "stretches that come to meet stay apart" {
  var list = SortableList.new(rows("2a 1b 9c 4d 3e"))
  list.sort(0, 3, :ascending)
  list.sort(3, 5, :ascending)
  expect_rows(list, "1b 2a 9c 3e 4d", splits: 0, merges: 3)
  expect list.remove(2, 3) == rows("9c")
  expect list.is_sorted(0, 4, :ascending)
  expect_rows(list, "1b 2a 3e 4d", splits: 1, merges: 3)
  list.insert(2, rows("2f"))
  list.sort(0, 5, :ascending)
  expect_rows(list, "1b 2a 2f 3e 4d", splits: 1, merges: 3)
}

test "a list can be filled, emptied and filled again, apart from its copy" {
  var list = SortableList<Text>.new([])
  list.insert(0, rows("2a -1b"))
  list.insert(2, rows("2c"))
  list.sort(0, 3, :descending)
  expect_rows(list, "2a 2c -1b", splits: 0, merges: 2)
  saved = list
  expect list.remove(0, 3) == rows("2a 2c -1b")
  expect list.size() == 0
  list.insert(0, rows("8d"))
  expect_rows(list, "8d", splits: 0, merges: 2)
  expect_rows(saved, "2a 2c -1b", splits: 0, merges: 2)
}

test "a removal that's refused or empty splits nothing" {
  (start, end) = each((2, 1), (1, 4), (4, 4))
  var list = SortableList.new(rows("3a 1b 2c"))
  list.sort(0, 3, :ascending)
  expect list.remove(start, end) fails OutOfRange { .. }
  expect list.remove(1, 1).is_empty()
  expect_rows(list, "1b 2c 3a", splits: 0, merges: 2)
}

test "values that can't be copied come and go" {
  ticket = Item { key: 5, value: Ticket { holder: "first" } }
  var list = SortableList.new([ticket])
  list.insert(1, List.filled_by(999, at => Item<Ticket> {
    key: at % 10,
    value: Ticket { holder: "{at}" },
  }))

  list.sort(0, 1000, :descending)
  best = list.remove(0, 2)
  list.insert(998, best)
  expect list.remove(997, 1000).map(item => item.value.holder) == ["990", "9", "19"]
  expect list.get(0)?.value.holder == "29"
}

test "inserting outside the list is refused, even with no items" {
  position = each(-1, 4, Int.min_value(), Int.max_value())
  refusal = NoSuchPosition { position, size: 3 }
  var list = SortableList.new(rows("3a 1b 2c"))
  list.sort(0, 3, :ascending)
  expect list.insert(position, rows(each("", "7d"))) fails NoSuchPosition(e) and e == refusal
  list.insert(1, [])
  expect_rows(list, "1b 2c 3a", splits: 0, merges: 2)
}

test "a drop that cuts among ties takes the later ones" {
  var list = SortableList.new(rows("4a 9b 4c 1d 4e 7f"))
  list.sort(0, 6, :descending)
  expect_rows(list, "9b 7f 4a 4c 4e 1d", splits: 0, merges: 5)
  expect list.drop_lowest(0, 6, 3) == rows("4c 4e 1d")
  expect_rows(list, "9b 7f 4a", splits: 1, merges: 5)
  expect list.total(0, 3) == 20
}

test "a drop looks only at its range" {
  var list = SortableList.new(rows("0a 8b 5c -3d -7e 6f"))
  expect list.drop_lowest(1, 4, 2) == rows("5c -3d")
  expect_rows(list, "0a 8b -7e 6f", splits: 0, merges: 0)
}

test "a drop finds weak rows that came late" {
  var list = SortableList.new(rows("9a 7b 5c"))
  list.insert(1, rows("1d"))
  list.insert(3, rows("2e"))
  expect_rows(list, "9a 1d 7b 2e 5c", splits: 0, merges: 0)
  expect list.drop_lowest(0, 5, 2) == rows("2e 1d")
  expect_rows(list, "9a 7b 5c", splits: 0, merges: 0)
}

test "every item can be dropped" {
  var list = SortableList.new(rows("2a 6b 2c"))
  expect list.drop_lowest(0, 3, 3) == rows("6b 2a 2c")
  expect list.size() == 0
  expect list.drop_lowest(0, 0, 0).is_empty()
}

test "a drop that's refused, or of no items, changes nothing" {
  var list = SortableList.new(rows("1a 3b 2c"))
  list.sort(0, 3, :descending)
  counts = [(0, 3, -1), (1, 3, 3), (2, 2, 1), (0, 3, Int.min_value()), (1, 3, Int.max_value())]
  for (start, end, count) in counts {
    refusal = InvalidCount { count, range_size: end - start }
    expect list.drop_lowest(start, end, count) fails InvalidCount(e) and e == refusal
  }

  for (start, end, count) in [(2, 1, 1), (4, 4, 0), (1, 4, 9)] {
    expect list.drop_lowest(start, end, count) fails OutOfRange { .. }
  }

  expect list.drop_lowest(0, 2, 0).is_empty()
  expect_rows(list, "3b 2c 1a", splits: 0, merges: 2)
}

test "the rows that a drop leaves keep their order" {
  var list = SortableList.new(rows("4a 9b 4c 1d 4e 7f"))
  expect list.drop_lowest(0, 6, 3) == rows("4c 4e 1d")
  expect_rows(list, "4a 9b 7f", splits: 0, merges: 0)
}

test "a drop from a stretch that runs up splits it around the ties that stay" {
  var list = SortableList.new(rows("4a 9b 4c 1d 4e 7f"))
  list.sort(0, 6, :ascending)
  expect_rows(list, "1d 4a 4c 4e 7f 9b", splits: 0, merges: 5)
  expect list.drop_lowest(0, 6, 2) == rows("4e 1d")
  expect_rows(list, "4a 4c 7f 9b", splits: 3, merges: 5)
  list.sort(0, 4, :descending)
  expect_rows(list, "9b 7f 4a 4c", splits: 3, merges: 6)
}

test "values that can't be copied are dropped" {
  var list = SortableList.new(List.filled_by(1000, at => Item<Ticket> {
    key: at % 10,
    value: Ticket { holder: "{at}" },
  }))

  list.sort(0, each(0, 1000), each(Direction.all))
  expect list.drop_lowest(0, 1000, 2).map(item => item.value.holder) == ["980", "990"]
  expect list.size() == 998
}

test "a range that isn't in the list is refused" {
  (start, end) = each((-1, 2), (0, 4), (2, 1), (4, 4), (Int.min_value(), Int.max_value()))
  refusal = OutOfRange { start, end, size: 3 }
  var list = numbered([3, 2, 1])
  expect list.sort(start, end, :ascending) fails OutOfRange(e) and e == refusal
  expect list.items(start, end) fails OutOfRange(e) and e == refusal
  expect list.remove(start, end) fails OutOfRange(e) and e == refusal
  expect list.drop_lowest(start, end, each(-1, 0, 1)) fails OutOfRange(e) and e == refusal
  expect list.total(start, end) fails OutOfRange(e) and e == refusal
  expect list.is_sorted(start, end, :ascending) fails OutOfRange(e) and e == refusal
  expect values(list) == [0, 1, 2]
}

test "a position that isn't in the list has no item" {
  position = each(-1, 3, Int.max_value())
  refusal = NoSuchPosition { position, size: 3 }
  var list = numbered([3, 2, 1])
  expect list.get(position) is none
  expect list.replace(position, Item { key: 0, value: 9 }) fails NoSuchPosition(e) and e == refusal
  expect values(list) == [0, 1, 2]
}

test "an empty list has one range" {
  var list = numbered([])
  list.sort(0, 0, each(Direction.all))
  expect list.size() == 0 and list.get(0) is none and list.total(0, 0) == 0
  expect list.is_sorted(0, 0, :ascending) and list.items(0, 0).is_empty()
}

expect "{OutOfRange { start: 2, end: 9, size: 5 }}" == "2..9 isn't a range in a list of size 5"
expect "{NoSuchPosition { position: 5, size: 5 }}" == "5 isn't a position in a list of size 5"
expect "{InvalidCount { count: 3, range_size: 2 }}" == "can't drop 3 from a range of size 2"

expect "{TooManyItems { added: 9, size: max_size - 8 }}"
  == "a list of size 2147483640 has no room for 9 more, as the limit is 2147483648"
