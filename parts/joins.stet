// Says where the stretches are, in a run of items that lie side by side.

// An item is joined if it's in the same stretch as the one before it. Those past the end of the
// list aren't, so items that were never sorted take no memory here.
pub type Joins { is_joined: List<Bool> }

pub fn Joins.new() -> Joins {
  claim every index: Int { not result.has(index) }

  Joins { is_joined: [] }
}

pub spec fn Joins.has(self, index: Int) -> Bool { @is_joined.get(index) == true }

pub fn Joins.count(self) -> Int { @is_joined.count(is_joined => is_joined) }

// Makes a stretch start at an index. Returns 1 if that took a split, or else 0.
pub fn Joins.cut(edit self, index: Int) -> Int {
  claim result == Int((old self).has(index))
  claim every other: Int { @has(other) == (other != index and (old self).has(other)) }

  if @is_joined.get(index) != true { return 0 }
  @is_joined[index] = false
  1
}

// Joins all the items of a range, and returns how many merges that took.
pub fn Joins.join(edit self, start: Int, end: Int) -> ignorable Int {
  require 0 <= start < end
  claim every index: Int {
    @has(index) == (start < index < end or (old self).has(index))
  }

  @is_joined.grow_to(end, false)
  merges = @is_joined[start + 1..end].count(is_joined => not is_joined)
  @is_joined[start + 1..end].fill(true)
  merges
}

// Adds the joins of some items that follow the first `size`.
pub fn Joins.append(edit self, size: Int, take more: Joins) {
  proved require size >= 0, every index: Int { index < size or not @has(index) }
  claim every index: Int {
    @has(index) == if index < size { (old self).has(index) } else { more.has(index - size) }
  }

  if more.is_joined.is_empty() { return }
  @is_joined.truncate(size)
  @is_joined.grow_to(size, false)
  @is_joined.append(take more.is_joined)
}

// Removes and returns the joins after an index, where a stretch then starts.
pub fn Joins.split_off(edit self, index: Int) -> Joins {
  require index >= 0
  claim every other: Int { @has(other) == (other < index and (old self).has(other)) }
  claim every other: Int {
    result.has(other) == (other > 0 and (old self).has(index + other))
  }

  _ = @cut(index)
  if index < @is_joined.size {
    Joins { is_joined: @is_joined.split_off(index) }
  } else {
    Joins.new()
  }
}

// Returns the joins of the items that aren't marked, and how many splits it takes to part those
// from the others. Stretches that come to meet stay apart.
pub fn Joins.without(self, marks: [Bool]) -> (Joins, Int) {
  claim every index: Int {
    if result.0.has(index) { 0 < index < marks.count(mark => not mark) }
  }

  var kept = List<Bool>(), splits = 0
  for at, is_joined in @is_joined {
    invariant at <= marks.size, kept.size == marks[..at].count(mark => not mark)

    is_split = is_joined and marks[at - 1] != marks[at]
    splits += Int(is_split)
    if not marks[at] { kept.push(is_joined and not is_split) }
  }

  (Joins { is_joined: kept }, splits)
}
