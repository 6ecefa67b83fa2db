// Finds which block of a row holds a position, and sums up the blocks in a range. It's a B-tree, so
// a row of a few blocks is one short list, with nothing above it to keep up to date.
import ./outlines { Outline, chained }

part proofs/directory

// Stands for a block, or for all the blocks under a page, and then has the first one's id.
pub data Entry { start: u32, id: u32, total: i128, outline: Outline }

// A page has a child for each entry, unless it's at the bottom. It has no more entries than the
// limit, and more than a quarter as many, unless it's the root.
type Page { entries: List<Entry> = [], children: List<Page> = [] }

pub type Directory { root: Page, page_limit: Int where it >= 4 }

pub fn Directory.new(page_limit: Int) -> Directory {
  require page_limit >= 4
  claim result.is_valid(), every start: Int { result.at(start) is none }

  Directory { root: Page {}, page_limit }
}

// The entry that has this start, if there is one.
pub spec fn Directory.at(self, start: Int) -> Entry? {
  opaque

  claim if result is some(entry) { entry.start == start }

  entry = try @root.all().get(rank(@root.all(), start))
  if entry.start == start { entry } else { none }
}

// What the entries that start in a range add up to.
pub spec fn Directory.digest(self, start: Int, end: Int) -> Digest? {
  opaque
  digest_between(@root.all(), start, end)
}

pub spec fn Directory.is_valid(self) -> Bool {
  opaque
  @root.is_valid() and is_ascending(@root.all())
}

pub spec data Digest { start: Int, total: Int, outline: Outline }

pub spec fn digest_of(entry: Entry?) -> Digest? {
  found = try entry
  Digest { start: found.start, total: found.total, outline: found.outline }
}

pub spec fn followed(earlier: Digest?, later: Digest?) -> Digest? {
  a = earlier else return later
  b = later else return earlier
  Digest { start: a.start, total: a.total + b.total, outline: a.outline.then(b.outline) }
}

// Returns the last entry that doesn't start after a position.
pub fn Directory.find(self, position: Int) -> Entry {
  proved require @is_valid()
  claim result.start <= position, @at(result.start) == result
  claim every start: Int {
    if result.start < start <= position { @at(start) is none }
  }

  found = @root.find(position)
  proof found_last(self, position)
  found
}

// Returns one entry for all those that start in a range, if any do.
pub fn Directory.sum(self, start: Int, end: Int) -> Entry? {
  proved require @is_valid(), start <= end
  claim digest_of(result) == @digest(start, end)

  @root.sum(start, end)
}

// Adds an entry, or replaces the one with the same start. The first one has to start at 0.
pub fn Directory.put(edit self, entry: Entry) {
  proved require @is_valid()
  claim @is_valid(), @at(entry.start) == entry
  claim every start: Int { start == entry.start or @at(start) == (old self).at(start) }

  @root.put(entry, @page_limit)
  if @root.entries.size > @page_limit {
    only = replace(edit @root, Page {})
    @root = Page { entries: [only.summary()], children: [only] }
    @root.rebalance(0, @page_limit)
  }

  proof entry_changed(old self, self, entry.start, entry)
}

// Removes the entry with this start, which can't be 0.
pub fn Directory.remove(edit self, start: Int) {
  proved require @is_valid(), @at(start) is not none
  claim @is_valid(), @at(start) is none
  claim every other: Int { other == start or @at(other) == (old self).at(other) }

  @root.remove(start, @page_limit)
  if @root.children.size == 1 { @root = @root.children.remove(0) }

  proof entry_changed(old self, self, start, none)
}

// allow(may-not-terminate): each call goes one level down.
fn Page.find(self, position: Int) -> Entry {
  proved require @is_valid(), is_ascending(@all())
  claim @all().get(rank(@all(), position + 1) - 1) == result

  index = @count_up_to(position) - 1
  proof if index >= 0 and not @children.is_empty() { child_facts(self, index, position + 1) }
  if @children.is_empty() { @entries[index] } else { @children[index].find(position) }
}

// allow(may-not-terminate): each call goes one level down.
fn Page.sum(self, start: Int, end: Int) -> Entry? {
  proved require @is_valid(), is_ascending(@all()), start <= end
  claim digest_of(result) == digest_between(@all(), start, end)

  (first, last) = (@count_up_to(start - 1), @count_up_to(end - 1))
  if @children.is_empty() { return sum_of(@entries[first..last]) }

  // The children at the two ends may be only partly in the range.
  proof sum_by_children(self, start, end, first, last)
  head = if first > 0 { @children[first - 1].sum(start, end) } else { none }
  if first == last { return head }
  join(join(head, sum_of(@entries[first..last - 1])), @children[last - 1].sum(start, end))
}

// This and `remove` return how much they add to the page's total.
// allow(may-not-terminate): each call goes one level down.
fn Page.put(edit self, entry: Entry, limit: Int) -> ignorable i128 {
  proved require @is_valid(), is_ascending(@all()), limit >= 4
  claim @has_changed(old self, entry.start, entry),
    result == total(@all()) - total((old self).all())

  count = @count_up_to(entry.start)
  if not @children.is_empty() {
    proof if count > 0 { child_facts(self, count - 1, entry.start + 1) }
    change = @children[count - 1].put(entry, limit)
    proof child_changed(old self, self, count - 1, entry.start, entry)
    @refresh(count - 1, change, limit)
    return change
  }

  change = if count > 0 and @entries[count - 1].start == entry.start {
    entry.total - replace(edit @entries[count - 1], entry).total
  } else {
    @entries.insert(count, entry)
    entry.total
  }

  change
}

// allow(may-not-terminate): each call goes one level down.
fn Page.remove(edit self, start: Int, limit: Int) -> ignorable i128 {
  proved require @is_valid(), is_ascending(@all()), limit >= 4
  proved require rank(@all(), start + 1) == rank(@all(), start) + 1
  claim @has_changed(old self, start, none), result == total(@all()) - total((old self).all())

  index = @count_up_to(start) - 1
  if @children.is_empty() {
    removed = @entries.remove(index)
    return -removed.total
  }

  proof if index >= 0 {
    child_facts(self, index, start + 1)
    child_facts(self, index, start)
  }

  change = @children[index].remove(start, limit)
  proof child_changed(old self, self, index, start, none)
  @refresh(index, change, limit)
  change
}

// Brings a child's entry up to date, given how much its total has changed.
fn Page.refresh(edit self, index: Int, change: i128, limit: Int) {
  proved require @is_valid_but(index),
    limit >= 4,
    @entries[index].total + change == total(@children[index].all())
  claim @is_valid(), @is_like(old self)

  entries = @children[index].entries
  if not limit / 4 < entries.size <= limit { return @rebalance(index, limit) }

  outline = Outline.of(entries, entry => entry.outline)
  @entries[index] = Entry { ..entries[0], total: @entries[index].total + change, outline }
  proof page_digest(@children[index])
}

// Brings a child's size back within the limits.
fn Page.rebalance(edit self, changed: Int, limit: Int) {
  proved require @is_valid_but(changed), limit >= 4
  claim @is_valid(), @is_like(old self)

  var index = changed
  if @children[index].entries.size <= limit / 4 {
    index = max(index - 1, 0)
    @join_children(index, proof_only(changed))
  }

  if @children[index].entries.size > limit { @split_child(index) }

  @entries[index] = @children[index].summary()
}

// Moves into a child all that the next one has. The entry of one of them may be out of date.
fn Page.join_children(edit self, index: Int, changed: ProofOnly<Int>) {
  proved require @is_valid_but(changed), index <= changed <= index + 1
  claim @is_valid_but(index), @is_like(old self)

  @entries.remove(index + 1)
  Page { entries, children } = @children.remove(index + 1)
  @children[index].entries.append(entries)
  @children[index].children.append(children)
  proof regrouped(old self, self, index)
}

fn Page.split_child(edit self, index: Int) {
  proved require @is_valid_but(index), @children[index].entries.size >= 2
  claim @is_valid_but(index), @is_like(old self)

  later = @children[index].split_in_half()
  proof page_split((old @children)[index], @children[index], later)
  @entries.insert(index + 1, later.summary())
  @children.insert(index + 1, later)
  proof regrouped(self, old self, index)
}

fn Page.split_in_half(edit self) -> Page {
  Page {
    entries: @entries.split_off(@entries.size / 2),
    children: @children.split_off(@children.size / 2),
  }
}

fn Page.summary(self) -> Entry {
  proved require @is_valid()
  claim digest_of(result) == digest(@all())

  proof page_digest(self)
  sum_of(@entries) else panic("a page isn't left empty")
}

// Returns how many entries don't start after a position.
inline fn Page.count_up_to(self, position: Int) -> Int {
  proved require @is_valid(), is_ascending(@all())
  claim @divides_at(result, position + 1)
  claim if @children.is_empty() {
    @all() == @entries and result == rank(@entries, position + 1)
  }

  count = @entries.partition_point(entry => entry.start <= position)
  proof count_facts(self, count, position + 1)
  count
}

fn sum_of(entries: [Entry]) -> Entry? {
  claim digest_of(result) == digest(entries)

  first = try entries.first()
  outline = Outline.of(entries, entry => entry.outline)
  Entry { ..first, total: entries.sum(entry => entry.total), outline }
}

fn join(earlier: Entry?, later: Entry?) -> Entry? {
  claim digest_of(result) == followed(digest_of(earlier), digest_of(later))

  if earlier is some(a) and later is some(b) { a.then(b) } else { earlier else later }
}

fn Entry.then(self, next: Entry) -> Entry {
  Entry { ..self, total: @total + next.total, outline: @outline.then(next.outline) }
}
