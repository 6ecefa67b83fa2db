// Finds which block of a row holds a position, and sums up the blocks in a range. It's a B-tree, so
// a row of a few blocks is one short list, with nothing above it to keep up to date.
//
// An entry only has its block's size, so the later blocks move when one is added or removed.
import ./entries { Change, Entries, Entry, Growth, rank, size_of, total }
import ./outlines { Outline, chained }

part proofs/directory

// A page has a child for each entry, unless it's at the bottom. It has no more entries than the
// limit, and more than a quarter as many, unless it's the root.
type Page { entries: Entries = Entries.new([]), children: List<Page> = [] }

pub type Directory { root: Page, page_limit: Int where it >= 4 }

pub fn Directory.new(page_limit: Int) -> Directory {
  require page_limit >= 4
  claim result.is_valid(), result.entries().size == 0

  Directory { root: Page {}, page_limit }
}

// Returns an empty directory to take this one's place.
pub fn Directory.successor(self) -> Directory { Directory.new(@page_limit) }

// The list of entries that it acts as.
pub spec fn Directory.entries(self) -> [Entry] { @root.all() }

// What the entries add up to, from the one that has `start` up to the one that has `end`.
pub spec fn Directory.digest(self, start: Int, end: Int) -> Digest? {
  digest_between(@entries(), start, end)
}

pub spec fn Directory.is_valid(self) -> Bool { @root.is_valid() }

pub spec data Digest { size: Int, total: Int, outline: Outline }

pub spec fn digest_of(entry: Entry?) -> Digest? {
  found = try entry
  Digest { size: found.size, total: found.total, outline: found.outline }
}

pub spec fn followed(earlier: Digest?, later: Digest?) -> Digest? {
  a = earlier else return later
  b = later else return earlier
  Digest { size: a.size + b.size, total: a.total + b.total, outline: a.outline.then(b.outline) }
}

// Returns the entry that has a position, after the position where that starts.
pub fn Directory.find(self, position: Int) -> (Int, Entry) {
  proved require @is_valid(), 0 <= position < size_of(@entries())
  claim is_found(@entries(), position, result.0, result.1)

  @root.find(position)
}

pub spec fn is_found(entries: [Entry], position: Int, start: Int, entry: Entry) -> Bool {
  index = rank(entries, position)
  entries.get(index) == entry and start == size_of(entries[..index])
}

// Returns one entry for all those in a range, if there are any. None may lie across its ends.
pub fn Directory.sum(self, start: Int, end: Int) -> Entry? {
  proved require @is_valid(), 0 <= start <= end
  claim digest_of(result) == @digest(start, end)

  @root.sum(start, end)
}

pub spec fn fits(change: Change, entries: [Entry], position: Int) -> Bool {
  0 <= position < size_of(entries) or (position == size_of(entries) and change is :insert(_))
}

// Makes a change at a position where an entry starts. One can also be inserted after the last.
pub fn Directory.apply(edit self, position: Int, change: Change) {
  spec was = (old self).entries()
  proved require @is_valid(), fits(change, was, position)
  claim @is_valid(), @entries() == change.applied(was, rank(was, position))

  _ = @root.apply(position, change, @page_limit)
  if @root.entries.list.size > @page_limit {
    only = replace(edit @root, Page {})
    @root = Page { entries: Entries.new([only.summary()]), children: [only] }
    @root.rebalance(0, @page_limit)
  } else if @root.children.size == 1 {
    @root = @root.children.remove(0)
  }
}

// allow(may-not-terminate): each call goes one level down.
fn Page.find(self, position: Int) -> (Int, Entry) {
  proved require @is_valid(), 0 <= position < size_of(@all())
  claim is_found(@all(), position, result.0, result.1)

  (index, start) = @entries.locate(position)
  if @children.is_empty() { return (start, @entries.list[index]) }

  proof position_facts(self, position)
  (offset, entry) = @children[index].find(position - start)
  (start + offset, entry)
}

// allow(may-not-terminate): each call goes one level down.
fn Page.sum(self, start: Int, end: Int) -> Entry? {
  proved require @is_valid(), 0 <= start <= end
  claim digest_of(result) == digest_between(@all(), start, end)

  (first, first_start) = @entries.locate(start)
  (last, last_start) = @entries.locate(end)
  proof {
    page_is(self)
    if not @children.is_empty() { sum_by_children(self, start, end) }
  }

  if @children.is_empty() or first == @entries.list.size {
    return sum_of(@entries.list[first..last])
  }

  if first == last {
    return @children[first].sum(start - first_start, end - first_start)
  }

  // The children at the two ends may be only partly in the range.
  head = if start == first_start {
    some(@entries.list[first])
  } else {
    @children[first].sum(start - first_start, end - first_start)
  }

  tail = if last < @entries.list.size { @children[last].sum(0, end - last_start) } else { none }
  join(join(head, sum_of(@entries.list[first + 1..last])), tail)
}

// allow(may-not-terminate): each call goes one level down.
fn Page.apply(edit self, position: Int, change: Change, limit: Int) -> Growth {
  spec was = (old self).all()
  proved require @is_valid(), fits(change, was, position), limit >= 4
  claim @has_changed(old self, position, change)
  claim result.size == size_of(@all()) - size_of(was), result.total == total(@all()) - total(was)

  var (index, start) = @entries.locate(position)
  if @children.is_empty() { return @entries.apply(index, change) }

  proof position_facts(self, position)
  if index == @entries.list.size {
    index -= 1
    start -= @entries.list[index].size
  }

  proof child_facts(self, index, position)
  growth = @children[index].apply(position - start, change, limit)
  proof child_changed(old self, self, index, position, change)
  @refresh(index, growth, limit)
  growth
}

// Brings a child's entry up to date, given how much it has grown.
fn Page.refresh(edit self, index: Int, growth: Growth, limit: Int) {
  proved require @is_valid_but(index), limit >= 4
  proved require @entries.list[index].size + growth.size == size_of(@children[index].all())
  proved require @entries.list[index].total + growth.total == total(@children[index].all())
  claim @is_valid(), @is_like(old self)

  entries = @children[index].entries.list
  if not limit / 4 < entries.size <= limit { return @rebalance(index, limit) }

  entry = Entry {
    size: u32(@entries.list[index].size + growth.size),
    id: entries[0].id,
    total: @entries.list[index].total + growth.total,
    outline: Outline.of(entries, each => each.outline),
  }

  @entries.apply(index, :replace(entry))
  proof page_digest(@children[index])
}

// Brings a child's size back within the limits.
fn Page.rebalance(edit self, changed: Int, limit: Int) {
  proved require @is_valid_but(changed), limit >= 4
  claim @is_valid(), @is_like(old self)

  var index = changed
  if @children[index].entries.list.size <= limit / 4 {
    index = max(index - 1, 0)
    @join_children(index, proof_only(changed))
  }

  if @children[index].entries.list.size > limit { @split_child(index) }

  @entries.apply(index, :replace(@children[index].summary()))
}

// Moves into a child all that the next one has. The entry of one of them may be out of date.
fn Page.join_children(edit self, index: Int, changed: ProofOnly<Int>) {
  proved require @is_valid_but(changed), index <= changed <= index + 1
  claim @is_valid_but(index), @is_like(old self)

  @entries.apply(index + 1, :remove)
  Page { entries, children } = @children.remove(index + 1)
  @children[index].entries.append(entries.list)
  @children[index].children.append(children)
  proof regrouped(old self, self, index)
}

fn Page.split_child(edit self, index: Int) {
  proved require @is_valid_but(index), @children[index].entries.list.size >= 2
  claim @is_valid_but(index), @is_like(old self)

  later = @children[index].split_in_half()
  proof page_split((old @children)[index], @children[index], later)
  @entries.apply(index + 1, :insert(later.summary()))
  @children.insert(index + 1, later)
  proof regrouped(self, old self, index)
}

fn Page.split_in_half(edit self) -> Page {
  Page {
    entries: @entries.split_off(@entries.list.size / 2),
    children: @children.split_off(@children.size / 2),
  }
}

fn Page.summary(self) -> Entry {
  proved require @is_valid()
  claim digest_of(result) == digest(@all())

  proof page_digest(self)
  sum_of(@entries.list) else panic("a page isn't left empty")
}

fn sum_of(entries: [Entry]) -> Entry? {
  claim digest_of(result) == digest(entries)

  first = try entries.first()
  outline = Outline.of(entries, entry => entry.outline)
  size = u32(entries.sum(entry => Int(entry.size)))
  Entry { size, id: first.id, total: entries.sum(entry => entry.total), outline }
}

fn join(earlier: Entry?, later: Entry?) -> Entry? {
  claim digest_of(result) == followed(digest_of(earlier), digest_of(later))

  if earlier is some(a) and later is some(b) { a.then(b) } else { earlier else later }
}
