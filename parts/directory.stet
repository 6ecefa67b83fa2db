// Finds which block of a row holds a position, and sums up the blocks in a range. It's a B-tree, so
// a row of a few blocks is one short list, with nothing above it to keep up to date.
import ./outlines { Outline }

// Stands for a block, or for all the blocks under a page, and then has the first one's id.
pub data Entry { start: u32, id: u32, total: i128, outline: Outline }

// A page has a child for each entry, unless it's at the bottom. It has no more entries than the
// limit, and more than a quarter as many, unless it's the root.
type Page { entries: List<Entry> = [], children: List<Page> = [] }

pub type Directory { root: Page, page_limit: Int }

pub fn Directory.new(page_limit: Int) -> Directory {
  require page_limit >= 4

  Directory { root: Page {}, page_limit }
}

// Returns the last entry that doesn't start after a position.
pub fn Directory.find(self, position: Int) -> Entry { @root.find(position) }

// Returns one entry for all those that start in a range, if any do.
pub fn Directory.sum(self, start: Int, end: Int) -> Entry? { @root.sum(start, end) }

// Adds an entry, or replaces the one with the same start. The first one has to start at 0.
pub fn Directory.put(edit self, entry: Entry) {
  @root.put(entry, @page_limit)
  if @root.entries.size <= @page_limit { return }

  only = replace(edit @root, Page {})
  @root = Page { entries: [only.summary()], children: [only] }
  @root.rebalance(0, @page_limit)
}

// Removes the entry with this start, which can't be 0.
pub fn Directory.remove(edit self, start: Int) {
  @root.remove(start, @page_limit)
  if @root.children.size == 1 { @root = @root.children.remove(0) }
}

// allow(may-not-terminate): each call goes one level down.
fn Page.find(self, position: Int) -> Entry {
  index = @count_up_to(position) - 1
  if @children.is_empty() { @entries[index] } else { @children[index].find(position) }
}

// allow(may-not-terminate): each call goes one level down.
fn Page.sum(self, start: Int, end: Int) -> Entry? {
  (first, last) = (@count_up_to(start - 1), @count_up_to(end - 1))
  if @children.is_empty() { return sum_of(@entries[first..last]) }

  // The children at the two ends may be only partly in the range.
  head = if first > 0 { @children[first - 1].sum(start, end) } else { none }
  if first == last { return head }
  join(join(head, sum_of(@entries[first..last - 1])), @children[last - 1].sum(start, end))
}

// This and `remove` return how much they add to the page's total.
// allow(may-not-terminate): each call goes one level down.
fn Page.put(edit self, entry: Entry, limit: Int) -> ignorable i128 {
  count = @count_up_to(entry.start)
  if not @children.is_empty() {
    change = @children[count - 1].put(entry, limit)
    @refresh(count - 1, change, limit)
    change
  } else if count > 0 and @entries[count - 1].start == entry.start {
    entry.total - replace(edit @entries[count - 1], entry).total
  } else {
    @entries.insert(count, entry)
    entry.total
  }
}

// allow(may-not-terminate): each call goes one level down.
fn Page.remove(edit self, start: Int, limit: Int) -> ignorable i128 {
  index = @count_up_to(start) - 1
  if @children.is_empty() { return -@entries.remove(index).total }

  change = @children[index].remove(start, limit)
  @refresh(index, change, limit)
  change
}

// Brings a child's entry up to date, given how much its total has changed.
fn Page.refresh(edit self, index: Int, change: i128, limit: Int) {
  entries = @children[index].entries
  if not limit / 4 < entries.size <= limit { return @rebalance(index, limit) }

  outline = Outline.of(entries, entry => entry.outline)
  @entries[index] = Entry { ..entries[0], total: @entries[index].total + change, outline }
}

// Brings a child's size back within the limits.
fn Page.rebalance(edit self, changed: Int, limit: Int) {
  var index = changed
  if @children[index].entries.size <= limit / 4 {
    index = max(index - 1, 0)
    @entries.remove(index + 1)
    Page { entries, children } = @children.remove(index + 1)
    @children[index].entries.append(entries)
    @children[index].children.append(children)
  }

  if @children[index].entries.size > limit {
    later = @children[index].split_in_half()
    @entries.insert(index + 1, later.summary())
    @children.insert(index + 1, later)
  }

  @entries[index] = @children[index].summary()
}

fn Page.split_in_half(edit self) -> Page {
  Page {
    entries: @entries.split_off(@entries.size / 2),
    children: @children.split_off(@children.size / 2),
  }
}

fn Page.summary(self) -> Entry { sum_of(@entries) else panic("a page isn't left empty") }

// Returns how many entries don't start after a position.
inline fn Page.count_up_to(self, position: Int) -> Int {
  @entries.partition_point(entry => entry.start <= position)
}

fn sum_of(entries: [Entry]) -> Entry? {
  first = try entries.first()
  outline = Outline.of(entries, entry => entry.outline)
  Entry { ..first, total: entries.sum(entry => entry.total), outline }
}

fn join(earlier: Entry?, later: Entry?) -> Entry? {
  if earlier is some(a) and later is some(b) { a.then(b) } else { earlier else later }
}

fn Entry.then(self, next: Entry) -> Entry {
  Entry { ..self, total: @total + next.total, outline: @outline.then(next.outline) }
}
