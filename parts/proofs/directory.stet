// Why a directory acts as one list of entries, in order of their starts.
part of directory

// The entries at the bottom of a page.
spec fn Page.all(self) -> [Entry] {
  opaque
  if @children.size == 0 { @entries } else { @children.flat_map(child => child.all()) }
}

spec fn all_of(pages: [Page]) -> [Entry] {
  opaque
  pages.flat_map(child => child.all())
}

spec fn Page.height(self) -> Int {
  opaque

  claim result >= 0

  if @children.size == 0 { 0 } else { @children[0].height() + 1 }
}

spec fn Page.is_valid(self) -> Bool {
  opaque
  @children.size == 0
    or (@children.size == @entries.size and every i in 0..@children.size {
      @children[i].is_valid()
        and @children[i].height() + 1 == @height()
        and stands_for(@entries[i], @children[i])
    })
}

// The same, for a page with children, but that one of its entries may be out of date.
spec fn Page.is_valid_but(self, index: Int) -> Bool {
  0 <= index < @children.size == @entries.size and every i in 0..@children.size {
    @children[i].is_valid()
      and @children[i].height() + 1 == @height()
      and (i == index or stands_for(@entries[i], @children[i]))
  }
}

spec fn stands_for(entry: Entry, child: Page) -> Bool { digest_of(entry) == digest(child.all()) }

spec fn Page.is_like(self, other: Page) -> Bool {
  @all() == other.all() and @height() == other.height()
}

spec fn Page.has_changed(self, before: Page, start: Int, entry: Entry?) -> Bool {
  @is_valid() and @height() == before.height() and @all() == with_entry(before.all(), start, entry)
}

spec fn with_entry(entries: [Entry], start: Int, entry: Entry?) -> [Entry] {
  entries[..rank(entries, start)]
    + (if entry is some(added) { [added] } else { [] })
    + entries[rank(entries, start + 1)..]
}

spec fn is_ascending(entries: [Entry]) -> Bool {
  opaque
  every j in 0..entries.size {
    every i in 0..j { entries[i].start < entries[j].start }
  }
}

// How many entries start before a position.
spec fn rank(entries: [Entry], position: Int) -> Int {
  opaque

  claim 0 <= result <= entries.size

  entries.count(entry => entry.start < position)
}

spec fn total(entries: [Entry]) -> Int { entries.sum(entry => entry.total) }

spec fn digest(entries: [Entry]) -> Digest? {
  opaque

  claim (result is none) == (entries.size == 0)

  first = try entries.first()
  Digest {
    start: first.start,
    total: total(entries),
    outline: chained(entries.map(entry => entry.outline)),
  }
}

spec fn digest_between(entries: [Entry], start: Int, end: Int) -> Digest? {
  digest(entries[min(rank(entries, start), rank(entries, end))..rank(entries, end)])
}

// How many entries are at the bottom of the first few children.
spec fn Page.offset(self, count: Int) -> Int {
  opaque
  all_of(@children[..count.clamp(0, @children.size)]).size
}

// Whether a position falls in the last of the first `count` children, or just after it.
spec fn Page.divides_at(self, count: Int, position: Int) -> Bool {
  0 <= count <= @entries.size
    and (@children.size == 0
      or if count == 0 {
        rank(@all(), position) == 0
      } else {
        @offset(count - 1) < rank(@all(), position) <= @offset(count)
      })
}

proof fn digest_is(entries: [Entry]) {
  claim if digest(entries) is some(found) {
    found.start == entries[0].start
      and found.total == total(entries)
      and found.outline == chained(entries.map(entry => entry.outline))
  }
}

proof fn digest_joined(a: [Entry], b: [Entry]) {
  claim digest(a + b) == followed(digest(a), digest(b))

  if a.size == 0 or b.size == 0 { return }
  outlines.chained_joined(a.map(entry => entry.outline), b.map(entry => entry.outline))
}

proof fn digest_in_parts(entries: [Entry], start: Int, middle: Int, end: Int) {
  require 0 <= start <= middle <= end <= entries.size
  claim digest(entries[start..end])
    == followed(digest(entries[start..middle]), digest(entries[middle..end]))

  digest_joined(entries[start..middle], entries[middle..end])
}

proof fn rank_splits(entries: [Entry], position: Int) {
  require is_ascending(entries)
  decreases entries.size
  claim every i in 0..entries.size {
    (entries[i].start < position) == (i < rank(entries, position))
  }

  if entries.size == 0 { return }
  front = entries[..entries.size - 1]
  rank_splits(front, position)
}

proof fn rank_is(entries: [Entry], position: Int, count: Int) {
  require is_ascending(entries), 0 <= count <= entries.size
  require count == 0 or entries[count - 1].start < position,
    count == entries.size or entries[count].start >= position
  claim rank(entries, position) == count
}

proof fn rank_in_slice(entries: [Entry], start: Int, end: Int, position: Int) {
  require is_ascending(entries), 0 <= start <= end <= entries.size
  claim rank(entries[start..end], position) == max(min(rank(entries, position), end) - start, 0)

  rank_splits(entries, position)
  rank_is(entries[start..end], position, max(min(rank(entries, position), end) - start, 0))
}

proof fn ranks_at(entries: [Entry], start: Int) {
  require is_ascending(entries)

  spec index = rank(entries, start)
  claim rank(entries, start + 1)
    == index + Int(index < entries.size and entries[index].start == start)
  claim index == 0 or entries[index - 1].start < start,
    index == entries.size or entries[index].start >= start
}

proof fn ranks_rise(entries: [Entry], start: Int, end: Int) {
  require start <= end
  claim rank(entries, start) <= rank(entries, end)
}

proof fn page_is(page: Page) {
  claim page.all() == if page.children.size == 0 { page.entries } else { all_of(page.children) }
  claim page.height() == if page.children.size == 0 { 0 } else { page.children[0].height() + 1 }
  claim page.children.size > 0 or page.is_valid()
}

proof fn all_in_parts(pages: [Page], start: Int, end: Int) {
  require 0 <= start <= end <= pages.size
  claim all_of(pages[..end]) == all_of(pages[..start]) + all_of(pages[start..end])
  claim all_of(pages) == all_of(pages[..start]) + all_of(pages[start..end]) + all_of(pages[end..])
  claim if end == start { all_of(pages[start..end]).size == 0 }
  claim if end == start + 1 { all_of(pages[start..end]) == pages[start].all() }
}

// Some children hold a slice of all the entries, and their own entries add up to the same.
proof fn children_hold(page: Page, start: Int, end: Int) {
  require page.is_valid(), page.children.size > 0, 0 <= start <= end <= page.children.size
  decreases end - start
  claim page.entries.size == page.children.size
  claim 0 <= page.offset(start) <= page.offset(end) <= page.all().size
  claim start > 0 or page.offset(start) == 0,
    end < page.children.size or page.offset(end) == page.all().size
  claim digest(page.entries[start..end]) == digest(page.all()[page.offset(start)..page.offset(end)])

  prove page.entries.size == page.children.size

  if start == end { return }
  children_hold(page, start, end - 1)
  child_is(page, end - 1)
  digest_in_parts(page.all(), page.offset(start), page.offset(end - 1), page.offset(end))
}

proof fn offsets_are(page: Page, start: Int, end: Int) {
  require page.children.size > 0, 0 <= start <= end <= page.children.size
  claim 0 <= page.offset(start) <= page.offset(end) <= page.all().size
  claim start > 0 or page.offset(start) == 0,
    end < page.children.size or page.offset(end) == page.all().size
  claim page.all()[..page.offset(start)] == all_of(page.children[..start])
  claim page.all()[page.offset(start)..page.offset(end)] == all_of(page.children[start..end])
  claim page.all()[page.offset(end)..] == all_of(page.children[end..])
}

proof fn child_is(page: Page, index: Int) {
  require page.is_valid(), 0 <= index < page.children.size

  spec child = page.children[index]
  claim page.entries.size == page.children.size,
    child.is_valid(),
    stands_for(page.entries[index], child)
  claim 0 <= page.offset(index) < page.offset(index + 1) <= page.all().size
  claim child.all() == page.all()[page.offset(index)..page.offset(index + 1)]
  claim page.entries[index].start == page.all()[page.offset(index)].start
}

proof fn child_facts(page: Page, index: Int, position: Int) {
  require page.is_valid(),
    is_ascending(page.all()),
    page.children.size > 0,
    0 <= index < page.entries.size

  spec all = page.all()
  claim index < page.children.size,
    page.children[index].is_valid(),
    is_ascending(page.children[index].all())
  claim 0 <= page.offset(index) < page.offset(index + 1) <= all.size
  claim page.children[index].all() == all[page.offset(index)..page.offset(index + 1)]
  claim rank(page.children[index].all(), position)
    == max(min(rank(all, position), page.offset(index + 1)) - page.offset(index), 0)

  child_is(page, index)
  rank_in_slice(all, page.offset(index), page.offset(index + 1), position)
}

proof fn page_digest(page: Page) {
  require page.is_valid()
  claim digest(page.entries) == digest(page.all())

  if page.children.size > 0 { children_hold(page, 0, page.children.size) }
}

proof fn count_facts(page: Page, count: Int, position: Int) {
  require page.is_valid(), is_ascending(page.all()), 0 <= count <= page.entries.size
  require count == 0 or page.entries[count - 1].start < position
  require count == page.entries.size or page.entries[count].start >= position
  claim page.divides_at(count, position)
  claim if page.children.size == 0 {
    page.all() == page.entries and count == rank(page.entries, position)
  }

  if page.children.size == 0 {
    rank_is(page.entries, position, count)
    return
  }

  rank_splits(page.all(), position)
  if count > 0 { child_is(page, count - 1) }
  if count < page.entries.size { child_is(page, count) }
}

proof fn sum_by_children(page: Page, start: Int, end: Int, first: Int, last: Int) {
  require page.is_valid(), is_ascending(page.all()), page.children.size > 0, start <= end
  require page.divides_at(first, start), page.divides_at(last, end)

  spec head = if first > 0 {
    digest_between(page.children[first - 1].all(), start, end)
  } else {
    none
  }

  claim page.entries.size == page.children.size
  claim if first > 0 {
    page.children[first - 1].is_valid() and is_ascending(page.children[first - 1].all())
  }

  claim if last > 0 {
    page.children[last - 1].is_valid() and is_ascending(page.children[last - 1].all())
  }

  claim if first == last { digest_between(page.all(), start, end) == head }
  claim if first < last {
    digest_between(page.all(), start, end) == followed(
      followed(head, digest(page.entries[first..last - 1])),
      digest_between(page.children[last - 1].all(), start, end),
    )
  }

  all = page.all()
  (low, high) = (rank(all, start), rank(all, end))
  if first > 0 { child_between(page, first - 1, start, end) }
  if last > 0 { child_between(page, last - 1, start, end) }
  if first >= last { return }
  children_hold(page, first, last - 1)
  digest_in_parts(all, low, page.offset(first), page.offset(last - 1))
  digest_in_parts(all, low, page.offset(last - 1), high)
}

proof fn child_between(page: Page, index: Int, start: Int, end: Int) {
  require page.is_valid(),
    is_ascending(page.all()),
    page.children.size > 0,
    0 <= index < page.entries.size,
    start <= end

  spec low = max(rank(page.all(), start), page.offset(index))
  spec high = min(rank(page.all(), end), page.offset(index + 1))
  claim index < page.children.size,
    page.children[index].is_valid(),
    is_ascending(page.children[index].all())
  claim if low <= high {
    digest_between(page.children[index].all(), start, end) == digest(page.all()[low..high])
  }

  child_facts(page, index, start)
  child_facts(page, index, end)
}

proof fn child_changed(before: Page, after: Page, index: Int, start: Int, entry: Entry?) {
  require before.is_valid(), is_ascending(before.all()), before.divides_at(index + 1, start + 1)
  require 0 <= index < before.children.size == after.children.size, after.entries == before.entries
  require after.children == before.children.with_item_at(index, after.children[index])
  require after.children[index].has_changed(before.children[index], start, entry)

  spec change = total(after.children[index].all()) - total(before.children[index].all())
  claim after.is_valid_but(index),
    after.height() == before.height(),
    after.all() == with_entry(before.all(), start, entry)
  claim after.entries[index].total == total(before.children[index].all()),
    total(after.all()) == total(before.all()) + change

  page_is(before)
  page_is(after)
  prove after.is_valid_but(index) by { unfold before.is_valid() }
  child_is(before, index)
  digest_is(before.children[index].all())
  all_in_parts(before.children, index, index + 1)
  all_in_parts(after.children, index, index + 1)
  prove after.children[..index] == before.children[..index],
    after.children[index + 1..] == before.children[index + 1..]
  offsets_are(before, index, index + 1)
  changed_in_slice(before.all(), before.offset(index), before.offset(index + 1), start, entry)
}

proof fn changed_in_slice(entries: [Entry], from: Int, to: Int, start: Int, entry: Entry?) {
  require is_ascending(entries), 0 <= from < rank(entries, start + 1) <= to <= entries.size
  claim with_entry(entries, start, entry)
    == entries[..from] + with_entry(entries[from..to], start, entry) + entries[to..]

  ranks_at(entries, start)
  rank_in_slice(entries, from, to, start + 1)
}

spec fn are_halves(a: Page, b: Page, both: Page) -> Bool {
  a.is_valid()
    and b.is_valid()
    and both.is_valid()
    and a.height() == b.height() == both.height()
    and both.all() == a.all() + b.all()
}

proof fn page_split(both: Page, a: Page, b: Page) {
  require both.is_valid(), both.entries.size >= 2
  require a.entries == both.entries[..both.entries.size / 2],
    b.entries == both.entries[both.entries.size / 2..]
  require a.children == both.children[..both.children.size / 2],
    b.children == both.children[both.children.size / 2..]
  claim are_halves(a, b, both)
}

// One page has two children where the other has them as one.
proof fn regrouped(apart: Page, joined: Page, index: Int) {
  require 0 <= index < joined.children.size, apart.children.size == joined.children.size + 1
  require apart.children[..index] == joined.children[..index],
    apart.children[index + 2..] == joined.children[index + 1..]
  require are_halves(apart.children[index], apart.children[index + 1], joined.children[index])
  claim apart.is_like(joined)

  all_in_parts(apart.children, index, index + 1)
  all_in_parts(joined.children, index, index + 1)
}

proof fn at_is(directory: Directory, start: Int) {
  require directory.is_valid()

  spec all = directory.root.all()
  claim rank(all, start + 1) == rank(all, start) + Int(directory.at(start) is not none)
  claim if directory.at(start) is some(entry) { entry == all[rank(all, start)] }
  claim every i in 0..all.size {
    if all[i].start == start { directory.at(start) == all[i] }
  }

  ranks_at(all, start)
}

proof fn found_last(directory: Directory, position: Int) {
  spec all = directory.root.all()
  spec index = rank(all, position + 1) - 1

  require directory.is_valid(), index >= 0

  claim all[index].start <= position, directory.at(all[index].start) == all[index]
  claim every start: Int {
    if all[index].start < start <= position { directory.at(start) is none }
  }

  rank_splits(all, position + 1)
}

proof fn entry_changed(before: Directory, after: Directory, start: Int, entry: Entry?) {
  require before.is_valid(),
    after.root.is_valid(),
    after.root.all() == with_entry(before.root.all(), start, entry)
  require if entry is some(added) { added.start == start }
  claim after.is_valid(), after.at(start) == entry
  claim every other: Int { other == start or after.at(other) == before.at(other) }

  (was, now) = (before.root.all(), after.root.all())
  ranks_at(was, start)

  prove after.at(start) == entry

  prove every other: Int {
    if other != start { after.at(other) == before.at(other) }
  } by {
    at_is(before, other)
    at_is(after, other)
  }
}

// A range that starts with an entry adds up to that entry and the rest.
pub proof fn digest_step(directory: Directory, start: Int, next: Int, end: Int) {
  require directory.is_valid(), start < next <= end
  require every other: Int {
    if start < other < next { directory.at(other) is none }
  }

  claim directory.digest(start, end)
    == followed(digest_of(directory.at(start)), directory.digest(next, end))

  all = directory.root.all()
  (low, middle, high) = (rank(all, start), rank(all, next), rank(all, end))
  at_is(directory, start)
  ranks_rise(all, start + 1, next)
  after = rank(all, start + 1)
  if after < middle { at_is(directory, all[after].start) }

  prove middle == after
  digest_in_parts(all, low, middle, high)
}

pub proof fn digest_of_nothing(directory: Directory, position: Int) {
  claim directory.digest(position, position) is none
}
