// Why a directory acts as one list of entries.
part of directory

// The entries at the bottom of a page.
spec fn Page.all(self) -> [Entry] {
  opaque
  if @children.size == 0 { @entries.list } else { @children.flat_map(child => child.all()) }
}

spec fn all_of(pages: [Page]) -> [Entry] {
  opaque
  pages.flat_map(child => child.all())
}

spec fn Page.height(self) -> Int {
  opaque

  claim result >= 0

  if @children.size == 0 { 0 } else { @children[0].height() + 1 }
}

spec fn Page.is_valid(self) -> Bool {
  opaque
  @children.size == 0
    or (@children.size == @entries.list.size and every i in 0..@children.size {
      @children[i].is_valid()
        and @children[i].height() + 1 == @height()
        and stands_for(@entries.list[i], @children[i])
    })
}

// The same, for a page with children, but that one of its entries may be out of date.
spec fn Page.is_valid_but(self, index: Int) -> Bool {
  0 <= index < @children.size == @entries.list.size and every i in 0..@children.size {
    @children[i].is_valid()
      and @children[i].height() + 1 == @height()
      and (i == index or stands_for(@entries.list[i], @children[i]))
  }
}

spec fn stands_for(entry: Entry, child: Page) -> Bool { digest_of(entry) == digest(child.all()) }

spec fn Page.is_like(self, other: Page) -> Bool {
  @all() == other.all() and @height() == other.height()
}

spec fn Page.has_changed(self, before: Page, position: Int, change: Change) -> Bool {
  @is_valid()
    and @height() == before.height()
    and @all() == change.applied(before.all(), rank(before.all(), position))
}

pub spec fn digest(entries: [Entry]) -> Digest? {
  opaque

  claim (result is none) == (entries.size == 0)

  if entries.size == 0 { return none }
  Digest {
    size: size_of(entries),
    total: total(entries),
    outline: chained(entries.map(entry => entry.outline)),
  }
}

spec fn digest_between(entries: [Entry], start: Int, end: Int) -> Digest? {
  digest(entries[min(rank(entries, start), rank(entries, end))..rank(entries, end)])
}

// How many entries are at the bottom of the first few children.
spec fn Page.offset(self, count: Int) -> Int {
  opaque
  all_of(@children[..count.clamp(0, @children.size)]).size
}

proof fn digest_is(entries: [Entry]) {
  claim if digest(entries) is some(found) {
    found.size == size_of(entries)
      and found.total == total(entries)
      and found.outline == chained(entries.map(entry => entry.outline))
  }
}

proof fn digest_joined(a: [Entry], b: [Entry]) {
  claim digest(a + b) == followed(digest(a), digest(b))

  if a.size == 0 or b.size == 0 { return }
  outlines.chained_joined(a.map(entry => entry.outline), b.map(entry => entry.outline))
}

proof fn digest_in_parts(entries: [Entry], start: Int, middle: Int, end: Int) {
  require 0 <= start <= middle <= end <= entries.size
  claim digest(entries[start..end])
    == followed(digest(entries[start..middle]), digest(entries[middle..end]))

  digest_joined(entries[start..middle], entries[middle..end])
}

proof fn page_is(page: Page) {
  claim page.all()
    == if page.children.size == 0 { page.entries.list } else { all_of(page.children) }
  claim page.height() == if page.children.size == 0 { 0 } else { page.children[0].height() + 1 }
  claim page.children.size > 0 or page.is_valid()
}

proof fn all_in_parts(pages: [Page], start: Int, end: Int) {
  require 0 <= start <= end <= pages.size
  claim all_of(pages[..end]) == all_of(pages[..start]) + all_of(pages[start..end])
  claim all_of(pages) == all_of(pages[..start]) + all_of(pages[start..end]) + all_of(pages[end..])
  claim if end == start { all_of(pages[start..end]).size == 0 }
  claim if end == start + 1 { all_of(pages[start..end]) == pages[start].all() }
}

// Some children hold a slice of all the entries, and their own entries add up to the same.
proof fn children_hold(page: Page, start: Int, end: Int) {
  require page.is_valid(), page.children.size > 0, 0 <= start <= end <= page.children.size
  decreases end - start
  claim page.entries.list.size == page.children.size
  claim 0 <= page.offset(start) <= page.offset(end) <= page.all().size
  claim start > 0 or page.offset(start) == 0,
    end < page.children.size or page.offset(end) == page.all().size
  claim digest(page.entries.list[start..end])
    == digest(page.all()[page.offset(start)..page.offset(end)])

  if start == end { return }
  children_hold(page, start, end - 1)
  child_is(page, end - 1)
  digest_in_parts(page.all(), page.offset(start), page.offset(end - 1), page.offset(end))
}

proof fn offsets_are(page: Page, start: Int, end: Int) {
  require page.children.size > 0, 0 <= start <= end <= page.children.size
  claim 0 <= page.offset(start) <= page.offset(end) <= page.all().size
  claim start > 0 or page.offset(start) == 0,
    end < page.children.size or page.offset(end) == page.all().size
  claim page.all()[..page.offset(start)] == all_of(page.children[..start])
  claim page.all()[page.offset(start)..page.offset(end)] == all_of(page.children[start..end])
  claim page.all()[page.offset(end)..] == all_of(page.children[end..])
}

proof fn child_is(page: Page, index: Int) {
  require page.is_valid(), 0 <= index < page.children.size

  spec child = page.children[index]
  claim page.entries.list.size == page.children.size,
    child.is_valid(),
    stands_for(page.entries.list[index], child)
  claim 0 <= page.offset(index) < page.offset(index + 1) <= page.all().size
  claim child.all() == page.all()[page.offset(index)..page.offset(index + 1)]
}

proof fn page_digest(page: Page) {
  require page.is_valid()
  claim digest(page.entries.list) == digest(page.all())

  if page.children.size > 0 { children_hold(page, 0, page.children.size) }
}

proof fn child_facts(page: Page, index: Int, position: Int) {
  require page.is_valid(), page.children.size > 0, 0 <= index < page.entries.list.size
  require size_of(page.entries.list[..index]) <= position
  claim page.has_child(index, position)

  all = page.all()
  (from, to) = (page.offset(index), page.offset(index + 1))
  children_hold(page, 0, index)
  child_is(page, index)
  entries.rank_in_parts(all, from, position)
  entries.rank_in_parts(all[from..], to - from, position - size_of(all[..from]))
  entries.rank_facts(all[from..to], position - size_of(all[..from]))
}

// How a child lies among all the entries, and ranks a position that isn't before it.
spec fn Page.has_child(self, index: Int, position: Int) -> Bool {
  if not 0 <= index < @children.size == @entries.list.size { return false }

  (child, start) = (@children[index], size_of(@entries.list[..index]))
  (from, to) = (@offset(index), @offset(index + 1))
  child.is_valid()
    and 0 <= from < to <= @all().size
    and child.all() == @all()[from..to]
    and start == size_of(@all()[..from])
    and @entries.list[index].size == size_of(child.all())
    and from + rank(child.all(), position - start) == min(rank(@all(), position), to)
    and (rank(@all(), position) < to) == (position - start < size_of(child.all()))
}

proof fn position_facts(page: Page, position: Int) {
  require page.is_valid(), page.children.size > 0, position >= 0

  spec index = rank(page.entries.list, position)
  claim page.entries.list.size == page.children.size,
    size_of(page.entries.list) == size_of(page.all())
  claim entries.is_in_entry(page.entries.list, index, position)
  claim if position < size_of(page.all()) {
    page.has_child(index, position)
  } else {
    index == page.children.size and rank(page.all(), position) == page.all().size
  }

  children_hold(page, 0, page.children.size)
  entries.rank_facts(page.entries.list, position)
  entries.rank_facts(page.all(), position)
  if index < page.children.size { child_facts(page, index, position) }
}

// What a child has of a range of the page's positions.
spec fn Page.share(self, index: Int, start: Int, end: Int) -> Digest? {
  child = try @children.get(index)
  skipped = size_of(@entries.list[..min(index, @entries.list.size)])
  digest_between(child.all(), max(start - skipped, 0), end - skipped)
}

proof fn sum_by_children(page: Page, start: Int, end: Int) {
  require page.is_valid(), page.children.size > 0, 0 <= start <= end

  spec own = page.entries.list
  spec first = rank(own, start)
  spec last = rank(own, end)
  spec whole = digest_between(page.all(), start, end)
  claim first <= last <= own.size == page.children.size
  claim size_of(own[..first]) <= start, size_of(own[..last]) <= end
  claim first == own.size or page.children[first].is_valid(),
    last == own.size or page.children[last].is_valid()
  claim if first == last { whole == page.share(first, start, end) }
  claim if first < last {
    whole == followed(
      followed(page.share(first, start, end), digest(own[first + 1..last])),
      page.share(last, start, end),
    )
  }

  claim if first < last and start == size_of(own[..first]) {
    page.share(first, start, end) == digest_of(own[first])
  }

  all = page.all()
  (low, high) = (rank(all, start), rank(all, end))
  position_facts(page, start)
  position_facts(page, end)
  if first == own.size { return }
  child_facts(page, first, end)
  if first == last { return }
  child_is(page, first)
  children_hold(page, first + 1, last)
  digest_in_parts(all, low, page.offset(first + 1), page.offset(last))
  digest_in_parts(all, low, page.offset(last), high)
}

proof fn child_changed(before: Page, after: Page, index: Int, position: Int, change: Change) {
  require before.is_valid(), before.has_child(index, position)

  spec was = before.children[index]
  spec inner = position - size_of(before.entries.list[..index])

  require fits(change, was.all(), inner),
    inner < size_of(was.all()) or index == before.children.size - 1
  require after.children.size == before.children.size, after.entries == before.entries
  require after.children == before.children.with_item_at(index, after.children[index])
  require after.children[index].has_changed(was, inner, change)

  spec now = after.children[index].all()
  claim after.is_valid_but(index), after.height() == before.height()
  claim after.all() == change.applied(before.all(), rank(before.all(), position))
  claim after.entries.list[index].total == total(was.all())
  claim total(after.all()) - total(before.all()) == total(now) - total(was.all())
  claim size_of(after.all()) - size_of(before.all()) == size_of(now) - size_of(was.all())

  (all, from, to) = (before.all(), before.offset(index), before.offset(index + 1))
  page_is(before)
  page_is(after)
  prove after.is_valid_but(index) by { unfold before.is_valid() }
  child_is(before, index)
  digest_is(was.all())
  all_in_parts(before.children, index, index + 1)
  all_in_parts(after.children, index, index + 1)
  prove after.children[..index] == before.children[..index],
    after.children[index + 1..] == before.children[index + 1..]
  offsets_are(before, index, index + 1)
  prove after.all() == all[..from] + now + all[to..]
  changed_in_slice(all, from, to, rank(all, position), change)
}

proof fn changed_in_slice(all: [Entry], from: Int, to: Int, index: Int, change: Change) {
  require 0 <= from <= index <= to <= all.size, index < to or change is :insert(_)
  claim change.applied(all, index)
    == all[..from] + change.applied(all[from..to], index - from) + all[to..]
}

spec fn are_halves(a: Page, b: Page, both: Page) -> Bool {
  a.is_valid()
    and b.is_valid()
    and both.is_valid()
    and a.height() == b.height() == both.height()
    and both.all() == a.all() + b.all()
}

proof fn page_split(both: Page, a: Page, b: Page) {
  require both.is_valid(), both.entries.list.size >= 2
  require a.entries.list == both.entries.list[..both.entries.list.size / 2],
    b.entries.list == both.entries.list[both.entries.list.size / 2..]
  require a.children == both.children[..both.children.size / 2],
    b.children == both.children[both.children.size / 2..]
  claim are_halves(a, b, both)
}

// One page has two children where the other has them as one.
proof fn regrouped(apart: Page, joined: Page, index: Int) {
  require 0 <= index < joined.children.size, apart.children.size == joined.children.size + 1
  require apart.children[..index] == joined.children[..index],
    apart.children[index + 2..] == joined.children[index + 1..]
  require are_halves(apart.children[index], apart.children[index + 1], joined.children[index])
  claim apart.is_like(joined)

  all_in_parts(apart.children, index, index + 1)
  all_in_parts(joined.children, index, index + 1)
}

// Some entries add up to all but the last of them, followed by that one.
pub proof fn digest_step(all: [Entry], first: Int, last: Int) {
  require 0 <= first < last <= all.size
  claim digest(all[first..last]) == followed(digest(all[first..last - 1]), digest_of(all[last - 1]))
}
