// Why a directory acts as one list of entries.
part of directory

// The entries at the bottom of a page.
spec fn Page.all(self) -> [Entry] {
  opaque
  if @children.size == 0 { @entries.list } else { @children.flat_map(child => child.all()) }
}

spec fn all_of(pages: [Page]) -> [Entry] {
  opaque
  pages.flat_map(child => child.all())
}

spec fn Page.height(self) -> Int {
  opaque

  claim result >= 0

  if @children.size == 0 { 0 } else { @children[0].height() + 1 }
}

spec fn Page.is_valid(self) -> Bool {
  opaque
  @children.size == 0
    or (@children.size == @entries.list.size and every i in 0..@children.size {
      @children[i].is_valid()
        and @children[i].height() + 1 == @height()
        and stands_for(@entries.list[i], @children[i])
    })
}

// The same, for a page with children, but that one of its entries may be out of date.
spec fn Page.is_valid_but(self, index: Int) -> Bool {
  0 <= index < @children.size == @entries.list.size and every i in 0..@children.size {
    @children[i].is_valid()
      and @children[i].height() + 1 == @height()
      and (i == index or stands_for(@entries.list[i], @children[i]))
  }
}

spec fn stands_for(entry: Entry, child: Page) -> Bool { digest_of(entry) == digest(child.all()) }

spec fn Page.is_like(self, other: Page) -> Bool {
  @all() == other.all() and @height() == other.height()
}

spec fn Page.has_changed(self, before: Page, position: Int, change: Change) -> Bool {
  @is_valid()
    and @height() == before.height()
    and @all() == change.applied(before.all(), rank(before.all(), position))
}

spec fn digest(entries: [Entry]) -> Digest? {
  opaque

  claim (result is none) == (entries.size == 0)

  if entries.size == 0 { return none }
  Digest {
    size: size_of(entries),
    total: total(entries),
    outline: chained(entries.map(entry => entry.outline)),
  }
}

spec fn digest_between(entries: [Entry], start: Int, end: Int) -> Digest? {
  digest(entries[min(rank(entries, start), rank(entries, end))..rank(entries, end)])
}

// How many entries are at the bottom of the first few children.
spec fn Page.offset(self, count: Int) -> Int {
  opaque
  all_of(@children[..count.clamp(0, @children.size)]).size
}

proof fn digest_is(entries: [Entry]) {
  claim if digest(entries) is some(found) {
    found.size == size_of(entries)
      and found.total == total(entries)
      and found.outline == chained(entries.map(entry => entry.outline))
  }
}

proof fn digest_joined(a: [Entry], b: [Entry]) {
  claim digest(a + b) == followed(digest(a), digest(b))

  if a.size == 0 or b.size == 0 { return }
  outlines.chained_joined(a.map(entry => entry.outline), b.map(entry => entry.outline))
}

proof fn digest_in_parts(entries: [Entry], start: Int, middle: Int, end: Int) {
  require 0 <= start <= middle <= end <= entries.size
  claim digest(entries[start..end])
    == followed(digest(entries[start..middle]), digest(entries[middle..end]))

  digest_joined(entries[start..middle], entries[middle..end])
}

proof fn page_is(page: Page) {
  claim page.all()
    == if page.children.size == 0 { page.entries.list } else { all_of(page.children) }
  claim page.height() == if page.children.size == 0 { 0 } else { page.children[0].height() + 1 }
  claim page.children.size > 0 or page.is_valid()
}

proof fn all_in_parts(pages: [Page], start: Int, end: Int) {
  require 0 <= start <= end <= pages.size
  claim all_of(pages[..end]) == all_of(pages[..start]) + all_of(pages[start..end])
  claim all_of(pages) == all_of(pages[..start]) + all_of(pages[start..end]) + all_of(pages[end..])
  claim if end == start { all_of(pages[start..end]).size == 0 }
  claim if end == start + 1 { all_of(pages[start..end]) == pages[start].all() }
}

// Some children hold a slice of all the entries, and their own entries add up to the same.
proof fn children_hold(page: Page, start: Int, end: Int) {
  require page.is_valid(), page.children.size > 0, 0 <= start <= end <= page.children.size
  decreases end - start
  claim page.entries.list.size == page.children.size
  claim 0 <= page.offset(start) <= page.offset(end) <= page.all().size
  claim start > 0 or page.offset(start) == 0,
    end < page.children.size or page.offset(end) == page.all().size
  claim digest(page.entries.list[start..end])
    == digest(page.all()[page.offset(start)..page.offset(end)])

  prove page.entries.list.size == page.children.size

  if start == end { return }
  children_hold(page, start, end - 1)
  child_is(page, end - 1)
  digest_in_parts(page.all(), page.offset(start), page.offset(end - 1), page.offset(end))
}

proof fn offsets_are(page: Page, start: Int, end: Int) {
  require page.children.size > 0, 0 <= start <= end <= page.children.size
  claim 0 <= page.offset(start) <= page.offset(end) <= page.all().size
  claim start > 0 or page.offset(start) == 0,
    end < page.children.size or page.offset(end) == page.all().size
  claim page.all()[..page.offset(start)] == all_of(page.children[..start])
  claim page.all()[page.offset(start)..page.offset(end)] == all_of(page.children[start..end])
  claim page.all()[page.offset(end)..] == all_of(page.children[end..])
}

proof fn child_is(page: Page, index: Int) {
  require page.is_valid(), 0 <= index < page.children.size

  spec child = page.children[index]
  claim page.entries.list.size == page.children.size,
    child.is_valid(),
    stands_for(page.entries.list[index], child)
  claim 0 <= page.offset(index) < page.offset(index + 1) <= page.all().size
  claim child.all() == page.all()[page.offset(index)..page.offset(index + 1)]
}

proof fn page_digest(page: Page) {
  require page.is_valid()
  claim digest(page.entries.list) == digest(page.all())

  if page.children.size > 0 { children_hold(page, 0, page.children.size) }
}

spec fn are_halves(a: Page, b: Page, both: Page) -> Bool {
  a.is_valid()
    and b.is_valid()
    and both.is_valid()
    and a.height() == b.height() == both.height()
    and both.all() == a.all() + b.all()
}

proof fn page_split(both: Page, a: Page, b: Page) {
  require both.is_valid(), both.entries.list.size >= 2
  require a.entries.list == both.entries.list[..both.entries.list.size / 2],
    b.entries.list == both.entries.list[both.entries.list.size / 2..]
  require a.children == both.children[..both.children.size / 2],
    b.children == both.children[both.children.size / 2..]
  claim are_halves(a, b, both)
}

// One page has two children where the other has them as one.
proof fn regrouped(apart: Page, joined: Page, index: Int) {
  require 0 <= index < joined.children.size, apart.children.size == joined.children.size + 1
  require apart.children[..index] == joined.children[..index],
    apart.children[index + 2..] == joined.children[index + 1..]
  require are_halves(apart.children[index], apart.children[index + 1], joined.children[index])
  claim apart.is_like(joined)

  all_in_parts(apart.children, index, index + 1)
  all_in_parts(joined.children, index, index + 1)
}
