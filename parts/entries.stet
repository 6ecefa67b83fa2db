// The entries of one of the directory's pages, which can be searched by position.
import ./outlines { Outline }

// Stands for a block, or for all the blocks under a page, and then has the first one's id.
pub data Entry { size: u32 where it > 0, id: u32, total: i128, outline: Outline }

pub fn Entry.then(self, next: Entry) -> Entry {
  Entry {
    size: @size + next.size,
    id: @id,
    total: @total + next.total,
    outline: @outline.then(next.outline),
  }
}

// It keeps the position where each entry ends, since adding up their sizes makes a search slow.
pub type Entries { pub readonly list: List<Entry>, ends: List<u32> }
  claim are_ends(@ends, @list)

spec fn are_ends(ends: [u32], entries: [Entry]) -> Bool {
  ends.size == entries.size and every i in 0..ends.size {
    ends[i] == (if i == 0 { 0 } else { ends[i - 1] }) + entries[i].size
  }
}

pub spec fn size_of(entries: [Entry]) -> Int { entries.sum(entry => entry.size) }

pub spec fn total(entries: [Entry]) -> Int { entries.sum(entry => entry.total) }

// The index of the entry that has a position, or the number of entries if it's past them all.
pub spec fn rank(entries: [Entry], position: Int) -> Int {
  opaque

  claim 0 <= result <= entries.size, position > 0 or result == 0

  first = entries.first() else return 0
  if position < first.size { 0 } else { 1 + rank(entries[1..], position - first.size) }
}

pub fn Entries.new(take list: List<Entry>) -> Entries {
  claim result.list == list

  var ends = List<u32>()
  recount(edit ends, list, 0)
  Entries { list, ends }
}

// Returns the index of the entry that has a position, and where it starts. For a position past them
// all, those are what one more entry would have.
pub inline fn Entries.locate(self, position: Int) -> (Int, Int) {
  proved require position >= 0
  claim result.0 == rank(@list, position), result.1 == size_of(@list[..result.0])

  index = @ends.partition_point(end => end <= position)
  proof located(@ends, @list, index, position)
  (index, if index == 0 { 0 } else { @ends[index - 1] })
}

pub type Change = insert(Entry) | replace(Entry) | remove

pub spec fn Change.applied(self, entries: [Entry], index: Int) -> [Entry] {
  require 0 <= index <= entries.size

  later = entries[min(index + 1, entries.size)..]
  match self {
    :insert(entry) => entries[..index] + [entry] + entries[index..]
    :replace(entry) => entries[..index] + [entry] + later
    :remove => entries[..index] + later
  }
}

// How much a change adds to the size and the total.
pub data Growth { size: Int, total: i128 }

pub inline fn Entries.apply(edit self, index: Int, change: Change) -> ignorable Growth {
  claim 0 <= index <= old @list.size and @list == change.applied(old @list, index)
  claim result.size == size_of(@list) - size_of(old @list)
  claim result.total == total(@list) - total(old @list)

  growth = match change {
    :insert(entry) => {
      @list.insert(index, entry)
      Growth { size: entry.size, total: entry.total }
    }
    :replace(entry) => {
      was = replace(edit @list[index], entry)
      Growth { size: Int(entry.size) - was.size, total: entry.total - was.total }
    }
    :remove => {
      was = @list.remove(index)
      Growth { size: -Int(was.size), total: -was.total }
    }
  }

  if growth.size != 0 { recount(edit @ends, @list, index) }
  growth
}

pub fn Entries.append(edit self, more: [Entry]) {
  claim @list == old @list + more

  @list.extend(more)
  recount(edit @ends, @list, 0)
}

// Removes and returns the entries from an index on.
pub fn Entries.split_off(edit self, index: Int) -> Entries {
  require 0 <= index <= @list.size
  claim @list == (old @list)[..index], result.list == (old @list)[index..]

  @ends.truncate(index)
  Entries.new(@list.split_off(index))
}

// Works out the ends again, from an index on.
inline fn recount(edit ends: List<u32>, entries: [Entry], from: Int) {
  proved require 0 <= from <= min(ends.size, entries.size), are_ends(ends[..from], entries[..from])
  claim are_ends(ends, entries)

  ends.truncate(entries.size)
  ends.grow_to(entries.size, 0)
  var end = if from == 0 { u32(0) } else { ends[from - 1] }
  for index in from..entries.size {
    // The ends before this index are right.
    invariant ends.size == entries.size, are_ends(ends[..index], entries[..index])

    end += entries[index].size
    ends[index] = end
  }
}

proof fn end_is(ends: [u32], entries: [Entry], count: Int) {
  require are_ends(ends, entries), 0 <= count <= ends.size
  decreases count
  claim size_of(entries[..count]) == if count == 0 { 0 } else { ends[count - 1] }

  if count > 0 { end_is(ends, entries, count - 1) }
}

proof fn located(ends: [u32], entries: [Entry], index: Int, position: Int) {
  require are_ends(ends, entries), 0 <= index <= ends.size, position >= 0
  require index == 0 or ends[index - 1] <= position, index == ends.size or position < ends[index]
  claim rank(entries, position) == index
  claim size_of(entries[..index]) == if index == 0 { 0 } else { ends[index - 1] }

  end_is(ends, entries, index)
  rank_is(entries, index, position)
}

// Whether a position is in the entry with an index, or else is past them all, as the index is.
pub spec fn is_in_entry(entries: [Entry], index: Int, position: Int) -> Bool {
  0 <= index <= entries.size
    and size_of(entries[..index]) <= position
    and (index == entries.size or position < size_of(entries[..index]) + entries[index].size)
}

pub proof fn rank_is(entries: [Entry], index: Int, position: Int) {
  require is_in_entry(entries, index, position)
  claim rank(entries, position) == index
}

pub proof fn rank_facts(entries: [Entry], position: Int) {
  require position >= 0
  decreases entries.size
  claim is_in_entry(entries, rank(entries, position), position)
  claim (rank(entries, position) < entries.size) == (position < size_of(entries))

  if entries.size > 0 and position >= entries[0].size {
    rank_facts(entries[1..], position - entries[0].size)
  }
}

pub proof fn rank_in_parts(entries: [Entry], count: Int, position: Int) {
  require 0 <= count <= entries.size, position >= 0

  spec skipped = size_of(entries[..count])

  decreases count

  claim rank(entries, position)
    == if position < skipped {
      rank(entries[..count], position)
    } else {
      count + rank(entries[count..], position - skipped)
    }

  if count > 0 and position >= entries[0].size {
    rank_in_parts(entries[1..], count - 1, position - entries[0].size)
  }
}

pub proof fn ranks_rise(entries: [Entry], start: Int, end: Int) {
  require start <= end
  decreases entries.size
  claim rank(entries, start) <= rank(entries, end)

  if entries.size > 0 {
    ranks_rise(entries[1..], start - entries[0].size, end - entries[0].size)
  }
}
