// A count of items and the total of their keys, as one number, so that one addition does both.
import ../rangesort { Item }
import ./orders { key_total }

// The count is in the low 32 bits. The total of 2^31 keys takes 95 of the bits above those.
pub type Tally = distinct i128

// Whether this is the tally of some items.
pub spec fn Tally.counts<T: Owned>(self, items: [Item<T>]) -> Bool {
  items.size < 1 << 32 and i128(self) == key_total(items) * (1 << 32) + items.size
}

pub fn Tally.new(total: i128, size: Int) -> Tally { Tally((total << 32) + u32(size)) }

pub fn Tally.of_key(key: Int) -> Tally { Tally.new(key, 1) }

pub fn Tally.size(self) -> Int { u32.wrap(self) }

pub fn Tally.total(self) -> i128 { i128(self) >> 32 }

pub fn tally_of<T: Owned>(items: [Item<T>]) -> Tally {
  claim result.counts(items), result.size() == items.size, result.total() == key_total(items)

  Tally.new(items.sum(item => i128(item.key)), items.size)
}

pub proof fn read_tally<T: Owned>(tally: Tally, items: [Item<T>]) {
  require tally.counts(items)
  claim tally.size() == items.size, tally.total() == key_total(items)
}
