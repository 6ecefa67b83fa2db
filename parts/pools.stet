// Keeps values under small ids, and uses a vacant id again before it makes a new one.

pub type Pool<V: Owned> {
  pub slots: List<V>,
  pub readonly vacant: List<u32>,
  pub readonly added: Int = 0,  // How many values it has ever been given.
}

pub fn Pool.new() -> Pool<V> { Pool { slots: [], vacant: [] } }

// Returns an empty pool to take this one's place, which goes on with its count.
pub fn Pool.successor(self) -> Pool<V> { Pool { slots: [], vacant: [], added: @added } }

pub inline fn Pool.add(edit self, take value: V) -> u32 {
  proved require @is_valid()
  claim @is_valid(), @same_but(old self, result)
  claim not (old self).has(result), @has(result), identical(@slots[result], value)

  @added += 1
  if @vacant.pop() is some(id) {
    @slots[id] = value
    return id
  }

  @slots.push(value)
  u32(@slots.size - 1)
}

// The value stays in its slot until the id is used again.
pub inline fn Pool.vacate(edit self, id: u32) {
  proved require @is_valid(), @has(id)
  claim @is_valid(), @same_but(old self, id), identical(@slots, old @slots)

  @vacant.push(id)
}

// Whether an id is in use.
pub spec fn Pool.has(self, id: u32) -> Bool { id < @slots.size and not @vacant.has(id) }

pub spec fn Pool.is_valid(self) -> Bool {
  every j in 0..@vacant.size {
    @vacant[j] < @slots.size and every i in 0..j { @vacant[i] != @vacant[j] }
  }
}

// Whether all the ids that were in use, but for one, still are and have the same values.
pub spec fn Pool.same_but(self, before: Pool<V>, changed: u32) -> Bool {
  every id: u32 {
    if id != changed and before.has(id) { @has(id) and identical(@slots[id], before.slots[id]) }
  }
}
