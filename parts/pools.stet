// Keeps values under small ids, and uses a vacant id again before it makes a new one.

pub type Pool<V: Owned> {
  pub slots: List<V>,
  pub readonly vacant: List<u32>,
  pub readonly added: Int = 0,  // How many values it has ever been given.
}

pub fn Pool.new() -> Pool<V> { Pool { slots: [], vacant: [] } }

pub inline fn Pool.add(edit self, take value: V) -> u32 {
  @added += 1
  if @vacant.pop() is some(id) {
    @slots[id] = value
    return id
  }

  @slots.push(value)
  u32(@slots.size - 1)
}

// The value stays in its slot until the id is used again.
pub inline fn Pool.vacate(edit self, id: u32) { @vacant.push(id) }
