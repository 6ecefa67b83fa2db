// Why an edit that changes the tallies on its way down leaves a valid forest.
part of tries

// An edit of one trie. At one rank it takes out at most one item, and puts in at most one.
spec data Way<T: Owned> {
  before: Forest<T>,
  top: Trie,
  top_rank: Int,
  gone: List<Item<T>>,
  added: List<Item<T>>,
}

spec fn Way.applied(self, items: [Item<T>], rank: Int) -> [Item<T>] {
  if 0 <= rank <= items.size - @gone.size {
    items[..rank] + @added + items[rank + @gone.size..]
  } else {
    []
  }
}

spec fn Way.goal(self) -> [Item<T>] { @applied(@before.items_of(@top), @top_rank) }

// What it adds to a tally.
spec fn Way.change(self) -> Int {
  (key_total(@added) - key_total(@gone)) * (1 << 32) + @added.size - @gone.size
}

spec fn Way.fits(self, items: [Item<T>], rank: Int) -> Bool {
  0 <= rank <= items.size - @gone.size
    and identical(items[rank..rank + @gone.size], @gone)
    and 0 < @applied(items, rank).size <= max_size
    and is_ranked(@applied(items, rank))
}

spec fn Way.is_sound(self) -> Bool {
  @before.is_valid() and @before.has(@top) and @fits(@before.items_of(@top), @top_rank)
}

// Whether the open branches are those that were open before, and a path from the top to `parent`,
// whose hole is where `was` hung and is waiting for these items.
spec fn Way.is_at(
  self,
  open: SpecMap<Node, Opening<T>>,
  parent: Node?,
  was: Node,
  wanted: [Item<T>],
) -> Bool {
  opaque
  saved = @before.open
  above =
    parent else return identical(open, saved) and was == @top.root and identical(wanted, @goal())
  top = open.get(@top.root) else return false
  last = open.get(above) else return false
  not saved.has(above)
    and not saved.has(@top.root)
    and top.parent is none
    and identical(top.items, @goal())
    and last.hole == was
    and (last.branch.left == was or last.branch.right == was)
    and identical(
      wanted,
      if last.branch.left == was {
        left_of(last.branch.left_tally, last.items)
      } else {
        right_of(last.branch.left_tally, last.items)
      },
    )
    and every node: Node {
      if saved.has(node) {
        identical(open.get(node), saved.get(node))
      } else if open.get(node) is some(opening) {
        (node == above or opening.hole is none)
          and not saved.has(opening.branch.left)
          and not saved.has(opening.branch.right)
      } else {
        true
      }
    }
}

spec fn Forest.is_on(self, way: Way<T>, parent: Node?, here: Trie, rank: Int) -> Bool {
  @keeps(way.before, (way.top, none), (here, none))
    and way.fits(@items_of(here), rank)
    and way.is_at(@open, parent, here.root, way.applied(@items_of(here), rank))
}

// Whether all of an edit falls on one side of a branch, and leaves that side some items.
spec fn Forest.can_step(
  self,
  way: Way<T>,
  parent: Node?,
  here: Trie,
  rank: Int,
  goes_right: Bool,
) -> Bool {
  branch = @branch_at(here.root)
  (left_size, middle) = (branch.left_tally.size(), branch.pivot)
  near_size = if goes_right { here.size() - left_size } else { left_size }
  @is_on(way, parent, here, rank)
    and not here.root.is_leaf()
    and way.gone.size <= 1
    and way.added.size <= 1
    and (if goes_right { rank >= left_size } else { rank + way.gone.size <= left_size })
    and (near_size != 1 or way.added.size >= way.gone.size)
    and if way.added.first() is some(item) {
      way.gone.first()?.key == item.key
        or if here.root.is_fork() {
          lowest_under(middle) <= item.key <= highest_under(middle)
            and (item.key >= middle) == goes_right
        } else {
          item.key == middle
        }
    } else {
      true
    }
}

spec fn with_parent(
  parents: SpecMap<Node, Node>,
  node: Node,
  parent: Node?,
) -> SpecMap<Node, Node> {
  if parent is some(above) { parents.with_entry(node, above) } else { parents }
}

spec fn with_hole_filled<T: Owned>(
  open: SpecMap<Node, Opening<T>>,
  parent: Node?,
) -> SpecMap<Node, Opening<T>> {
  above = parent else return open
  opening = open.get(above) else return open
  open.with_entry(above, Opening { ..opening, hole: none })
}

proof fn insertion_fits<T: Owned>(way: Way<T>) {
  spec items = way.before.items_of(way.top)

  require in_order(items, :ascending),
    items.size < max_size,
    way.gone.size == 0,
    way.added.size == 1
  require count_below(items, way.added[0].key)
    <= way.top_rank
    <= count_below(items, way.added[0].key + 1)

  claim way.fits(items, way.top_rank)

  orders.count_below_splits(items, :ascending, way.added[0].key)
  orders.count_below_splits(items, :ascending, way.added[0].key + 1)
}

proof fn removal_fits<T: Owned>(way: Way<T>) {
  spec items = way.before.items_of(way.top)

  require in_order(items, :ascending),
    0 <= way.top_rank < items.size,
    identical(way.gone, [items[way.top_rank]])
  require if way.added.size == 0 {
    items.size > 1
  } else {
    way.added.size == 1 and way.added[0].key == way.gone[0].key
  }

  claim way.fits(items, way.top_rank)
}

proof fn spliced_total<T: Owned>(items: [Item<T>], rank: Int, gone: [Item<T>], added: [Item<T>]) {
  require 0 <= rank <= items.size - gone.size, identical(items[rank..rank + gone.size], gone)
  claim key_total(items[..rank] + added + items[rank + gone.size..])
    == key_total(items) + key_total(added) - key_total(gone)
}

proof fn front_is_sorted<T: Owned>(front: [Item<T>], back: [Item<T>]) {
  require in_order(front + back, :ascending)
  claim identical(sorted(front, :ascending), front),
    in_order(front, :ascending),
    in_order(back, :ascending)
}

// How many of a branch's keys are below another, going by its pivot.
proof fn counts_in_branch<T: Owned>(forest: Forest<T>, trie: Trie, key: Int) {
  require forest.is_valid(), forest.has(trie), not trie.root.is_leaf()

  spec items = forest.items_of(trie)
  spec middle = forest.branch_at(trie.root).pivot
  spec size = forest.branch_at(trie.root).left_tally.size()
  claim size < items.size
  claim if trie.root.is_fork() {
    Int.min_value() < middle and lowest_under(middle) < middle <= highest_under(middle)
  }

  claim if trie.root.is_fork() {
    every bound in key..key + 2 {
      (if key >= middle {
        count_below(items, bound) == size + count_below(items[size..], bound)
      } else {
        count_below(items, bound) == count_below(items[..size], bound)
      })
        and (key >= lowest_under(middle) or count_below(items, bound) == 0)
        and (key <= highest_under(middle) or count_below(items, bound) == items.size)
    }
  }

  claim if not trie.root.is_fork() {
    every bound in key..key + 2 {
      count_below(items, bound) == if bound > middle { items.size } else { 0 }
    }
  }

  branch = forest.branch_at(trie.root)
  (left, right) = (forest.items_at(branch.left), forest.items_at(branch.right))
  branch_facts(forest, trie.root)
  if trie.root.is_fork() { fork_range(left, right, middle) }
}

proof fn tied_in_branch<T: Owned>(forest: Forest<T>, trie: Trie, key: Int) {
  require forest.is_valid(), forest.has(trie), not trie.root.is_leaf()

  spec items = forest.items_of(trie)
  spec size = forest.branch_at(trie.root).left_tally.size()
  claim size < items.size
  claim if not trie.root.is_fork() {
    forest.is_tied(trie, key) == (key == forest.branch_at(trie.root).pivot)
  }

  claim if forest.is_tied(trie, key) {
    keys_within(items[..size], key, key) and keys_within(items[size..], key, key)
  }

  branch_facts(forest, trie.root)
}

// An edit of a branch's items is the same edit of one side's.
proof fn one_side<T: Owned>(
  way: Way<T>,
  left: [Item<T>],
  right: [Item<T>],
  rank: Int,
  goes_right: Bool,
) {
  spec near = if goes_right { right } else { left }
  spec near_rank = if goes_right { rank - left.size } else { rank }

  require way.fits(left + right, rank), 0 <= near_rank <= near.size - way.gone.size
  require near.size + way.added.size > way.gone.size

  spec edited = way.applied(near, near_rank)
  claim way.fits(near, near_rank), in_order(edited, :ascending)
  claim identical(
    way.applied(left + right, rank),
    if goes_right { left + edited } else { edited + right },
  )
  claim key_total(edited) == key_total(near) + key_total(way.added) - key_total(way.gone)

  prove identical(
    way.applied(left + right, rank),
    if goes_right { left + edited } else { edited + right },
  )
}

// The branch that's being opened is sound, as it will be once the edit is done.
proof fn opening_is_sound<T: Owned>(
  forest: Forest<T>,
  way: Way<T>,
  trie: Trie,
  rank: Int,
  goes_right: Bool,
  opening: Opening<T>,
) {
  spec branch = forest.branch_at(trie.root)
  spec left = forest.items_at(branch.left)
  spec right = forest.items_at(branch.right)
  spec near = if goes_right { right } else { left }
  spec near_rank = if goes_right { rank - left.size } else { rank }
  spec left_tally = opening.branch.left_tally

  require forest.can_step(way, opening.parent, trie, rank, goes_right)
  require identical(opening.items, way.applied(forest.items_of(trie), rank))
  require i128(left_tally) == i128(branch.left_tally) + if goes_right { 0 } else { way.change() }

  claim way.fits(near, near_rank),
    divides(left_tally, branch.pivot, trie.root.is_fork(), opening.items)
  claim identical(
    left_of(left_tally, opening.items),
    if goes_right { left } else { way.applied(left, rank) },
  )
  claim identical(
    right_of(left_tally, opening.items),
    if goes_right { way.applied(right, near_rank) } else { right },
  )

  root_facts(forest, trie)
  branch_facts(forest, trie.root)
  one_side(way, left, right, rank, goes_right)
  (middle, is_fork) = (branch.pivot, trie.root.is_fork())
  if goes_right {
    branch_of(left_tally, left, way.applied(right, near_rank), middle, is_fork)
  } else {
    branch_of(left_tally, way.applied(left, rank), right, middle, is_fork)
  }
}

// What's known of the branch that an edit last passed.
proof fn parent_facts<T: Owned>(
  forest: Forest<T>,
  way: Way<T>,
  above: Node,
  was: Node,
  wanted: [Item<T>],
) {
  require forest.is_valid(), way.is_at(forest.open, above, was, wanted)

  spec branch = forest.branch_at(above)
  claim forest.open.get(above) is some(opening) and opening.hole == was and opening.branch == branch
  claim forest.contents.has(above), not above.is_leaf(), forest.branches.has(u32(above) >> 2)
  claim branch.left != branch.right, branch.left == was or branch.right == was
  claim identical(
    wanted,
    if branch.left == was {
      left_of(branch.left_tally, forest.items_at(above))
    } else {
      right_of(branch.left_tally, forest.items_at(above))
    },
  )
}

spec fn is_step<T: Owned>(
  before: Forest<T>,
  after: Forest<T>,
  trie: Trie,
  near: Node,
  opening: Opening<T>,
) -> Bool {
  differ_in_branch(before, after, trie.root)
    and after.branches.has(u32(trie.root) >> 2)
    and after.branch_at(trie.root) == opening.branch
    and opening.hole == near
    and opening.items.size <= max_size
    and identical(after.contents, before.contents.with_entry(trie.root, opening.items))
    and identical(
      after.parents,
      with_parent(before.parents, trie.root, opening.parent).without(near),
    )
    and identical(
      after.open,
      with_hole_filled(before.open, opening.parent).with_entry(trie.root, opening),
    )
}

proof fn other_is_sound<T: Owned>(
  before: Forest<T>,
  after: Forest<T>,
  way: Way<T>,
  trie: Trie,
  near: Node,
  opening: Opening<T>,
  other: Node,
) {
  require before.is_valid(),
    before.has(trie),
    is_step(before, after, trie, near, opening),
    other != trie.root
  require way.is_at(before.open, opening.parent, trie.root, opening.items)
  require before.parents.get(near) == trie.root, before.is_settled(near)
  claim after.is_sound(other)

  root_facts(before, trie)
  node_is_sound(before, other)
  if opening.parent is some(above) { parent_facts(before, way, above, trie.root, opening.items) }
  if before.contents.has(other) and not other.is_leaf() {
    slots_differ(before, trie.root, other)
    prove after.branch_at(other) == before.branch_at(other) by { unfold before.is_sound(other) }
  }

  prove identical(after.items_at(other), before.items_at(other)),
    after.open.has(other) == before.open.has(other)
  if before.contents.has(other) and not other.is_leaf() {
    (branch, items) = (before.branch_at(other), before.items_at(other))

    prove after.is_child(branch.right, other, right_of(branch.left_tally, items))
  }
}

proof fn stepped_down<T: Owned>(
  before: Forest<T>,
  after: Forest<T>,
  way: Way<T>,
  trie: Trie,
  rank: Int,
  goes_right: Bool,
  near: Trie,
  opening: Opening<T>,
) {
  spec branch = before.branch_at(trie.root)
  spec left_size = branch.left_tally.size()
  spec items = before.items_of(trie)

  require before.can_step(way, opening.parent, trie, rank, goes_right),
    is_step(before, after, trie, near.root, opening)
  require identical(opening.items, way.applied(items, rank))
  require opening.branch == Branch { ..branch, left_tally: opening.branch.left_tally }
  require i128(opening.branch.left_tally)
    == i128(branch.left_tally) + if goes_right { 0 } else { way.change() }
  require near.root == if goes_right { branch.right } else { branch.left }
  require i128(near.tally)
    == if goes_right { i128(trie.tally) - i128(branch.left_tally) } else { i128(branch.left_tally) }

  claim after.is_on(way, trie.root, near, if goes_right { rank - left_size } else { rank })
  claim left_size < items.size,
    identical(
      after.items_of(near),
      if goes_right { items[left_size..] } else { items[..left_size] },
    )

  root_facts(before, trie)
  branch_facts(before, trie.root)
  node_is_sound(before, trie.root)
  opening_is_sound(before, way, trie, rank, goes_right, opening)
  if opening.parent is some(above) { parent_facts(before, way, above, trie.root, opening.items) }
  prove after.is_sound(trie.root) by {
    unfold after.is_sound(trie.root)
    cases goes_right
  }

  prove every other: Node {
    if other != trie.root { after.is_sound(other) }
  } by {
    other_is_sound(before, after, way, trie, near.root, opening, other)
  }

  prove after.is_valid() by { unfold after.is_valid() }
  is_a_trie(after, near)
  prove identical(after.items_of(near), before.items_at(near.root))
  prove every other: Trie {
    if before.has(other) and other != trie {
      other != near and identical(after.items_of(other), before.items_of(other))
    }
  } by {
    root_facts(before, other)
    roots_differ(before, other, trie)
    same_trie(before, after, other)
  }

  way_goes_on(
    way,
    before.open,
    trie.root,
    opening,
    way.applied(after.items_of(near), if goes_right { rank - left_size } else { rank }),
    near.root,
  )
}

proof fn way_goes_on<T: Owned>(
  way: Way<T>,
  open: SpecMap<Node, Opening<T>>,
  node: Node,
  opening: Opening<T>,
  wanted: [Item<T>],
  near: Node,
) {
  spec branch = opening.branch
  spec next = with_hole_filled(open, opening.parent).with_entry(node, opening)

  require way.is_at(open, opening.parent, node, opening.items)
  require not open.has(node), not open.has(branch.left), not open.has(branch.right)
  require opening.hole == near, branch.left == near or branch.right == near
  require identical(
    wanted,
    if branch.left == near {
      left_of(branch.left_tally, opening.items)
    } else {
      right_of(branch.left_tally, opening.items)
    },
  )

  claim way.is_at(next, node, near, wanted)
}

spec fn is_relinking<T: Owned>(
  before: Forest<T>,
  after: Forest<T>,
  way: Way<T>,
  above: Node,
  was: Node,
  node: Node,
) -> Bool {
  branch = before.branch_at(above)
  identical(after.leaves, before.leaves)
    and after.branches.is_valid()
    and after.branches.same_but(before.branches, u32(above) >> 2)
    and after.branches.has(u32(above) >> 2)
    and after.branch_at(above)
      == (if branch.left == was {
        Branch { ..branch, left: node }
      } else {
        Branch { ..branch, right: node }
      })
    and identical(after.contents, before.contents)
    and identical(after.parents, before.parents.with_entry(node, above))
    and identical(after.open, way.before.open)
}

proof fn closed_is_sound<T: Owned>(
  before: Forest<T>,
  after: Forest<T>,
  way: Way<T>,
  above: Node,
  was: Node,
  made: Trie,
  other: Node,
) {
  require before.is_valid(),
    before.has(made),
    way.is_at(before.open, above, was, before.items_of(made))
  require is_relinking(before, after, way, above, was, made.root)
  claim after.is_sound(other)

  parent_facts(before, way, above, was, before.items_of(made))
  if other != above and before.contents.has(other) and not other.is_leaf() {
    slots_differ(before, above, other)
  }

  branch = before.branch_at(other)
}

proof fn relinked<T: Owned>(
  before: Forest<T>,
  after: Forest<T>,
  way: Way<T>,
  parent: Node?,
  was: Node,
  made: Trie,
  trie: Trie,
) {
  require before.keeps(way.before, (way.top, none), (made, none)),
    way.is_at(before.open, parent, was, before.items_of(made))
  require way.is_sound(), i128(trie.tally) == i128(way.top.tally) + way.change()
  require if parent is some(above) {
    trie.root == way.top.root and is_relinking(before, after, way, above, was, made.root)
  } else {
    trie.root == made.root
      and identical(after, Forest { ..before, open: proof_only(way.before.open) })
  }

  claim after.trades(way.before, (way.top, none), (trie, none)),
    identical(after.items_of(trie), way.goal())

  root_facts(before, made)
  prove trie.tally.counts(way.goal())
  unfold way.is_at(before.open, parent, was, before.items_of(made))
  if parent is some(above) {
    prove every other: Node { after.is_sound(other) } by {
      closed_is_sound(before, after, way, above, was, made, other)
    }

    node_is_sound(before, trie.root)
    prove not before.parents.has(trie.root), identical(before.items_at(trie.root), way.goal())

    is_a_trie(after, trie)
    prove every other: Trie {
      if before.has(other) and other != made {
        other != trie and identical(after.items_of(other), before.items_of(other))
      }
    }
  }
}
