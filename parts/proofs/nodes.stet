// Facts about single nodes, and why storing or freeing one leaves the rest of a forest valid.
part of tries

proof fn node_is_sound<T: Owned>(forest: Forest<T>, node: Node) {
  require forest.is_valid()
  claim forest.is_sound(node), forest.leaves.is_valid(), forest.branches.is_valid()
}

proof fn branch_facts<T: Owned>(forest: Forest<T>, node: Node) {
  require forest.is_valid(), forest.is_settled(node), not node.is_leaf()

  spec branch = forest.branch_at(node)
  spec left = forest.items_at(branch.left)
  spec right = forest.items_at(branch.right)
  claim forest.branches.has(u32(node) >> 2), branch.left != branch.right
  claim forest.is_settled(branch.left), forest.parents.get(branch.left) == node
  claim forest.is_settled(branch.right), forest.parents.get(branch.right) == node
  claim identical(forest.items_at(node), left + right),
    left.size > 0,
    right.size > 0,
    left.size + right.size <= max_size
  claim branch.left_tally.counts(left), branch.left_tally.size() == left.size
  claim can_branch(left, right, branch.pivot, node.is_fork())

  node_is_sound(forest, node)
}

proof fn branch_of<T: Owned>(
  left_tally: Tally,
  left: [Item<T>],
  right: [Item<T>],
  middle: Int,
  is_fork: Bool,
) {
  require left.size > 0,
    right.size > 0,
    left_tally.counts(left),
    can_branch(left, right, middle, is_fork)
  require in_order(left, :ascending), in_order(right, :ascending)
  claim divides(left_tally, middle, is_fork, left + right), is_ranked(left + right)
  claim identical(left_of(left_tally, left + right), left),
    identical(right_of(left_tally, left + right), right)
}

pub proof fn trie_facts<T: Owned>(forest: Forest<T>, trie: Trie) {
  require forest.is_valid(), forest.has(trie)
  claim in_order(forest.items_of(trie), :ascending)
  claim trie.tally.total() == key_total(forest.items_of(trie))
}

proof fn root_facts<T: Owned>(forest: Forest<T>, trie: Trie) {
  require forest.is_valid(), forest.has(trie)

  spec items = forest.items_of(trie)
  claim forest.is_settled(trie.root), not forest.parents.has(trie.root)
  claim identical(forest.items_at(trie.root), items),
    trie.tally.counts(items),
    in_order(items, :ascending)
  claim if trie.root.is_leaf() {
    forest.leaves.has(u32(trie.root) >> 1)
      and identical(forest.leaves.slots[u32(trie.root) >> 1].items, items)
  }
}

proof fn is_a_trie<T: Owned>(forest: Forest<T>, trie: Trie) {
  require not forest.parents.has(trie.root), not forest.open.has(trie.root)
  require forest.items_at(trie.root).size <= max_size, trie.tally.counts(forest.items_at(trie.root))
  claim identical(forest.items_of(trie), forest.items_at(trie.root))
}

// A trie's root says which trie it is.
proof fn roots_differ<T: Owned>(forest: Forest<T>, a: Trie, b: Trie) {
  require forest.has(a), forest.has(b), a != b
  claim a.root != b.root
}

proof fn same_trie<T: Owned>(before: Forest<T>, after: Forest<T>, trie: Trie) {
  require before.is_valid(), before.has(trie)
  require not after.parents.has(trie.root), not after.open.has(trie.root)
  require identical(after.items_at(trie.root), before.items_at(trie.root))
  claim identical(after.items_of(trie), before.items_of(trie))
}

// Whether two forests differ only in one leaf.
spec fn differ_in_leaf<T: Owned>(before: Forest<T>, after: Forest<T>, leaf: Node) -> Bool {
  leaf.is_leaf()
    and identical(after.branches, before.branches)
    and identical(after.parents, before.parents)
    and identical(after.open, before.open)
    and after.leaves.is_valid()
    and after.leaves.same_but(before.leaves, u32(leaf) >> 1)
}

// The leaf is new, or else was a trie by itself.
proof fn leaf_stored<T: Owned>(
  before: Forest<T>,
  after: Forest<T>,
  was: Trie?,
  made: Trie,
  items: [Item<T>],
) {
  spec leaf = made.root

  require before.is_valid(), differ_in_leaf(before, after, leaf)
  require if was is some(trie) {
    before.has(trie) and trie.root == leaf
  } else {
    not before.leaves.has(u32(leaf) >> 1)
  }

  require after.leaves.has(u32(leaf) >> 1),
    identical(after.leaves.slots[u32(leaf) >> 1].items, items)
  require 0 < items.size <= max_size, in_order(items, :ascending)
  require identical(after.contents, before.contents.with_entry(leaf, items))
  require made.tally.counts(items)

  claim after.trades(before, (was, none), (made, none)), identical(after.items_of(made), items)

  others_stay(before, after, was, leaf)
}

proof fn others_stay<T: Owned>(before: Forest<T>, after: Forest<T>, was: Trie?, leaf: Node) {
  require before.is_valid(), differ_in_leaf(before, after, leaf), not before.parents.has(leaf)
  require if was is some(trie) {
    before.has(trie) and trie.root == leaf
  } else {
    not before.contents.has(leaf)
  }

  require every node: Node {
    node == leaf or identical(after.contents.get(node), before.contents.get(node))
  }

  claim every node: Node { node == leaf or after.is_sound(node) }
  claim every other: Trie {
    if before.has(other) and other != was {
      other.root != leaf and identical(after.items_of(other), before.items_of(other))
    }
  }
}

// Whether two forests hold the same in each slot, apart from one branch's.
spec fn differ_in_branch<T: Owned>(before: Forest<T>, after: Forest<T>, node: Node) -> Bool {
  not node.is_leaf()
    and identical(after.leaves, before.leaves)
    and after.branches.is_valid()
    and after.branches.same_but(before.branches, u32(node) >> 2)
}

// A fork and a tree of ties can have the same slot. This keeps their bits out of the longer proofs.
proof fn twin_facts(node: Node) {
  require not node.is_leaf()

  spec twin = Node(u32(node) ^ 2)
  claim twin != node, not twin.is_leaf(), u32(twin) >> 2 == u32(node) >> 2
  claim Node(u32(twin) ^ 2) == node
}

proof fn branch_stored<T: Owned>(
  before: Forest<T>,
  after: Forest<T>,
  left: Trie,
  right: Trie,
  middle: Int,
  trie: Trie,
) {
  spec node = trie.root
  spec items = before.items_of(left) + before.items_of(right)

  require before.is_valid(),
    before.has(left),
    before.has(right),
    left != right,
    items.size <= max_size
  require can_branch(before.items_of(left), before.items_of(right), middle, node.is_fork())
  require differ_in_branch(before, after, node), identical(after.open, before.open)
  require not before.branches.has(u32(node) >> 2), after.branches.has(u32(node) >> 2)
  require after.branch_at(node)
    == Branch { left_tally: left.tally, pivot: middle, left: left.root, right: right.root }
  require i128(trie.tally) == i128(left.tally) + i128(right.tally)
  require identical(after.contents, before.contents.with_entry(node, items))
  require identical(
    after.parents,
    before.parents.with_entry(left.root, node).with_entry(right.root, node),
  )

  claim after.trades(before, (left, right), (trie, none)), identical(after.items_of(trie), items)

  root_facts(before, left)
  root_facts(before, right)
  roots_differ(before, left, right)
  node_is_sound(before, node)
  prove not before.contents.has(node), not before.parents.has(node), not before.open.has(node) by {
    unfold before.is_sound(node)
  }

  twin = Node(u32(node) ^ 2)
  twin_facts(node)
  prove not before.contents.has(twin) by {
    node_is_sound(before, twin)
    unfold before.is_sound(twin)
  }

  branch_of(left.tally, before.items_of(left), before.items_of(right), middle, node.is_fork())
  prove not after.contents.has(twin), identical(after.items_at(node), items)
  prove after.is_child(left.root, node, before.items_of(left)),
    after.is_child(right.root, node, before.items_of(right))
  prove after.is_sound(node) by { unfold after.is_sound(node) }
  prove every other: Node {
    if other != node { after.is_sound(other) }
  } by {
    node_is_sound(before, other)
    unfold before.is_sound(other)
    unfold after.is_sound(other)
    if before.contents.has(other) and not other.is_leaf() {
      twin_facts(other)
      prove after.branch_at(other) == before.branch_at(other)
    }
  }

  prove after.is_valid() by { unfold after.is_valid() }
  is_a_trie(after, trie)
  prove every other: Trie {
    if before.has(other) and other != left and other != right {
      other != trie and identical(after.items_of(other), before.items_of(other))
    }
  } by {
    root_facts(before, other)
    roots_differ(before, other, left)
    roots_differ(before, other, right)
    same_trie(before, after, other)
  }
}

proof fn slots_differ<T: Owned>(forest: Forest<T>, a: Node, b: Node) {
  require forest.is_valid(),
    forest.contents.has(a),
    forest.contents.has(b),
    not a.is_leaf(),
    not b.is_leaf(),
    a != b
  claim u32(a) >> 2 != u32(b) >> 2

  node_is_sound(forest, a)
  unfold forest.is_sound(a)
}

proof fn branch_freed<T: Owned>(
  before: Forest<T>,
  after: Forest<T>,
  trie: Trie,
  left: Trie,
  right: Trie,
) {
  spec node = trie.root
  spec branch = before.branch_at(node)

  require before.is_valid(), before.has(trie)
  require differ_in_branch(before, after, node), identical(after.open, before.open)
  require left.root == branch.left, right.root == branch.right, left.tally == branch.left_tally
  require i128(trie.tally) == i128(left.tally) + i128(right.tally)
  require identical(after.contents, before.contents.without(node))
  require identical(after.parents, before.parents.without(left.root).without(right.root))

  claim after.trades(before, (trie, none), (left, right))
  claim identical(before.items_of(trie), after.items_of(left) + after.items_of(right))
  claim can_branch(after.items_of(left), after.items_of(right), branch.pivot, node.is_fork())

  root_facts(before, trie)
  branch_facts(before, node)
  node_is_sound(before, node)
  prove after.is_sound(node) by { unfold after.is_sound(node) }
  prove every other: Node {
    if other != node { after.is_sound(other) }
  } by {
    node_is_sound(before, other)
    unfold before.is_sound(other)
    unfold after.is_sound(other)
    if before.contents.has(other) and not other.is_leaf() {
      slots_differ(before, node, other)
      prove after.branch_at(other) == before.branch_at(other)
    }
  }

  prove after.is_valid() by { unfold after.is_valid() }
  is_a_trie(after, left)
  is_a_trie(after, right)
  prove every other: Trie {
    if before.has(other) and other != trie {
      other != left and other != right and identical(after.items_of(other), before.items_of(other))
    }
  } by {
    root_facts(before, other)
    roots_differ(before, other, trie)
    same_trie(before, after, other)
  }
}
