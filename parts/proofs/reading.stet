// What a reader knows of the nodes that it passes.
part of tries

proof fn step_facts<T: Owned>(forest: Forest<T>, items: [Item<T>], reach: Reach) {
  require forest.is_valid(), forest.reaches(items, reach), not reach.node.is_leaf()

  spec branch = forest.branch_at(reach.node)
  spec middle = reach.start + branch.left_tally.size()
  claim reach.start < middle < reach.end, forest.branches.has(u32(reach.node) >> 2)
  claim forest.reaches(items, Reach { node: branch.left, start: reach.start, end: middle })
  claim forest.reaches(items, Reach { node: branch.right, start: middle, end: reach.end })
  claim if reach.node.is_fork() { items[middle - 1].key < items[middle].key }

  branch_facts(forest, reach.node)
}

proof fn leaf_facts<T: Owned>(forest: Forest<T>, items: [Item<T>], reach: Reach) {
  require forest.is_valid(), forest.reaches(items, reach), not reach.node.is_fork()
  claim if reach.node.is_leaf() {
    forest.leaves.has(u32(reach.node) >> 1)
      and identical(forest.leaves.slots[u32(reach.node) >> 1].items, items[reach.start..reach.end])
  } else {
    every i in reach.start..reach.end { items[i].key == forest.branch_at(reach.node).pivot }
  }

  if reach.node.is_leaf() { return }
}

proof fn found_facts<T: Owned>(forest: Forest<T>, items: [Item<T>], found: Reach) {
  require forest.is_valid(), forest.is_found(items, found)
  claim found.node.is_leaf() != found.node.is_ties()
  claim if found.node.is_leaf() {
    forest.leaves.has(u32(found.node) >> 1)
      and identical(forest.leaves.slots[u32(found.node) >> 1].items, items[found.start..found.end])
  } else {
    is_run(items, found.start, found.end)
      and items[found.start].key == forest.branch_at(found.node).pivot
  }

  leaf_facts(forest, items, found)
}

proof fn read_in_leaf<T: Owned>(
  items: [Item<T>],
  from: Int,
  to: Int,
  window: Window,
  in_leaf: Window,
  offset: Int,
  item: Item<T>,
) {
  require is_closed(items, from, to), in_order(items, :ascending), window.fits(items.size)
  require in_leaf.low == window.low - from, in_leaf.high == window.high - from
  require in_leaf.dealt == window.dealt, in_leaf.direction == window.direction
  require 0 <= offset < window.high - window.low,
    leaves.is_read_at(items[from..to], in_leaf, offset, item)
  claim identical(item, window.shows(items)[offset])

  (start, end) = orders.run_around(items[from..to], in_leaf.key_rank(offset))
  windows.shown_item(window, items, offset, from + start, from + end)
}

proof fn measure_step<T: Owned>(forest: Forest<T>, items: [Item<T>], measure: Measure) {
  require forest.is_valid(), forest.measures(items, measure), measure.node.is_fork()

  spec branch = forest.branch_at(measure.node)
  claim every middle: Tally {
    if i128(middle) == i128(measure.below) + i128(branch.left_tally) {
      forest.measures(items, Measure { ..measure, node: branch.left, through: middle })
        and forest.measures(items, Measure { ..measure, node: branch.right, below: middle })
    }
  }

  branch_facts(forest, measure.node)
}

proof fn measure_facts<T: Owned>(forest: Forest<T>, items: [Item<T>], measure: Measure, rank: Int) {
  require forest.is_valid(), forest.can_total(items, measure, rank)

  spec start = measure.below.size()
  spec end = measure.through.size()
  claim measure.below.total() == key_total(items[..start]),
    measure.through.total() == key_total(items[..end])
  claim if start < rank < end {
    if measure.node.is_ties() {
      key_total(items[..rank])
        == key_total(items[..start]) + forest.branch_at(measure.node).pivot * (rank - start)
    } else {
      forest.leaves.slots.get(u32(measure.node) >> 1) is some(leaf)
        and leaf.items.size == end - start
        and key_total(items[..rank])
          == key_total(items[..start]) + key_total(leaf.items[..rank - start])
        and key_total(items[..rank])
          == key_total(items[..end]) - key_total(leaf.items[rank - start..])
    }
  }

  if not start < rank < end { return }
  leaf_facts(forest, items, Reach { node: measure.node, start, end })
  if measure.node.is_ties() {
    total_of_ties(items[start..rank], forest.branch_at(measure.node).pivot)
  }
}

proof fn total_of_ties<T: Owned>(items: [Item<T>], key: Int) {
  require keys_within(items, key, key)
  claim key_total(items) == key * items.size

  if items.size > 0 { total_of_ties(items[..items.size - 1], key) }
}
