// The order that a sort puts items in.
import ../rangesort { Item }
import ./tries { Direction }

// Sorts items that lie side by side. Those with equal keys keep their order.
pub fn sort<T: Owned>(edit items: [Item<T>], direction: Direction) {
  match direction {
    :ascending => items.sort_by_int(item => item.key)
    :descending => items.sort_by_int(item => -1 - item.key)  // The lowest Int has no negation.
  }
}
