# Notes

## Open questions about the spec
- **How large may a key be?** The spec says "bounded integer keys" and gives no bound. Any Int is accepted, negative ones too, and so a total is an i128.
- **What is stable when sorting down?** Items with equal keys keep the order that they had, as they do when sorting up. So sorting down isn't the reverse of sorting up.
- **May later sorts need more memory than the first?** The spec sets no limit. They may: the worst pattern found peaks at about one and a half times the first sort's memory, and then stays there. Getting nearer would probably take longer blocks, and so slower short sorts.

## Rules that must always hold
1. Sorting a range gives just what stably sorting that slice of a plain list gives, in either direction.
2. Items outside the range never move, and no item is lost, repeated or parted from its key.
3. Reading, replacing, totaling and asking about order answer as a plain list would, whatever was sorted before.
4. Sorting a range inside one stretch that already runs in that direction does no splitting or merging.
5. Sorting again and again stays cheap, even when many keys are equal. The memory that it needs is limited by the list's size, however many sorts there are, and once a stretch has been split, no sort holds a second copy of a long list.
6. A range or a position that isn't in the list is refused, and changes nothing.

## Other rules
- Each item starts as a stretch by itself, so sorting k new items that are out of order counts as k - 1 merges.
- Replacing an item by one with another key makes it a stretch by itself, which takes up to two splits. With the same key it takes none.
- `work` counts the splits and merges of stretches, whether or not their trie had to be taken apart.
- A sort that finds its range in order leaves the stretches there unmerged. Any other makes its range one stretch, which takes up to two splits.
- Packing short stretches together to save memory leaves them apart as stretches, and counts as no work.
- A copy of a list is independent of the original, and starts with its counts of work.
