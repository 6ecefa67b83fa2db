# Notes

## Open questions about the spec
- **Should a refused insertion hand its items back?** "A refusal changes nothing" is read as being about the list. `insert` takes its items as `replace` takes its one, so a refusal drops any that can't be copied. A caller who needs them can check the position and the size first.

## Rules that must always hold
1. Sorting a range gives just what stably sorting that slice of a plain list gives. Items with equal keys keep their order in both directions, so sorting down isn't the reverse of sorting up.
2. A sort never moves an item outside its range, and inserting or removing never changes the order of the others. No item is lost, repeated or parted from its key.
3. After any mix of calls, every answer is what a plain list would give.
4. Sorting a range inside one stretch that already runs in that direction does no splitting or merging.
5. Sorting again and again stays cheap, even when many keys are equal. Inserting or removing one row costs about as much, wherever it is and whatever was done before, and the next sort doesn't pay afresh for the rows that stayed.
6. Memory is limited by the most rows that the list has held at once. Later sorts may need about one and a half times as much as the first, but once a stretch has been split, no sort holds a second copy of a long list. The list keeps nothing of a removed value.
7. Rows can come and go for ever without making the calls slower or the memory grow, so long as the list gets no larger.
8. A range or a position that isn't in the list is refused, and so is growing past 2^31 items. Inserting at the list's size appends. A refusal changes nothing, and nor does inserting no items or removing an empty range.

## Other rules
- Any Int is a key, negative ones too, and so a total is an i128.
- Each item starts as a stretch by itself, in a new list or when it's inserted, so sorting k new items that are out of order counts as k - 1 merges.
- Replacing an item by one with another key makes it a stretch by itself, which takes up to two splits. With the same key it takes none.
- Inserting inside a stretch takes one split, and removing takes one for each end of its range that's inside a stretch. Neither merges, so stretches that come to meet stay apart.
- An insertion that has both a wrong position and too many items is refused for its position.
- `work` counts the splits and merges of stretches, whether or not their trie had to be taken apart.
- A sort that finds its range in order leaves the stretches there unmerged. Any other makes its range one stretch, which takes up to two splits.
- Packing short stretches together to save memory leaves them apart as stretches, and counts as no work.
- A copy of a list is independent of the original, and starts with its counts of work.
