# Notes

## Open questions about the spec
None.

## Rules that must always hold
1. Sorting a range gives just what stably sorting that slice of a plain list gives. Items with equal keys keep their order in both directions, so sorting down isn't the reverse of sorting up.
2. A sort never moves an item outside its range, and inserting, removing or dropping never changes the order of the others. No item is lost, repeated or parted from its key.
3. After any mix of calls, every answer is what a plain list would give.
4. Sorting a range inside one stretch that already runs in that direction does no splitting or merging.
5. Sorting again and again stays cheap, even when many keys are equal. Inserting or removing one row costs about as much, wherever it is and whatever was done before, and the next sort doesn't pay afresh for the rows that stayed. Nor does it after a drop. Dropping from a range that runs down costs about what removing its last rows does, and from any other about as much as a first sort of the range.
6. A list's memory, and the memory and time that a copy takes, are limited by the rows that it has, whatever it once held and however it shrank. The caller needn't ask for that. While a list shrinks, it may briefly need about one and a half times its former peak. Later sorts may need about one and a half times as much as the first, but once a stretch has been split, no sort holds a second copy of a long list. The list keeps nothing of a removed value.
7. Rows can come and go for ever without making the calls slower or the memory grow, so long as the list gets no larger. Shrinking is cheap on average over a run, even if the size keeps going up and down, though one call may take longer.
8. A range or a position that isn't in the list is refused, and so is growing past 2^31 items. Inserting at the list's size appends. A count to drop is refused unless it's from 0 to the size of its range. A refusal changes nothing, and nor does inserting no items, removing an empty range or dropping 0.
9. Dropping the lowest takes just as many items as were asked for, all from the range, and returns each. They're the ones that would come last if the range were sorted down, in that order, so no item that stays in the range has a lower key than one that went.

## Other rules
- Any Int is a key, negative ones too, and so a total is an i128.
- Each item starts as a stretch by itself, in a new list or when it's inserted, so sorting k new items that are out of order counts as k - 1 merges.
- Replacing an item by one with another key makes it a stretch by itself, which takes up to two splits. With the same key it takes none.
- Inserting inside a stretch takes one split, and removing takes one for each end of its range that's inside a stretch. Neither merges, so stretches that come to meet stay apart.
- Dropping counts the work of removing each run of neighboring rows that go: one split wherever a row that goes meets one that stays inside a stretch, and no merges. So in a range that runs down, it counts what removing the last rows does.
- An insertion that has both a wrong position and too many items is refused for its position. A drop that has both a wrong range and a wrong count is refused for its range.
- A refused insertion or replacement doesn't hand back what it was given.
- `work` counts the splits and merges of stretches, whether or not their trie had to be taken apart.
- A sort that finds its range in order leaves the stretches there unmerged. Any other makes its range one stretch, which takes up to two splits.
- Saving memory, by packing short stretches together or by compacting a list that has shrunk, changes no stretch and counts as no work.
- A copy of a list is independent of the original, and starts with its counts of work.
