# Reviews

## 2027-01-08, of commit 940e697
**No bug found.**

What I tried, all through callers that aren't committed:
- **Answers.** About 84,000 random runs of 500 or 2,500 calls each, on lists that start with up to 30,000 rows, against a plain list and a separate count of splits and merges. They mixed every call and copies, with 13 kinds of keys (many ties, the lowest and highest Int, powers of two), and ranges that meet the last one or are about as long as a leaf or a block. None gave a wrong answer or count, panicked or hung.
- **The largest list.** 2^31 items with keys near the lowest Int, in 18 GB. Its totals were exact through 20,000 rounds of sorting, replacing, dropping and inserting, and one more item was refused with `TooManyItems`.
- **A separate program that adds the package.** README.md's example, extreme positions and counts, and values that are empty, NaN, boxed, recursive, 32 KB, other lists or can't be copied. Its own claims about `insert`, `remove` and `drop_lowest` on Text values were proved.
- **Time.** Eleven patterns of calls on a million rows, each with 12 kinds of keys. Sorts averaged 4 µs or less, and no round of up to three calls more than 23 µs.
- **Memory.** Eight patterns meant to strand memory, for 10 rounds and for 250, with small values and with 96-byte ones. With Int values the most was 49 MB, which included a copy of the list. No pattern got slower as it went on.

For the owner to decide. Neither is a bug, since the ticket or the code's signature allows it:
1. **Should a drop be cheap on a ranking that's nearly down, or that runs up?** One row out of place makes it read the whole range. On a million rows sorted down, appending a best row and dropping the lowest takes 14 ms a round, and 2 µs if the caller sorts down in between. So the ticket's case 6 without its sorts would take about 45 minutes. A list that's sorted up takes 13 ms a round. README.md does say to sort down first. This bears on the open question in NOTES.md: if a drop left its range sorted down, only the first would be slow.
2. **Should `SortableList.new` refuse more than 2^31 items, as `insert` does?** Given 2^31 + 1, it panics on its `require`, where `insert` fails with `TooManyItems`. That takes a list of at least 17 GB.

## 2027-01-08, a second review, of commit 85a5cd7
**No bug found.**

I looked where the first review didn't, again through callers that aren't committed:
- **Keys in patterns.** 27 patterns, such as organ pipes, saws about as long as a block or a leaf, and one meant to defeat a choice of pivot, at six sizes from 10 to 4 million rows. Each had a first sort and seven drops. All matched a plain list, and from a million rows up, no drop took more than about two and a half times as long as the sort.
- **Every short history.** Every run of four sorts, drops, replacements and one-row insertions, with keys from 0 to 2, on one list of six rows sorted up or down. That's 151 million lists, under the usual limits and under each of three tiny ones. None had wrong items or a wrong total, panicked or hung.
- **JavaScript and Wasm.** 660 random runs of 300 steps, with copies, edits to returned items, and keys around 2^31, 2^53 and the ends of Int, and then a million rows in a trie that forks at every bit. Both builds matched a plain list, and counted the native build's work. The ticket's case 6 takes 2.9 s in JavaScript and 0.4 s in Wasm.
- **Values with a cleanup.** Each of 213,857 was cleaned up exactly once, none while it was in the list, and none late after it was removed, dropped, replaced or refused.
- **Long lives.** Rankings of 128, 321 and 50,000 places, with three kinds of drifting keys, for 20 million rounds each. None got steadily slower, or took more than 3 MB.
- **The sort after a scattered drop.** At ten spacings, it took at most one and a half times as long as after removing the same rows one by one, and counted the same work.
- **Shipping.** `stet release` passes on a clean clone, and so does `stet prove deps` in a program that adds the package.

For the owner to decide:
1. **Should a copy of a list that has shrunk be as small as its rows?** Make a million rows with the keys 0 to 999,999, sort them down, and drop all but 100. Then, 5,000 times, append a best row, sort down, drop the lowest, and keep a copy of the list, as a history or an undo would. That peaks at **6.4 GB**, or 1.3 MB for each copy of 100 rows, and takes 2 to 7 s. The same rounds on a list that began with 100 rows take 15 MB and 15 ms. Shrinking it by `remove` does the same. I don't call it a bug, since rule 6 in NOTES.md lets memory follow the most rows that a list has held. But these copies never held more than 100, and nothing says that a copy inherits its original's peak. A caller can avoid it by making a new list from `items` after the cut, which resets `work`.
2. **Should README.md say that a value can't be a `must finish` type?** It says "any type that holds no borrows", but `SortableList<Hold>.new` doesn't compile for `unique type Hold { id: Int } must finish`. The compiler refuses it, so nothing can be lost.
