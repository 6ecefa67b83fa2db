# Reviews

## 2027-01-08, of commit 940e697
**No bug found.**

What I tried, all through callers that aren't committed:
- **Answers.** About 84,000 random runs of 500 or 2,500 calls each, on lists that start with up to 30,000 rows, against a plain list and a separate count of splits and merges. They mixed every call and copies, with 13 kinds of keys (many ties, the lowest and highest Int, powers of two), and ranges that meet the last one or are about as long as a leaf or a block. None gave a wrong answer or count, panicked or hung.
- **The largest list.** 2^31 items with keys near the lowest Int, in 18 GB. Its totals were exact through 20,000 rounds of sorting, replacing, dropping and inserting, and one more item was refused with `TooManyItems`.
- **A separate program that adds the package.** README.md's example, extreme positions and counts, and values that are empty, NaN, boxed, recursive, 32 KB, other lists or can't be copied. Its own claims about `insert`, `remove` and `drop_lowest` on Text values were proved.
- **Time.** Eleven patterns of calls on a million rows, each with 12 kinds of keys. Sorts averaged 4 µs or less, and no round of up to three calls more than 23 µs.
- **Memory.** Eight patterns meant to strand memory, for 10 rounds and for 250, with small values and with 96-byte ones. With Int values the most was 49 MB, which included a copy of the list. No pattern got slower as it went on.

For the owner to decide. Neither is a bug, since the ticket or the code's signature allows it:
1. **Should a drop be cheap on a ranking that's nearly down, or that runs up?** One row out of place makes it read the whole range. On a million rows sorted down, appending a best row and dropping the lowest takes 14 ms a round, and 2 µs if the caller sorts down in between. So the ticket's case 6 without its sorts would take about 45 minutes. A list that's sorted up takes 13 ms a round. README.md does say to sort down first. This bears on the open question in NOTES.md: if a drop left its range sorted down, only the first would be slow.
2. **Should `SortableList.new` refuse more than 2^31 items, as `insert` does?** Given 2^31 + 1, it panics on its `require`, where `insert` fails with `TooManyItems`. That takes a list of at least 17 GB.
