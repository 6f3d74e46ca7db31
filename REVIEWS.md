# Reviews

## 2027-01-09, at cb3d6fb
**No bug found.** Tried on the built program:
- 900 releases of random boxes, each with its dry run, against a separate model. They had moved
  offices, the edges of quarters and years, `--widen` and `--by-district`.
- A kill, a disk error and a full disk at each file call of a release, and a kill, an error and a
  pause at each of a drop's. Also 2,400 drops that raced setups, dry runs and killed releases.
- Every Unicode character, two million accents on one letter, a 300 MB comment, 100,000 comments
  (14 s), 33 awkward district names, and odd dates, time zones and options.
- Stray and cut-short files, links, a box inside a box, and the program piped into itself.

Real power cuts and a second account weren't tried.

### For the owner to decide
Each of these was reproduced and could hurt someone. README.md or NOTES.md already names these:
1. **A folder can show when a crowd wrote.** Move Oak from North to South on 30 May, and drop Oak
   comments on the 30th and 31st. `--by-district` labels them `Month: 2025-05` but puts them in
   South, which narrows the month to two days. This is NOTES.md's open question.
2. **One writer can be a whole crowd.** With a crowd of 2, a drop whose last sync failed exited with
   1 but was kept. Sent again, it left with its own copy, with its exact office, language and day.
3. **Comments with no words count toward a crowd.** With a crowd of 3, one Somali comment left with
   its exact labels, beside two that were only U+3164 and U+FE0F, which are invisible. An arrow
   key's code counts too, and arrives as `[A`.
4. **Erased words arrive, if a kiosk passes on its backspaces.** `I am Ana`, eight backspaces and
   `Too cold` reach staff as `I am AnaToo cold`. That follows from the rule on control characters.
5. **A rare language can wait for good.** With a crowd of 5, and 20 English and 4 Somali comments
   from one office and day, the English ones left and the Somali ones stayed, even with `--widen`.
6. **An older program's comments aren't protected.** Two that had no promise, in a box of 5, left as
   a pair once the settings were made again with 2. One had a terminal's escape code.
7. **The folder above the box isn't checked.** In one that anyone could write in, a box of 5 was
   swapped for a box of 2, and drops and a release used it without a warning.
8. **A refused release can deliver a batch without saying so,** if an earlier one had claimed it.

And neither page warns of these:

9. **Inode numbers can show how many comments are waiting,** as `df` does, and also through a share
   that passes them on. In a new box on tmpfs, the batch's number was 55, 65 and 95 above that of
   box/released, with 0, 10 and 40 left waiting. On a shared ext4 disk the gap was inexact.
10. **Restoring box/holding/waiting from a backup releases its comments again,** with no warning.
11. **box/released can't be a link to a folder outside the box,** even on the same disk. A release
    claims its batch, keeps it, and fails with a message about package.stet.
