# Reviews

## 2027-01-09, at cb3d6fb
**No bug found.** Tried on the built program:
- 900 releases of random boxes, each with its dry run, against a separate model. They had moved
  offices, the edges of quarters and years, `--widen` and `--by-district`.
- A kill, a disk error and a full disk at each file call of a release, and a kill, an error and a
  pause at each of a drop's. Also 2,400 drops that raced setups, dry runs and killed releases.
- Every Unicode character, two million accents on one letter, a 300 MB comment, 100,000 comments
  (14 s), 33 awkward district names, and odd dates, time zones and options.
- Stray and cut-short files, links, a box inside a box, and the program piped into itself.

Real power cuts and a second account weren't tried.

### For the owner to decide
Each of these was reproduced and could hurt someone. README.md or NOTES.md already names these:
1. **A folder can show when a crowd wrote.** Move Oak from North to South on 30 May, and drop Oak
   comments on the 30th and 31st. `--by-district` labels them `Month: 2025-05` but puts them in
   South, which narrows the month to two days. This is NOTES.md's open question.
2. **One writer can be a whole crowd.** With a crowd of 2, a drop whose last sync failed exited with
   1 but was kept. Sent again, it left with its own copy, with its exact office, language and day.
3. **Comments with no words count toward a crowd.** With a crowd of 3, one Somali comment left with
   its exact labels, beside two that were only U+3164 and U+FE0F, which are invisible. An arrow
   key's code counts too, and arrives as `[A`.
4. **Erased words arrive, if a kiosk passes on its backspaces.** `I am Ana`, eight backspaces and
   `Too cold` reach staff as `I am AnaToo cold`. That follows from the rule on control characters.
5. **A rare language can wait for good.** With a crowd of 5, and 20 English and 4 Somali comments
   from one office and day, the English ones left and the Somali ones stayed, even with `--widen`.
6. **An older program's comments aren't protected.** Two that had no promise, in a box of 5, left as
   a pair once the settings were made again with 2. One had a terminal's escape code.
7. **The folder above the box isn't checked.** In one that anyone could write in, a box of 5 was
   swapped for a box of 2, and drops and a release used it without a warning.
8. **A refused release can deliver a batch without saying so,** if an earlier one had claimed it.

And neither page warns of these:

9. **Inode numbers can show how many comments are waiting,** as `df` does, and also through a share
   that passes them on. In a new box on tmpfs, the batch's number was 55, 65 and 95 above that of
   box/released, with 0, 10 and 40 left waiting. On a shared ext4 disk the gap was inexact.
10. **Restoring box/holding/waiting from a backup releases its comments again,** with no warning.
11. **box/released can't be a link to a folder outside the box,** even on the same disk. A release
    claims its batch, keeps it, and fails with a message about package.stet.

## 2027-01-09, second review, at 44dc7a5
**One small bug found.** Tried on the built program, where the first review didn't look:
- Standard input as a terminal, a socket, a non-blocking pipe and a half-read file, with hangups.
  Closed and full outputs, repeated options, and 14 ways to spell the box's path.
- ACLs, setgid folders, umasks, and other accounts' files with permissions enforced. Low limits on
  open files, file size and memory, and what inotify shows of a drop (nothing).
- 1,265 time zone settings against `date`, and three million random accents, letters and Hangul
  pieces against Python's NFC. No date was wrong, but the leap-second zones in right/ are refused.
- 13,170 districts in one batch, 1,100,000 comments (88 s and 1.1 GB, on tmpfs), a 2.3 GB comment,
  and 300 kiosks that dropped and released at once.
- Settings, a claim and the whole box changed while in use, and what staff can deduce from a batch.

Real power cuts, network disks and running as a second account weren't tried.

### Bug: setup accepts a name with a zero-width space at its end
    crowds setup box --crowd 2 --office Elm=North --office $'Oak=North\u200b'

**The right answer** is to refuse it with exit code 2, as it does with U+00A0. NOTES.md says "Setup
refuses a name with any kind of space at either end", and its rule on blank comments counts U+200B
to U+200D and U+2060 as spaces. A name that's pasted from a web page can have one.

**The program** exits with 0 for each of those four, at the end of a district's name or the start of
an office's. This box then has two districts that look the same:
- After two drops at each office, a dry run shows `Folder: North` twice. README.md's command for
  North's manager shows only Elm's comments, and its command for those in no folder shows none. So
  nobody who follows the routine reads Oak's.
- After one drop at each office, both wait, where they should leave as `District: North`.

### For the owner to decide
Each of these was reproduced. README.md or NOTES.md names the limit behind these:

12. **Withholding a language can expose its writer, since the words still show it.** With a crowd of
    3, Somali comments from Oak on 6 May and Elm on 7 and 20 May would leave together, as North and
    May. Add two English ones from Oak on 6 May, and the first leaves with those instead. It's the
    batch's only Somali text, under its exact office and day, and the other two are stranded.
13. **Staff can sometimes work out a blurred office.** North has Elm and Oak, and the crowd is 5. On
    one day, Elm gets five English comments and a Somali one, and Oak gets four English. The batch
    has five as `Office: Elm` and five as `District: North`. Of the 32 ways to place that second
    five, only the true one gives this batch, so the Somali writer was at Elm on that day.
14. **A claimed batch isn't checked against its list, so tidying up can lose comments.** Kill a
    release after its claim, and run `find box -name '*.txt' -mtime +90 -delete`, which matches
    every batch's files since they're dated 2000. The next release deleted the three intact
    originals, delivered an empty folder, said `released 3 comments` and exited with 0. With two of
    the three files removed, the third left alone under its exact labels. Neither page warns that
    such a cleanup would also take a batch that has only just arrived.
15. **One huge comment can stop every release.** A release needs up to three times its size in
    memory. Limited to 500 MB, with a 400 MB comment waiting that had no crowd, each release exited
    with 102 and held back a good crowd. The message doesn't say which file is to blame.
16. **Names that only look alike are two districts,** such as `Région` with its accent composed and
    decomposed. They got two folders, with no warning. Setup also accepts a name with a byte-order
    mark.
17. **Replacing the box during a release can repeat its comments.** Pause a release just before it
    writes its batch, run `mv box old`, and set up a new box. It delivered into the new one and
    exited with 0, and `release old` delivered the same comments again.

And neither page warns of these:

18. **A kiosk that starts its drop early keeps the old district.** Start two drops at Oak, move Oak
    to South, and type the comments after midnight. They're dated the day after the move, but land
    in North's folder. The district is from when a drop begins, and the day from when it ends.
19. **A zero-width space (U+200B) stays in a comment,** even at either end, so it can mark a kiosk.
    README.md's warning names only joiners, soft hyphens and direction marks.
20. **The manager's command fails once a district has many comments.** With 25,000 kept in
    box/released, `less box/released/*/'North'/*` gave "Argument list too long".
