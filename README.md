# crowds

A benefits office wants frank feedback from its visitors. But if a comment says where, when and in
what language it was written, staff may be able to tell who wrote it. This Linux program holds each
comment back until it can leave in a *crowd*, which is a group of comments that all have the same
labels.

Whoever runs the office's kiosks sets up a *box*, which is a folder, and chooses the smallest size
of a crowd. Each kiosk *drops* its visitors' comments into the box. A *release* then gives staff the
comments that have a crowd, as one shuffled *batch*. It blurs their office, language and date just
enough to make each crowd large. A comment that has no crowd keeps waiting, however old it is.

## Running it
Build the program in this folder, and put it on your PATH:

    stet release -o out/crowds
    PATH="$PWD/out:$PATH"

Then try this in an empty folder. It makes a box for crowds of three, from three offices in two
districts. The first release has too few comments, and the second delivers all three.

```sh
crowds setup box --crowd 3 --office 'Elm Street=North' --office Oak=North --office Pier=South
echo 'The queue was long.' | crowds drop box --office 'Elm Street' --language en
echo 'No chairs.' | crowds drop box --office Oak --language en
crowds release box    # 2 comments waiting
echo 'Nobody could translate.' | crowds drop box --office Oak --language so
crowds release box    # released 3 comments in batch-…
find box/released -type f -exec tail -v -n +1 {} + | less
```

The last command shows what staff get. Each comment is a text file with a random name, and the file
is dated 1 January 2000. These three came from two offices and in two languages, so their headings
have only their district, and the day that you dropped them:

    District: North
    Language: (withheld)
    Day: 2027-01-09

    Nobody could translate.

Any number of drops and releases may run at once. If a release dies, the next one finishes its work.
The exit code is 0 for success, even if nothing could leave, 1 for a failure or a skipped file, 2
for a bad command line, and 3 if another release outlasted `--wait`. It's 101 or 141 if a release
did its work but couldn't print its report. Each command has `--help`.

Before you collect real comments, read [Looking after a box](#looking-after-a-box) and
[What it can't hide](#what-it-cant-hide). [What's proved](#whats-proved) and
[What's only tested](#whats-only-tested) say how far you can rely on the program.

## A weekly routine
Release on a schedule, such as weekly, and not after each drop. That hides when comments were
written, and gives sharper labels. This routine leaves two weeks to type in paper cards, by
`drop --date`, before their period is closed. It begins with a dry run:

```sh
through=$(date -d '14 days ago' +%F)
crowds release box --widen --through "$through" --by-district --dry-run
```

Read the list, and if you're content with it, make the release:

```sh
crowds release box --widen --through "$through" --by-district
```

Give both the same day, so that midnight can't close a period between them. A comment that's dropped
between them can still change the crowds. A card that's typed in later is treated like any other
comment, but those that have already left can't be its crowd.

## Reading comments
These commands work however many files there are. This one reads a whole batch, with or without
folders. Set `batch` to the name that its release printed, or take any batch as it does here:

```sh
batch=$(ls box/released | head -n 1)
find "box/released/$batch" -type f -exec tail -v -n +1 {} + | less
```

After releases with `--by-district`, the manager of North reads that district's comments from every
batch with the next command. If a district's name has `*`, `?`, `[` or `\`, put a backslash before
that character.

```sh
find box/released -type f -path 'box/released/*/North/*' -exec tail -v -n +1 {} + | less
```

Someone should also read the comments that are in no folder:

```sh
find box/released -maxdepth 2 -type f -exec tail -v -n +1 {} + | less
```

## How labels are blurred
A release tries these steps in order, each on the comments that still have no crowd. At each step,
every group that shares the labels shown, and is large enough, leaves whole. A plain release stops
after step 8, and `release --widen` tries all eighteen.

| Step | Place shown | Language | Date shown |
|-|-|-|-|
| 1 | office | shown | day |
| 2 | office | shown | month |
| 3 | district | shown | day |
| 4 | district | shown | month |
| 5 | office | withheld | day |
| 6 | office | withheld | month |
| 7 | district | withheld | day |
| 8 | district | withheld | month |
| 9 | office | shown | closed quarter |
| 10 | district | shown | closed quarter |
| 11 | office | withheld | closed quarter |
| 12 | district | withheld | closed quarter |
| 13 | office | shown | closed year |
| 14 | district | shown | closed year |
| 15 | office | withheld | closed year |
| 16 | district | withheld | closed year |
| 17 | withheld | shown | closed year |
| 18 | withheld | withheld | closed year |

A heading has `Month: 2025-08`, `Quarter: 2025-Q3` or `Year: 2025` in place of the day, and in the
last two steps it has `Place: (withheld)`. All the crowds that one release finds go in one batch.

A calendar quarter or year is closed if its last day is on or before the `--through` day. That's
yesterday in the releaser's time zone, unless you give an earlier one. Today or a later day is
refused. Years are never joined, so if a year ends with too few comments waiting in the whole box,
they wait for good.

## Dry runs
A release can't be undone, so `--dry-run` shows what it would put in its new batch, and changes
nothing. Each crowd gets a line with its size and its three labels, with tabs between:

    2	District: North	Language: (withheld)	Quarter: 2025-Q3
    2	Office: Elm	Language: en	Day: 2025-05-06
    4 would leave, 3 would wait

**A dry run's output isn't for staff.** It tells of comments that are still waiting, and comparing
two runs, or a run and a later batch, can show where and when one was written.

A dry run waits its turn, is refused and reports skipped files as a release does. If a killed
release has left a batch to be delivered, it says so on standard error, and counts none of those
comments. It doesn't find out whether a release would have the room or the permission to write.

## A folder for each district
`release --by-district` sorts its new batch into a folder for each district that has comments in it,
as in box/released/batch-…/North/….txt. The same comments leave, with the same headings. The folders
have the batch's own times and permissions, so any of the staff can read any of them.

A folder is named exactly as its district is, and has whole crowds. A crowd that's headed
`District:` goes by its heading. One that's headed `Office:` goes by the district that the settings
give that office at the release, wherever its comments were dropped. So a manager may get comments
from before the office was theirs. **A crowd lies at the top of the batch,** in no folder, if:
- Its place is withheld, since a folder would give that away.
- Its office isn't in the settings.
- Its district's name has a slash, begins with a dot, or is longer than 255 bytes.

With `--dry-run` too, each folder gets a line with its number of files, before the totals:

    2	Folder: East Bay
    4	Folder: North

A batch that a killed release had claimed is delivered as that release laid it out.

## Looking after a box
### Who may open it
Keep the whole box on one local file system, and run every command under one account. Let staff in
through the group of box/released, as in `chgrp staff box/released`. Setup follows the umask when it
makes the box and that folder, so after a strict one, add `chmod a+x box` and
`chmod g+rx box/released`. Staff can then read batches, and the kiosks' account may move or delete
them at any time. **box/released can't be a link out of the box,** even on the same disk. A release
would claim its batch, keep it, and fail.

Only the kiosks' account may open box/holding, where comments wait. If that folder or
box/holding/waiting is open to any other account, drops and releases are refused, so that someone
finds out. Run setup again to close them. If either belongs to another account, every command fails,
even for root. Setup also fails on a disk that can't keep them private.

No other account but root may own the box or write in it, since it could swap in a smaller crowd
size. Every command checks that, and setup leaves that folder's mode for you to change. The same
goes for the folders above the box, unless they're sticky like /tmp, and **those aren't checked**.

### Offices and districts
The crowd size is at least 2, and is fixed when the box is made. A later setup may add offices, or
move them to other districts. For its crowd and its heading, a waiting comment keeps the district
that it was dropped in.

A comment's day is the one in the kiosk's time zone, unless `--date` gives another, which may be any
day. **A drop's district is from when it began, and its day from when it ended.** So a kiosk that
starts its drop before an office moves can give the old district to a comment from after the move.

Setup refuses an office's or a district's name that begins or ends with a space, a zero-width space
or joiner, a soft hyphen or a direction mark, has a byte-order mark, or isn't in NFC form. **Other
look-alikes aren't caught,** such as a Cyrillic letter for a Latin one, or an invisible character
inside a name, and they make two offices or districts. Names that a box or a waiting comment already
has keep working as they're spelled. To join two such districts, run setup with the right name for
each of their offices. Comments that are waiting keep the old name for their crowds.

### What a kiosk sends
**A kiosk has to do its own editing,** and send only the finished text. A drop refuses a comment
that has an erase key in it: backspace (U+0008), delete (U+007F), Ctrl-U (U+0015) or Ctrl-W
(U+0017). **Other editing keys aren't recognized,** such as the arrows, Ctrl-K, or a Delete key that
sends an escape code. If a kiosk passes those on, the words that they were to remove reach staff.

A drop removes the other control characters, except tabs and line endings, makes each line ending a
newline, and puts the text in Unicode's NFC form. It refuses a comment that has only spaces, soft
hyphens and direction marks. **Comments that an older program saved are delivered as they are,**
with any erased words, so until those have left, read batches with `less` and not `cat`.

**One huge comment can stop every release.** A comment's length has no limit, and a release holds
every waiting text in memory, even one that has no crowd. It needs up to three times a comment's
size, and without that it exits with 102 and doesn't say which file is to blame.

### Promises and lost settings
A comment is promised the crowd size that its box had when its drop began. While
box/holding/settings.json gives less than any waiting comment was promised, a release makes no new
batch, and fails with the largest size promised. Restore that file, or remove it and run setup,
which accepts that size or a larger one.

**Comments that were saved before the program recorded promises have none,** and go by the settings,
however small. Upgrade every kiosk together, since an older release skips newer comments as damaged.

### Backups
**Restoring waiting comments from a backup releases them again,** with no warning, since the box
keeps no record of what has left. Replacing a box while a release is running can do the same. That
release may deliver into the new box, and leave its comments waiting in the old one.

### Cleanups and damaged claims
**Don't clean up a box by age.** Every batch's files and folders are dated 2000, so a command such
as `find box -mtime +90 -delete` takes new batches too, even one that hasn't been delivered. Remove
batches from box/released by name once they've been read, and keep cleanups out of box/holding.

A batch on its way out is *claimed*. It lies in box/holding/claim/batch, and manifest.json beside it
lists its comments' original files in box/holding/waiting. If the batch is missing any of its
comments, or that list, releases and dry runs say that the claim is damaged, change nothing and exit
with 1. Drops still work. To go on, do one of these while no release is running:
- If you have a copy of the missing files, put them back where they were with `cp -p`. The next
  release delivers the batch.
- Otherwise move the claim aside, as in `mv box/holding/claim box/holding/damaged-1`. Every comment
  whose original is still waiting then leaves in a new crowd, when it has one. If that's all of
  those that the list names, nothing is lost, and you can delete the old claim.

**Never give staff what's left of a damaged batch.** Its crowds may be too small, and its comments
may come again.

**Some losses can't be recovered.** A release counts its batch, removes the originals, counts again
and then delivers. Damage between the two counts stops the delivery, but the originals have gone by
then. A comment that has lost both its original and its file in the batch is gone. One that has only
its file in the damaged batch can't be put in a new crowd, so it never reaches staff unless that
batch is mended.

**Some damage can't be detected.** A batch's files are counted, and not read. A file counts if it
isn't empty, and its name is 32 hex digits and .txt. So these go unnoticed:
- A file is changed, is cut short without being emptied, or is replaced by one with such a name.
- Something is added to a whole batch, and is then delivered with it.
- The whole batch folder is lost, and so is its list or every one of its originals. That looks like
  a delivery.
- The whole claim is lost, or a waiting comment is.
- Something is lost during the last count or after it, as from box/released.

## What it can't hide
- Staff see a comment's own words, and so the language that they're written in. **A comment can
  still be the only one in its language in its crowd,** under `Language: (withheld)` and even its
  exact office and day, if too few others of its district, language and month were left to make a
  crowd.
- Zero-width spaces, joiners, soft hyphens and direction marks stay in a comment, even at either
  end. So a kiosk that adds its own marks its comments.
- Someone who's looking for a comment can drop the whole of the rest of its crowd.
- Staff see when a batch arrives. A release right after each drop shows when one of its comments was
  written.
- Staff can work out from the steps that a blurred comment had no sharper crowd. **They can
  sometimes deduce its office from the rest of the batch,** when only one way of placing the blurred
  comments would have given those crowds.
- A `District:` heading is the district that its comments were dropped in. So if that district
  gained its first office or lost its last, staff can tell on which side of the move they fall.
- The disk's free space shows each drop to anyone who can run `df` on that machine, and `ps` shows a
  running drop's options. So give staff no login there.
- Inode numbers can show how many comments are waiting, even through a share that passes them on.
- Others may have seen what was waiting while box/holding was open to them. Closing it doesn't stop
  someone who still has it open or is watching it.
- Nothing is hidden from root or the kiosks' account.

## What's proved
A release first *plans* who leaves, and with which labels. It writes their batch in private, and
*claims* it by saving it with a list of its comments. It then removes those from the waiting ones,
and delivers the batch.

**Crowds and labels**
- In a batch, every combination of labels is shared by at least the box's crowd size, and by at
  least as many comments as each of them was promised.
- A comment is promised the crowd size that the settings gave its drop. A release plans no batch if
  any comment that it read was promised more than the settings now give.
- A comment is saved with the office and language that its drop was given, and that office's
  district. Its day is the `--date`, or else the clock's in the kiosk's time zone. The labels that a
  release chooses are true of those.
- Each comment that a release reads either goes in the batch or keeps waiting, once and unchanged.
- No group that's large enough is left waiting, or passed over for broader labels, unless it needs a
  quarter or a year that isn't closed.
- A comment's language is never withheld if enough others of its district, language and month to
  make a crowd with it also have theirs withheld, or are left waiting.
- A batch has a quarter or a year only with `--widen`, and only if that period ends by the
  `--through` day. That day is before today in the releaser's time zone, and is yesterday by
  default.

**Districts' folders**
- Under the same settings, crowds with the same labels are given the same folder, or none, whoever
  is in them and wherever they were dropped.
- With `--by-district`, every crowd is given the folder of its heading's district, or of the one
  that the settings last read give its office, apart from the three cases that are listed above.
  Without it, none is. The option plays no part in who leaves, or with which labels.
- A batch has no other folders. That each file lands in the folder that it was given is only tested.

**A dry run**
- It never starts a release, and does nothing to any file but read it and take the box's lock.
- Like a release, it checks that the box is private, counts a claimed batch's comments, and plans
  nothing that would break a promise.
- It plans as a release does, for the waiting comments that aren't in a claimed batch. It lists just
  that plan's crowds and folders, each with its size, and the two totals.

**Each comment once**
- A drop that succeeds has saved its comment, and none saves it twice.
- A release reads each waiting comment once, and never skips an intact one as damaged. If it
  succeeds, it has delivered all that it planned.
- A batch has one file for each of its comments. Its claim lists exactly those, and no others are
  removed from the waiting ones.
- A release has the box's lock to itself for as long as it reads comments or changes anything.
- It delivers any batch that was claimed earlier before it reads comments.
- It removes no originals unless it has counted as many comments in their batch, and delivers no
  batch unless it has counted that many again afterward. The counting itself is only tested.
- Each step is synced to the disk before the next begins: writing the batch, claiming it, removing
  its waiting comments, delivering it, and forgetting the claim.

**What staff can see**
- A released file has only the heading for its labels, and the comment's words.
- The shuffle that picks a batch's file names and their order is only told how many comments there
  are. What names the batch itself is told nothing, and neither can read a file or the clock. That
  the names and the order are random, and give nothing away, is only tested.
- A drop writes nothing but one new file in box/holding/waiting, and nothing at all if its text has
  one of the four erase keys.
- A drop saves nothing, and a release changes nothing, until it has checked that box/holding and
  box/holding/waiting belong to this account and are closed to all others, and that only this
  account or root may write in the box. That's checked once in each run, and nothing watches the
  folders afterward.

**Where the proofs stop**
- They cover what a command decides. Turning that into paths, headings, printed lines and an exit
  code is only tested.
- Each is about one run, and takes it that only this program changes box/holding.
- They trust the system and Stet's library: that a lock keeps others out, a rename is atomic, a sync
  lasts, a folder's listing names each file once, a time zone's days are right, and clearing up
  after killed drops spares finished ones.

## What's only tested
- The proved steps add up to one release of each comment, across runs that race or die, and staff
  never see part of a batch. The tests kill a release at every file operation, simulate power cuts
  and disk errors, and race real processes while killing them.
- A release makes the crowds and folders that its dry run listed, even after an earlier one was
  killed.
- A damaged claim is reported and nothing is changed, and both ways to go on work.
- A release goes by an office's move if it has any comment whose drop began after it.
- A claimed batch keeps its folders, or its lack of them, whatever the next release's options.
- The eighteen steps come in exactly that order. They're compared with two slow models.
- A drop, or a release with nothing to deliver, changes no name, size or time of change that staff
  can see.
- Every order of a batch's files is as likely, a released name owes nothing to a waiting one, and
  files and folders have uniform times and permissions.
- A command that runs out of room gives back what it took.
- A comment's text is tidied, and a blank one is refused. The tests try every character, and compare
  NFC with Python's.
- A good drop or release is accepted.
- A release that's refused over a promise names the largest, and keeps every waiting comment.
- Setup closes open folders, and checks promises and names. The rest of setup, and the reading of
  the command line, are only tested too.
- A large backlog can be released. The tests release 20,000 comments. By hand, 300,000 took about a
  minute and 300 MB, with or without `--widen` and `--by-district`, and a dry run of them took 4 s.

## Finding your way in the code
| Where | What it has |
|-|-|
| src/main.stet | The command line, and the rules that hold for the whole program |
| src/box.stet, turn.stet | A box's folders, settings and permissions, and the releasers' lock |
| src/waiting.stet, tidying.stet | The waiting comments, and the tidying of their text |
| src/labels.stet, crowds.stet, layout.stet | The steps, who leaves at each, and their folders |
| src/release.stet, preview.stet, planning.stet | A release, a dry run, and what the two share |
| src/claims.stet, batch.stet | How a batch is claimed and delivered, and how it's written |
| src/listing.stet, random_names.stet | A dry run's lines, and the names of files and batches |
| src/scenes/ | Tests of the whole program on a simulated machine, by subject |
| test/ | Scripts that run the built program on a real disk |

`stet prove` checks the proofs, and `stet test --scripts` runs the tests. SPEC.md is the owner's
brief. NOTES.md has the rules that must always hold, and the smaller ones that this page leaves out.
