# Notes

## Open questions
None.

## Rules that must always hold
1. I'm never alone: in my batch, at least the chosen number of comments have exactly my labels.
   That's never fewer than I was promised, however wide my labels are, and whatever happens to the
   settings.
2. My comment reaches staff once. It's never lost and never repeated, even when releasers race, die
   or lose power. (The exceptions are below: a batch that a power cut takes back, and a claim
   that something else damages once my original has gone.)
3. If my group is too small, my comment keeps waiting, however old it is. If it's large enough, the
   next release takes it, unless the settings would break someone's promise, or a claim is damaged.
   (A quarter's or a year's group needs a release with `--widen`, for which that period is closed.)
4. My labels are true, and are blurred only if sharper ones would have left me without a crowd. I
   get a quarter or a year only when that period is closed, and no earlier step gave me a crowd.
5. In a batch, nothing but the labels and my words says where or when I wrote: not the file's name,
   its times, or its place among the others.
6. Staff see a whole batch or none of it, and can't see what's still waiting. They never get part of
   a claimed batch, and finding one damaged removes no waiting comment.
7. The same words reach staff as the same bytes from any kiosk, with no control character but tab
   and newline. (Comments that an older program saved are delivered as they are.)
8. A dry run changes nothing, and the same release straight after it makes exactly the crowds that
   it listed, and the folders with their numbers of files. It never shows my words, or my labels if
   I would wait.
9. My folder tells staff nothing that my heading and the present settings don't. So it has all of my
   crowd or none of it, and I'm in no folder if my place is withheld.
10. With or without `--by-district`, the same comments leave, with the same headings.
11. My language is never withheld if my district, language and month make a crowd among the comments
    that no earlier step took.
12. If my text has an erase key (U+0008, U+007F, U+0015 or U+0017), none of it is saved or quoted.

## Other rules
- The crowd size is at least 2, and is fixed when the box is made. A later setup may add offices or
  move them. For its crowd and its heading, a waiting comment keeps the district that its office had
  when it was dropped.
- A comment is promised the crowd size that the settings gave when its drop began.
- A release that's refused over a promise still delivers a batch that an earlier one had claimed,
  since that batch kept its promises. It doesn't report it.
- A crowd counts comments and not people, so someone who drops many comments can fill one alone.
- Without `--widen`, district and month are the widest labels. Years are never joined, so if a year
  ends with too few comments waiting in the whole box, they wait for good.
- A release tries office and day, office and month, district and day, and district and month, all
  with the language shown. It then tries the same four with the language withheld. `--widen` tries
  its ten steps after all eight of those.
- A quarter or a year is closed if its last day is on or before the `--through` day. That day has to
  be before today in the releaser's time zone, and is yesterday by default. Today is the day when
  the command starts, however long it waits for its turn.
- The box doesn't remember what was closed. A comment that's dropped late into a closed period is
  treated like any other.
- A dry run leaves a claimed batch undelivered. Its comments are in no line and neither total, and
  their originals and promises aren't checked, since a release would remove them first. Unless the
  claim is damaged, standard error says that a batch is still to be delivered, even if the dry run
  is then refused over a promise.
- A dry run doesn't find out whether a release would have the room or the permission to write.
- Staff have no login on the kiosks' machine, where `ps` and `df` would show them each drop.
- If holding or holding/waiting is open to others, drops and releases are refused until setup closes
  it. They don't close it themselves, so that someone finds out.
- Every command fails if holding or holding/waiting belongs to another account, even when root runs
  it. Setup fails on a disk that can't keep them private.
- Every command fails if other accounts can write in the box's own folder, or if one other than root
  owns it. Setup doesn't change that folder's mode, since it may have other uses. The folders above
  the box aren't checked.
- Setup follows the umask when it makes the box and box/released.
- A drop is refused if its office isn't in the box, or if its text isn't UTF-8, or once tidied is
  blank. An erase key is reported ahead of those faults of the text. Its length has no limit, and a
  release holds all the texts in memory.
- A comment is blank if it has only spaces (including U+200B to U+200D, and U+2060), soft hyphens
  and direction marks (U+061C, U+200E, U+200F, U+202A to U+202E, and U+2066 to U+2069). Any other
  character counts, even an invisible one. A blank comment that's already waiting is still released.
- A drop tidies a comment that has no erase key in this order. Byte-order marks and control
  characters (U+0000 to U+001F, and U+0080 to U+009F) are removed, except tabs and line endings.
  Line endings (CR, CR LF, vertical tab, form feed, U+0085, U+2028 and U+2029) become LF. The text
  is put in NFC form, and space at either end is removed. Joiners, soft hyphens and direction marks
  stay. A release delivers it as it was saved.
- A language is ASCII letters, digits and hyphens, and its case is ignored. The names of offices and
  districts have to match exactly, so North and north are two districts.
- Setup checks only the names that it's given. So an office whose saved name it would now refuse can
  still take drops, but can't be moved.
- A comment is dated by the kiosk's time zone, unless `--date` gives a day, which may be any.
- A drop that exits with 0 has been kept. One that fails or is killed may have been, so trying again
  can add a second comment. Two drops with the same words are two comments.
- A group that's large enough leaves whole. None of it is held back or blurred to make company for
  others, even if that strands a rare language. Comments that have left don't count toward a later
  crowd.
- A release makes at most one new batch, with all of its crowds shuffled together.
- With `--by-district`, an office's district is the one that the settings give once the release has
  its turn and has read the comments. If the settings have been lost by then, it fails.
- A district's folder has the batch's own permissions, so any of the staff can read it. A release
  fails, and keeps its comments, on a disk that refuses a folder's name or takes two names for one.
- A claimed batch is delivered as it was laid out, whatever options the next release has.
- Only a file that isn't empty, and has 32 hex digits and .txt for its name, counts as one of a
  claimed batch's comments. Anything that was added to a whole batch is delivered with it.
- A claimed batch is counted before its originals are removed, and again just before it's delivered.
  Damage between those two stops the delivery, but the originals have then gone.
- A power cut after a batch appears, but before the disk has saved that, takes it back. It then
  comes again, with the same names and contents.
- A release needs room for a second copy of its comments. Without that it fails, and gives back the
  room that it took, so drops can go on.
- A file in holding/waiting that's damaged, or wasn't made by a drop, is reported and left there,
  and the release goes on. One that can't be read stops the release, so that its crowd doesn't leave
  without it. A setup that replaces lost settings ignores the first kind, and fails on the second.
