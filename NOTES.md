# Notes

## Rules that must always hold
These are in the words of someone who wrote a comment.

1. I'm never alone: in my batch, at least the chosen number of comments have exactly my labels.
   That's never fewer than I was promised, however wide my labels are, and whatever happens to the
   settings.
2. My comment reaches staff once. It's never lost and never repeated, even when releasers race, die
   or lose power. (The exceptions are a batch that a power cut takes back, as below, and what
   README.md says of backups, replaced boxes and damaged claims.)
3. If my group is too small, my comment keeps waiting, however old it is. If it's large enough, the
   next release takes it, unless the settings would break someone's promise, or a claim is damaged.
   A quarter's or a year's group leaves only by a release with `--widen`, for which that period is
   closed.
4. My labels are true, and come from the first of README.md's steps that gives me a crowd. So my
   language is never withheld if my district, language and month make a crowd among the comments
   that no earlier step took.
5. In a batch, nothing but my labels and my words says where or when I wrote: not my file's name,
   its times, or its place among the others. My folder adds nothing to my heading and the present
   settings, so it has all of my crowd or none of it, and I'm in no folder if my place is withheld.
   With or without `--by-district`, the same comments leave, with the same headings.
6. Staff see a whole batch or none of it, and can't see what's still waiting. Finding a claim
   damaged removes no waiting comment.
7. The same words reach staff as the same bytes from any kiosk, with no control character but tab
   and newline. If my text has an erase key (U+0008, U+007F, U+0015 or U+0017), none of it is saved
   or quoted. (Comments that an older program saved are exceptions.)
8. A dry run changes nothing, and the same release straight after it makes exactly the crowds that
   it listed, and the folders with their numbers of files. It never shows my words, or my labels if
   I would wait.

## Other rules
These are the ones that neither SPEC.md nor README.md gives.

**Setup**
- The names of offices and districts have to match exactly, so North and north are two districts.
- Setup checks only the names that it's given. So an office whose saved name it would now refuse
  can't be moved.

**Drops**
- A drop is refused if its office isn't in the box, or if its text isn't UTF-8. An erase key is
  reported ahead of any other fault of the text.
- A language is ASCII letters, digits and hyphens, and its case is ignored.
- A drop tidies a comment in this order. Byte-order marks and control characters (U+0000 to U+001F,
  and U+0080 to U+009F) are removed, except tabs and line endings. Line endings (CR, CR LF, vertical
  tab, form feed, U+0085, U+2028 and U+2029) become LF. The text is put in NFC form, and space at
  either end is removed.
- When a tidied comment is tested for being blank, U+200B to U+200D and U+2060 count as spaces. The
  direction marks are U+061C, U+200E, U+200F, U+202A to U+202E, and U+2066 to U+2069. Any other
  character makes a comment, even an invisible one.
- A drop that exits with 0 has been kept. One that fails or is killed may have been, so trying again
  can add a second comment. Two drops with the same words are two comments.

**Releases**
- A crowd counts comments and not people, so someone who drops many comments can fill one alone.
- None of a crowd is held back or blurred to make company for others, even if that strands a rare
  language.
- For `--through`, today is the day when the command starts, however long it waits for its turn.
- A release that's refused over a promise still delivers a batch that an earlier one had claimed,
  since that batch kept its promises. It doesn't report it. A dry run that's refused so still says
  that the batch is to be delivered.
- The originals of a claimed batch aren't read, even by a dry run, so their damage or their promises
  stop nothing.
- With `--by-district`, an office's district is the one that the settings give once the release has
  its turn and has read the comments. If the settings have been lost by then, a dry run fails, and
  so does a release that has a batch to make.
- A release fails, and keeps its comments, on a disk that refuses a folder's name or takes two names
  for one.
- A release needs room for a second copy of its comments. Without that it fails, and drops can go
  on.
- A power cut after a batch appears, but before the disk has saved that, takes it back. It then
  comes again, with the same names and contents.
- A file in holding/waiting that's damaged, or wasn't made by a drop, is reported and left there,
  and the release goes on. One that can't be read stops the release, so that its crowd doesn't leave
  without it. A setup that replaces lost settings ignores the first kind, and fails on the second.
