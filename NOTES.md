# Notes

## Open questions
- **How far may a label be blurred?** The spec names district and month, so those are the widest,
  and a language is either shown or withheld. So if a district's month ends with too few comments
  waiting, they wait for good. Wider labels (a year, all districts) would free them, but then any
  handful of comments could leave at once, with labels that say almost nothing.
- **Which label is given up first?** The spec doesn't say. A release blurs as few labels as it can,
  and among those the date first, then the office, then the language.
- **Is a crowd counted in comments or in people?** In comments, as the spec says. Nothing identifies
  a writer, so someone who drops many comments can fill a crowd alone.

## Rules that must always hold
1. I'm never alone: in my batch, at least the chosen number of comments have exactly my labels.
2. My comment reaches staff once. It's never lost and never repeated, even when releasers race, die
   or lose power.
3. If my group is too small, my comment keeps waiting, however old it is. If it's large enough, the
   next release takes it.
4. My labels are true, and are blurred only if sharper ones would have left me without a crowd.
5. Nothing but the labels and my words says where or when I wrote: not the file's name, its times,
   or its place in the batch.
6. Staff see a whole batch or none of it, and can't see what's still waiting.
