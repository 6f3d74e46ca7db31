# crowds

Collects comments from kiosks, and releases them to staff only in shuffled batches where every
combination of office, language and date is shared by at least a chosen number of comments. Where a
group would be too small, a day is blurred to its month, an office to its district, or a language is
withheld. A comment that still has no crowd keeps waiting.

## Running it
Build it with `stet release -o out/crowds`, and put out/crowds on your PATH. Then:

    crowds setup box --crowd 3 --office 'Elm Street=North' --office Oak=North --office Pier=South
    echo 'The queue was long.' | crowds drop box --office 'Elm Street' --language en
    echo 'No chairs.' | crowds drop box --office Oak --language en
    crowds release box    # 2 comments waiting
    echo 'Nobody could translate.' | crowds drop box --office Oak --language so
    crowds release box    # released 3 comments in batch-…
    cat box/released/*/*

Each comment is a text file with a random name, dated 1 January 2000:

    District: North
    Language: (withheld)
    Day: 2027-01-09

    Nobody could translate.

Any number of drops and releases may run at once. If a release dies, the next one finishes its work.
The exit code is 0 for success, even if nothing could leave, 1 for a failure or a skipped file, 2 for
a bad command line, and 3 if another release outlasted `--wait`. Each command has `--help`.

Keep the whole box on one local file system, and run every command under one account, which is the
only one that may open box/holding. If that folder or box/holding/waiting is open to any other
account, drops and releases are refused until setup is run again, which closes them. Let staff in
through the group of box/released, as in `chgrp staff box/released`. Delivered batches may be moved
or deleted at any time.

## What it can't hide
- A comment's own words, and the language that they're written in.
- When a batch arrived. A release right after each drop shows when one of its comments was written,
  so release on a schedule, such as weekly. That also gives sharper labels.
- That a blurred comment had no sharper crowd, which staff can work out from the rules.
- Anything from root or the kiosks' account, or a running drop's options from anyone who can run
  `ps` on that machine.

## What's proved
- Among the comments that are chosen for a batch, every combination of labels is shared by at least
  the number that was read from the box's settings.
- Those labels are true of their comments.
- The plan for a release puts each comment that was read either in the batch or back to wait, once
  and unchanged. No group that's large enough is left waiting, or passed over for a later blur.
- A release makes its calls in a safe order. It takes the lock and finishes any earlier claim before
  it reads comments, syncs a batch before it claims it, removes the originals before it delivers it,
  and syncs the delivery before it ends the claim.

## What's only tested
- That this order does release each comment once. The tests kill a release at every file operation,
  simulate power cuts and disk errors, and race real processes while killing them.
- Reading the waiting comments, and writing each one with its heading to a file of its own.
- The shuffle, the names, the times and the permissions.
- Setup, drop and the command line.
- Size. The tests release 20,000 comments. By hand, 300,000 took 40 seconds and 300 MB.

NOTES.md has the open questions and the smaller rules.
