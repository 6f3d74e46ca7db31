#!/bin/sh
# Runs the built program, $PROGRAM, on a real disk. It starts in an empty folder.
set -e

expect() {
  [ "$2" = "$3" ] || { echo "$1: expected '$2', but got '$3'"; exit 1; }
}

umask 002
"$PROGRAM" setup box --crowd 3 --office 'Elm Street=North' --office Oak=North
expect "the folders' modes" '755 700 750' "$(stat -c %a box box/holding box/released | xargs)"

# This zone is a day ahead of UTC. Midnight may pass during the drop, so it's one of two days.
before=$(TZ=FAR-24 date +%F)
echo 'The queue was long.' | TZ=FAR-24 "$PROGRAM" drop box --office Oak --language en
after=$(TZ=FAR-24 date +%F)
grep -q -e "$before" -e "$after" box/holding/waiting/*.json
expect "a waiting comment's mode" 600 "$(stat -c %a box/holding/waiting/*.json)"

echo 'Too cold.' | "$PROGRAM" drop box --office Oak --language so --date 2020-02-03
echo 'Kind staff.' | "$PROGRAM" drop box --office 'Elm Street' --language en --date 2020-02-03
expect 'too few' '3 comments waiting' "$("$PROGRAM" release box)"
echo 'No chairs.' | "$PROGRAM" drop box --office Oak --language EN --date 2020-02-03

# Staff can read a batch whatever the releaser's umask is.
(umask 077; "$PROGRAM" release box > out)
batch=box/released/$(ls -A box/released)
expect 'the report' "released 3 comments in ${batch##*/} 1 comment waiting" "$(xargs < out)"
expect "the files' details" '644 946684800 946684800' "$(stat -c '%a %X %Y' "$batch"/* | sort -u)"
expect "the batch's details" '755 946684800' "$(stat -c '%a %Y' "$batch")"
expect 'the headings' 'District: North Language: (withheld) Day: 2020-02-03' \
  "$(for file in "$batch"/*; do head -n 3 "$file" | xargs; done | sort -u)"
expect 'the texts' 'Kind staff. No chairs. Too cold.' "$(tail -qn 1 "$batch"/* | sort | xargs)"

# A backup can keep releases out by taking the same lock.
code=0
flock box/holding "$PROGRAM" release box --wait 100ms 2> err || code=$?
expect 'the exit code while the lock is held' 3 "$code"

# A box that has been opened up is refused, until setup closes it.
chmod -R go+rX box/holding
code=0
echo 'Too loud.' | "$PROGRAM" drop box --office Oak --language en 2> err || code=$?
expect 'a drop into an open box' '1 1' "$code $(ls box/holding/waiting | wc -l)"
code=0
"$PROGRAM" release box 2>> err || code=$?
expect 'a release from an open box' '1 2' "$code $(grep -c 'is open to other accounts' err)"
"$PROGRAM" setup box --crowd 3 --office Oak=North 2> err
expect 'the modes after setup' '700 700' "$(stat -c %a box/holding box/holding/waiting | xargs)"
expect 'a release after setup' '1 comment waiting' "$("$PROGRAM" release box)"
