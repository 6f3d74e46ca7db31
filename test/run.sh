#!/bin/sh
# Runs the built program, $PROGRAM, on a real disk. It starts in an empty folder.
set -e

expect() {
  [ "$2" = "$3" ] || { echo "$1: expected '$2', but got '$3'"; exit 1; }
}

umask 002
"$PROGRAM" setup box --crowd 3 --office 'Elm Street=North' --office Oak=North
expect "the folders' modes" '755 700 750' "$(stat -c %a box box/holding box/released | xargs)"

# This zone is a day ahead of UTC. Midnight may pass during the drop, so it's one of two days.
before=$(TZ=FAR-24 date +%F)
echo 'The queue was long.' | TZ=FAR-24 "$PROGRAM" drop box --office Oak --language en
after=$(TZ=FAR-24 date +%F)
grep -q -e "$before" -e "$after" box/holding/waiting/*.json
expect "a waiting comment's mode" 600 "$(stat -c %a box/holding/waiting/*.json)"
