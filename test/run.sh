#!/bin/sh
# Runs the built program, $PROGRAM, on a real disk. It starts in an empty folder.
set -e

expect() {
  [ "$2" = "$3" ] || { echo "$1: expected '$2', but got '$3'"; exit 1; }
}

umask 002
"$PROGRAM" setup box --crowd 3 --office 'Elm Street=North' --office Oak=North
expect "the folders' modes" '755 700 750' "$(stat -c %a box box/holding box/released | xargs)"
