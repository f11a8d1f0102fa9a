#!/bin/sh
# Tests the output and exit codes of the built program, $PROGRAM. It runs in an empty folder.
set -eu

# Runs a command, saves what it prints in the files out and err, and checks its exit code.
expect_exit() {
  expected_code=$1
  shift
  code=0
  "$@" > out 2> err || code=$?
  if [ "$code" != "$expected_code" ]; then
    echo "$*: expected exit code $expected_code, but got $code: $(cat err)"
    exit 1
  fi
}

expect_text() {
  grep -qF -- "$2" "$1" || { echo "expected '$2' in $1, but got: $(cat "$1")"; exit 1; }
}

printf 'frame,id,team,x,y,vx,vy\n1,9,home,-20,0,0,0\n1,4,away,20,0,0,0\n' > duel.csv
expect_exit 0 "$PROGRAM" duel.csv pictures --columns 5 --rows 1
expect_text out '1    40.0%    40.0%      20.0%'
test "$(head -n 2 pictures/frame-000001.ppm | tr '\n' ' ')" = 'P6 1200 820 '

# The warning of short frames comes last, and a run succeeds even if it can't be written.
expect_exit 0 sh -c '"$PROGRAM" duel.csv pictures --size 100 2>&1'
tail -n 1 out | grep -q 'warning: .* frame 1$'
expect_exit 0 sh -c '"$PROGRAM" duel.csv pictures --size 100 2> /dev/full'

# A table that can't be written is reported like any other file, on a full disk or a closed pipe.
# The clip's table is too long for the pipe to hold.
expect_exit 2 sh -c '"$PROGRAM" duel.csv pictures --size 100 > /dev/full'
expect_text err 'standard output'

awk 'BEGIN { print "frame,id,team,x,y,vx,vy"; while (n < 5000) print n++ ",9,home,0,0,0,0" }' > clip.csv
{ expect_exit 2 sh -c '"$PROGRAM" clip.csv clip --size 100 >&3' 3>&1 && touch reported; } | true
test -e reported
expect_text err 'standard output'

expect_exit 1 "$PROGRAM" duel.csv unmatched --frames 1,02-
expect_text err "'02-' in --frames matches no frame"
test ! -e unmatched

printf '1,9,away,0,0,0,0\n' >> duel.csv
expect_exit 1 "$PROGRAM" duel.csv rejected
expect_text err "line 4: player '9' appears twice"
test ! -e rejected

expect_exit 2 "$PROGRAM" missing.csv pictures
expect_text err 'no such file or folder'

expect_exit 0 "$PROGRAM" --help
expect_text out usage
