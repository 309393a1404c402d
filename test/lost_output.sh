#!/bin/sh
# Checks how the built program, $PROGRAM, ends when its report or its scans can't be written.
set -eu

# Descriptor 3 is a pipe whose reader has gone.
mkfifo pipe
: < pipe &
exec 3> pipe
wait

# Runs the program with these options into the closed pipe, and then into a full disk.
expect_lost() {
  code=0
  "$PROGRAM" "$@" >&3 2> err || code=$?
  [ "$code" = 141 ] || { echo "$*: a closed pipe exited with $code, and not 141"; exit 1; }
  [ ! -s err ] || { echo "$*: a closed pipe wasn't quiet"; cat err; exit 1; }

  [ -w /dev/full ] || return 0
  code=0
  "$PROGRAM" "$@" > /dev/full 2> err || code=$?
  [ "$code" = 4 ] || { echo "$*: lost output exited with $code, and not 4"; exit 1; }
  grep -q '^ranges: output was lost' err
}

expect_lost --rows 10

for count in 1 2 300000; do
  awk -v count="$count" 'BEGIN {
    print "put\tann\t1"
    for (at = 0; at < count; at++) print "scan\ta\tb"
  }' > "$count.tsv"
  expect_lost --replay "$count.tsv" --quiet
done
