#!/bin/sh
# Starts the built program, $PROGRAM, from many ranges, and from the few that README.md shows.
set -eu
export LC_ALL=C

# Prints this many ranges of a thousand numbered names each, in scattered order.
ranges() {
  awk -v count="$1" '
    function bound(at) { return at % count ? sprintf("user:%06d000", at) : "" }
    BEGIN {
      for (line = 0; line < count; line++) {
        at = line * 37 % count
        print bound(at) "\t" bound(at + 1)
      }
    }'
}

# The rows fill just the first half of a hundred ranges.
ranges 100 > ranges.tsv
awk 'BEGIN { for (at = 0; at < 50000; at++) printf "put\tuser:%09d\n", at }' > work.tsv
"$PROGRAM" --ranges ranges.tsv --replay work.tsv > out
grep -q '^Result    settled .* with 50,000 rows$' out
grep -q 'with no moves, up to 1,000$' out
[ "$(grep -c '#$' out)" = 100 ]

# One missing range is found among a million.
ranges 1000000 | sed 2d > ranges.tsv
code=0
"$PROGRAM" --ranges ranges.tsv > out 2> err || code=$?
[ "$code" = 2 ] || { echo "a gap exited with $code, and not 2"; exit 1; }
[ ! -s out ]
grep -q 'from "user:000037000" to "user:000038000"$' err

# If a change to the nodes alters this run, update README.md too.
printf '%s\t%s\n' user:n user:t  '' user:g  user:g user:n  user:t '' > ranges.tsv
printf 'put\tuser:%s\n' adams miller mason moore morgan murphy myers olsen taylor > work.tsv
"$PROGRAM" --ranges ranges.tsv --replay work.tsv --threshold 2 > out
diff - out <<'END'
node  from         rows
   1  (start)         4  ##############################
   2  user:morgan     2  ###############
   0  user:myers      2  ###############
   3  user:t          1  ########

Result    settled after 0.20s of simulated time, with 9 rows
Balance   1 to 4 rows a node (4.00 to 1); with no moves, up to 6
Moves     2 slides and 0 recruits, from 2 attempts
Moved     2 rows: 2 slid, 0 from recruits, 0 to recruits
Scans     0 scans gave 0 rows, from at most 0 nodes each
Messages  148 sent: 13 lost, 4 repeated, 3 late
Crashes   0, with 0 in the middle of a move
Audit     no gap or overlap, each row stored once, no needless recruit
END
