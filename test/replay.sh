#!/bin/sh
# Replays large files through the built program, $PROGRAM, and the small one that README.md shows.
set -eu
export LC_ALL=C

# A million puts in scattered order. After each thousand, a scan asks for the last name alone.
awk 'BEGIN {
  for (line = 1; line <= 1000000; line++) {
    name = sprintf("m%07d", line * 618033 % 1000003)
    print "put\t" name "\t" line > "puts.tsv"
    if (line % 1000 == 0) {
      print "scan\t" name "\t" name "z" > "puts.tsv"
      print name "\t" line "\n1 row" > "expected"
    }
  }
}'
start=$(date +%s)
"$PROGRAM" --replay puts.tsv --quiet > out
seconds=$(($(date +%s) - start))
cmp expected out
[ "$seconds" -lt 15 ] || { echo "a million puts took $seconds seconds"; exit 1; }

# A queue, whose rows are deleted soon after they're put. It makes thousands of moves, which would
# each get slower if deleted names had to be carried along.
awk 'BEGIN {
  for (at = 0; at < 100000; at++) printf "put\tq%06d\t%d\ndelete\tq%06d\n", at + 40, at, at
  print "scan"
}' | "$PROGRAM" --replay - --quiet > out
awk 'BEGIN {
  for (at = 99960; at < 100000; at++) printf "q%06d\t%d\n", at + 40, at
  print "40 rows"
}' | cmp - out

# If a change to the nodes alters this run, update README.md too.
printf 'put\t%s\t%s\n' miller 555-0101 adams 555-0102 moore 555-0103 mason 555-0104 > work.tsv
printf 'scan\tm\tn\nput\tmiller\t555-0199\ndelete\tmoore\nscan\n' >> work.tsv
"$PROGRAM" --replay work.tsv --nodes 3 --threshold 2 > out
diff - out <<'END'
mason	555-0104
miller	555-0101
moore	555-0103
3 rows
adams	555-0102
mason	555-0104
miller	555-0199
3 rows
node  from     rows
   0  (start)     2  ##############################
   1  miller      1  ###############
   2  r           0

Result    settled after 0.40s of simulated time, with 3 rows
Balance   0 to 2 rows a node; with no moves, up to 2
Moves     1 slide and 0 recruits, from 1 attempt
Moved     1 row: 1 slid, 0 from recruits, 0 to recruits
Scans     2 scans gave 6 rows, from at most 2 nodes each
Messages  124 sent: 13 lost, 4 repeated, 2 late
Crashes   0, with 0 in the middle of a move
Audit     no gap or overlap, each row stored once, no needless recruit
END
