#!/bin/sh
# Runs the built program, $PROGRAM, at sizes that the other tests don't reach.
set -eu

# Runs a simulation, and checks from its chart alone that each node has one range, that the ranges
# are in order, that every row is there, and that no node has 8 times the rows of another.
expect_balanced() {
  nodes=$1
  rows=$2
  shift 2
  "$PROGRAM" --nodes "$nodes" --rows "$rows" "$@" > out
  tr -d , < out | LC_ALL=C awk -v nodes="$nodes" -v rows="$rows" '
    $1 ~ /^[0-9]+$/ {
      if (seen[$1]++ || $2 "" <= from) broken = 1
      if (count++ == 0 || $3 < fewest) fewest = $3
      if ($3 > most) most = $3
      from = $2 ""
      total += $3
    }
    END { exit broken || count != nodes || total != rows || most >= 8 * fewest }
  ' || { echo "not balanced: $nodes nodes, $rows rows, $*"; cat out; exit 1; }
}

expect_balanced 12 1000000 --sorted
expect_balanced 100 50000 --hot z --skew 100
for seed in 1 2 3 4 5 6 7 8 9 10; do
  expect_balanced 16 3000 --sorted --loss 40 --repeat 30 --late 20 --crash 10 --seed "$seed"
done

"$PROGRAM" > first
"$PROGRAM" > second
diff first second

# This is the run that README.md shows. If a change to the nodes alters it, update both.
diff - first <<'END'
node  from       rows
   1  (start)   1,065  ############################
   5  bizncqen  1,053  ###########################
   3  brylqvml  1,176  ##############################
   4  iimbfoad    845  ######################
  11  mgcddqru    563  ###############
   9  mletzimc    374  ##########
   6  mojdzbpc    519  ##############
   7  msnfiwab    364  ##########
   0  mvlttdjf    865  #######################
   8  sboltxlk    981  ##########################
  10  sjxvkhwi  1,072  ############################
   2  stcaszzw  1,123  #############################

Result    settled after 8.00s of simulated time, with 10,000 rows
Balance   364 to 1,176 rows a node (3.23 to 1); with no moves, up to 3,119
Moves     21 slides and 5 recruits, from 55 attempts
Moved     5,091 rows: 2,975 slid, 458 from recruits, 1,658 to recruits
Messages  43,275 sent: 4,457 lost, 1,880 repeated, 841 late
Crashes   27, with 8 in the middle of a move
Audit     no gap or overlap, each row stored once, no needless recruit
END
