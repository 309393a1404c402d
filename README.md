# One Sorted Range Each

Simulated nodes keep a sorted directory balanced, with one unbroken range apiece. The command imports
names that pile up under a few letters, runs the nodes' competing moves through crashes and lost,
repeated and late messages, and reports the balance and the rows moved.

    stet build -o tmp/ranges
    tmp/ranges

```
node  from       rows
   1  (start)   1,065  ############################
   5  bizncqen  1,053  ###########################
   3  brylqvml  1,176  ##############################
   4  iimbfoad    845  ######################
  11  mgcddqru    563  ###############
   9  mletzimc    374  ##########
   6  mojdzbpc    519  ##############
   7  msnfiwab    364  ##########
   0  mvlttdjf    865  #######################
   8  sboltxlk    981  ##########################
  10  sjxvkhwi  1,072  ############################
   2  stcaszzw  1,123  #############################

Result    settled after 8.00s of simulated time, with 10,000 rows
Balance   364 to 1,176 rows a node (3.23 to 1); with no moves, up to 3,119
Moves     21 slides and 5 recruits, from 55 attempts
Moved     5,091 rows: 2,975 slid, 458 from recruits, 1,658 to recruits
Messages  43,275 sent: 4,457 lost, 1,880 repeated, 841 late
Crashes   27, with 8 in the middle of a move
Audit     no gap or overlap, each row stored once, no needless recruit
```

    tmp/ranges --sorted --rows 1000000        # an alphabetical import, which always hits one node
    tmp/ranges --nodes 40 --hot q --seed 7    # one pile, and many nodes
    tmp/ranges --loss 60 --crash 20           # a much worse network
    tmp/ranges --help

The same options always give the same run. The exit code is 0 if the nodes settled, 1 if the faults
were so bad that they stalled, 2 for a wrong option, 3 if the audit found a broken rule, and 4 if the
output couldn't be written. A million rows take about 3 seconds. Nodes cost more, since each hears
from all of the others: 100 take under a second, and 500 about 20 seconds.

## How the nodes work
Thresholds double: 16, 32, 64 and so on. Say that T is the highest one that a node is above.

- **Slide.** If a neighbor has at most T/2 rows, the two move their boundary until they're even.
- **Recruit.** Otherwise, if the lightest node has at most T/4, it gives its whole range to its
  lighter neighbor, the *heir*. Then it takes the upper half of the crowded node's rows.

So once they've settled, a node above the first threshold has less than 8 times the rows of any other.

Nodes learn each other's loads from news that may be stale. So the crowded node first *holds* the
nodes that it needs, which includes both neighbors if it means to recruit, and decides again from their
exact loads. Rows travel in a *parcel*, which stays on the giver's disk until the taker confirms it.
Every request is repeated until it's answered, and no timeout undoes anything. When two moves want one
node, the more crowded node's move waits, and the other gives up.

| In src/ | |
|-|-|
| policy | which move to make |
| node, leading, helping, messages, board | the rules that each node follows |
| ranges, shard, holdings | what a node has on its disk |
| simulation, network, timeline, importer, names | the simulated world |
| cluster, audit | the checks that watch all of the nodes at once |
| main, summary | the command |

## What's proved, checked and tested
**Proved,** of one node, whatever messages it gets. These cover steps that don't panic.
- It serves at most one range, and the rows that it serves are inside that range.
- Cutting a range in two, or joining two, leaves each name and each row in exactly one place.
- It keeps every row and every part of its range, either served or in a parcel, until the taker
  confirms that parcel. Then it drops only the parcel. A restart changes none of them.
- It takes at most one parcel for each move, however many copies arrive.
- While it's part of a move, nothing else changes its range or its rows.
- Going by the loads that it's given, the policy always slides if a neighbor is light enough, and
  never recruits then, or while a neighbor's load is unknown. The number of rows that it
  picks for a slide would leave the two within a row of each other.

That these add up to the spec's rules for the whole cluster isn't proved.

**Checked in every run,** by an audit that sees all of the nodes' disks.
- After each step that moves rows, the ranges and the undelivered parcels cover all names with no gap
  or overlap, and hold the right number of rows.
- When a recruit gives up its range, neither of the crowded node's real neighbors is light enough.
- At the end, each confirmed row is stored exactly once and unchanged, and nothing else is there but
  rows that were sent. A run only counts as settled if no move is due.

**Only tested:** that the moves always finish, that the thresholds double, that a cut takes as many
rows as the policy picked, that a recruit's old range is confirmed before it gets a new one, and the
report's figures. The tests lose a message and crash a node at each point of a move, replay old
messages in any order, and run generated simulations.
