# One Sorted Range Each

Simulated nodes keep a sorted directory balanced, with one unbroken range apiece. The command imports
names that pile up under a few letters, runs the nodes' competing moves through crashes and lost,
repeated and late messages, and reports the balance and the rows moved.

    stet build -o tmp/ranges
    tmp/ranges

```
node  from       rows
   1  (start)   1,065  ############################
   5  bizncqen  1,053  ###########################
   3  brylqvml  1,176  ##############################
   4  iimbfoad    845  ######################
  11  mgcddqru    563  ###############
   9  mletzimc    374  ##########
   6  mojdzbpc    519  ##############
   7  msnfiwab    364  ##########
   0  mvlttdjf    865  #######################
   8  sboltxlk    981  ##########################
  10  sjxvkhwi  1,072  ############################
   2  stcaszzw  1,123  #############################

Result    settled after 8.00s of simulated time, with 10,000 rows
Balance   364 to 1,176 rows a node (3.23 to 1); with no moves, up to 3,119
Moves     21 slides and 5 recruits, from 55 attempts
Moved     5,091 rows: 2,975 slid, 458 from recruits, 1,658 to recruits
Messages  43,275 sent: 4,457 lost, 1,880 repeated, 841 late
Crashes   27, with 8 in the middle of a move
Audit     no gap or overlap, each row stored once, no needless recruit
```

    tmp/ranges --sorted --rows 1000000        # an alphabetical import, which always hits one node
    tmp/ranges --nodes 40 --hot q --seed 7    # one pile, and many nodes
    tmp/ranges --loss 60 --crash 20           # a much worse network
    tmp/ranges --help

The same options always give the same run. The exit code is 0 if the nodes settled, 1 if the faults
were so bad that they stalled, 2 for a wrong option, 3 if the audit found a broken rule, and 4 if the
summary couldn't be written. A closed pipe ends it quietly with 141. A panic, or `--help` that couldn't
be written, gives 101, and memory that the system refuses gives 102.

A million rows take about 3 seconds. Nodes cost more, since each hears from all of the others: 100 take
under a second, and 500 about 20 seconds. Memory grows with the square of their number, to 0.5 GB for
1,000 nodes and 2 GB for 2,000.

## How the nodes work
Thresholds double: 16, 32, 64 and so on. Say that T is the highest one that a node is above.

- **Slide.** If a neighbor has at most T/2 rows, the two move their boundary until they're even.
- **Recruit.** Otherwise, if the lightest node has at most T/4, it gives its whole range to its
  lighter neighbor, the *heir*. Then it takes the upper half of the crowded node's rows.

So once they've settled, a node above the first threshold has less than 8 times the rows of any other.

Nodes learn each other's loads from news that may be stale. So the crowded node first *holds* the
nodes that it needs, which includes both neighbors if it means to recruit, and decides again from their
exact loads. Rows travel in a *parcel*, which stays on the giver's disk until the taker confirms it.
Every request is repeated until it's answered, and no timeout undoes anything. When two moves want one
node, the more crowded node's move waits, and the other gives up.

| In src/ | |
|-|-|
| policy | which move to make |
| node, leading, helping, messages, board | the rules that each node follows |
| promises | what each message promises about its sender's disk |
| ranges, shard, holdings | what a node has on its disk |
| simulation, network, timeline, importer, names | the simulated world |
| cluster, audit | the checks that watch all of the nodes at once |
| main, summary | the command |
| safety/ | the proof for a whole cluster, whose claims are in world.stet |

## What's proved, checked and tested
**Proved of a whole cluster,** with any number of nodes, whatever messages are lost, repeated or late,
and whenever nodes restart.
- Every name has exactly one home: a node that serves it, or a parcel that hasn't been taken yet. When
  no move is under way, each node has one range, and exactly one node serves each name.
- No step loses, changes or makes up the row at a name's home, and a confirmed row stays there.
- A leader only counts answers from nodes that it holds, and each gives that node's exact load.
- When a node starts recruiting, neither of its real neighbors is light enough to help.
- A range is only packed for a recruit that has nothing left of its old one, even in a parcel.

**Proved of one node,** whatever messages it gets, even forged ones.
- It serves at most one range, and the rows that it serves are inside that range.
- Cutting a range in two, or joining two, leaves each name and each row in exactly one place.
- It keeps every row and every part of its range, either served or in a parcel, until the taker
  confirms that parcel. Then it drops only the parcel. A restart changes nothing on its disk.
- It gains nothing but the row or the parcel that it was sent. It takes at most one parcel for each
  move, and takes that whole. A free node does store a row that's in its range.
- What it sends is true of its disk. It only confirms a row that it has stored, or a move whose parcel
  it has taken. Its news and answers give its exact load, and a new load has a higher version.
- While it's part of a move, nothing else changes its range or its rows, and a helper stays in the
  move until it's released.
- It only slides or recruits as the policy says, from its own load and the answers that came for that
  move. It would believe a forged answer. A slide takes just the number of rows that the policy picked,
  and a recruit gets the upper half.
- Thresholds double. Going by the loads that it's given, the policy always slides if a neighbor is light
  enough, to such a neighbor, and leaves the two within a row of each other. It never recruits then, or
  while a neighbor's load is unknown, and it only recruits a distant node that's light enough. With
  both neighbors full, it does recruit if there's such a node, unless the lightest one has no known
  neighbor with at most T rows to be its heir.
- Moves are ranked in one order. Its rule for a request to hold never leaves a move waiting for one that
  outranks it. That this keeps the moves from blocking each other for good is only tested.

**Proved of the command.** It only prints a summary of a cluster that has passed the final audit. If
any of the audit's checks fails, it exits with 3.

**Where the proofs stop.**
- They cover steps that don't panic. A node panics if it's told to take a parcel that doesn't touch its
  range, or while it has one of its own. That no real run panics is only tested.
- The cluster's proof runs the real nodes, in a small driver of its own and not in the simulation. It
  needs first ranges with no gap or overlap, which is proved of the even ones that the command uses.
  That the simulation hands those to the nodes, never replaces a node, and forges no step of a move is
  only tested.
- A node's disk is a part of its memory that a restart leaves alone, so no step is ever half saved.

**Checked in every run,** by an audit that sees all of the nodes' disks.
- After each step that moves rows, the ranges and the undelivered parcels cover all names with no gap
  or overlap, and hold the right number of rows.
- When a recruit gives up its range, neither of the crowded node's real neighbors is light enough.
- At the end, each confirmed row is stored exactly once and unchanged, and nothing else is there but
  rows that were sent. A run only counts as settled if no move is due.

It's proved that the final audit checks both the ranges and the rows, that the ranges which it found
only pass if they cover each name once, and that loads which it calls balanced are within the factor
of 8. Finding the ranges on the disks, and the rest of the audit, are only tested, with forged messages
that break its rules.

**Only tested:** that a node starts a move when one is due, that the moves always finish, that crashes
and message faults do their harm, that each option takes effect, and the report's figures. The tests
lose a message and crash a node at each point of a move, replay old messages in any order, count the
rows moved a second time from the messages, and run generated simulations.
