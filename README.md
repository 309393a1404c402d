# One Sorted Range Each

A sorted directory scans fastest when every machine holds one unbroken range of names, but imports often
pile up under a few letters. This program simulates a way to keep such a directory balanced. A crowded
node slides rows to a neighbor, or recruits a nearly empty node from elsewhere, while nodes crash and
messages are lost, repeated or late. Use it to see how even the nodes end up, and how many rows had to
move, either for made-up names or for your own data.

## Running it
Build the program and run it. With no options, it imports 10,000 made-up rows into 12 nodes, which start
with equal parts of the alphabet. The same options always give the same run.

```sh
stet build -o tmp/ranges
tmp/ranges
```

```
node  from       rows
   1  (start)   1,065  ############################
   5  bizncqen  1,053  ###########################
   3  brylqvml  1,176  ##############################
   4  iimbfoad    845  ######################
  11  mgcddqru    563  ###############
   9  mletzimc    374  ##########
   6  mojdzbpc    519  ##############
   7  msnfiwab    364  ##########
   0  mvlttdjf    865  #######################
   8  sboltxlk    981  ##########################
  10  sjxvkhwi  1,072  ############################
   2  stcaszzw  1,123  #############################

Result    settled after 8.00s of simulated time, with 10,000 rows
Balance   364 to 1,176 rows a node (3.23 to 1); with no moves, up to 3,119
Moves     21 slides and 5 recruits, from 55 attempts
Moved     5,091 rows: 2,975 slid, 458 from recruits, 1,658 to recruits
Messages  43,275 sent: 4,457 lost, 1,880 repeated, 841 late
Crashes   27, with 8 in the middle of a move
Audit     no gap or overlap, each row stored once, no needless recruit
```

Here are some other runs to try.

```sh
tmp/ranges --sorted --rows 1000000        # an alphabetical import, which always hits one node
tmp/ranges --nodes 40 --hot q --seed 7    # one pile, and many nodes
tmp/ranges --loss 60 --crash 20           # a much worse network
tmp/ranges --help                         # every option, with its default
```

## Reading the report
The chart has a line for each range, in alphabetical order. It gives the node that holds the range, the
name that the range starts from, and its number of rows, with a bar to compare them by. Each range ends
where the next one starts. So in the run above, node 5 holds the 1,053 rows from `bizncqen` up to, but
not including, `brylqvml`.

- **Result** says how the run ended. It *settled* if all of the work was done and no move was due, and
  then the line gives the rows that are left. It *stalled* if nothing made progress for as long as
  `--patience`, and then the line says how much of the work was done.
- **Balance** gives the rows on the emptiest node and on the fullest, and their ratio. "With no moves" is
  what the fullest would hold after all of the work, even in a stalled run, if every node had kept its
  first range.
- **Moves** counts the *slides*, in which a node gave rows to its neighbor, and the *recruits*, in which a
  distant node gave its range away to come and help. The attempts also include moves that gave way to
  another, or that found their news was stale.
- **Moved** is what the balance cost. It counts a row each time that it's given to another node, however
  often the message is sent.
- **Scans** is only in a replay's report. It counts the scans that finished, the rows that they gave, and
  the most nodes that gave rows to any one of them.
- **Messages** and **Crashes** count the faults that the nodes had to get through.
- **Audit** says that the run passed the checks that watch all of the nodes. A run that fails one prints
  no report.

In a stalled run's chart, a range that has been given away and not yet taken has a line of its own, even
if it has no rows, and `Result` counts its rows as "between nodes". Once it's taken it shows only in its
taker's line. A node with no range has no line.

       -  n            8  on its way from node 2 to node 1

`--quiet` leaves out the report, and a run that stalls then says so on standard error.

## Replaying your own directory
A *replay* runs your own puts, deletes and scans in place of made-up rows. `--replay FILE` reads them from
a UTF-8 file, or from standard input for `-`. Single tabs separate the fields, which are kept exactly.
Lines end in LF or CR LF, and empty ones are skipped.

| Line | What it does |
|-|-|
| `put NAME VALUE` | It stores a row, replacing any of that name. VALUE may be empty or left out. |
| `delete NAME` | It removes that row, if there is one. |
| `scan FROM TO` | It prints the rows from FROM up to, but not including, TO. Leave FROM empty or out for the start, and TO for the end. |

Names compare by their bytes, so `Zoe` comes before `adam`. Each scan prints its rows and then their
count, and the report comes after the last scan.

```sh
printf 'put\t%s\t%s\n' miller 555-0101 adams 555-0102 moore 555-0103 mason 555-0104 > work.tsv
printf 'scan\tm\tn\nput\tmiller\t555-0199\ndelete\tmoore\nscan\n' >> work.tsv
tmp/ranges --replay work.tsv --nodes 3 --threshold 2
```

```
mason	555-0104
miller	555-0101
moore	555-0103
3 rows
adams	555-0102
mason	555-0104
miller	555-0199
3 rows
node  from     rows
   0  (start)     2  ##############################
   1  miller      1  ###############
   2  r           0

Result    settled after 0.40s of simulated time, with 3 rows
Balance   0 to 2 rows a node; with no moves, up to 2
Moves     1 slide and 0 recruits, from 1 attempt
Moved     1 row: 1 slid, 0 from recruits, 0 to recruits
Scans     2 scans gave 6 rows, from at most 2 nodes each
Messages  124 sent: 13 lost, 4 repeated, 2 late
Crashes   0, with 0 in the middle of a move
Audit     no gap or overlap, each row stored once, no needless recruit
```

A file with a mistake is refused before anything runs, with its name, or `standard input`, and the number
of its first bad line. `--replay` with `--rows`, `--hot`, `--skew` or `--sorted` is refused too.

Each scan is printed as soon as it has passed the audit, even to a pipe or a file, so Ctrl-C keeps what
came before it. A replay that stalls has printed only whole scans, up to the first unfinished one.

## Starting from your own ranges
A *ranges file* gives the range that each node starts with. `--ranges FILE` takes the place of `--nodes`,
which divides the alphabet evenly, and giving both is refused. Each line is FROM, one tab, and TO, which
mean what they do in a scan. The first range is node 0's, the next is node 1's, and so on, in any
alphabetical order. The file is read like a replay's, but never from standard input. It works with made-up
rows and with `--replay`, and "with no moves" counts by these ranges.

```sh
printf '%s\t%s\n' user:n user:t  '' user:g  user:g user:n  user:t '' > ranges.tsv
printf 'put\tuser:%s\n' adams miller mason moore morgan murphy myers olsen taylor > work.tsv
tmp/ranges --ranges ranges.tsv --replay work.tsv --threshold 2
```

```
node  from         rows
   1  (start)         4  ##############################
   2  user:morgan     2  ###############
   0  user:myers      2  ###############
   3  user:t          1  ########

Result    settled after 0.20s of simulated time, with 9 rows
Balance   1 to 4 rows a node (4.00 to 1); with no moves, up to 6
Moves     2 slides and 0 recruits, from 2 attempts
Moved     2 rows: 2 slid, 0 from recruits, 0 to recruits
Scans     0 scans gave 0 rows, from at most 0 nodes each
Messages  148 sent: 13 lost, 4 repeated, 3 late
Crashes   0, with 0 in the middle of a move
Audit     no gap or overlap, each row stored once, no needless recruit
```

Every name needs exactly one home, even those that you don't use. So one range has an empty FROM, one
has an empty TO, and the others meet exactly. A file with a gap, an overlap, a range with no names or a
line that can't be read is refused with 2 before anything runs, and the message says where.

## Exit codes
| Code | Meaning |
|-|-|
| 0 | The nodes settled. |
| 1 | The faults were so bad that the nodes stalled. |
| 2 | An option or an input file was wrong, and nothing ran. |
| 3 | The audit found a broken rule. |
| 4 | The output couldn't be written. |
| 101 | The program panicked, or `--help` couldn't be written. |
| 102 | The system refused it memory. |
| 141 | The output was a pipe that had been closed. No message is printed. |

A second `--replay` or `--ranges` is refused with 2, and any other option takes its last value.

## What a run costs
Nothing below has a limit, and nothing warns you before a run starts.

- **Rows.** On the default 12 nodes, a million made-up rows take about 3 seconds. A replay of a million
  short puts, with a thousand short scans among them, takes 2 to 6 seconds and 0.4 GB.
- **Nodes** cost more, since each hears from all of the others. The default import takes under a second on
  100 nodes, and 15 to 20 seconds on 500. Memory grows with the square of their number, to 0.5 GB for
  1,000 nodes and 2 GB for 2,000. So 10,000 would need about 50 GB.
- **Each line of a ranges file** is a node, and costs the same time and memory. 2,000 lines take about
  1.9 GB and 20 seconds, even with no rows.
- **Scans on many nodes** take far longer than an import. A scan asks the nodes in its range one by one,
  even those with no rows, and all of the nodes keep sending news meanwhile. 100 full scans of an empty
  directory take under 2 seconds on 100 nodes, over 30 seconds on 250, and 5 to 7 minutes on 500.
- **A replay's memory** goes by its bytes as well as its lines. Allow about 6 times the file's size if it
  has a full scan, and more if its lines are short. A 100 MB file of 100,000 puts takes 0.25 GB, or
  0.6 GB with one full scan.

## How the nodes work
A node's *load* is its number of rows, and it tries to shed some whenever that crosses a threshold.
Thresholds double: 16, 32, 64 and so on. Say that T is the highest one that a node is above.

- **Slide.** If a neighbor has at most T/2 rows, the two move their boundary until they're even.
- **Recruit.** Otherwise, if the lightest node has at most T/4, it gives its whole range to its
  lighter neighbor, the *heir*. Then it takes the upper half of the crowded node's rows.

So once they've settled, a node above the first threshold has less than 8 times the rows of any other.

Nodes learn each other's loads from news that may be stale. So the crowded node first *holds* the
nodes that it needs, which includes both neighbors if it means to recruit, and decides again from their
exact loads. Rows travel in a *parcel*, which stays on the giver's disk until the taker confirms it.
Every request is repeated until it's answered, and no timeout undoes anything. When two moves want one
node, the more crowded node's move waits, and the other gives up.

The *importer* is the client that sends the scans and the *changes*, which are the puts and deletes.
Changes are numbered in order, and a node ignores one that's older than the row it has. A deleted row
leaves only the number of its range's *last delete*, which moves with the range and shuts out any older
put of a missing name. So the importer sends a delete only after the earlier puts are confirmed. A scan
reads a *page* from each node in turn, even from one that's in a move, while the importer holds back
later changes to the names that it has yet to read.

## What's proved and what's tested
- **It's proved** that, whatever crashes and whatever messages are lost, repeated or late, every name has
  exactly one home, a node serves at most one range, and no move loses or changes a row. It's also proved
  that a node only recruits when neither of its neighbors is light enough to help.
- **An audit checks in every run** that each scan and the final directory match one sorted list, and that
  a settled run is balanced.
- **It's only tested** that the moves always finish, that the simulated faults happen, that the options
  and the files are read properly, and that the report is right.

The rest of this section gives the details, and says where the proofs stop.

A move's *leader* is the crowded node, and its *helpers* are the nodes that it holds. A node that's in no
move is *free*. A node *serves* the names in its range, which leaves out any that it has put in a parcel.

### Proved of a whole cluster
These hold with any number of nodes, whatever messages are lost, repeated or late, and whenever nodes
restart.
- Every name has exactly one home: a node that serves it, or a parcel that hasn't been taken yet. When
  no move is under way, each node has one range, and exactly one node serves each name.
- No row is lost, changed or made up, except by a later put or delete of its name.
- Once a put or a delete is confirmed, neither a copy of it nor an earlier one of that name changes any
  row, wherever the name has moved.
- A leader decides from the exact loads of the nodes that it holds.
- A node only starts recruiting when neither of its neighbors is light enough to help.
- A recruit is only sent a range once it has nothing left of its old one, even in a parcel.

### Proved of one node
These hold whatever messages a node gets. It believes what it's told, so a forged confirmation would
make it drop a parcel, and a forged load could lead it to the wrong move.
- It serves at most one range, and the rows that it serves are inside that range.
- Cutting a range in two, or joining two, leaves each name and each row in exactly one place.
- It keeps what it gives away until the taker confirms the parcel, and then drops only that parcel.
  Otherwise only a later put or delete of its name replaces or removes a row. A restart changes nothing
  on its disk.
- It gains nothing but the row or the parcel that it was sent. It takes at most one parcel for each
  move, and takes that whole.
- A free node carries out a put or a delete in its range, unless it's too old. That means no later than
  the name's row or, if there's no such row, than the range's last delete.
- It only confirms a put if it has that row or a later one, a delete if no earlier row of that name is
  left, and a parcel if it has taken it.
- Its news and its answers give its exact load, and newer news can be told from older.
- Free or not, it answers a scan that starts in its range. The page has exactly the rows that it serves
  in the scan's range, each once and in order.
- While it's part of a move, nothing else changes its range or its rows, and a helper stays in the
  move until it's released.
- It only slides or recruits by the rules below, going by its own load and its helpers' answers in that
  move. A slide moves just the number of rows that was chosen, and a recruit gets the upper half.
- When it's asked to help a move, it never makes that move wait for one that ranks higher. Moves are
  ranked in one order, with the more crowded leader first.

### Proved of the choice of a move
These go by the loads that the node knows of.
- Thresholds double.
- If a neighbor is light enough, the choice is a slide to such a neighbor, which leaves the two within
  a row of each other.
- A recruit is only chosen if both neighbors are known to be too full, and it's distant and light enough.
- If they are too full and some node is light enough, a recruit is chosen, unless the lightest node has
  no known neighbor with at most T rows to be its heir.

### Proved of the command
- It only prints a scan or a report that has passed the audit, which is described below. If one of the
  audit's checks fails, it exits with 3.
- Once a scan has passed the audit, it writes to standard output and flushes that, before the simulation
  takes another step or audits another scan. That what it writes is the scan's text is only tested.
- No put or delete is under way among the names that a running scan has yet to read.
- A list of first ranges, in any order, is accepted if and only if it covers each name exactly once. The
  simulation then begins with one node for each, which has exactly that range. Getting that list from the
  `--ranges` file to the simulation is only tested.

### Where the proofs stop
- They don't say that a whole scan, or the final directory, matches your file. The audit checks that in
  every run.
- "Later" and "earlier" go by the importer's numbers. It's only tested that those follow the file's
  order, and that a delete waits for the earlier puts, which it would otherwise shut out.
- They cover steps that don't panic. A node panics if it's told to take a parcel that doesn't touch its
  range, or while it has one of its own. That no real run panics is only tested.
- The cluster's proof uses the real nodes, but not the simulation. It assumes that no node is replaced
  and no message of a move is forged. That the simulation keeps to this is only tested.
- A node's disk is a part of its memory that a restart leaves alone, so no step is ever half saved.

### Checked in every run
The audit sees all of the nodes' disks, and checks these.
- After each step that moves rows, the ranges and the undelivered parcels cover all names with no gap
  or overlap, and hold the right number of rows.
- When a recruit gives up its range, neither of the crowded node's neighbors is light enough to help.
- Each scan gives exactly what one sorted list would after the lines before it.
- At the end, each name is as its last confirmed put or delete left it, or a later one that was sent.
  No row is there twice, and nothing else is there. So a settled directory equals the final list.
- A run only counts as settled if every line is done and no move is due.

Three things are proved of the audit itself. At the end it checks both the ranges and the rows. The
ranges that it finds only pass if they cover each name once. It only calls loads balanced if each node
above the first threshold has less than 8 times the rows of any other. The rest of the audit, including
finding the ranges on the disks, is only tested, with forged messages that break its rules.

### Only tested
It's only tested that a node starts a move when one is due, that moves never block each other for good,
and that the moves and the lines always finish. The same goes for the harm that crashes and message faults
do, the effect of each option, reading the two files, how scans are printed, and the report's figures and
chart.

The tests lose a message and crash a node at each point of a move, and deliver old messages in any order.
They count the rows moved a second time from the messages, and check the chart after each step of
generated moves. They also run generated simulations, and compare generated replays with a plain model,
from even and shuffled ranges.

## Finding your way in the code
Run `stet prove` for the proofs, and `stet test --scripts` for the tests. NOTES.md has the rules that must
always hold, and some finer points of behavior.

| In src/ | What's there |
|-|-|
| main, command_line, input_files, program | the command, its options, and its error messages |
| work, made_up, replay_file | a run's changes and scans, and the two places that they come from |
| layout, layout_file | the nodes' first ranges, which have no gap or overlap |
| tsv, alphabet | the lines and mistakes of both files, and the letters from a to z |
| simulation, network, timeline, importer | the simulated world |
| policy | which move to make |
| node, leading, helping, messages, board | the rules that each node follows |
| promises | what each message promises about its sender's disk |
| ranges, shard, holdings | what a node has on its disk |
| cluster, audit | the checks that watch all of the nodes at once |
| figures, summary | the report's facts, and its wording |
| safety/ | the proof for a whole cluster, whose claims are in world.stet |
| end_to_end/ | tests that run the whole command |
| games/ | tests that play the worst possible network against a cluster |

A module's own tests are in it or beside it, and model.tests is the plain model of a replay. The scripts
in test/ run the built program on large inputs, on real pipes, and on the examples whose output is above.
