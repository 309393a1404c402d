# Notes

## Open questions about the spec
- **What are the thresholds, and how light is "light enough"?** The spec gives no numbers. Thresholds
  double from a first one. A neighbor is light enough with at most half of the highest threshold that
  the crowded node has crossed, and a distant node with at most a quarter of it.
- **Does a crashed node come back?** It's taken to come back with its disk. Each row has one owner, so
  a disk that was lost for good would lose rows, which the spec rules out.
- **How many nodes does it have to handle?** The spec sets no limit, so `--nodes` has none. Each node
  keeps news of every other, so 10,000 nodes would need about 50 GB. The alternatives are to refuse
  such a number, or to have each node hear from only some of the others.

## Rules that must always hold
1. Every name has one home. Settled ranges cover all keys, with no gap and no overlap.
2. A node never holds more than one range, and all of its rows are inside that range.
3. No row is lost, changed or doubled by a move, whatever crashes and whatever the network does.
4. A distant node is recruited only when neither neighbor is light enough to help.
5. A recruit gives away its own range before it takes another.
6. Competing moves never block each other for good, and they end with the directory balanced.

## Other rules
- A node that's part of a move turns new rows away, and the importer sends them again.
- A node also makes a move when news shows that one is due, and not only as it crosses a threshold.
- Nobody is recruited while both of the lightest node's neighbors are above the crowded node's
  threshold. One of those neighbors slides rows into it first.
- The recruit and its heir are the lightest that the crowded node knows of, and not always the lightest
  that there are.
- Nodes start with equal parts of the alphabet. Names are made up, with 8 letters each.
- A crash keeps a node down for up to half a second. It forgets the news, and any messages that it
  hadn't sent. Each step is saved whole or not at all. The importer doesn't crash.
- Messages are never corrupted or forged.
- Faults go on until the nodes settle. A run stalls when no row has been confirmed, and no parcel
  packed, for as long as `--patience`.
- "Moved" counts a row once for each parcel that it's in, however often that parcel is sent.
  "Attempts" includes moves that gave way to another, or that found their news was stale.
- "Late" counts each copy of a repeated message, so it can exceed "sent". "Lost" leaves out messages
  that reach a node that's down, and neither counts those that a crash kept from being sent.
