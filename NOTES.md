# Notes

## Open questions about the spec
- **What are the thresholds, and how light is "light enough"?** The spec gives no numbers. Thresholds
  double from a first one. A neighbor is light enough with at most half of the highest threshold that
  the crowded node has crossed, and a distant node with at most a quarter of it.
- **Does a crashed node come back?** It's taken to come back with its disk. Each row has one owner, so
  a disk that was lost for good would lose rows, which the spec rules out.

## Rules that must always hold
1. Every name has one home. Settled ranges cover all keys, with no gap and no overlap.
2. A node never holds more than one range, and all of its rows are inside that range.
3. No row is lost, changed or doubled by a move, whatever crashes and whatever the network does.
4. A distant node is recruited only when neither neighbor is light enough to help.
5. A recruit gives away its own range before it takes another.
6. Competing moves never block each other for good, and they end with the directory balanced.
