# Notes

## Open questions about the spec
None.

## Rules that must always hold
1. Every name has one home. Settled ranges cover all keys, with no gap and no overlap.
2. A node never holds more than one range, and all of its rows are inside that range.
3. No row is lost, changed or doubled by a move, whatever crashes and whatever the network does.
4. A distant node is recruited only when neither neighbor is light enough to help.
5. A recruit gives away its own range before it takes another.
6. Competing moves never block each other for good, and they end with the directory balanced.
7. Whatever the seed and faults, each scan gives exactly what one sorted list would after the lines
   before it. The settled directory equals the final list.
8. No late or repeated message brings back a deleted row, removes a newer one or restores an old value,
   even after the name has moved to another node.
9. When a run begins, each node has exactly the range on its line of the `--ranges` file.
10. A scan that has passed the audit is printed without waiting for later lines, to a pipe or a file too.
11. Settled or stalled, every name lies in exactly one line of the chart, which says where it really is.

## Other rules
- A node that's part of a move turns puts and deletes away, and the importer sends them again. It still
  answers scans.
- A delete is only sent once every earlier put is confirmed. Later lines go ahead meanwhile.
- Scans run one at a time, and ask one node after another. A scan waits for the earlier puts and deletes
  in its range, and a later one waits until the scan has read past its name. A scan whose TO is at or
  before FROM asks nobody.
- Finished scans are audited every 50ms of simulated time. A run that exits with 3 may have printed some.
- The `Scans` line counts finished scans. A node with no rows in a scan's range didn't give it any, and
  one that gave rows twice counts once.
- Deleted rows count in no load and no row count, "Moved" included.
- A replay's `Result` line gives the rows left at the end, or the lines done if it stalled.
- "With no moves" counts by the first ranges. A stalled replay's counts the rows that the whole file would
  leave.
- In either file, a byte order mark at the start is skipped, and a CR is part of its field unless an LF
  follows it.
- `--replay` refuses `--rows`, `--hot` and `--skew`, and `--ranges` refuses `--nodes`, even at their
  default values. `--ranges -` is refused, so write `./-` for a file of that name.
- A ranges file with no ranges is refused with 2. So is one with a TO at or before its FROM, even if the
  other lines cover every name.
- Only one mistake in a ranges file is reported: the first line with the wrong tabs or bad UTF-8, or else
  the first whose range has no names, or else the gap or overlap that's first in the alphabet.
- A node also makes a move when news shows that one is due, and not only as it crosses a threshold.
- Nobody is recruited while both of the lightest node's neighbors are above the crowded node's
  threshold. One of those neighbors slides rows into it first.
- The recruit and its heir are the lightest that the crowded node knows of, and not always the lightest
  that there are.
- Without `--ranges`, nodes start with equal parts of the alphabet. Names are made up, with 8 letters each.
- A crash keeps a node down for up to half a second. It forgets the news, and any messages that it
  hadn't sent. Disks don't fail, and each step is saved whole or not at all. The importer doesn't crash.
- Messages are never corrupted or forged.
- Faults go on until the nodes settle. A run stalls when no line has finished, no scan has got past
  another node, and no parcel has been packed, for as long as `--patience`.
- "Moved" counts a row once for each parcel that it's in, however often that parcel is sent.
  "Attempts" includes moves that gave way to another, or that found their news was stale.
- "Late" counts each copy of a repeated message, so it can exceed "sent". "Lost" leaves out messages
  that reach a node that's down, and neither counts those that a crash kept from being sent.
