# Notes

## Rules that must always hold
1. Every name has one home. Settled ranges cover all keys with no gap and no overlap, and a node never
   holds more than one range, which has all of its rows inside it.
2. No move, crash or message fault loses, changes or doubles a row. So no late or repeated message brings
   back a deleted row, removes a newer one or restores an old value, even after the name has moved.
3. A distant node is recruited only when neither neighbor is light enough to help, and it gives away its
   own range before it takes another.
4. Competing moves never block each other for good, and they end with the directory balanced.
5. Whatever the seed and faults, each scan gives exactly what one sorted list would after the lines
   before it. The settled directory equals the final list.
6. When a run begins, each node has exactly the range on its line of the `--ranges` file.
7. A scan that has passed the audit is printed without waiting for later lines, to a pipe or a file too.
8. Settled or stalled, every name lies in exactly one line of the chart, which says where it really is.

## Other rules

### Input
- Made-up names have 8 letters each.
- In either file, a byte order mark at the start is skipped, and a CR is part of its field unless an LF
  follows it.
- Options that can't be used together are refused even at their default values. A ranges file that's
  named `-` has to be given as `./-`.
- Only one mistake in a ranges file is reported: the first line with the wrong tabs or bad UTF-8, or else
  the first whose range has no names, or else the gap or overlap that's first in the alphabet. A file
  with no ranges is one gap.

### Moves
- A node also makes a move when news shows that one is due, and not only as it crosses a threshold.
- The recruit and its heir are the lightest that the crowded node knows of, and not always the lightest
  that there are. Nobody is recruited while both of the lightest node's neighbors are above the crowded
  node's threshold. One of those neighbors slides rows into it first.
- A node that's part of a move turns puts and deletes away, and the importer sends them again.

### Replays
- Later lines go ahead while a delete waits for the earlier puts.
- Scans run one at a time, and each waits for the earlier puts and deletes in its range. A scan whose TO
  is at or before FROM asks nobody.
- Finished scans are audited every 50ms of simulated time. A run that exits with 3 may have printed some.

### Faults
- A crash keeps a node down for up to half a second. It forgets the news, and any messages that it
  hadn't sent. Disks don't fail, the importer doesn't crash, and no message is corrupted or forged.
- Faults go on until the nodes settle. A run stalls when no line has finished, no scan has got past
  another node, and no parcel has been packed, for as long as `--patience`.

### The report
- Deleted rows count in no load and no row count, "Moved" included.
- In the `Scans` line, a node that gave rows to one scan twice counts once.
- "Late" counts each copy of a repeated message, so it can exceed "sent". "Lost" leaves out messages
  that reach a node that's down, and neither counts those that a crash kept from being sent.
