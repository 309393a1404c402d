# Reviews

## 2027-01-09, at 7c7b539: no bug found

**Tried,** with the built program:
- 7,500 generated replays, compared with a separate model of one sorted list. They had up to 30 nodes,
  even or shuffled ranges, names with spaces, NUL, CR and emoji, and up to 60% loss, 30% crashes and
  100% repeated or late messages. A short `--patience` made 4,413 of them stall, and each of those had
  printed only whole, right scans. In the rest, the rows left and "with no moves" by `--ranges` matched.
- 3,000 imports of made-up rows, with up to 70% loss and 40% crashes. All settled, with every row, one
  range a node, and loads within the factor of 8. No run of either kind panicked or failed the audit.
- A million lines that ascend, descend, repeat one name, drain the directory or act as a queue: 1 to 4
  seconds each. A million 140-byte names took 7. Names and values of 100 KB worked.
- Extreme and clashing options. Files that are empty, cut short, folders, links, pipes, oddly named or
  given to the wrong option. The program piped into itself, and closed or full output.

**For the owner to decide**
1. **With hundreds of nodes, a small replay can take minutes.** You allowed any `--nodes` so long as
   README.md gives the cost. It says that 500 take about 20 seconds, which holds for the default import.
   But `yes scan | head -100 | tmp/main --nodes 500 --replay -`, which is 100 scans of an empty
   directory, took 5.5 minutes and 270 million messages. With 250 nodes it took 27 seconds, and with 100
   under 2. And 10,000 puts, each followed by a scan of that name, took 3 minutes on 500 nodes.
   Should that be quicker, or should README.md say so?
2. **Scans reach a pipe or a file late.** NOTES.md says that a scan is printed as soon as it has passed
   the audit, and on a terminal it is. Elsewhere output is buffered. The 100 scans above, on 200 nodes,
   all reached a pipe after 12 seconds, and Ctrl-C after 5 seconds left an output file empty.
3. **A long `--ranges` file needs as much memory as a large `--nodes`,** and README.md gives that cost
   only for nodes. 2,000 lines took 1.9 GB and 19 seconds with no rows, so a list of 10,000 ranges would
   need about 50 GB. Nothing warns of that.
4. **A ranges file with a gap is refused,** even one in names that you never use. That's the first open
   question in NOTES.md. The message gives the missing names.

## 2027-01-09, at c1b0e9c: no bug found

This one looked where the review above didn't. That review's four points are still open.

**Tried,** with the built program:
- The ticket's promises of unchanged output, byte for byte. 600 imports matched the builds from before
  `--replay` (bd1c183) and before `--ranges` (69c43f1), and a file of today's first ranges matched
  `--nodes`. 300 replays matched 69c43f1. README.md's three sample reports are exact.
- The report, against a separate model, in 1,500 replays that fill and drain parts of the directory. They
  had shuffled ranges, thresholds from 1, and 2 to 8 or 31 to 100 nodes. All settled. Every scan matched,
  as did each node's rows and bar in the chart, "Balance", and the counts of rows and scans.
- Competing moves: up to 1,000 nodes, sorted imports at threshold 1, 95% loss, and a directory filled and
  drained 50 times, which took 15,836 moves on 50 nodes. Only `--loss 100` and `--crash 100` stalled.
- Other large work: 10 million rows (31 seconds), 300,000 short scans of a million rows (6), a million
  mixed lines (6), 200,000 full scans of 10 rows (14), a load that keeps crossing a threshold, names
  that share 4,000 bytes, and a scan that prints 2.2 GB.
- Boundaries with terminal escapes, spaces and wide letters. UTF-16, surrogates and overlong UTF-8. File
  names that aren't UTF-8. Closed, half-read and non-blocking input, and a slow non-blocking output.

**For the owner to decide**
1. **A mistake in the replay reads like one in the ranges file.** With a good ranges file and a bad
   replay, the whole message is `ranges: line 2: there are too many fields`. That "ranges" is the
   program's name, and the replay's file isn't named. No ticket asks for it, but there are two files now.
2. **A stalled run's chart can show a gap, above an Audit line that says there's none.**
   `tmp/main --nodes 4 --rows 300 --hot z --skew 100 --loss 30 --patience 400ms --seed 165` lists three
   nodes, the first from `g`, and says "0 between nodes". Node 0 is a recruit, whose range is in a parcel
   with no rows. Nothing is lost, but the chart leaves out ranges in parcels, and nothing says so.
3. **A replay's memory goes by its bytes,** and README.md gives it only by lines. A 100 MB file of
   100,000 puts and one full scan took 0.7 GB. A 2.2 GB file of 4,400 puts and one full scan took 13 GB.
4. **Two slips lose work with no warning, and exit with 0.** Given twice, `--replay` runs only the last
   file. And `--ranges /dev/stdin --replay -` gives all of the input to the ranges, and replays nothing.
