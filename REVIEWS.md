# Reviews

## 2027-01-09, at 7c7b539: no bug found

**Tried,** with the built program:
- 7,500 generated replays, compared with a separate model of one sorted list. They had up to 30 nodes,
  even or shuffled ranges, names with spaces, NUL, CR and emoji, and up to 60% loss, 30% crashes and
  100% repeated or late messages. A short `--patience` made 4,413 of them stall, and each of those had
  printed only whole, right scans. In the rest, the rows left and "with no moves" by `--ranges` matched.
- 3,000 imports of made-up rows, with up to 70% loss and 40% crashes. All settled, with every row, one
  range a node, and loads within the factor of 8. No run of either kind panicked or failed the audit.
- A million lines that ascend, descend, repeat one name, drain the directory or act as a queue: 1 to 4
  seconds each. A million 140-byte names took 7. Names and values of 100 KB worked.
- Extreme and clashing options. Files that are empty, cut short, folders, links, pipes, oddly named or
  given to the wrong option. The program piped into itself, and closed or full output.

**For the owner to decide**
1. **With hundreds of nodes, a small replay can take minutes.** You allowed any `--nodes` so long as
   README.md gives the cost. It says that 500 take about 20 seconds, which holds for the default import.
   But `yes scan | head -100 | tmp/main --nodes 500 --replay -`, which is 100 scans of an empty
   directory, took 5.5 minutes and 270 million messages. With 250 nodes it took 27 seconds, and with 100
   under 2. And 10,000 puts, each followed by a scan of that name, took 3 minutes on 500 nodes.
   Should that be quicker, or should README.md say so?
2. **Scans reach a pipe or a file late.** NOTES.md says that a scan is printed as soon as it has passed
   the audit, and on a terminal it is. Elsewhere output is buffered. The 100 scans above, on 200 nodes,
   all reached a pipe after 12 seconds, and Ctrl-C after 5 seconds left an output file empty.
3. **A long `--ranges` file needs as much memory as a large `--nodes`,** and README.md gives that cost
   only for nodes. 2,000 lines took 1.9 GB and 19 seconds with no rows, so a list of 10,000 ranges would
   need about 50 GB. Nothing warns of that.
4. **A ranges file with a gap is refused,** even one in names that you never use. That's the first open
   question in NOTES.md. The message gives the missing names.
