// Runs that start from a file of ranges.
import server/scenarios { CommandResult, run_command, write_file }
import ./tool { expect_as_model, replay, run_with_ranges, with_tool }

test "a file of the even ranges prints just what --nodes does" with scenarios {
  with_tool(() => {
    result = run_with_ranges("\tg\ng\tn\nn\tt\nt\t\n", "--rows 300")
    expect result == run_command("--nodes 4 --rows 300")
    expect result == CommandResult {
      stdout: """
        node  from      rows
           0  (start)    113  ##############################
           1  mdhatcnx    49  ##############
           2  mprsqtcp    58  ################
           3  sfxkgduh    80  ######################

        Result    settled after 0.70s of simulated time, with 300 rows
        Balance   49 to 113 rows a node (2.31 to 1); with no moves, up to 99
        Moves     5 slides and 0 recruits, from 6 attempts
        Moved     62 rows: 62 slid, 0 from recruits, 0 to recruits
        Messages  1,613 sent: 150 lost, 75 repeated, 34 late
        Crashes   0, with 0 in the middle of a move
        Audit     no gap or overlap, each row stored once, no needless recruit

        """,
    }
  })
}

test "a lone tab gives one node every name" with scenarios {
  with_tool(() => {
    expect run_with_ranges("\t\n", "--rows 50") == CommandResult {
      stdout: """
        node  from     rows
           0  (start)    50  ##############################

        Result    settled after 0.15s of simulated time, with 50 rows
        Balance   50 to 50 rows a node (1.00 to 1); with no moves, up to 50
        Moves     0 slides and 0 recruits, from 0 attempts
        Moved     0 rows: 0 slid, 0 from recruits, 0 to recruits
        Messages  130 sent: 13 lost, 4 repeated, 2 late
        Crashes   0, with 0 in the middle of a move
        Audit     no gap or overlap, each row stored once, no needless recruit

        """,
    }
  })
}

test "each node starts with the range on its line, whatever their order" with scenarios {
  ranges = "\u{feff}adam\tvan der Berg\r\n\r\nvan der Berg\t\r\n\tZoe\n\nZoe\tadam"
  with_tool(() => {
    expect run_with_ranges(ranges, "--replay -") == CommandResult {
      stdout: """
        node  from          rows
           2  (start)          0
           3  Zoe              0
           0  adam             0
           1  van der Berg     0

        Result    settled after 0.00s of simulated time, with 0 rows
        Balance   0 to 0 rows a node; with no moves, up to 0
        Moves     0 slides and 0 recruits, from 0 attempts
        Moved     0 rows: 0 slid, 0 from recruits, 0 to recruits
        Scans     0 scans gave 0 rows, from at most 0 nodes each
        Messages  38 sent: 5 lost, 1 repeated, 0 late
        Crashes   0, with 0 in the middle of a move
        Audit     no gap or overlap, each row stored once, no needless recruit

        """,
    }
  })
}

test "nodes slide and recruit from the file's ranges" with scenarios {
  var work = ""
  people = "adams miller mason moore morgan murphy myers martin mills munro olsen taylor"
  for at, person in people.words().list() { work.add("put\tuser:{person}\t{at}\n") }
  ranges = "\tuser:g\nuser:g\tuser:n\nuser:n\tuser:t\nuser:t\t\n"
  with_tool(() => {
    write_file("work.tsv", work + "delete\tuser:mills\nscan\tuser:mo\tuser:p\n")
    expect run_with_ranges(ranges, "--replay work.tsv --threshold 2") == CommandResult {
      stdout: "user:moore\t3\nuser:morgan\t4\nuser:munro\t9\n"
        + "user:murphy\t5\nuser:myers\t6\nuser:olsen\t10\n6 rows\n"
        + """
          node  from         rows
             0  (start)         3  ##############################
             3  user:miller     2  ####################
             1  user:morgan     3  ##############################
             2  user:myers      3  ##############################

          Result    settled after 1.30s of simulated time, with 11 rows
          Balance   2 to 3 rows a node (1.50 to 1); with no moves, up to 8
          Moves     3 slides and 1 recruit, from 7 attempts
          Moved     6 rows: 3 slid, 1 from recruits, 2 to recruits
          Scans     1 scan gave 6 rows, from at most 2 nodes each
          Messages  521 sent: 57 lost, 28 repeated, 4 late
          Crashes   1, with 0 in the middle of a move
          Audit     no gap or overlap, each row stored once, no needless recruit

          """,
    }
  })
}

test "a replay of dates on shuffled ranges, through heavy faults" with scenarios {
  days =
    "11-10 03-24 11-16 11-03 03-01 11-18 11-26 03-08 11-09 11-27 03-09 11-01 11-26 11-07 11-10 "
      + "11-21 11-03 11-22 11-17 11-06 11-16 11-03 11-01 11-19 11-28 11-14 11-20 11-14 11-06 11-10 "
      + "11-27 03-03 03-15 11-17 11-23 11-05 11-03 11-07 11-09 11-12 11-24 11-21 11-11 03-27 03-23 "
      + "11-09 11-04 11-06 11-15 03-02 11-23 03-10 11-01 11-10 11-05 11-28 03-10 11-15 11-05 11-13"

  var lines = List<Text>()
  for at, day in days.words().list() { lines.push("put 2026-{day} {at}") }
  lines.push("scan 2026-03-20 2026-11-05")
  for day in 1..=23 { lines.push("delete 2026-11-{day.zero_pad(2)}") }
  lines.push("put Émile x, put 1999 y, scan")
  ranges = "2026-07\t2026-10\n2027\t\n\t2026-04\n2026-10\t2027\n2026-04\t2026-07\n"
  faults = "--loss 30 --repeat 40 --late 20 --crash 5 --seed 6"
  with_tool(() => {
    write_file("ranges.tsv", ranges)
    expect_as_model(lines, "--ranges ranges.tsv --threshold 2 {faults}")
  })
}

test "settled or stalled, a report counts rows with no moves by the file's ranges" with scenarios {
  (options, exit_code) = each(("--threshold 1", 0), ("--loss 100 --patience 1s", 1))
  with_tool(() => {
    write_file("ranges.tsv", "u7\t\n\tu2\nu2\tu7\n")
    work = "put u1, put u2, put u3, put u4, put u5, put u6, put u7, put u8, put u3, delete u4"
    result = replay(work, "--ranges ranges.tsv {options}")
    expect result.exit_code == exit_code and result.stdout.contains("with no moves, up to 4\n")
  })
}
