// These tests run the real main on a simulated machine.
import server/scenarios { CommandResult, run_command, write_file }
import ./layout { Layout }
import ./made_up
import ./model
import ./network { Faults }

fn with_tool(scene: fn()) { scenarios.run(main, autostart: false, scene) }

test "one row past the threshold slides half of the rows to the neighbor" with scenarios {
  with_tool(() => {
    no_faults = "--loss 0 --repeat 0 --late 0 --crash 0"
    result = run_command("--nodes 2 --rows 9 --threshold 8 --hot a --skew 100 {no_faults}")
    expect result == CommandResult {
      stdout: """
        node  from      rows
           0  (start)      5  ##############################
           1  ambbmmpj     4  ########################

        Result    settled after 0.10s of simulated time, with 9 rows
        Balance   4 to 5 rows a node (1.25 to 1); with no moves, up to 9
        Moves     1 slide and 0 recruits, from 1 attempt
        Moved     4 rows: 4 slid, 0 from recruits, 0 to recruits
        Messages  44 sent: 0 lost, 0 repeated, 0 late
        Crashes   0, with 0 in the middle of a move
        Audit     no gap or overlap, each row stored once, no needless recruit

        """,
    }
  })
}

test "a sorted import under one letter, by the last --nodes and --seed" with scenarios {
  options = "--nodes 2 --nodes=6 --rows 400 --sorted --hot q --skew 100 --threshold 4"
  with_tool(() => {
    expect run_command("{options} --seed 9 --seed 3") == CommandResult {
      stdout: """
        node  from      rows
           0  (start)     60  ###################
           4  qeivsctl    50  ################
           5  qhnrkbtl    39  #############
           2  qkotglcy    86  ############################
           1  qqrrjofr    70  #######################
           3  quecffwv    95  ##############################

        Result    settled after 1.95s of simulated time, with 400 rows
        Balance   39 to 95 rows a node (2.44 to 1); with no moves, up to 400
        Moves     11 slides and 4 recruits, from 22 attempts
        Moved     297 rows: 112 slid, 49 from recruits, 136 to recruits
        Messages  4,588 sent: 444 lost, 192 repeated, 89 late
        Crashes   2, with 1 in the middle of a move
        Audit     no gap or overlap, each row stored once, no needless recruit

        """,
    }
  })
}

test "each option reaches the simulation" with scenarios {
  is_sorted = each(false, true)
  settings = Settings {
    layout: Layout.even(5),
    threshold: 3,
    work: made_up.make_work(seed: 7, rows: 70, hot: "ck", skew: 80, is_sorted),
    faults: Faults { loss: 15, repeat: 25, late: 4 },
    crash: 6,
    patience: 10m,
    seed: 7,
  }

  expected = summary.describe(simulation.run(settings, _ => {}))
  with_tool(() => {
    directory = "--nodes 5 --threshold 3 --rows 70 --hot ck --skew 80"
    faults = "--loss 15 --repeat 25 --late 4 --crash 6 --seed 7"
    result = run_command("{directory} {faults}{if is_sorted { " --sorted" } else { "" }}")
    expect result == CommandResult { stdout: expected }
  })
}

test "one node with no rows is settled from the start" with scenarios {
  with_tool(() => {
    result = run_command("--nodes 1 --rows 0")
    expect result.exit_code == 0 and result.stdout.contains("settled after 0.00s")
  })
}

test "a run that stalls says so, and exits with 1" with scenarios {
  with_tool(() => {
    result = run_command("--rows 5 --loss 100 --patience 2s")
    expect result.exit_code == 1
    expect result.stdout.contains(
      "stalled after 2.00s of simulated time, with 0 of 5 rows confirmed"
    )
  })
}

test "a quiet run prints no report, and says on standard error if it stalled" with scenarios {
  with_tool(() => {
    expect run_command("--rows 50 --quiet") == CommandResult {}
    expect run_command("--rows 5 --loss 100 --patience 2s --quiet")
      == CommandResult { exit_code: 1, stderr: "ranges: stalled\n" }
  })
}

test "a setting that's out of range is refused" with scenarios {
  option = each("--nodes 0", "--rows -1", "--threshold 0", "--hot A", "--loss 101", "--patience 0s")
  with_tool(() => {
    result = run_command(option)
    expect result.exit_code == 2 and result.stdout == ""
    expect result.stderr.starts_with("ranges: {option.cut(' ').0}")
  })
}

// Replays these lines from work.tsv. A space stands for a tab, and a comma ends a line.
fn replay(lines: Str, options: Str = "--quiet") -> CommandResult {
  write_file("work.tsv", as_lines(lines))
  run_command("--replay work.tsv {options}")
}

fn as_lines(text: Str) -> Text { text.replace(", ", "\n").replace(" ", "\t") + "\n" }

test "a replay's scans see the puts and deletes before them" with scenarios {
  with_tool(() => {
    result = replay(
      "put miller 555-0101, put adams 555-0102, put smith 555-0103, put moore 555-0104, scan m n, "
        + "put miller 555-0199, delete moore, delete nobody, scan m n, scan"
    )

    expect result == CommandResult {
      stdout: "miller\t555-0101\nmoore\t555-0104\n2 rows\n"
        + "miller\t555-0199\n1 row\n"
        + "adams\t555-0102\nmiller\t555-0199\nsmith\t555-0103\n3 rows\n",
    }
  })
}

test "a replay from standard input keeps its fields, and sorts by bytes" with scenarios {
  input = "scan\r\nput\tadam\t1\r\n\r\nput\tZoe\t2\nput\tvan der Berg\troom 4 \nput\tÉmile\t3\n"
    + "put\tadams\nput\t007\t\n\n"
    + "scan\t\tadam\nscan\tadam\tadams\nscan\tadams\t\nscan\tv\nscan\tadam\tadam\nscan\tz\ta"

  with_tool(() => {
    expect run_command("--replay - --quiet --nodes 3 --threshold 1", input) == CommandResult {
      stdout: "0 rows\n007\t\nZoe\t2\n2 rows\nadam\t1\n1 row\n"
        + "adams\t\nvan der Berg\troom 4 \nÉmile\t3\n3 rows\n"
        + "van der Berg\troom 4 \nÉmile\t3\n2 rows\n0 rows\n0 rows\n",
    }
  })
}

fn expect_refusal(result: CommandResult, words: Str) {
  expect result.exit_code == 2 and result.stdout == "" and result.stderr.contains(words)
}

test "a replay that can't be read is refused before any of it runs" with scenarios {
  with_tool(() => {
    expect_refusal(replay("scan, , put ann 1 extra, get ann", ""), "line 3")
    expect_refusal(run_command("--replay -", concat(["scan\nput\t", [0xff]])), "line 2")
    expect_refusal(run_command("--replay missing.tsv"), "missing.tsv")
  })
}

test "a replay refuses the options for made-up rows, even at their defaults" with scenarios {
  with_tool(() => {
    for option in ["--sorted", "--rows 10000", "--hot msb", "--skew 90"] {
      expect_refusal(replay("put ann 1, scan", option), option.cut(' ').0)
    }

    expect_refusal(
      replay("scan", "--sorted --rows=5"),
      "--replay can't be used with --rows or --sorted",
    )
  })
}

test "a stalled replay prints the scans before the first unfinished one" with scenarios {
  with_tool(() => {
    options = "--quiet --loss 100 --patience 2s"
    stalled = CommandResult { exit_code: 1, stderr: "ranges: stalled\n" }
    expect replay("put ann 1, scan", options) == stalled
    expect replay("scan b a, scan, scan b a", options)
      == CommandResult { ..stalled, stdout: "0 rows\n" }
  })
}

test "a replay's report follows its scans, and counts no deleted or replaced row" with scenarios {
  with_tool(() => {
    result = replay(
      "put al 1, put bo 2, put cy 3, put jo 4, put ty 5, put al 6, delete bo, delete jo, "
        + "scan, scan b, delete cy, put di 7",
      "--nodes 3 --loss 0 --repeat 0 --late 0 --crash 0",
    )

    expect result == CommandResult {
      stdout: "al\t6\ncy\t3\nty\t5\n3 rows\ncy\t3\nty\t5\n2 rows\n" + """
        node  from     rows
           0  (start)     2  ##############################
           1  i           0
           2  r           1  ###############

        Result    settled after 0.20s of simulated time, with 3 rows
        Balance   0 to 2 rows a node; with no moves, up to 2
        Moves     0 slides and 0 recruits, from 0 attempts
        Moved     0 rows: 0 slid, 0 from recruits, 0 to recruits
        Scans     2 scans gave 5 rows, from at most 2 nodes each
        Messages  87 sent: 0 lost, 0 repeated, 0 late
        Crashes   0, with 0 in the middle of a move
        Audit     no gap or overlap, each row stored once, no needless recruit

        """,
    }
  })
}

test "a stalled replay's report counts its lines" with scenarios {
  with_tool(() => {
    result = replay("scan b a, put al, delete al, scan", "--loss 100 --patience 2s")
    expect result.exit_code == 1
      and result.stderr == ""
      and result.stdout.starts_with("0 rows\nnode")
    expect result.stdout.contains("with 1 of 4 lines done and 0 rows between nodes\n")
    expect result.stdout.contains("Scans     1 scan gave 0 rows, from at most 0 nodes each\n")
  })
}

test "a stalled replay's \"with no moves\" counts what the whole file would leave" with scenarios {
  with_tool(() => {
    result = replay(
      "put al 1, put bo 2, put cy 3, put di 4, put mo 5, put al 6, delete bo, delete zed, "
        + "scan z a, scan, put ed 7, delete cy, put cy 8",
      "--nodes 3 --loss 100 --patience 1s",
    )

    expect result == CommandResult {
      exit_code: 1,
      stdout: """
        0 rows
        node  from     rows
           0  (start)     0
           1  i           0
           2  r           0

        Result    stalled after 1.10s of simulated time, with 1 of 13 lines done and 0 rows between nodes
        Balance   0 to 0 rows a node; with no moves, up to 4
        Moves     0 slides and 0 recruits, from 0 attempts
        Moved     0 rows: 0 slid, 0 from recruits, 0 to recruits
        Scans     1 scan gave 0 rows, from at most 0 nodes each
        Messages  123 sent: 123 lost, 0 repeated, 0 late
        Crashes   0, with 0 in the middle of a move
        Audit     no gap or overlap, each row stored once, no needless recruit

        """,
    }
  })
}

test "an empty replay settles, and has a Scans line" with scenarios {
  with_tool(() => {
    result = run_command("--replay -")
    expect result.exit_code == 0 and result.stdout.contains("\nScans     0 scans gave 0 rows")
  })
}

fn expect_as_model(lines: [Text], options: Str) {
  text = lines.join(", ")
  expect replay(text, "--quiet {options}")
    == CommandResult { stdout: model.replay(as_lines(text)).printed }
}

test "names that are put and deleted again and again, with every message repeated" with scenarios {
  letters = ["a", "b", "c", "d", "e", "f", "g", "h"]
  var lines = List<Text>()
  for round in 1..=6 {
    for letter in letters { lines.push("put m{letter} v{round}") }
    for at in (round % 2)..8 by 2 { lines.push("delete m{letters[at]}") }
    lines.push("put m{letters[round]} back{round}")
    for at in 0..5 {
      lines.push("put m{if round % 2 == 1 { "z" } else { "0" }}{round}{at} x")
    }

    lines.push("scan ma mi")
  }

  for letter in letters[1..] { lines.push("delete m{letter}") }
  lines.push("scan ma mi")
  faults = "--loss 20 --repeat 100 --late 50 --crash 5 --seed 3"
  with_tool(() => expect_as_model(lines, "--nodes 5 --threshold 1 {faults}"))
}

test "a pile that's mostly deleted, and then another at the far end" with scenarios {
  var lines = List<Text>()
  for at in 0..300 {
    lines.push("put b{at.zero_pad(3)} {at}")
    if at % 100 == 99 { lines.push("scan b{(at - 2).zero_pad(3)}") }
  }

  for at in 0..300 {
    if at % 50 != 0 { lines.push("delete b{at.zero_pad(3)}") }
  }

  lines.push("scan")
  for at in 0..300 {
    lines.push("put y{(at * 7 % 300).zero_pad(3)} {at}")
    if at % 100 == 99 { lines.push("scan b200 y004") }
  }

  lines.push("scan")
  faults = "--loss 40 --repeat 30 --late 20 --crash 10 --seed 11"
  with_tool(() => expect_as_model(lines, "--nodes 8 --threshold 4 {faults}"))
}

fn run_with_ranges(ranges: [u8], options: Str = "") -> CommandResult {
  write_file("ranges.tsv", ranges)
  run_command("--ranges ranges.tsv {options}")
}

test "a file of the even ranges prints just what --nodes does" with scenarios {
  with_tool(() => {
    result = run_with_ranges("\tg\ng\tn\nn\tt\nt\t\n", "--rows 300")
    expect result == run_command("--nodes 4 --rows 300")
    expect result == CommandResult {
      stdout: """
        node  from      rows
           0  (start)    113  ##############################
           1  mdhatcnx    49  ##############
           2  mprsqtcp    58  ################
           3  sfxkgduh    80  ######################

        Result    settled after 0.70s of simulated time, with 300 rows
        Balance   49 to 113 rows a node (2.31 to 1); with no moves, up to 99
        Moves     5 slides and 0 recruits, from 6 attempts
        Moved     62 rows: 62 slid, 0 from recruits, 0 to recruits
        Messages  1,613 sent: 150 lost, 75 repeated, 34 late
        Crashes   0, with 0 in the middle of a move
        Audit     no gap or overlap, each row stored once, no needless recruit

        """,
    }
  })
}

test "a lone tab gives one node every name" with scenarios {
  with_tool(() => {
    expect run_with_ranges("\t\n", "--rows 50") == CommandResult {
      stdout: """
        node  from     rows
           0  (start)    50  ##############################

        Result    settled after 0.15s of simulated time, with 50 rows
        Balance   50 to 50 rows a node (1.00 to 1); with no moves, up to 50
        Moves     0 slides and 0 recruits, from 0 attempts
        Moved     0 rows: 0 slid, 0 from recruits, 0 to recruits
        Messages  130 sent: 13 lost, 4 repeated, 2 late
        Crashes   0, with 0 in the middle of a move
        Audit     no gap or overlap, each row stored once, no needless recruit

        """,
    }
  })
}

test "each node starts with the range on its line, whatever their order" with scenarios {
  ranges = "\u{feff}adam\tvan der Berg\r\n\r\nvan der Berg\t\r\n\tZoe\n\nZoe\tadam"
  with_tool(() => {
    expect run_with_ranges(ranges, "--replay -") == CommandResult {
      stdout: """
        node  from          rows
           2  (start)          0
           3  Zoe              0
           0  adam             0
           1  van der Berg     0

        Result    settled after 0.00s of simulated time, with 0 rows
        Balance   0 to 0 rows a node; with no moves, up to 0
        Moves     0 slides and 0 recruits, from 0 attempts
        Moved     0 rows: 0 slid, 0 from recruits, 0 to recruits
        Scans     0 scans gave 0 rows, from at most 0 nodes each
        Messages  38 sent: 5 lost, 1 repeated, 0 late
        Crashes   0, with 0 in the middle of a move
        Audit     no gap or overlap, each row stored once, no needless recruit

        """,
    }
  })
}

test "nodes slide and recruit from the file's ranges" with scenarios {
  var work = ""
  people = "adams miller mason moore morgan murphy myers martin mills munro olsen taylor"
  for at, person in people.words().list() { work.add("put\tuser:{person}\t{at}\n") }
  ranges = "\tuser:g\nuser:g\tuser:n\nuser:n\tuser:t\nuser:t\t\n"
  with_tool(() => {
    write_file("work.tsv", work + "delete\tuser:mills\nscan\tuser:mo\tuser:p\n")
    expect run_with_ranges(ranges, "--replay work.tsv --threshold 2") == CommandResult {
      stdout: "user:moore\t3\nuser:morgan\t4\nuser:munro\t9\n"
        + "user:murphy\t5\nuser:myers\t6\nuser:olsen\t10\n6 rows\n"
        + """
          node  from         rows
             0  (start)         3  ##############################
             3  user:miller     2  ####################
             1  user:morgan     3  ##############################
             2  user:myers      3  ##############################

          Result    settled after 1.30s of simulated time, with 11 rows
          Balance   2 to 3 rows a node (1.50 to 1); with no moves, up to 8
          Moves     3 slides and 1 recruit, from 7 attempts
          Moved     6 rows: 3 slid, 1 from recruits, 2 to recruits
          Scans     1 scan gave 6 rows, from at most 2 nodes each
          Messages  521 sent: 57 lost, 28 repeated, 4 late
          Crashes   1, with 0 in the middle of a move
          Audit     no gap or overlap, each row stored once, no needless recruit

          """,
    }
  })
}

test "a replay of dates on shuffled ranges, through heavy faults" with scenarios {
  days =
    "11-10 03-24 11-16 11-03 03-01 11-18 11-26 03-08 11-09 11-27 03-09 11-01 11-26 11-07 11-10 "
      + "11-21 11-03 11-22 11-17 11-06 11-16 11-03 11-01 11-19 11-28 11-14 11-20 11-14 11-06 11-10 "
      + "11-27 03-03 03-15 11-17 11-23 11-05 11-03 11-07 11-09 11-12 11-24 11-21 11-11 03-27 03-23 "
      + "11-09 11-04 11-06 11-15 03-02 11-23 03-10 11-01 11-10 11-05 11-28 03-10 11-15 11-05 11-13"

  var lines = List<Text>()
  for at, day in days.words().list() { lines.push("put 2026-{day} {at}") }
  lines.push("scan 2026-03-20 2026-11-05")
  for day in 1..=23 { lines.push("delete 2026-11-{day.zero_pad(2)}") }
  lines.push("put Émile x, put 1999 y, scan")
  ranges = "2026-07\t2026-10\n2027\t\n\t2026-04\n2026-10\t2027\n2026-04\t2026-07\n"
  faults = "--loss 30 --repeat 40 --late 20 --crash 5 --seed 6"
  with_tool(() => {
    write_file("ranges.tsv", ranges)
    expect_as_model(lines, "--ranges ranges.tsv --threshold 2 {faults}")
  })
}

test "settled or stalled, a report counts rows with no moves by the file's ranges" with scenarios {
  (options, exit_code) = each(("--threshold 1", 0), ("--loss 100 --patience 1s", 1))
  with_tool(() => {
    write_file("ranges.tsv", "u7\t\n\tu2\nu2\tu7\n")
    work = "put u1, put u2, put u3, put u4, put u5, put u6, put u7, put u8, put u3, delete u4"
    result = replay(work, "--ranges ranges.tsv {options}")
    expect result.exit_code == exit_code and result.stdout.contains("with no moves, up to 4\n")
  })
}

test "a file of ranges with a mistake is named, and nothing runs" with scenarios {
  (ranges, message) = each(
    ("\tg\n\ng\tn\textra\nn\t\n", "line 3: this has to be FROM, one tab, and TO"),
    ("\tg\ng\tg\ng\t\n", "line 2: TO has to be empty or come after FROM"),
    ("g\t\n\n\tn\n", "line 3: this overlaps the range on line 1"),
    ("\tg\ng \t\n", `there's a gap: no range has the names from "g" to "g "`),
    ("", "there's a gap: no range has the names from the start to the end"),
  )

  with_tool(() => {
    write_file("work.tsv", "scan\tb\ta\n")
    expect run_with_ranges(ranges, "--replay work.tsv")
      == CommandResult { exit_code: 2, stderr: "ranges: ranges.tsv: {message}\n" }
  })
}

test "ranges are refused unless they come from a named file of UTF-8" with scenarios {
  with_tool(() => {
    expect_refusal(run_with_ranges(concat(["\tg\ng\t", [0xff]])), "ranges.tsv: line 2")
    expect_refusal(run_command("--ranges missing.tsv"), "missing.tsv")
    expect_refusal(run_command("--ranges -", "\t\n"), "--ranges")
  })
}

test "--ranges refuses --nodes, even at its default" with scenarios {
  with_tool(() => {
    for option in ["--nodes 2", "--nodes 12", "--nodes=2"] {
      expect_refusal(run_with_ranges("\tm\nm\t\n", option), "--ranges can't be used with --nodes")
    }
  })
}

fn expect_stalled_import(seed: Int, report: Str) {
  options = "--nodes 4 --rows 300 --hot z --skew 100 --loss 30 --patience 400ms --seed {seed}"
  with_tool(() => {
    expect run_command(options) == CommandResult { exit_code: 1, stdout: report }
  })
}

test "a range that's on its way has a line in the chart, even with no rows" with scenarios {
  expect_stalled_import(165, """
    node  from      rows
       -  (start)      0  on its way from node 0 to node 1
       1  g            8  ###############
       2  zitddqbr     9  ################
       3  zpycxxvo    17  ##############################

    Result    stalled after 1.00s of simulated time, with 26 of 300 rows confirmed and 0 between nodes
    Balance   0 to 17 rows a node; with no moves, up to 300
    Moves     3 slides and 1 recruit, from 4 attempts
    Moved     20 rows: 20 slid, 0 from recruits, 0 to recruits
    Messages  1,511 sent: 446 lost, 48 repeated, 21 late
    Crashes   2, with 2 in the middle of a move
    Audit     no gap or overlap, each row stored once, no needless recruit

    """)
}

test "a range that's on its way isn't shown as part of its neighbor's" with scenarios {
  expect_stalled_import(21, """
    node  from      rows
       0  (start)      0
       1  g            0
       -  n            8  on its way from node 2 to node 1
       2  zfxiwfeg     9  ################
       3  zlmknmvf    17  ##############################

    Result    stalled after 0.70s of simulated time, with 25 of 300 rows confirmed and 8 between nodes
    Balance   0 to 17 rows a node; with no moves, up to 300
    Moves     2 slides and 0 recruits, from 3 attempts
    Moved     16 rows: 16 slid, 0 from recruits, 0 to recruits
    Messages  993 sent: 327 lost, 33 repeated, 10 late
    Crashes   2, with 1 in the middle of a move
    Audit     no gap or overlap, each row stored once, no needless recruit

    """)
}

test "a range that has been taken shows only in its taker's line" with scenarios {
  expect_stalled_import(4, """
    node  from      rows
       0  (start)      0
       1  g            8  ###############
       2  zkkvfeuo     9  ################
       3  zpzgcucn    17  ##############################

    Result    stalled after 0.65s of simulated time, with 24 of 300 rows confirmed and 0 between nodes
    Balance   0 to 17 rows a node; with no moves, up to 300
    Moves     2 slides and 0 recruits, from 3 attempts
    Moved     16 rows: 16 slid, 0 from recruits, 0 to recruits
    Messages  980 sent: 271 lost, 28 repeated, 16 late
    Crashes   1, with 1 in the middle of a move
    Audit     no gap or overlap, each row stored once, no needless recruit

    """)
}

test "a stalled replay's chart has a line for each range that's on its way" with scenarios {
  people = "allen baker brown clark cook davis evans mason miller moore morgan murphy myers nash "
    + "nelson olsen owens tate taylor thomas turner walker ward watson white wilson wood wright young"

  var lines = "put adams 0, scan a b, "
  for at, person in people.words().list() { lines.add("put {person} {at + 1}, ") }
  with_tool(() => {
    result =
      replay(lines + "scan", "--nodes 8 --threshold 2 --loss 30 --patience 200ms --seed 18491")
    expect result == CommandResult {
      exit_code: 1,
      stdout: "adams\t0\n1 row\n" + """
        node  from     rows
           0  (start)     4  ##############################
           1  d           2  ###############
           -  g           0  on its way from node 2 to node 1
           3  j           2  ###############
           -  morgan      1  on its way from node 3 to node 4
           4  n           0
           5  q           1  ########
           6  taylor      2  ###############
           7  w           3  #######################

        Result    stalled after 0.85s of simulated time, with 13 of 32 lines done and 1 row between nodes
        Balance   0 to 4 rows a node; with no moves, up to 8
        Moves     2 slides and 1 recruit, from 7 attempts
        Moved     2 rows: 2 slid, 0 from recruits, 0 to recruits
        Scans     1 scan gave 1 row, from at most 1 node each
        Messages  985 sent: 318 lost, 45 repeated, 17 late
        Crashes   5, with 4 in the middle of a move
        Audit     no gap or overlap, each row stored once, no needless recruit

        """,
    }
  })
}

test "a second file is refused, and doesn't replace the first" with scenarios {
  with_tool(() => {
    write_file("a.tsv", "put\tann\t1\nscan\n")
    write_file("b.tsv", "put\tbo\t2\nscan\n")
    write_file("ranges.tsv", "\tm\nm\t\n")
    expect_refusal(run_command("--replay a.tsv --quiet --replay b.tsv"), "--replay")
    expect_refusal(run_command("--ranges=ranges.tsv --rows 10 --ranges ranges.tsv"), "--ranges")
  })
}

type OptionName = ranges | replay | threshold | seed
type Choice = Int where 1 <= it <= 3
data OptionUse { option: OptionName, choice: Choice, is_joined: Bool }

// Of each option's three files, the last doesn't exist.
fn OptionUse.words(self) -> Text {
  value = if @option is :ranges | :replay { "{@option.name}{@choice}.tsv" } else { "{@choice}" }
  "--{@option.name}{if @is_joined { "=" } else { " " }}{value}"
}

fn run_with_options(given: [OptionUse]) -> CommandResult {
  rows = if given.any(use => use.option is :replay) { "" } else { "--rows 9 " }
  run_command(rows + given.map(use => use.words()).join(" "))
}

test "no file that's named is ignored, and other options take their last value" (
  given: List<OptionUse>,
) with scenarios {
  repeated = [OptionName.ranges, :replay].filter(name => given.count(use => use.option == name) > 1)
  with_tool(() => {
    write_file("ranges1.tsv", "\t\n")
    write_file("ranges2.tsv", "\tm\nm\t\n")
    write_file("replay1.tsv", as_lines("put al, put bo, put cy, scan"))
    write_file("replay2.tsv", as_lines("scan"))
    result = run_with_options(given)
    if repeated.is_empty() {
      last_uses = OptionName.all.filter_map(name => given.last_where(use => use.option == name))
      expect result == run_with_options(last_uses)
      is_missing = given.any(use => use.option is :ranges | :replay and use.choice == 3)
      expect result.exit_code == if is_missing { 2 } else { 0 }
    }

    for option in repeated { expect_refusal(result, "--{option.name}") }
  })
}

test "a mistake in a replay names its file, or standard input" with scenarios {
  with_tool(() => {
    write_file("ranges.tsv", "\tm\nm\t\n")
    expect_refusal(
      replay("put ann 1, put bo 2 3", "--ranges ranges.tsv"),
      "ranges: work.tsv: line 2: there are too many fields",
    )
    expect_refusal(
      run_command("--replay -", "scan\n\nget\tann\n"),
      "ranges: standard input: line 3: the command has to be put, delete or scan",
    )
  })
}

test "every mistake in a replay says which input and line it's in" with scenarios {
  (line, problem) = each(
    (concat(["put\t", [0xff]]), "this isn't UTF-8"),
    (concat(["get\tann"]), "the command has to be put, delete or scan"),
    (concat(["delete"]), "the name is empty or missing"),
    (concat(["scan\ta\tb\tc"]), "there are too many fields"),
  )

  (file, name) = each(("work.tsv", "work.tsv"), ("./old.tsv", "./old.tsv"), ("-", "standard input"))
  other_options = each("", "--ranges ranges.tsv")
  work = concat(["scan\n\n", line])
  with_tool(() => {
    write_file("ranges.tsv", "\tm\nm\t\n")
    if file != "-" { write_file(file, work) }
    expect run_command("--replay {file} {other_options}", work)
      == CommandResult { exit_code: 2, stderr: "ranges: {name}: line 3: {problem}\n" }
  })
}

test "of several mistakes, only the first in this order is reported" with scenarios {
  (options, message) = each(
    (
      "--replay a.tsv --ranges b.tsv --replay=- --ranges c.tsv --nodes 3",
      "--ranges and --replay can only be given once (see --help)",
    ),
    (
      "--replay work.tsv --rows 5 --ranges gap.tsv --nodes 3",
      "--ranges can't be used with --nodes (see --help)",
    ),
    (
      "--replay work.tsv --rows 5 --ranges gap.tsv",
      `gap.tsv: there's a gap: no range has the names from "g" to "n"`,
    ),
    (
      "--replay work.tsv --ranges gap.tsv",
      `gap.tsv: there's a gap: no range has the names from "g" to "n"`,
    ),
    (
      "--replay work.tsv --skew 90 --rows=10000",
      "--replay can't be used with --rows or --skew (see --help)",
    ),
    ("--replay work.tsv", "work.tsv: line 1: the name is empty or missing"),
  )

  with_tool(() => {
    write_file("gap.tsv", "n\t\n\tg\n")
    write_file("work.tsv", "delete\t\nget\tann\n")
    expect run_command(options) == CommandResult { exit_code: 2, stderr: "ranges: {message}\n" }
  })
}

test "the help lists every option, and says that a replay is only read" with scenarios {
  with_tool(() => {
    expect run_command(each("--help", "-h")) == CommandResult {
      stdout: """
        usage: ranges [options]
        Imports a skewed directory into simulated nodes that keep one sorted range each, through crashes
        and message faults. Reports the balance and the rows moved.
          --nodes N         how many nodes share the directory (at least 1) (12 by default)
          --ranges FILE     start a node with each of this file's ranges: FROM, a tab, and TO
          --rows N          how many rows to import (at least 0) (10000 by default)
          --threshold N     the first threshold, in rows; each later one is double (at least 1) (16 by default)
          --hot LETTERS     the letters that names pile up under, one after another (msb by default)
          --skew PERCENT    the share of names that are put under those letters (0 to 100) (90 by default)
          --sorted          import in alphabetical order
          --replay FILE     do this file's puts, deletes and scans, and make up no rows (- for standard input)
          --loss PERCENT    the chance that a message is lost (0 to 100) (10 by default)
          --repeat PERCENT  the chance that a message arrives twice (0 to 100) (5 by default)
          --late PERCENT    the chance that a message takes up to 2s, and not 10ms (0 to 100) (2 by default)
          --crash PERCENT   the chance that a node crashes, at each tick and each step of a move (0 to 100) (1 by default)
          --patience TIME   give up after this much simulated time without progress (600s by default)
          --seed N          the same seed repeats the same run (1 by default)
          --quiet           leave out the report
          -h, --help

        """,
    }
  })
}
