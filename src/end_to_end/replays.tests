// What a replay prints.
import server/scenarios { CommandResult, run_command }
import ./tool { expect_as_model, replay, with_tool }

test "a replay's scans see the puts and deletes before them" with scenarios {
  with_tool(() => {
    result = replay(
      "put miller 555-0101, put adams 555-0102, put smith 555-0103, put moore 555-0104, scan m n, "
        + "put miller 555-0199, delete moore, delete nobody, scan m n, scan"
    )

    expect result == CommandResult {
      stdout: "miller\t555-0101\nmoore\t555-0104\n2 rows\n"
        + "miller\t555-0199\n1 row\n"
        + "adams\t555-0102\nmiller\t555-0199\nsmith\t555-0103\n3 rows\n",
    }
  })
}

test "a replay from standard input keeps its fields, and sorts by bytes" with scenarios {
  input = "scan\r\nput\tadam\t1\r\n\r\nput\tZoe\t2\nput\tvan der Berg\troom 4 \nput\tÉmile\t3\n"
    + "put\tadams\nput\t007\t\n\n"
    + "scan\t\tadam\nscan\tadam\tadams\nscan\tadams\t\nscan\tv\nscan\tadam\tadam\nscan\tz\ta"

  with_tool(() => {
    expect run_command("--replay - --quiet --nodes 3 --threshold 1", input) == CommandResult {
      stdout: "0 rows\n007\t\nZoe\t2\n2 rows\nadam\t1\n1 row\n"
        + "adams\t\nvan der Berg\troom 4 \nÉmile\t3\n3 rows\n"
        + "van der Berg\troom 4 \nÉmile\t3\n2 rows\n0 rows\n0 rows\n",
    }
  })
}

test "names that are put and deleted again and again, with every message repeated" with scenarios {
  letters = ["a", "b", "c", "d", "e", "f", "g", "h"]
  var lines = List<Text>()
  for round in 1..=6 {
    for letter in letters { lines.push("put m{letter} v{round}") }
    for at in (round % 2)..8 by 2 { lines.push("delete m{letters[at]}") }
    lines.push("put m{letters[round]} back{round}")
    for at in 0..5 {
      lines.push("put m{if round % 2 == 1 { "z" } else { "0" }}{round}{at} x")
    }

    lines.push("scan ma mi")
  }

  for letter in letters[1..] { lines.push("delete m{letter}") }
  lines.push("scan ma mi")
  faults = "--loss 20 --repeat 100 --late 50 --crash 5 --seed 3"
  with_tool(() => expect_as_model(lines, "--nodes 5 --threshold 1 {faults}"))
}

test "a pile that's mostly deleted, and then another at the far end" with scenarios {
  var lines = List<Text>()
  for at in 0..300 {
    lines.push("put b{at.zero_pad(3)} {at}")
    if at % 100 == 99 { lines.push("scan b{(at - 2).zero_pad(3)}") }
  }

  for at in 0..300 {
    if at % 50 != 0 { lines.push("delete b{at.zero_pad(3)}") }
  }

  lines.push("scan")
  for at in 0..300 {
    lines.push("put y{(at * 7 % 300).zero_pad(3)} {at}")
    if at % 100 == 99 { lines.push("scan b200 y004") }
  }

  lines.push("scan")
  faults = "--loss 40 --repeat 30 --late 20 --crash 10 --seed 11"
  with_tool(() => expect_as_model(lines, "--nodes 8 --threshold 4 {faults}"))
}

test "a replay's report follows its scans, and counts no deleted or replaced row" with scenarios {
  with_tool(() => {
    result = replay(
      "put al 1, put bo 2, put cy 3, put jo 4, put ty 5, put al 6, delete bo, delete jo, "
        + "scan, scan b, delete cy, put di 7",
      "--nodes 3 --loss 0 --repeat 0 --late 0 --crash 0",
    )

    expect result == CommandResult {
      stdout: "al\t6\ncy\t3\nty\t5\n3 rows\ncy\t3\nty\t5\n2 rows\n" + """
        node  from     rows
           0  (start)     2  ##############################
           1  i           0
           2  r           1  ###############

        Result    settled after 0.20s of simulated time, with 3 rows
        Balance   0 to 2 rows a node; with no moves, up to 2
        Moves     0 slides and 0 recruits, from 0 attempts
        Moved     0 rows: 0 slid, 0 from recruits, 0 to recruits
        Scans     2 scans gave 5 rows, from at most 2 nodes each
        Messages  87 sent: 0 lost, 0 repeated, 0 late
        Crashes   0, with 0 in the middle of a move
        Audit     no gap or overlap, each row stored once, no needless recruit

        """,
    }
  })
}

test "an empty replay settles, and has a Scans line" with scenarios {
  with_tool(() => {
    result = run_command("--replay -")
    expect result.exit_code == 0 and result.stdout.contains("\nScans     0 scans gave 0 rows")
  })
}

test "a stalled replay prints the scans before the first unfinished one" with scenarios {
  with_tool(() => {
    options = "--quiet --loss 100 --patience 2s"
    stalled = CommandResult { exit_code: 1, stderr: "ranges: stalled\n" }
    expect replay("put ann 1, scan", options) == stalled
    expect replay("scan b a, scan, scan b a", options)
      == CommandResult { ..stalled, stdout: "0 rows\n" }
  })
}

test "a stalled replay's report counts its lines" with scenarios {
  with_tool(() => {
    result = replay("scan b a, put al, delete al, scan", "--loss 100 --patience 2s")
    expect result.exit_code == 1
      and result.stderr == ""
      and result.stdout.starts_with("0 rows\nnode")
    expect result.stdout.contains("with 1 of 4 lines done and 0 rows between nodes\n")
    expect result.stdout.contains("Scans     1 scan gave 0 rows, from at most 0 nodes each\n")
  })
}

test "a stalled replay's \"with no moves\" counts what the whole file would leave" with scenarios {
  with_tool(() => {
    result = replay(
      "put al 1, put bo 2, put cy 3, put di 4, put mo 5, put al 6, delete bo, delete zed, "
        + "scan z a, scan, put ed 7, delete cy, put cy 8",
      "--nodes 3 --loss 100 --patience 1s",
    )

    expect result == CommandResult {
      exit_code: 1,
      stdout: """
        0 rows
        node  from     rows
           0  (start)     0
           1  i           0
           2  r           0

        Result    stalled after 1.10s of simulated time, with 1 of 13 lines done and 0 rows between nodes
        Balance   0 to 0 rows a node; with no moves, up to 4
        Moves     0 slides and 0 recruits, from 0 attempts
        Moved     0 rows: 0 slid, 0 from recruits, 0 to recruits
        Scans     1 scan gave 0 rows, from at most 0 nodes each
        Messages  123 sent: 123 lost, 0 repeated, 0 late
        Crashes   0, with 0 in the middle of a move
        Audit     no gap or overlap, each row stored once, no needless recruit

        """,
    }
  })
}
