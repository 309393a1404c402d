// The chart of a run that stalls in the middle of a move.
import server/scenarios { CommandResult, run_command }
import ./tool { replay, with_tool }

fn expect_stalled_import(seed: Int, report: Str) {
  options = "--nodes 4 --rows 300 --hot z --skew 100 --loss 30 --patience 400ms --seed {seed}"
  with_tool(() => {
    expect run_command(options) == CommandResult { exit_code: 1, stdout: report }
  })
}

test "a range that's on its way has a line in the chart, even with no rows" with scenarios {
  expect_stalled_import(165, """
    node  from      rows
       -  (start)      0  on its way from node 0 to node 1
       1  g            8  ###############
       2  zitddqbr     9  ################
       3  zpycxxvo    17  ##############################

    Result    stalled after 1.00s of simulated time, with 26 of 300 rows confirmed and 0 between nodes
    Balance   0 to 17 rows a node; with no moves, up to 300
    Moves     3 slides and 1 recruit, from 4 attempts
    Moved     20 rows: 20 slid, 0 from recruits, 0 to recruits
    Messages  1,511 sent: 446 lost, 48 repeated, 21 late
    Crashes   2, with 2 in the middle of a move
    Audit     no gap or overlap, each row stored once, no needless recruit

    """)
}

test "a range that's on its way isn't shown as part of its neighbor's" with scenarios {
  expect_stalled_import(21, """
    node  from      rows
       0  (start)      0
       1  g            0
       -  n            8  on its way from node 2 to node 1
       2  zfxiwfeg     9  ################
       3  zlmknmvf    17  ##############################

    Result    stalled after 0.70s of simulated time, with 25 of 300 rows confirmed and 8 between nodes
    Balance   0 to 17 rows a node; with no moves, up to 300
    Moves     2 slides and 0 recruits, from 3 attempts
    Moved     16 rows: 16 slid, 0 from recruits, 0 to recruits
    Messages  993 sent: 327 lost, 33 repeated, 10 late
    Crashes   2, with 1 in the middle of a move
    Audit     no gap or overlap, each row stored once, no needless recruit

    """)
}

test "a range that has been taken shows only in its taker's line" with scenarios {
  expect_stalled_import(4, """
    node  from      rows
       0  (start)      0
       1  g            8  ###############
       2  zkkvfeuo     9  ################
       3  zpzgcucn    17  ##############################

    Result    stalled after 0.65s of simulated time, with 24 of 300 rows confirmed and 0 between nodes
    Balance   0 to 17 rows a node; with no moves, up to 300
    Moves     2 slides and 0 recruits, from 3 attempts
    Moved     16 rows: 16 slid, 0 from recruits, 0 to recruits
    Messages  980 sent: 271 lost, 28 repeated, 16 late
    Crashes   1, with 1 in the middle of a move
    Audit     no gap or overlap, each row stored once, no needless recruit

    """)
}

test "a stalled replay's chart has a line for each range that's on its way" with scenarios {
  people = "allen baker brown clark cook davis evans mason miller moore morgan murphy myers nash "
    + "nelson olsen owens tate taylor thomas turner walker ward watson white wilson wood wright young"

  var lines = "put adams 0, scan a b, "
  for at, person in people.words().list() { lines.add("put {person} {at + 1}, ") }
  with_tool(() => {
    result =
      replay(lines + "scan", "--nodes 8 --threshold 2 --loss 30 --patience 200ms --seed 18491")
    expect result == CommandResult {
      exit_code: 1,
      stdout: "adams\t0\n1 row\n" + """
        node  from     rows
           0  (start)     4  ##############################
           1  d           2  ###############
           -  g           0  on its way from node 2 to node 1
           3  j           2  ###############
           -  morgan      1  on its way from node 3 to node 4
           4  n           0
           5  q           1  ########
           6  taylor      2  ###############
           7  w           3  #######################

        Result    stalled after 0.85s of simulated time, with 13 of 32 lines done and 1 row between nodes
        Balance   0 to 4 rows a node; with no moves, up to 8
        Moves     2 slides and 1 recruit, from 7 attempts
        Moved     2 rows: 2 slid, 0 from recruits, 0 to recruits
        Scans     1 scan gave 1 row, from at most 1 node each
        Messages  985 sent: 318 lost, 45 repeated, 17 late
        Crashes   5, with 4 in the middle of a move
        Audit     no gap or overlap, each row stored once, no needless recruit

        """,
    }
  })
}
