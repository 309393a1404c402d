// Imports of made-up rows.
import server/scenarios { CommandResult, run_command }
import ./tool { with_tool }

test "one row past the threshold slides half of the rows to the neighbor" with scenarios {
  with_tool(() => {
    no_faults = "--loss 0 --repeat 0 --late 0 --crash 0"
    result = run_command("--nodes 2 --rows 9 --threshold 8 --hot a --skew 100 {no_faults}")
    expect result == CommandResult {
      stdout: """
        node  from      rows
           0  (start)      5  ##############################
           1  ambbmmpj     4  ########################

        Result    settled after 0.10s of simulated time, with 9 rows
        Balance   4 to 5 rows a node (1.25 to 1); with no moves, up to 9
        Moves     1 slide and 0 recruits, from 1 attempt
        Moved     4 rows: 4 slid, 0 from recruits, 0 to recruits
        Messages  44 sent: 0 lost, 0 repeated, 0 late
        Crashes   0, with 0 in the middle of a move
        Audit     no gap or overlap, each row stored once, no needless recruit

        """,
    }
  })
}

test "a sorted import under one letter, by the last --nodes and --seed" with scenarios {
  options = "--nodes 2 --nodes=6 --rows 400 --sorted --hot q --skew 100 --threshold 4"
  with_tool(() => {
    expect run_command("{options} --seed 9 --seed 3") == CommandResult {
      stdout: """
        node  from      rows
           0  (start)     60  ###################
           4  qeivsctl    50  ################
           5  qhnrkbtl    39  #############
           2  qkotglcy    86  ############################
           1  qqrrjofr    70  #######################
           3  quecffwv    95  ##############################

        Result    settled after 1.95s of simulated time, with 400 rows
        Balance   39 to 95 rows a node (2.44 to 1); with no moves, up to 400
        Moves     11 slides and 4 recruits, from 22 attempts
        Moved     297 rows: 112 slid, 49 from recruits, 136 to recruits
        Messages  4,588 sent: 444 lost, 192 repeated, 89 late
        Crashes   2, with 1 in the middle of a move
        Audit     no gap or overlap, each row stored once, no needless recruit

        """,
    }
  })
}

test "one node with no rows is settled from the start" with scenarios {
  with_tool(() => {
    result = run_command("--nodes 1 --rows 0")
    expect result.exit_code == 0 and result.stdout.contains("settled after 0.00s")
  })
}

test "a run that stalls says so, and exits with 1" with scenarios {
  with_tool(() => {
    result = run_command("--rows 5 --loss 100 --patience 2s")
    expect result.exit_code == 1
    expect result.stdout.contains(
      "stalled after 2.00s of simulated time, with 0 of 5 rows confirmed"
    )
  })
}

test "a quiet run prints no report, and says on standard error if it stalled" with scenarios {
  with_tool(() => {
    expect run_command("--rows 50 --quiet") == CommandResult {}
    expect run_command("--rows 5 --loss 100 --patience 2s --quiet")
      == CommandResult { exit_code: 1, stderr: "ranges: stalled\n" }
  })
}
