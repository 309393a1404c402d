// These tests run the real main on a simulated machine.
import server/scenarios { CommandResult, run_command }

fn with_tool(scene: fn()) { scenarios.run(main, autostart: false, scene) }

test "one row past the threshold slides half of the rows to the neighbor" with scenarios {
  with_tool(() => {
    no_faults = "--loss 0 --repeat 0 --late 0 --crash 0"
    result = run_command("--nodes 2 --rows 9 --threshold 8 --hot a --skew 100 {no_faults}")
    expect result == CommandResult {
      stdout: """
        node  from      rows
           0  (start)      5  ##############################
           1  ambbmmpj     4  ########################

        Result    settled after 0.10s of simulated time, with 9 rows
        Balance   4 to 5 rows a node (1.25 to 1); with no moves, up to 9
        Moves     1 slide and 0 recruits, from 1 attempt
        Moved     4 rows: 4 slid, 0 from recruits, 0 to recruits
        Messages  44 sent: 0 lost, 0 repeated, 0 late
        Crashes   0, with 0 in the middle of a move
        Audit     no gap or overlap, each row stored once, no needless recruit

        """,
    }
  })
}

test "each option reaches the simulation" with scenarios {
  is_sorted = each(false, true)
  settings = Settings {
    nodes: 5,
    threshold: 3,
    rows: 70,
    hot: "ck",
    skew: 80,
    is_sorted,
    faults: Faults { loss: 15, repeat: 25, late: 4 },
    crash: 6,
    patience: 10m,
    seed: 7,
  }

  expected = summary.describe(simulation.run(settings, _ => {}))
  with_tool(() => {
    directory = "--nodes 5 --threshold 3 --rows 70 --hot ck --skew 80"
    faults = "--loss 15 --repeat 25 --late 4 --crash 6 --seed 7"
    result = run_command("{directory} {faults}{if is_sorted { " --sorted" } else { "" }}")
    expect result == CommandResult { stdout: expected }
  })
}

test "one node with no rows is settled from the start" with scenarios {
  with_tool(() => {
    result = run_command("--nodes 1 --rows 0")
    expect result.exit_code == 0 and result.stdout.contains("settled after 0.00s")
  })
}

test "a run that stalls says so, and exits with 1" with scenarios {
  with_tool(() => {
    result = run_command("--rows 5 --loss 100 --patience 2s")
    expect result.exit_code == 1
    expect result.stdout.contains(
      "stalled after 2.00s of simulated time, with 0 of 5 rows confirmed"
    )
  })
}

test "a quiet run prints no report, and says on standard error if it stalled" with scenarios {
  with_tool(() => {
    expect run_command("--rows 50 --quiet") == CommandResult {}
    expect run_command("--rows 5 --loss 100 --patience 2s --quiet")
      == CommandResult { exit_code: 1, stderr: "ranges: stalled\n" }
  })
}

test "a setting that's out of range is refused" with scenarios {
  option = each("--nodes 0", "--rows -1", "--threshold 0", "--hot A", "--loss 101", "--patience 0s")
  with_tool(() => {
    result = run_command(option)
    expect result.exit_code == 2 and result.stdout == ""
    expect result.stderr.starts_with("ranges: {option.cut(' ').0}")
  })
}
