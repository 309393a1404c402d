// What the options do, the help, and the command lines that are refused.
import server/scenarios { CommandResult, run_command, write_file }
import ../layout { Layout }
import ../made_up
import ../network { Faults }
import ../simulation { Settings }
import ../summary
import ./tool { as_lines, expect_refusal, replay, run_with_ranges, with_tool }

test "each option reaches the simulation" with scenarios {
  is_sorted = each(false, true)
  settings = Settings {
    layout: Layout.even(5),
    threshold: 3,
    work: made_up.make_work(seed: 7, rows: 70, hot: "ck", skew: 80, is_sorted),
    faults: Faults { loss: 15, repeat: 25, late: 4 },
    crash: 6,
    patience: 10m,
    seed: 7,
  }

  expected = summary.describe(simulation.run(settings, _ => {}))
  with_tool(() => {
    directory = "--nodes 5 --threshold 3 --rows 70 --hot ck --skew 80"
    faults = "--loss 15 --repeat 25 --late 4 --crash 6 --seed 7"
    result = run_command("{directory} {faults}{if is_sorted { " --sorted" } else { "" }}")
    expect result == CommandResult { stdout: expected }
  })
}

test "the help lists every option, and says that a replay is only read" with scenarios {
  with_tool(() => {
    expect run_command(each("--help", "-h")) == CommandResult {
      stdout: """
        usage: ranges [options]
        Imports a skewed directory into simulated nodes that keep one sorted range each, through crashes
        and message faults. Reports the balance and the rows moved.
          --nodes N         how many nodes share the directory (at least 1) (12 by default)
          --ranges FILE     start a node with each of this file's ranges: FROM, a tab, and TO
          --rows N          how many rows to import (at least 0) (10000 by default)
          --threshold N     the first threshold, in rows; each later one is double (at least 1) (16 by default)
          --hot LETTERS     the letters that names pile up under, one after another (msb by default)
          --skew PERCENT    the share of names that are put under those letters (0 to 100) (90 by default)
          --sorted          import in alphabetical order
          --replay FILE     do this file's puts, deletes and scans, and make up no rows (- for standard input)
          --loss PERCENT    the chance that a message is lost (0 to 100) (10 by default)
          --repeat PERCENT  the chance that a message arrives twice (0 to 100) (5 by default)
          --late PERCENT    the chance that a message takes up to 2s, and not 10ms (0 to 100) (2 by default)
          --crash PERCENT   the chance that a node crashes, at each tick and each step of a move (0 to 100) (1 by default)
          --patience TIME   give up after this much simulated time without progress (600s by default)
          --seed N          the same seed repeats the same run (1 by default)
          --quiet           leave out the report
          -h, --help

        """,
    }
  })
}

test "a setting that's out of range is refused" with scenarios {
  option = each("--nodes 0", "--rows -1", "--threshold 0", "--hot A", "--loss 101", "--patience 0s")
  with_tool(() => {
    result = run_command(option)
    expect result.exit_code == 2 and result.stdout == ""
    expect result.stderr.starts_with("ranges: {option.cut(' ').0}")
  })
}

test "a replay refuses the options for made-up rows, even at their defaults" with scenarios {
  with_tool(() => {
    for option in ["--sorted", "--rows 10000", "--hot msb", "--skew 90"] {
      expect_refusal(replay("put ann 1, scan", option), option.cut(' ').0)
    }

    expect_refusal(
      replay("scan", "--sorted --rows=5"),
      "--replay can't be used with --rows or --sorted",
    )
  })
}

test "--ranges refuses --nodes, even at its default" with scenarios {
  with_tool(() => {
    for option in ["--nodes 2", "--nodes 12", "--nodes=2"] {
      expect_refusal(run_with_ranges("\tm\nm\t\n", option), "--ranges can't be used with --nodes")
    }
  })
}

test "a second file is refused, and doesn't replace the first" with scenarios {
  with_tool(() => {
    write_file("a.tsv", "put\tann\t1\nscan\n")
    write_file("b.tsv", "put\tbo\t2\nscan\n")
    write_file("ranges.tsv", "\tm\nm\t\n")
    expect_refusal(run_command("--replay a.tsv --quiet --replay b.tsv"), "--replay")
    expect_refusal(run_command("--ranges=ranges.tsv --rows 10 --ranges ranges.tsv"), "--ranges")
  })
}

type OptionName = ranges | replay | threshold | seed
type Choice = Int where 1 <= it <= 3
data OptionUse { option: OptionName, choice: Choice, is_joined: Bool }

// Of each option's three files, the last doesn't exist.
fn OptionUse.words(self) -> Text {
  value = if @option is :ranges | :replay { "{@option.name}{@choice}.tsv" } else { "{@choice}" }
  "--{@option.name}{if @is_joined { "=" } else { " " }}{value}"
}

fn run_with_options(given: [OptionUse]) -> CommandResult {
  rows = if given.any(use => use.option is :replay) { "" } else { "--rows 9 " }
  run_command(rows + given.map(use => use.words()).join(" "))
}

test "no file that's named is ignored, and other options take their last value" (
  given: List<OptionUse>,
) with scenarios {
  repeated = [OptionName.ranges, :replay].filter(name => given.count(use => use.option == name) > 1)
  with_tool(() => {
    write_file("ranges1.tsv", "\t\n")
    write_file("ranges2.tsv", "\tm\nm\t\n")
    write_file("replay1.tsv", as_lines("put al, put bo, put cy, scan"))
    write_file("replay2.tsv", as_lines("scan"))
    result = run_with_options(given)
    if repeated.is_empty() {
      last_uses = OptionName.all.filter_map(name => given.last_where(use => use.option == name))
      expect result == run_with_options(last_uses)
      is_missing = given.any(use => use.option is :ranges | :replay and use.choice == 3)
      expect result.exit_code == if is_missing { 2 } else { 0 }
    }

    for option in repeated { expect_refusal(result, "--{option.name}") }
  })
}
