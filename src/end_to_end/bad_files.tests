// Input files that are refused.
import server/scenarios { CommandResult, run_command, write_file }
import ./tool { expect_refusal, replay, run_with_ranges, with_tool }

test "a replay that can't be read is refused before any of it runs" with scenarios {
  with_tool(() => {
    expect_refusal(replay("scan, , put ann 1 extra, get ann", ""), "line 3")
    expect_refusal(run_command("--replay -", concat(["scan\nput\t", [0xff]])), "line 2")
    expect_refusal(run_command("--replay missing.tsv"), "missing.tsv")
  })
}

test "every mistake in a replay says which input and line it's in" with scenarios {
  (line, problem) = each(
    (concat(["put\t", [0xff]]), "this isn't UTF-8"),
    (concat(["get\tann"]), "the command has to be put, delete or scan"),
    (concat(["delete"]), "the name is empty or missing"),
    (concat(["scan\ta\tb\tc"]), "there are too many fields"),
  )

  (file, name) = each(("work.tsv", "work.tsv"), ("./old.tsv", "./old.tsv"), ("-", "standard input"))
  other_options = each("", "--ranges ranges.tsv")
  work = concat(["scan\n\n", line])
  with_tool(() => {
    write_file("ranges.tsv", "\tm\nm\t\n")
    if file != "-" { write_file(file, work) }
    expect run_command("--replay {file} {other_options}", work)
      == CommandResult { exit_code: 2, stderr: "ranges: {name}: line 3: {problem}\n" }
  })
}

test "a file of ranges with a mistake is named, and nothing runs" with scenarios {
  (ranges, message) = each(
    ("\tg\n\ng\tn\textra\nn\t\n", "line 3: this has to be FROM, one tab, and TO"),
    ("\tg\ng\tg\ng\t\n", "line 2: TO has to be empty or come after FROM"),
    ("g\t\n\n\tn\n", "line 3: this overlaps the range on line 1"),
    ("\tg\ng \t\n", `there's a gap: no range has the names from "g" to "g "`),
    ("", "there's a gap: no range has the names from the start to the end"),
  )

  with_tool(() => {
    write_file("work.tsv", "scan\tb\ta\n")
    expect run_with_ranges(ranges, "--replay work.tsv")
      == CommandResult { exit_code: 2, stderr: "ranges: ranges.tsv: {message}\n" }
  })
}

test "ranges are refused unless they come from a named file of UTF-8" with scenarios {
  with_tool(() => {
    expect_refusal(run_with_ranges(concat(["\tg\ng\t", [0xff]])), "ranges.tsv: line 2")
    expect_refusal(run_command("--ranges missing.tsv"), "missing.tsv")
    expect_refusal(run_command("--ranges -", "\t\n"), "--ranges")
  })
}

test "of several mistakes, only the first in this order is reported" with scenarios {
  (options, message) = each(
    (
      "--replay a.tsv --ranges b.tsv --replay=- --ranges c.tsv --nodes 3",
      "--ranges and --replay can only be given once (see --help)",
    ),
    (
      "--replay work.tsv --rows 5 --ranges gap.tsv --nodes 3",
      "--ranges can't be used with --nodes (see --help)",
    ),
    (
      "--replay work.tsv --rows 5 --ranges gap.tsv",
      `gap.tsv: there's a gap: no range has the names from "g" to "n"`,
    ),
    (
      "--replay work.tsv --ranges gap.tsv",
      `gap.tsv: there's a gap: no range has the names from "g" to "n"`,
    ),
    (
      "--replay work.tsv --skew 90 --rows=10000",
      "--replay can't be used with --rows or --skew (see --help)",
    ),
    ("--replay work.tsv", "work.tsv: line 1: the name is empty or missing"),
  )

  with_tool(() => {
    write_file("gap.tsv", "n\t\n\tg\n")
    write_file("work.tsv", "delete\t\nget\tann\n")
    expect run_command(options) == CommandResult { exit_code: 2, stderr: "ranges: {message}\n" }
  })
}
