// Reads the settings from the command line, runs one simulation, and prints its scans and summary.
import cli
import io
import system
import ./audit
import ./layout { Layout }
import ./layout_file
import ./made_up { Letters }
import ./network { Faults, Percent }
import ./node { NodeCount }
import ./policy { Threshold }
import ./replay_file
import ./simulation { Patience, Settings }
import ./summary
import ./timeline { Timeline }
import ./tsv
import ./work { Work }

// Imports a skewed directory into simulated nodes that keep one sorted range each, through crashes
// and message faults. Reports the balance and the rows moved.
data Options {
  nodes: NodeCount = 12,  // how many nodes share the directory
  ranges: cli.File?,  // start a node with each of this file's ranges: FROM, a tab, and TO
  rows: Size = 10_000,  // how many rows to import
  threshold: Threshold = 16,  // the first threshold, in rows; each later one is double
  hot: Letters = "msb",  // the letters that names pile up under, one after another
  skew: Percent = 90,  // the share of names that are put under those letters
  sorted: Bool,  // import in alphabetical order
  replay: cli.FileOrDash?,  // do this file's puts, deletes and scans, and make up no rows
  loss: Percent = 10,  // the chance that a message is lost
  repeat: Percent = 5,  // the chance that a message arrives twice
  late: Percent = 2,  // the chance that a message takes up to 2s, and not 10ms
  crash: Percent = 1,  // the chance that a node crashes, at each tick and each step of a move
  patience: Patience = 10m,  // give up after this much simulated time without progress
  seed: Int = 1,  // the same seed repeats the same run
  quiet: Bool,  // leave out the report
}

Options is cli.Cli {
  ranges as "--ranges FILE",
  hot as "--hot LETTERS",
  skew as "--skew PERCENT",
  replay as "--replay FILE",
  loss as "--loss PERCENT",
  repeat as "--repeat PERCENT",
  late as "--late PERCENT",
  crash as "--crash PERCENT"
}

fn Options.settings(self, take first_layout: Layout, take work: Work) -> Settings {
  Settings {
    layout: first_layout,
    threshold: @threshold,
    work,
    faults: Faults { loss: @loss, repeat: @repeat, late: @late },
    crash: @crash,
    patience: @patience,
    seed: @seed,
  }
}

// std/cli says that any FileOrDash may be standard output, but a replay is only read.
fn print_help(lines: [LogLine]) {
  for line in lines {
    Console.print(line.replace("standard input or output", "standard input"))
  }
}

// Options can't tell, since it has only the last value, which may be the default.
fn times_given(option: Str) -> Size { Env.args().count(argument => argument.cut('=').0 == option) }

// Fails if any of these options was given more than once.
fn refuse_repeats(options: [Str]) {
  repeated = options.filter(option => times_given(option) > 1)
  if repeated.is_empty() { return }
  fail cli.invalid(
    "ranges",
    system.unquoted_line("{repeated.join(" and ")} can only be given once"),
  )
}

// Fails if any of the others was given.
fn refuse_clash(option: Str, others: [Str]) {
  clashing = others.filter(other => times_given(other) > 0)
  if clashing.is_empty() { return }
  message = "{option} can't be used with {clashing.join(" or ")}"
  fail cli.invalid("ranges", system.unquoted_line(message))
}

data BadFile { name: LogLine, mistake: tsv.Mistake }

fn Options.read_layout(self) -> Layout {
  file = @ranges else return Layout.even(@nodes)
  refuse_clash("--ranges", ["--nodes"])
  contents = io.reader(file.path()).read_all()
  layout_file.parse(contents) catch mistake { fail BadFile { name: "{file}", mistake } }
}

fn Options.read_work(self) -> Work {
  file = @replay else return made_up.make_work(@seed, @rows, @hot, @skew, @sorted)
  refuse_clash("--replay", ["--rows", "--hot", "--skew", "--sorted"])
  name: LogLine = if file.file() is some(named) { "{named}" } else { "standard input" }
  contents = io.reader_or_stdin(file.path()).read_all()
  replay_file.parse(contents) catch mistake { fail BadFile { name, mistake } }
}

spec fn has_written_every_scan() -> Bool {
  (after audit.check_scan(_, _, _, _) returned _ { Stdout.write called })
    and after Stdout.write(_) returned _ { Stdout.flush called }
}

fn main() -> u8 {
  // A broken rule always exits with 3, and prints no summary.
  claim if simulation.run failed audit.Violation(_) {
    result == 3 and summary.describe never called
  }

  // The summary, with its "Audit" line, only describes the outcome of a run that passed its audit.
  claim before summary.describe(described) {
    last simulation.run returned audited and identical(audited, described)
  }

  // Only the rows of a scan that has just passed the audit are printed.
  claim before summary.describe_scan(printed) {
    last audit.check_scan(_, _, _, audited) returned _ and audited == printed
  }

  // Each scan that has passed the audit is written out before the simulation takes another step or
  // audits another scan, since a buffer is lost on Ctrl-C.
  claim before Timeline.advance(_) { has_written_every_scan() }
  claim before audit.check_scan(_, _, _, _) { has_written_every_scan() }

  options = cli.read<Options>("ranges", prints_help: false) catch e {
    if e.reason is not :help { return cli.report(e) }
    print_help(e.help)
    return 0
  }

  refuse_repeats(["--ranges", "--replay"]) catch e { return cli.report(e) }
  (first_layout, work) = (options.read_layout(), options.read_work()) catch e {
    return match e {
      cli.Error(clash) => cli.report(clash)
      io.Error(reason) => io.report(2, "ranges: {reason}")
      BadFile(bad) => io.report(2, "ranges: {bad.name}: {bad.mistake}")
    }
  }

  var is_settled = false
  io.with_stdout(add => {
    outcome = simulation.run(options.settings(first_layout, work), scan => {
      add(summary.describe_scan(scan))
      _ = Stdout.flush()  // If output was lost, the next `add` fails, or else `with_stdout` does.
    })

    if not options.quiet { add(summary.describe(outcome)) }
    is_settled = outcome.is_settled
  }) catch e {
    return match e {
      audit.Violation(violation) => io.report(3, "ranges: a rule was broken: {violation.message}")
      io.Error(reason) => io.report(4, "ranges: output was lost: {reason}")
    }
  }

  if is_settled { 0 } else if options.quiet { io.report(1, "ranges: stalled") } else { 1 }
}
