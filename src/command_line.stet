// Turns the command line into a run's settings, or refuses it.
import cli
import system
import ./input_files
import ./layout { Layout }
import ./made_up { Letters }
import ./network { Faults, Percent }
import ./node { NodeCount }
import ./policy { Threshold }
import ./program
import ./simulation { Patience, Settings }
import ./work { Work }

// Imports a skewed directory into simulated nodes that keep one sorted range each, through crashes
// and message faults. Reports the balance and the rows moved.
data Options {
  nodes: NodeCount = 12,  // how many nodes share the directory
  ranges: cli.File?,  // start a node with each of this file's ranges: FROM, a tab, and TO
  rows: Size = 10_000,  // how many rows to import
  threshold: Threshold = 16,  // the first threshold, in rows; each later one is double
  hot: Letters = "msb",  // the letters that names pile up under, one after another
  skew: Percent = 90,  // the share of names that are put under those letters
  sorted: Bool,  // import in alphabetical order
  replay: cli.FileOrDash?,  // do this file's puts, deletes and scans, and make up no rows
  loss: Percent = 10,  // the chance that a message is lost
  repeat: Percent = 5,  // the chance that a message arrives twice
  late: Percent = 2,  // the chance that a message takes up to 2s, and not 10ms
  crash: Percent = 1,  // the chance that a node crashes, at each tick and each step of a move
  patience: Patience = 10m,  // give up after this much simulated time without progress
  seed: Int = 1,  // the same seed repeats the same run
  quiet: Bool,  // leave out the report
}

Options is cli.Cli {
  ranges as "--ranges FILE",
  hot as "--hot LETTERS",
  skew as "--skew PERCENT",
  replay as "--replay FILE",
  loss as "--loss PERCENT",
  repeat as "--repeat PERCENT",
  late as "--late PERCENT",
  crash as "--crash PERCENT"
}

pub data Request { settings: Settings, is_quiet: Bool }

// Fails with the first mistake that it comes to, so the order of these steps shows in the message.
pub fn read() -> Request {
  options = cli.read<Options>(program.name, prints_help: false)
  refuse_overused(["--ranges", "--replay"], allowed: 1, repeated => {
    "{repeated.join(" and ")} can only be given once"
  })

  first_layout = options.read_layout()
  work = options.read_work()
  settings = Settings {
    layout: first_layout,
    threshold: options.threshold,
    work,
    faults: Faults { loss: options.loss, repeat: options.repeat, late: options.late },
    crash: options.crash,
    patience: options.patience,
    seed: options.seed,
  }

  Request { settings, is_quiet: options.quiet }
}

fn Options.read_layout(self) -> Layout {
  file = @ranges else return Layout.even(@nodes)
  refuse_overused(["--nodes"], allowed: 0, _ => "--ranges can't be used with --nodes")
  input_files.read_ranges(file)
}

fn Options.read_work(self) -> Work {
  file = @replay else return made_up.make_work(@seed, @rows, @hot, @skew, @sorted)
  refuse_overused(["--rows", "--hot", "--skew", "--sorted"], allowed: 0, clashing => {
    "--replay can't be used with {clashing.join(" or ")}"
  })

  input_files.read_replay(file)
}

// Fails if any of these options was given more often than is allowed, with a message about those.
fn refuse_overused(options: [Str], allowed: Size, message_for: fn([Str]) -> Text) {
  overused = options.filter(option => times_given(option) > allowed)
  if overused.is_empty() { return }
  fail cli.invalid(program.name, system.unquoted_line(message_for(overused)))
}

// Options can't tell, since it has only the last value, which may be the default.
fn times_given(option: Str) -> Size { Env.args().count(argument => argument.cut('=').0 == option) }

// Prints the help or the refusal that `read` stopped for, and returns the exit code.
pub fn report(stop: cli.Error) -> u8 {
  if stop.reason is not :help { return cli.report(stop) }

  // std/cli says that any FileOrDash may be standard output, but a replay is only read.
  for line in stop.help {
    Console.print(line.replace("standard input or output", "standard input"))
  }

  0
}
