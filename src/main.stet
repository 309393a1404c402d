// Reads the settings from the command line, runs one simulation, and prints its summary.
import cli
import io
import ./names { Letters }
import ./network { Faults, Percent }
import ./node { NodeCount }
import ./policy { Threshold }
import ./simulation { Patience, Settings }
import ./summary

// Imports a skewed directory into simulated nodes that keep one sorted range each, through crashes
// and message faults. Reports the balance and the rows moved.
data Options {
  nodes: NodeCount = 12,  // how many nodes share the directory
  rows: Size = 10_000,  // how many rows to import
  threshold: Threshold = 16,  // the first threshold, in rows; each later one is double
  hot: Letters = "msb",  // the letters that names pile up under, one after another
  skew: Percent = 90,  // the share of names that are put under those letters
  sorted: Bool,  // import in alphabetical order
  loss: Percent = 10,  // the chance that a message is lost
  repeat: Percent = 5,  // the chance that a message arrives twice
  late: Percent = 2,  // the chance that a message takes up to 2s, and not 10ms
  crash: Percent = 1,  // the chance that a node crashes, at each tick and each step of a move
  patience: Patience = 10m,  // give up after this much simulated time without progress
  seed: Int = 1,  // the same seed repeats the same run
  quiet: Bool,  // leave out the report
}

Options is cli.Cli {
  hot as "--hot LETTERS",
  skew as "--skew PERCENT",
  loss as "--loss PERCENT",
  repeat as "--repeat PERCENT",
  late as "--late PERCENT",
  crash as "--crash PERCENT"
}

fn Options.settings(self) -> Settings {
  Settings {
    nodes: @nodes,
    threshold: @threshold,
    rows: @rows,
    hot: @hot,
    skew: @skew,
    is_sorted: @sorted,
    faults: Faults { loss: @loss, repeat: @repeat, late: @late },
    crash: @crash,
    patience: @patience,
    seed: @seed,
  }
}

fn main() -> u8 {
  // A broken rule always exits with 3, and prints no summary.
  claim if simulation.run failed _ { result == 3 and summary.describe never called }

  // The summary, with its "Audit" line, only describes the outcome of a run that passed its audit.
  claim before summary.describe(described) {
    last simulation.run returned audited and identical(audited, described)
  }

  options = cli.read<Options>("ranges") catch e { return cli.report(e) }
  outcome = simulation.run(options.settings(), _ => {}) catch violation {
    return io.report(3, "ranges: a rule was broken: {violation.message}")
  }

  if options.quiet {
    return if outcome.is_settled { 0 } else { io.report(1, "ranges: stalled") }
  }

  io.with_stdout(add => add(summary.describe(outcome))) catch e {
    return io.report(4, "ranges: output was lost: {e}")
  }

  if outcome.is_settled { 0 } else { 1 }
}
