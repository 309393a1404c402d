// Reads the settings from the command line, runs one simulation, and prints its scans and summary.
import cli
import io
import ./audit
import ./command_line
import ./input_files { BadFile }
import ./program
import ./simulation { Settings }
import ./summary
import ./timeline { Timeline }

spec fn has_written_every_scan() -> Bool {
  (after audit.check_scan(_, _, _, _) returned _ { Stdout.write called })
    and after Stdout.write(_) returned _ { Stdout.flush called }
}

pub fn main() -> u8 {
  // A broken rule always exits with 3, and prints no summary.
  claim if simulation.run failed audit.Violation(_) {
    result == 3 and summary.describe never called
  }

  // The summary, with its "Audit" line, only describes the outcome of a run that passed its audit.
  claim before summary.describe(described) {
    last simulation.run returned audited and identical(audited, described)
  }

  // Only the rows of a scan that has just passed the audit are printed.
  claim before summary.describe_scan(printed) {
    last audit.check_scan(_, _, _, audited) returned _ and audited == printed
  }

  // Each scan that has passed the audit is written out before the simulation takes another step or
  // audits another scan, since a buffer is lost on Ctrl-C.
  claim before Timeline.advance(_) { has_written_every_scan() }
  claim before audit.check_scan(_, _, _, _) { has_written_every_scan() }

  request = command_line.read() catch e {
    return match e {
      cli.Error(stop) => command_line.report(stop)
      io.Error(reason) => program.report(2, "{reason}")
      BadFile(bad) => program.report(2, "{bad}")
    }
  }

  // The closure takes the settings out of here, since it would otherwise copy all of the work.
  var pending: Settings? = take request.settings
  var is_settled = false
  io.with_stdout(add => {
    settings = pending.take() else panic("with_stdout calls this once")
    outcome = simulation.run(settings, scan => {
      add(summary.describe_scan(scan))
      _ = Stdout.flush()  // If output was lost, the next `add` fails, or else `with_stdout` does.
    })

    if not request.is_quiet { add(summary.describe(outcome)) }
    is_settled = outcome.is_settled
  }) catch e {
    return match e {
      audit.Violation(violation) => program.report(3, "a rule was broken: {violation.message}")
      io.Error(reason) => program.report(4, "output was lost: {reason}")
    }
  }

  if is_settled { 0 } else if request.is_quiet { program.report(1, "stalled") } else { 1 }
}
