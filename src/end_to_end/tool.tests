// Helpers for the tests in this folder, which run the real main on a simulated machine.
import server/scenarios { CommandResult, run_command, write_file }
import ../main
import ../model

pub fn with_tool(scene: fn()) { scenarios.run(main.main, autostart: false, scene) }

// Replays these lines from work.tsv. A space stands for a tab, and a comma ends a line.
pub fn replay(lines: Str, options: Str = "--quiet") -> CommandResult {
  write_file("work.tsv", as_lines(lines))
  run_command("--replay work.tsv {options}")
}

pub fn as_lines(text: Str) -> Text { text.replace(", ", "\n").replace(" ", "\t") + "\n" }

pub fn run_with_ranges(ranges: [u8], options: Str = "") -> CommandResult {
  write_file("ranges.tsv", ranges)
  run_command("--ranges ranges.tsv {options}")
}

pub fn expect_as_model(lines: [Text], options: Str) {
  text = lines.join(", ")
  expect replay(text, "--quiet {options}")
    == CommandResult { stdout: model.replay(as_lines(text)).printed }
}

pub fn expect_refusal(result: CommandResult, words: Str) {
  expect result.exit_code == 2 and result.stdout == "" and result.stderr.contains(words)
}
