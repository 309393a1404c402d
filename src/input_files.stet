// Reads the files that the command line names, and says which one a mistake is in.
import cli
import io
import ./layout { Layout }
import ./layout_file
import ./replay_file
import ./tsv { Mistake }
import ./work { Work }

pub type BadFile { name: LogLine, mistake: Mistake }

pub BadFile is Shown {
  fn text(self) -> LogLine { "{@name}: {@mistake}" }
}

pub fn read_ranges(file: cli.File) -> Layout {
  contents = io.reader(file.path()).read_all()
  layout_file.parse(contents) catch mistake { fail BadFile { name: "{file}", mistake } }
}

pub fn read_replay(file: cli.FileOrDash) -> Work {
  name: LogLine = if file.file() is some(named) { "{named}" } else { "standard input" }
  contents = io.reader_or_stdin(file.path()).read_all()
  replay_file.parse(contents) catch mistake { fail BadFile { name, mistake } }
}
