// The program's name, and the messages that begin with it.
import io
import system

pub const name: Literal = "ranges"

// Prints the message to standard error, and returns the exit code.
pub fn report(code: u8, message: LogLine) -> u8 {
  claim result == code

  io.report(code, "{system.unquoted_line(name)}: {message}")
}
