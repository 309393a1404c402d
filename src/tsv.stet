// Reads a file whose lines have fields with a tab between them.

// A line's fields, exactly as they are. Lines are numbered from 1, and empty ones count.
pub data Line { number: Size, fields: List<Str> }

// What's wrong with a file. It has no line if no one line is at fault.
pub data Mistake { line: Size?, problem: LogLine }

pub Mistake is Shown {
  fn text(self) -> LogLine {
    if @line is some(number) { "line {number}: {@problem}" } else { @problem }
  }
}

pub fn Line.mistake(self, take problem: LogLine) -> Mistake { Mistake { line: @number, problem } }

// Passes on each line that isn't empty, without its ending or the file's byte order mark. Fails
// when it comes to one that isn't UTF-8.
pub fn each_line(file: [u8], on_line: fn(Line) fails Mistake) {
  var number = 0
  var rest: [u8]? = file.strip_prefix("\u{feff}") else file
  while rest is some(unread) {
    (line, after) = unread.cut('\n')
    number += 1

    // At the file's end, a CR is part of the last field.
    bytes = if after is none { line } else { line.strip_suffix("\r") else line }
    if not bytes.is_empty() {
      text = bytes.utf8() else fail Mistake { line: number, problem: "this isn't UTF-8" }
      on_line(Line { number, fields: text.split('\t').list() })
    }

    rest = after
  }
}
