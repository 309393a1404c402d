// Reads a file whose lines have fields with a tab between them.

// Lines are numbered from 1, and empty ones count.
pub data Line { number: Size, bytes: [u8] }

// Returns the fields exactly as they are, or none if the line isn't UTF-8.
pub fn Line.fields(self) -> List<Str>? { (try @bytes.utf8()).split('\t').list() }

// Passes on each line that isn't empty, without its ending or the file's byte order mark.
pub fn each_line<E>(file: [u8], on_line: fn(Line) fails E) {
  var number = 0
  var rest: [u8]? = file.strip_prefix("\u{feff}") else file
  while rest is some(unread) {
    (line, after) = unread.cut('\n')
    number += 1

    // At the file's end, a CR is part of the last field.
    bytes = if after is none { line } else { line.strip_suffix("\r") else line }
    if not bytes.is_empty() { on_line(Line { number, bytes }) }
    rest = after
  }
}
