// Reads the nodes' first ranges from a file.
import ./layout { Layout }
import ./ranges { Range }
import ./tsv

pub type Mistake =
  | not_utf8(line: Size)
  | wrong_tabs(line: Size)
  | no_names(line: Size)
  | overlap(line: Size, later_line: Size)
  | gap(Range)

pub Mistake is Shown {
  fn text(self) -> LogLine {
    match self {
      :not_utf8(line) => "line {line}: this isn't UTF-8"
      :wrong_tabs(line) => "line {line}: this has to be FROM, one tab, and TO"
      :no_names(line) => "line {line}: TO has to be empty or come after FROM"
      :overlap(line, later_line) => "line {later_line}: this overlaps the range on line {line}"
      :gap(range) => {
        from: LogLine = if range.low.is_empty() { "the start" } else { "{range.low}" }
        to: LogLine = if range.high is some(end) { "{end}" } else { "the end" }
        "there's a gap: no range has the names from {from} to {to}"
      }
    }
  }
}

// A line that can't be read is reported ahead of any mistake in the ranges themselves.
pub fn parse(file: [u8]) -> Layout {
  lines = read_lines(file)
  ranges = lines.map(line => line.range else fail Mistake.no_names(line.number))
  Layout(ranges) catch flaw {
    fail match flaw {
      :gap(range) => Mistake.gap(range)
      :overlap(a, b) => Mistake.overlap(lines[min(a, b)].number, lines[max(a, b)].number)
    }
  }
}

data RangeLine { number: Size, range: Range? }

fn read_lines(file: [u8]) -> List<RangeLine> {
  var lines = List<RangeLine>()
  tsv.each_line(file, line => {
    fields = line.fields() else fail Mistake.not_utf8(line.number)
    [from, to] = fields else fail Mistake.wrong_tabs(line.number)
    lines.push(RangeLine { number: line.number, range: Range.between(from, to) })
  })

  lines
}
