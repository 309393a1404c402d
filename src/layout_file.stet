// Reads the nodes' first ranges from a file.
import ./layout { Flaw, Layout }
import ./ranges { Range }
import ./tsv { Mistake }

// A line that can't be read is reported ahead of any mistake in the ranges themselves.
pub fn parse(file: [u8]) -> Layout {
  lines = read_lines(file)
  ranges = lines.map(line => {
    line.range
      else fail Mistake { line: line.number, problem: "TO has to be empty or come after FROM" }
  })

  Layout(ranges) catch flaw { fail mistake_for(flaw, lines) }
}

data RangeLine { number: Size, range: Range? }

fn read_lines(file: [u8]) -> List<RangeLine> {
  var lines = List<RangeLine>()
  tsv.each_line(file, line => {
    [from, to] = line.fields else fail line.mistake("this has to be FROM, one tab, and TO")
    lines.push(RangeLine { number: line.number, range: Range.between(from, to) })
  })

  lines
}

fn mistake_for(flaw: Flaw, lines: [RangeLine]) -> Mistake {
  match flaw {
    :overlap(a, b) => {
      (earlier, later) = (lines[min(a, b)].number, lines[max(a, b)].number)
      Mistake { line: later, problem: "this overlaps the range on line {earlier}" }
    }
    :gap(range) => {
      from: LogLine = if range.low.is_empty() { "the start" } else { "{range.low}" }
      to: LogLine = if range.high is some(end) { "{end}" } else { "the end" }
      Mistake { line: none, problem: "there's a gap: no range has the names from {from} to {to}" }
    }
  }
}
