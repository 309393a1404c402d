// The work that the importer is given, and how it's read from a replay's file.
import ./ranges { Range }
import ./shard { Change }
import ./tsv

pub data History { changes: List<Change> = [], scans: List<Scan> = [] }

// `after` is how many changes come before it. It has no range if no name could be in it.
pub data Scan { after: Size, range: Range? }

pub table Mistake | message: LogLine {
  not_utf8        | "this isn't UTF-8"
  unknown_command | "the command has to be put, delete or scan"
  no_name         | "the name is empty or missing"
  too_many_fields | "there are too many fields"
}

// Lines are numbered from 1, and empty ones count.
pub data BadLine { number: Size, mistake: Mistake }

// Fails with the first line that has a mistake.
pub fn parse(file: [u8]) -> History {
  var history = History {}
  tsv.each_line(file, line => {
    history.add_line(line) catch mistake { fail BadLine { number: line.number, mistake } }
  })

  history
}

fn History.add_line(edit self, line: tsv.Line) {
  fields = line.fields() else fail Mistake.not_utf8

  // A field that's left out means the same as an empty one.
  (first, second) = (fields.get(1) else "", fields.get(2) else "")
  match fields[0] {
    "put" if fields.size <= 3 => @add_change(first, second)
    "delete" if fields.size <= 2 => @add_change(first, none)
    "scan" if fields.size <= 3 =>
      @scans.push(Scan { after: @changes.size, range: Range.between(first, second) })
    "put" | "delete" | "scan" => fail Mistake.too_many_fields
    else => fail Mistake.unknown_command
  }
}

fn History.add_change(edit self, name: Str, value: Str?) {
  if name.is_empty() { fail Mistake.no_name }
  @changes.push(Change { name, number: @changes.size, value })
}
