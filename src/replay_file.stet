// Reads a run's work from a replay's file.
import ./ranges { Range }
import ./shard { Change }
import ./tsv
import ./work { Scan, Work }

pub table Mistake | message: LogLine {
  not_utf8        | "this isn't UTF-8"
  unknown_command | "the command has to be put, delete or scan"
  no_name         | "the name is empty or missing"
  too_many_fields | "there are too many fields"
}

// Lines are numbered from 1, and empty ones count.
pub data BadLine { number: Size, mistake: Mistake }

// Fails with the first line that has a mistake.
pub fn parse(file: [u8]) -> Work {
  var work = Work {}
  tsv.each_line(file, line => {
    add_line(edit work, line) catch mistake { fail BadLine { number: line.number, mistake } }
  })

  work
}

fn add_line(edit work: Work, line: tsv.Line) {
  fields = line.fields() else fail Mistake.not_utf8

  // A field that's left out means the same as an empty one.
  (first, second) = (fields.get(1) else "", fields.get(2) else "")
  match fields[0] {
    "put" if fields.size <= 3 => add_change(edit work, first, second)
    "delete" if fields.size <= 2 => add_change(edit work, first, none)
    "scan" if fields.size <= 3 =>
      work.scans.push(Scan { after: work.changes.size, range: Range.between(first, second) })
    "put" | "delete" | "scan" => fail Mistake.too_many_fields
    else => fail Mistake.unknown_command
  }
}

fn add_change(edit work: Work, name: Str, value: Str?) {
  if name.is_empty() { fail Mistake.no_name }
  work.changes.push(Change { name, number: work.changes.size, value })
}
