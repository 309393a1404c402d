// Reads a run's work from a replay's file.
import ./ranges { Range }
import ./shard { Change }
import ./tsv
import ./work { Scan, Work }

// Fails with the first line that has a mistake.
pub fn parse(file: [u8]) -> Work {
  var work = Work { source: :replay }
  tsv.each_line(file, line => add_line(edit work, line))
  work
}

fn add_line(edit work: Work, line: tsv.Line) {
  fields = line.fields

  // A field that's left out means the same as an empty one.
  (first, second) = (fields.get(1) else "", fields.get(2) else "")
  match fields[0] {
    "put" if fields.size <= 3 => add_change(edit work, line, first, second)
    "delete" if fields.size <= 2 => add_change(edit work, line, first, none)
    "scan" if fields.size <= 3 =>
      work.scans.push(Scan { after: work.changes.size, range: Range.between(first, second) })
    "put" | "delete" | "scan" => fail line.mistake("there are too many fields")
    else => fail line.mistake("the command has to be put, delete or scan")
  }
}

fn add_change(edit work: Work, line: tsv.Line, name: Str, value: Str?) {
  if name.is_empty() { fail line.mistake("the name is empty or missing") }
  work.changes.push(Change { name, number: work.changes.size, value })
}
