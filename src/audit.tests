// The audit is only worth something if it notices a broken rule, so these break each one.
import ./ranges { Range }

// An empty `high` stands for the end of the alphabet.
fn node_with(low: Str, high: Str, rows: [Row] = []) -> Node {
  var node = Node(0, 1, 8, Range { low, high: if high.is_empty() { none } else { high } })
  for row in rows { node.receive(:importer, :store(row)) }
  node
}

fn row(name: Str, number: Int = 0) -> Row { Row { name, number } }

fn loads_of(counts: [Size]) -> List<Load> {
  List.filled_by(counts.size, node => Load {
    node,
    range: Range { low: "", high: none },
    rows: counts[node],
  })
}

test "a gap or an overlap is noticed, wherever it is" {
  check_ranges([node_with("m", ""), node_with("", "m")], 0)
  expect check_ranges([node_with("a", "")], 0) fails :gap
  expect check_ranges([node_with("", "z")], 0) fails :gap
  expect check_ranges([node_with("", "m"), node_with("ma", "")], 0) fails :gap
  expect check_ranges([node_with("", "ma"), node_with("m", "")], 0) fails :overlap
  expect check_ranges([node_with("", ""), node_with("m", "")], 0) fails :overlap
}

test "a wrong number of rows is noticed" {
  nodes = [node_with("", "", [row("al")])]
  check_ranges(nodes, 1)
  expect check_ranges(nodes, 2) fails :row_lost
  expect check_ranges(nodes, 0) fails :row_invented
}

test "a row that's lost, doubled, changed or made up is noticed" {
  var importer = Importer([row("al"), row("bo", 1)])
  importer.tick()
  importer.receive(:stored("al", 0))
  good = node_with("", "", [row("al")])
  check_rows([good], importer)
  expect check_rows([node_with("", "", [row("bo", 1)])], importer) fails :row_lost
  expect check_rows([good, good], importer) fails :row_invented
  expect check_rows([node_with("", "", [row("al", 1)])], importer) fails :row_invented
  expect check_rows([node_with("", "", [row("al"), row("cy")])], importer) fails :row_invented
}

test "recruiting beside a light neighbor is noticed" {
  check_recruit(8, loads_of([9, 17, 9, 0]), 1)
  expect check_recruit(8, loads_of([8, 17, 9]), 1) fails :needless_recruit
  expect check_recruit(8, loads_of([9, 17, 8]), 1) fails :needless_recruit
}

test "balance means that no move is due" {
  expect is_balanced(8, loads_of([8, 0])) and is_balanced(8, loads_of([32, 9, 5]))
  expect not is_balanced(8, loads_of([9, 4])) and not is_balanced(8, loads_of([17, 9, 5, 4]))
}

test "every confirmed row is looked for, and a row that hasn't been sent mustn't be there" {
  rows = List.filled_by(70, number => row("n{number}", number))
  var importer = Importer(rows)
  importer.tick()
  for sent in rows[..3] { importer.receive(:stored(sent.name, sent.number)) }
  check_rows([node_with("", "", rows[..67])], importer)
  expect check_rows([node_with("", "", rows[..68])], importer) fails :row_invented

  missing = each(0..3)
  others = rows[..67].filter(kept => kept.number != missing)
  expect check_rows([node_with("", "", others)], importer) fails :row_lost
}

test "a name has its last confirmed row, or a later one that was sent" {
  rows = List.filled_by(3, number => Row { name: "al", number, value: "v{number}" })
  var importer = Importer(rows)
  importer.tick()
  importer.receive(:stored("al", 1))
  check_rows([node_with("", "", [rows[each(1, 2)]])], importer)
  expect check_rows([node_with("", "", [rows[0]])], importer) fails :row_invented
  changed = Row { ..rows[1], value: "v0" }
  expect check_rows([node_with("", "", [changed])], importer) fails :row_invented
}

test "a row may only be missing after a delete, and has to be once that's confirmed" {
  rows = [row("al"), Row { name: "al", number: 1, value: none }]
  (with_row, without) = ([node_with("", "", rows[..1])], [node_with("", "")])
  var importer = Importer(rows)
  importer.tick()
  importer.receive(:stored("al", 0))
  check_rows(with_row, importer)
  check_rows(without, importer)
  importer.receive(:stored("al", 1))
  check_rows(without, importer)
  expect check_rows(with_row, importer) fails :row_invented
}

test "a scan with a row that's missing, extra, old, doubled or out of order is noticed" {
  rows = [
    Row { name: "al", number: 0, value: "old" },
    row("bo", 1),
    row("cy", 2),
    row("di", 3),
    Row { name: "al", number: 4, value: "new" },
    Row { name: "bo", number: 5, value: none },
    row("ann", 6),
  ]

  scan = Scan { after: 6, range: Range { low: "al", high: "di" } }
  (al, cy) = (Entry { name: "al", value: "new" }, Entry { name: "cy", value: "" })
  var reference = Reference()
  check_scan(edit reference, rows, scan, [al, cy])
  wrong: List<Entry> = each(
    [al],
    [cy, al],
    [al, cy, cy],
    [Entry { ..al, value: "old" }, cy],
    [al, Entry { ..cy, name: "bo" }, cy],
    [al, Entry { ..cy, name: "ann" }, cy],
    [al, cy, Entry { ..cy, name: "di" }],
  )

  expect check_scan(edit reference, rows, scan, wrong) fails :wrong_scan
  expect check_scan(edit reference, rows, Scan { after: 6, range: none }, [al]) fails :wrong_scan
}
