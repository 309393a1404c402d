// The audit is only worth something if it notices a broken rule, so these break each one.
import ./ranges { Range }
import ./work { Work }

// An empty `high` stands for the end of the alphabet.
fn node_with(low: Str, high: Str, changes: [Change] = []) -> Node {
  var node = Node(0, 1, 8, Range { low, high: if high.is_empty() { none } else { high } })
  for change in changes { node.receive(:importer, :apply(change)) }
  node
}

fn put(name: Str, number: Int = 0) -> Change { Change { name, number } }

fn loads_of(counts: [Size]) -> List<Load> {
  List.filled_by(counts.size, node => Load {
    node,
    range: Range { low: "", high: none },
    rows: counts[node],
  })
}

test "a gap or an overlap is noticed, wherever it is" {
  check_ranges([node_with("m", ""), node_with("", "m")], 0)
  expect check_ranges([node_with("a", "")], 0) fails :gap
  expect check_ranges([node_with("", "z")], 0) fails :gap
  expect check_ranges([node_with("", "m"), node_with("ma", "")], 0) fails :gap
  expect check_ranges([node_with("", "ma"), node_with("m", "")], 0) fails :overlap
  expect check_ranges([node_with("", ""), node_with("m", "")], 0) fails :overlap
}

test "a wrong number of rows is noticed" {
  nodes = [node_with("", "", [put("al")])]
  check_ranges(nodes, 1)
  expect check_ranges(nodes, 2) fails :row_lost
  expect check_ranges(nodes, 0) fails :row_invented
}

test "a row that's lost, doubled, changed or made up is noticed" {
  var importer = Importer(Work { changes: [put("al"), put("bo", 1)] })
  importer.tick()
  importer.receive(:applied("al", 0))
  good = node_with("", "", [put("al")])
  check_rows([good], importer)
  expect check_rows([node_with("", "", [put("bo", 1)])], importer) fails :row_lost
  expect check_rows([good, good], importer) fails :row_invented
  expect check_rows([node_with("", "", [put("al", 1)])], importer) fails :row_invented
  expect check_rows([node_with("", "", [put("al"), put("cy")])], importer) fails :row_invented
}

test "recruiting beside a light neighbor is noticed" {
  check_recruit(8, loads_of([9, 17, 9, 0]), 1)
  expect check_recruit(8, loads_of([8, 17, 9]), 1) fails :needless_recruit
  expect check_recruit(8, loads_of([9, 17, 8]), 1) fails :needless_recruit
}

test "balance means that no move is due" {
  expect is_balanced(8, loads_of([8, 0])) and is_balanced(8, loads_of([32, 9, 5]))
  expect not is_balanced(8, loads_of([9, 4])) and not is_balanced(8, loads_of([17, 9, 5, 4]))
}

test "every confirmed row is looked for, and a row that hasn't been sent mustn't be there" {
  changes = List.filled_by(70, number => put("n{number}", number))
  var importer = Importer(Work { changes })
  importer.tick()
  for sent in changes[..3] { importer.receive(:applied(sent.name, sent.number)) }
  check_rows([node_with("", "", changes[..67])], importer)
  expect check_rows([node_with("", "", changes[..68])], importer) fails :row_invented

  missing = each(0..3)
  others = changes[..67].filter(kept => kept.number != missing)
  expect check_rows([node_with("", "", others)], importer) fails :row_lost
}

test "a name is as its last confirmed change left it, or a later one that was sent" {
  changes = List.filled_by(3, number => Change { name: "al", number, value: "v{number}" })
  var importer = Importer(Work { changes })
  importer.tick()
  importer.receive(:applied("al", 1))
  check_rows([node_with("", "", [changes[each(1, 2)]])], importer)
  expect check_rows([node_with("", "", [changes[0]])], importer) fails :row_invented
  changed = Change { ..changes[1], value: "v0" }
  expect check_rows([node_with("", "", [changed])], importer) fails :row_invented
}

test "a row may only be missing after a delete, and has to be once that's confirmed" {
  changes = [put("al"), Change { name: "al", number: 1, value: none }]
  (with_row, without) = ([node_with("", "", changes[..1])], [node_with("", "")])
  var importer = Importer(Work { changes })
  importer.tick()
  importer.receive(:applied("al", 0))
  check_rows(with_row, importer)
  check_rows(without, importer)
  importer.receive(:applied("al", 1))
  check_rows(without, importer)
  expect check_rows(with_row, importer) fails :row_invented
}

test "a scan with a row that's missing, extra, old, doubled or out of order is noticed" {
  changes = [
    Change { name: "al", number: 0, value: "old" },
    put("bo", 1),
    put("cy", 2),
    put("di", 3),
    Change { name: "al", number: 4, value: "new" },
    Change { name: "bo", number: 5, value: none },
    put("ann", 6),
  ]

  scan = Scan { after: 6, range: Range { low: "al", high: "di" } }
  (al, cy) = (Entry { name: "al", value: "new" }, Entry { name: "cy", value: "" })
  var reference = Reference()
  check_scan(edit reference, changes, scan, [al, cy])
  wrong: List<Entry> = each(
    [al],
    [cy, al],
    [al, cy, cy],
    [Entry { ..al, value: "old" }, cy],
    [al, Entry { ..cy, name: "bo" }, cy],
    [al, Entry { ..cy, name: "ann" }, cy],
    [al, cy, Entry { ..cy, name: "di" }],
  )

  expect check_scan(edit reference, changes, scan, wrong) fails :wrong_scan
  expect check_scan(edit reference, changes, Scan { after: 6, range: none }, [al]) fails :wrong_scan
}
