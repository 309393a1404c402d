// The latest news from each node. It may be out of date, so it only suggests whom to ask.
import ./messages { Report }
import ./policy { Load, NodeId }
import ./ranges { Range }

pub type Board { reports: Map<NodeId, Report> = Map() }

pub fn Board.new() -> Board { Board {} }

// Returns false, and changes nothing, if the board already has this report or a newer one.
pub fn Board.post(edit self, report: Report) -> ignorable Bool {
  if @reports.get(report.node) is some(known) and known.version >= report.version { return false }
  @reports[report.node] = report
  true
}

pub fn Board.loads(self) -> List<Load> { @reports.filter_map((_, report) => report.load) }

// The nodes whose ranges are said to pass this test.
pub fn Board.nodes_where(self, is_wanted: fn(Range) -> Bool) -> List<NodeId> {
  @reports.filter_map((node, report) => {
    if report.load is some(load) and is_wanted(load.range) { some(node) } else { none }
  })
}

test "late news doesn't replace newer news" {
  var board = Board()
  load = Load { node: 3, range: Range { low: "f", high: "m" }, rows: 7 }
  expect board.post(Report { node: 3, version: 2, load })
  expect not board.post(Report { node: 3, version: each(1, 2), load: none })
  expect board.loads() == [load] and board.nodes_where(range => range.covers("g")) == [3]
  expect board.post(Report { node: 3, version: 3, load: none })
  expect board.loads().is_empty()
}
