import ./messages { Report }
import ./policy { Load }
import ./work { Scan }

fn news(node: Size, version: Size, low: Str, high: Text?) -> Message {
  :news(Report { node, version, load: Load { node, range: Range { low, high }, rows: 0 } })
}

fn Importer.destinations(edit self) -> Text {
  @take_outbox().map(envelope => "{envelope.to}").join(" ")
}

fn Importer.sent_numbers(edit self) -> List<Int> {
  numbers = @take_outbox().filter_map(envelope => {
    if envelope.message is :apply(change) { some(change.number) } else { none }
  })

  numbers.sorted()
}

test "a change follows the news until it's confirmed" {
  changes: List<Change> = [Change { name: "mo", number: 0 }]
  var importer = Importer(Work { changes })
  importer.tick()
  expect importer.destinations() == ""
  importer.receive(news(0, 0, "", none))
  importer.tick()
  expect importer.destinations() == "node(0)"

  importer.receive(news(0, 1, "", "m"))
  importer.receive(news(1, 1, "m", none))
  importer.tick()
  expect importer.destinations() == "node(1)" and not importer.is_confirmed(0)

  importer.receive(:applied("mo", 0))
  importer.tick()
  expect importer.destinations() == "" and importer.is_confirmed(0) and importer.is_done()
}

test "each confirmation makes room for one more change, however often it's repeated" {
  changes = List.filled_by(100, number => Change { name: "{number}", number })
  var importer = Importer(Work { changes })
  importer.receive(news(0, 0, "", none))
  importer.tick()
  expect importer.take_outbox().size == 64
  importer.receive(:applied("7", 7))
  importer.receive(:applied("7", 7))
  expect importer.take_outbox().size == 1 and importer.confirmed_count() == 1
}

test "a late confirmation isn't taken for that of a later change of the same name" {
  changes: List<Change> = [Change { name: "mo", number: 0 }, Change { name: "mo", number: 1 }]
  var importer = Importer(Work { changes })
  importer.tick()
  for _ in 0..2 { importer.receive(:applied("mo", 0)) }
  expect importer.is_confirmed(0) and not importer.is_confirmed(1)
}

test "a delete waits for the earlier puts, and later lines don't wait for it" {
  values: List<Text?> = ["put", none, none, "put"]
  changes = List.filled_by(4, number => Change { name: "{number}", number, value: values[number] })
  var importer = Importer(Work { changes })
  importer.receive(news(0, 0, "", none))
  importer.tick()
  expect importer.sent_numbers() == [0, 3]
  importer.receive(:applied("0", 0))
  importer.tick()
  expect importer.sent_numbers() == [1, 2, 3]
}

fn page(number: Size, node: NodeId, low: Str, high: Text?, names: [Str]) -> Message {
  entries = names.map(name => Entry { name, value: "" })
  :page(number, Frozen.of(Page { node, range: Range { low, high }, entries }))
}

fn Importer.is_asking(edit self) -> Bool {
  @take_outbox().any(envelope => envelope.message is :scan(_, _))
}

test "a scan waits for earlier changes in its range, and later ones there wait for it" {
  changes = List.filled_by(4, number => Change { name: ["al", "mo", "bo", "my"][number], number })
  scan = Scan { after: 2, range: Range { low: "m", high: "n" } }
  var importer = Importer(Work { changes, scans: [scan] })
  importer.receive(news(0, 0, "", none))
  importer.tick()
  expect not importer.is_asking() and importer.offered == 2
  importer.receive(:applied("mo", 1))
  expect importer.is_asking() and importer.offered == 3
  importer.tick()
  expect importer.is_asking() and importer.offered == 3
  importer.receive(page(0, 0, "m", "n", ["mo"]))
  expect importer.sent_numbers() == [3] and importer.lines_done() == 2
}

test "a scan reads each part of its range once, and ignores the pages of another scan" {
  whole = Scan { after: 0, range: Range { low: "", high: none } }
  var importer = Importer(Work { scans: [whole, Scan { after: 0, range: none }, whole] })
  importer.tick()
  first = page(0, 5, "", "c", ["al"])
  for message in [
    first,
    first,
    page(0, 5, "", "g", ["al", "di"]),
    page(0, 6, "c", "d", []),
    page(0, 7, "d", "m", ["di"]),
    page(0, 5, "m", none, ["mo"]),
    page(0, 5, "", none, ["al"]),
  ] {
    importer.receive(message)
  }

  [listing, empty] = importer.take_listings() else panic("two scans have finished")
  expect listing.entries.map(entry => entry.name) == ["al", "di", "mo"]
  expect listing.givers == Set.of([5, 7]) and empty == Listing {} and not importer.is_done()
}
