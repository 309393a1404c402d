import ./messages { Report }
import ./policy { Load }
import ./ranges { Range }

fn news(node: Size, version: Size, low: Str, high: Text?) -> Message {
  :news(Report { node, version, load: Load { node, range: Range { low, high }, rows: 0 } })
}

fn Importer.destinations(edit self) -> Text {
  @take_outbox().map(envelope => "{envelope.to}").join(" ")
}

fn Importer.sent_numbers(edit self) -> List<Int> {
  @take_outbox()
    .filter_map(envelope => if envelope.message is :store(row) { some(row.number) } else { none })
    .sorted()
}

test "a row follows the news until it's confirmed" {
  var importer = Importer([Row { name: "mo", number: 0 }])
  importer.tick()
  expect importer.destinations() == ""
  importer.receive(news(0, 0, "", none))
  importer.tick()
  expect importer.destinations() == "node(0)"

  importer.receive(news(0, 1, "", "m"))
  importer.receive(news(1, 1, "m", none))
  importer.tick()
  expect importer.destinations() == "node(1)" and not importer.is_confirmed(0)

  importer.receive(:stored("mo", 0))
  importer.tick()
  expect importer.destinations() == "" and importer.is_confirmed(0) and importer.is_done()
}

test "each confirmation makes room for one more row, however often it's repeated" {
  var importer = Importer(List.filled_by(100, number => Row { name: "{number}", number }))
  importer.receive(news(0, 0, "", none))
  importer.tick()
  expect importer.take_outbox().size == 64
  importer.receive(:stored("7", 7))
  importer.receive(:stored("7", 7))
  expect importer.take_outbox().size == 1 and importer.confirmed_count() == 1
}

test "a late confirmation isn't taken for that of a later row with the same name" {
  var importer = Importer([Row { name: "mo", number: 0 }, Row { name: "mo", number: 1 }])
  importer.tick()
  for _ in 0..2 { importer.receive(:stored("mo", 0)) }
  expect importer.is_confirmed(0) and not importer.is_confirmed(1)
}

test "a delete waits for the earlier puts, and later lines don't wait for it" {
  values: List<Text?> = ["put", none, none, "put"]
  var importer =
    Importer(List.filled_by(4, number => Row { name: "{number}", number, value: values[number] }))

  importer.receive(news(0, 0, "", none))
  importer.tick()
  expect importer.sent_numbers() == [0, 3]
  importer.receive(:stored("0", 0))
  importer.tick()
  expect importer.sent_numbers() == [1, 2, 3]
}
