// The client that feeds rows to the nodes while they rebalance.
import ./board { Board }
import ./messages { Envelope, Message }
import ./shard { Row }

// The most rows that wait for a confirmation at once.
const window = 64

pub type Importer {
  pub readonly rows: List<Row>,
  pub readonly offered: Size = 0,      // The rows from this index on haven't been sent yet.
  unconfirmed: Map<Int, Row> = Map(),  // By number, since several may have one name.
  board: Board = Board(),
  outbox: List<Envelope> = [],
}

// The rows need different numbers, from 0. Unless they're all puts of different names, they have to
// be in the order of those numbers.
pub fn Importer.new(take rows: List<Row>) -> Importer { Importer { rows } }

pub fn Importer.confirmed_count(self) -> Int { @offered - @unconfirmed.size }

pub fn Importer.is_done(self) -> Bool { @confirmed_count() == @rows.size }

// True if a node has said that the row at this index, or a later one of its name, is on its disk.
pub fn Importer.is_confirmed(self, index: Int) -> Bool {
  index < @offered and not @unconfirmed.has(@rows[index].number)
}

// Sends each unconfirmed row again, since it may have been lost, or have met a busy or wrong node.
pub fn Importer.tick(edit self) {
  for row in @unconfirmed.values() { @send(row) }
  @fill_window()
}

pub fn Importer.receive(edit self, message: Message) {
  match message {
    :stored(_, number) => {
      _ = @unconfirmed.swap_remove(number)
      @fill_window()
    }
    :news(report) => @board.post(report)
    :page(_, _) => panic("no scan was sent")
    :store(_) | :scan(_, _) | :hello | :move(_, _) => panic("that message is only sent to nodes")
  }
}

// Hands over the messages that the last step sent.
pub fn Importer.take_outbox(edit self) -> List<Envelope> { @outbox.take() }

fn Importer.fill_window(edit self) {
  while @unconfirmed.size < window and @rows.get(@offered) is some(row) {
    @offered += 1
    @unconfirmed[row.number] = row
    @send(row)
  }
}

// A row whose owner isn't known waits for a later tick.
fn Importer.send(edit self, row: Row) {
  // So does a delete, until the earlier puts are in, since it would shut them out of its range.
  if row.value is none
      and @unconfirmed.any((number, other) => number < row.number and other.value is not none) {
    return
  }

  owner = @board.nodes_where(range => range.covers(row.name)).first() else return
  @outbox.push(Envelope { from: :importer, to: :node(owner), message: :store(row) })
}
