// A few nodes whose messages a test delivers by hand. Node 0 has the names below b, node 1 has
// those under b, and so on. The first threshold is 8.
type Bench { nodes: List<Node>, mail: Deque<Envelope> = Deque() }

fn letter(index: Int) -> Text { "{Char(u8(97 + index))}" }

// Starts nodes that hold these numbers of rows, and that have all heard from each other.
fn Bench.new(counts: [Int]) -> Bench {
  var bench = Bench { nodes: [] }
  for id, count in counts {
    low = if id == 0 { "" } else { letter(id) }
    high: Text? = if id + 1 < counts.size { letter(id + 1) } else { none }
    var node = Node(id, counts.size, 8, Range { low, high })
    for number in 0..count {
      node.holdings.insert(Row { name: "{letter(id)}{number.zero_pad(2)}", number })
    }

    bench.nodes.push(node)
  }

  for id in 0..counts.size { bench.restart(id) }
  bench.deliver_all()
  bench
}

fn Bench.collect(edit self, id: NodeId) {
  for envelope in @nodes[id].take_outbox() { @mail.push_back(envelope) }
}

fn Bench.restart(edit self, id: NodeId) {
  @nodes[id].restart()
  @collect(id)
}

fn Bench.tick(edit self, id: NodeId) {
  @nodes[id].tick()
  @collect(id)
}

fn Bench.deliver(edit self, envelope: Envelope) {
  :node(id) = envelope.to else return
  @nodes[id].receive(envelope.from, envelope.message)
  @collect(id)
}

fn Bench.deliver_all(edit self) {
  while @mail.pop_front() is some(envelope) { @deliver(envelope) }
}

// Offers a node a row, and returns true if it says that it has stored it.
fn Bench.store(edit self, id: NodeId, name: Str) -> Bool {
  @deliver(Envelope { from: :importer, to: :node(id), message: :store(Row { name, number: 0 }) })
  @mail.any(envelope => envelope.message is :stored(stored) and stored == name)
}

// Each node's range and row count, in the order of their ids.
fn Bench.layout(self) -> Text {
  @nodes
    .map(node => if node.load() is some(load) { "{load.range}={load.rows}" } else { "none" })
    .join(" ")
}

fn Node.heard_rows(self, peer: NodeId) -> Size? {
  @memory.board.loads().first_where(load => load.node == peer)?.rows
}

test "a node stores a row once, and only if the name is in its range" {
  var bench = Bench([0, 0])
  expect not bench.store(0, "bo")
  expect bench.store(1, "bo") and bench.store(1, "bo")
  expect bench.layout() == "..b=0 b..=1"
}

test "a node that crosses a threshold tells the others" {
  var bench = Bench([8, 7, 8])
  expect bench.store(1, "bo")
  bench.deliver_all()
  expect bench.nodes[0].heard_rows(1) == 7
  expect bench.store(1, "by")
  bench.deliver_all()
  expect bench.nodes[each(0, 2)].heard_rows(1) == 9
}

test "ticks make up for a lost announcement" {
  var bench = Bench([8, 8, 8, 8])
  expect bench.store(0, "al")
  bench.mail.clear()
  for _ in 0..4 { bench.tick(0) }
  bench.deliver_all()
  expect bench.nodes[each(1..4)].heard_rows(0) == 9
}

test "a crash keeps the rows, and the node asks for the news that it forgot" {
  var bench = Bench([3, 5])
  bench.restart(0)
  expect bench.nodes[0].heard_rows(1) is none
  bench.deliver_all()
  expect bench.nodes[0].heard_rows(1) == 5 and bench.layout() == "..b=3 b..=5"
}
