// A few nodes whose messages a test delivers by hand. Node 0 has the names below b, node 1 has
// those under b, and so on. The first threshold is 8.
type Bench { nodes: List<Node>, mail: Deque<Envelope> = Deque(), sent: List<Envelope> = [] }

fn letter(index: Int) -> Text { "{Char(u8(97 + index))}" }

// Starts nodes that hold these numbers of rows, and that have all heard from each other.
fn Bench.new(counts: [Int]) -> Bench {
  var bench = Bench { nodes: [] }
  for id, count in counts {
    low = if id == 0 { "" } else { letter(id) }
    high: Text? = if id + 1 < counts.size { letter(id + 1) } else { none }
    var node = Node(id, counts.size, 8, Range { low, high })
    for number in 0..count {
      node.holdings.apply(Change { name: "{letter(id)}{number.zero_pad(2)}", number })
    }

    bench.nodes.push(node)
  }

  for id in 0..counts.size { bench.restart(id) }
  bench.deliver_all()
  bench
}

fn Bench.collect(edit self, id: NodeId) {
  for envelope in @nodes[id].take_outbox() {
    @mail.push_back(envelope)
    @sent.push(envelope)
  }
}

fn Bench.restart(edit self, id: NodeId) {
  @nodes[id].restart()
  @collect(id)
}

fn Bench.tick(edit self, id: NodeId) {
  @nodes[id].tick()
  @collect(id)
}

fn Bench.deliver(edit self, envelope: Envelope) {
  :node(id) = envelope.to else return
  @nodes[id].receive(envelope.from, envelope.message)
  @collect(id)
}

fn Bench.deliver_all(edit self) {
  while @mail.pop_front() is some(envelope) { @deliver(envelope) }
}

// Delivers mail until the next message is such a step, and takes that one out.
fn Bench.intercept(edit self, is_wanted: fn(Step) -> Bool) -> Envelope {
  loop {
    envelope = @mail.pop_front() else panic("that step was never sent")
    if envelope.message is :move(_, step) and is_wanted(step) { return envelope }
    @deliver(envelope)
  }
}

// Ticks a node and delivers everything, again and again, until its move is over.
fn Bench.finish(edit self, leader: NodeId) {
  @deliver_all()
  for _ in 0..10 {
    for id in 0..@nodes.size {
      if @nodes[leader].role is not :free and @nodes[id].role is not :free { @tick(id) }
    }

    @deliver_all()
  }

  expect @nodes.all(node => node.role is :free and node.holdings.parcel is none)
}

// Offers a node a row, and returns true if it says that it has stored it.
fn Bench.put(edit self, id: NodeId, name: Str) -> Bool {
  @deliver(Envelope { from: :importer, to: :node(id), message: :apply(Change { name, number: 0 }) })
  @mail.any(envelope => envelope.message is :applied(confirmed, _) and confirmed == name)
}

// Each node's range and row count, in the order of their ids.
fn Bench.loads(self) -> Text {
  @nodes
    .map(node => if node.load() is some(load) { "{load.range}={load.rows}" } else { "none" })
    .join(" ")
}

fn Node.heard_rows(self, peer: NodeId) -> Size? {
  @memory.board.loads().first_where(load => load.node == peer)?.rows
}

test "a node stores a row once, and only if the name is in its range" {
  var bench = Bench([0, 0])
  expect not bench.put(0, "bo")
  expect bench.put(1, "bo") and bench.put(1, "bo")
  expect bench.loads() == "..b=0 b..=1"
}

test "a node that crosses a threshold tells the others" {
  var bench = Bench([8, 7, 8])
  expect bench.put(1, "bo")
  bench.deliver_all()
  expect bench.nodes[0].heard_rows(1) == 7
  expect bench.put(1, "by")
  bench.deliver_all()
  expect bench.nodes[each(0, 2)].heard_rows(1) == 9
}

test "ticks make up for a lost announcement" {
  var bench = Bench([8, 8, 8, 8])
  expect bench.put(0, "al")
  bench.mail.clear()
  for _ in 0..4 { bench.tick(0) }
  bench.deliver_all()
  expect bench.nodes[each(1..4)].heard_rows(0) == 9
}

test "a crash keeps the rows, and the node asks for the news that it forgot" {
  var bench = Bench([3, 5])
  bench.restart(0)
  expect bench.nodes[0].heard_rows(1) is none
  bench.deliver_all()
  expect bench.nodes[0].heard_rows(1) == 5 and bench.loads() == "..b=3 b..=5"
}

test "the row that crosses a threshold starts a slide" {
  var bench = Bench([5, 8, 1])
  expect bench.put(1, "bo")
  bench.deliver_all()
  expect bench.loads() == "..b=5 b..b05=5 b05..=5"
  expect bench.nodes.all(node => node.role is :free)
}

test "a held node turns rows away until it's released" {
  var bench = Bench([12, 0])
  bench.tick(0)
  held = bench.intercept(step => step is :held(_))
  expect not bench.put(0, "al") and not bench.put(1, "bo")
  bench.deliver(held)
  bench.deliver_all()
  expect bench.put(1, "bo")
}

test "a neighbor that turns out to be full is let go" {
  var bench = Bench([12, 4])
  expect bench.put(1, "bo")
  bench.tick(0)
  bench.finish(0)
  expect bench.loads() == "..b=12 b..=5" and bench.nodes[0].moves_led == 1
}

test "of two moves that want one node, the more crowded waits and the other gives up" {
  var bench = Bench([12, 0, 18])
  first = each(0, 2)
  bench.tick(first)
  bench.tick(2 - first)
  bench.finish(2)
  expect bench.loads()
    == if first == 2 { "..b=12 b..c09=9 c09..=9" } else { "..a06=6 a06..c06=12 c06..=12" }
  expect bench.sent.any(envelope => envelope.message is :move(_, :refused)) == (first == 2)
}

test "a hold that arrives after its release is ignored" {
  var bench = Bench([12, 0])
  move = Move { leader: 0, number: 1, rows: 12 }
  for step in [Step.release, Step.hold] {
    bench.deliver(Envelope { from: :node(0), to: :node(1), message: :move(move, step) })
  }

  expect bench.nodes[1].role is :free
}

// Runs node 0's move, but loses one message and may crash a node at that point. Then it delivers
// every message a second time.
fn loads_after_faults(counts: [Int], lost: Int, crashed: NodeId?) -> Text {
  var bench = Bench(counts)
  bench.tick(0)
  for _ in 0..lost {
    if bench.mail.pop_front() is some(envelope) { bench.deliver(envelope) }
  }

  bench.mail.pop_front()
  if crashed is some(id) { bench.restart(id) }
  bench.finish(0)
  for envelope in copy bench.sent { bench.deliver(envelope) }
  bench.finish(0)
  bench.loads()
}

test "a slide has the same result after a loss and a crash at any point, and a replay" {
  crashed: NodeId? = each(none, 0, 1)
  expect loads_after_faults([12, 0], each(0..16), crashed) == "..a06=6 a06..=6"
}

test "a recruit gives its range to its heir, and only then takes half of the crowded node's" {
  var bench = Bench([9, 20, 9, 3, 5])
  bench.tick(1)
  vacated = bench.intercept(step => step is :vacated)
  expect bench.loads() == "..b=9 b..c=20 c..d=9 none d..=8"
  bench.deliver(vacated)
  bench.deliver_all()
  expect bench.loads() == "..b=9 b..b10=10 c..d=9 b10..c=10 d..=8"
}

test "a recruiting move becomes a slide if a neighbor is lighter than the board said" {
  var bench = Bench([9, 20, 2, 3, 5])
  stale = Load { node: 2, range: Range { low: "c", high: "d" }, rows: 9 }
  bench.nodes[1].memory.board = Board()
  bench.nodes[1].hear(Report { node: 2, version: 0, load: stale })
  for peer in [0, 3, 4] { bench.nodes[1].hear(bench.nodes[peer].report()) }
  bench.tick(1)
  expect bench.nodes[1].role is :leading(_, helpers, _) and helpers.sorted() == [0, 2, 3, 4]
  bench.deliver_all()
  expect bench.loads() == "..b=9 b..b11=11 b11..d=11 d..e=3 e..=5"
}

test "a recruit that has filled up since its news stays where it is" {
  var bench = Bench([20, 9, 4])
  expect bench.put(2, "cy")
  bench.tick(0)
  bench.finish(0)
  expect bench.loads() == "..b=20 b..c=9 c..=5" and bench.nodes[0].moves_led == 1
}

test "recruiting has the same result after a loss and a crash at any point, and a replay" {
  crashed: NodeId? = each(none, 0, 1, 2, 3)
  expect loads_after_faults([20, 9, 6, 3], each(0..48), crashed)
    == "..a10=10 b..c=9 c..=9 a10..b=10"
}

test "a move that waits for a node gets it as soon as it's free, without asking again" {
  var bench = Bench([12, 0, 18])
  bench.tick(0)
  bench.tick(2)
  bench.deliver_all()
  expect bench.loads() == "..a06=6 a06..c06=12 c06..=12"
}

test "a leader that crashes after every step still finishes its move" {
  var bench = Bench([20, 9, 6, 3])
  bench.tick(0)
  while bench.mail.pop_front() is some(envelope) {
    bench.deliver(envelope)
    if envelope.to == :node(0) and envelope.message is :move(_, _) { bench.restart(0) }
  }

  expect bench.loads() == "..a10=10 b..c=9 c..=9 a10..b=10" and bench.nodes[0].role is :free
}

fn Bench.ask_to_hold(edit self, id: NodeId, move: Move) {
  @deliver(Envelope { from: :node(move.leader), to: :node(id), message: :move(move, :hold) })
}

test "a leader that finishes its move goes straight to the most crowded of those that wait" {
  var bench = Bench([12, 0, 0, 0])
  bench.tick(0)
  waiting = [Move { leader: 2, number: 1, rows: 40 }, Move { leader: 3, number: 1, rows: 30 }]
  first = each(0, 1)
  bench.ask_to_hold(0, waiting[first])
  bench.ask_to_hold(0, waiting[1 - first])
  bench.deliver_all()
  expect bench.nodes[0].role == :helping(waiting[0], :waiting)
}

test "a leader learns from the answers, and doesn't try the same stale move again" {
  var bench = Bench([12, 4])
  expect bench.put(1, "bo")
  bench.tick(0)
  bench.deliver_all()
  bench.tick(0)
  expect bench.nodes[0].heard_rows(1) == 5 and bench.nodes[0].moves_led == 1
}

test "a node that's offered a row outside its range says what its range is" {
  var bench = Bench([0, 0])
  expect not bench.put(0, "bo")
  expect bench.mail.any(envelope => envelope.to is :importer and envelope.message is :news(_))
}

test "a recruit tells the others as soon as it has given its range away" {
  var bench = Bench([9, 20, 9, 3, 5])
  bench.tick(1)
  _ = bench.intercept(step => step is :vacated)
  expect bench.nodes[0].heard_rows(3) is none
}

// Delivers a put or a delete from the importer, and returns true if the node confirms it.
fn Bench.offer(edit self, id: NodeId, change: Change) -> Bool {
  @deliver(Envelope { from: :importer, to: :node(id), message: :apply(change) })
  is_confirmed = @mail.any(envelope => envelope.message is :applied(_, _))
  @deliver_all()
  is_confirmed
}

test "a node that deletes leave light is slid into" {
  var bench = Bench([12, 5])
  bench.tick(0)
  expect bench.nodes[0].role is :free
  expect bench.offer(1, Change { name: "b00", number: 20, value: none })
  bench.tick(1)
  bench.deliver_all()
  bench.tick(0)
  bench.finish(0)
  expect bench.loads() == "..a08=8 a08..=8"
}

test "late puts and deletes do no harm after their names have moved, and the nodes restarted" {
  var bench = Bench([9, 20, 9, 4, 5])
  changes = [
    Change { name: "d00", number: 20, value: none },
    Change { name: "d01", number: 21, value: none },
    Change { name: "d01", number: 22, value: "back" },
    Change { name: "d02", number: 23, value: "new" },
  ]

  for change in changes { expect bench.offer(3, change) }
  bench.tick(1)
  bench.finish(1)
  expect bench.loads() == "..b=9 b..b10=10 c..d=9 b10..c=10 d..=8"
  bench.restart(4)

  expect not bench.offer(4, Change { name: "d00", number: 0 })
  expect bench.offer(4, changes[1]) and bench.offer(4, Change { name: "d02", number: 2 })
  heir = bench.nodes[4].holdings.shard else panic("the heir has a range")
  expect ["d00", "d01", "d02"].map(name => heir.rows.get(name)?.value) == [none, "back", "new"]
}

// Asks a node for a scan, and returns the range and the names of its answer.
fn Bench.scan(edit self, id: NodeId, low: Str, high: Text?) -> Text {
  @nodes[id].receive(:importer, :scan(7, Range { low, high }))
  [answer] = @nodes[id].take_outbox() else panic("a scan has one answer")
  if answer.message is :news(_) { return "news" }
  :page(7, page) = answer.message else panic("that's no answer to this scan")
  "{page.range}: {page.entries.map(entry => entry.name).join(" ")}"
}

test "a node answers a scan from its start, up to its end or that of the node's range" {
  var bench = Bench([4, 2])
  expect bench.scan(0, "a01", "a03") == "a01..a03: a01 a02"
  expect bench.scan(0, "a02", each(none, "b", "b01")) == "a02..b: a02 a03"
  expect bench.scan(1, "b", none) == "b..: b00 b01" and bench.scan(1, "c", none) == "c..: "
  expect bench.scan(1, "a", none) == "news" and bench.scan(0, "b", none) == "news"
}

test "nodes answer scans in the middle of a move, but not from a parcel" {
  var bench = Bench([12, 1])
  bench.tick(0)
  parcel = bench.intercept(step => step is :parcel(_))
  expect bench.scan(0, "a04", none) == "a04..a07: a04 a05 a06"
  expect bench.scan(each(0, 1), "a10", none) == "news"
  bench.deliver(parcel)
  expect bench.scan(1, "a10", none) == "a10..: a10 a11 b00"
}
