// The rules that each node follows. A node takes one step for each message, timer tick or restart.
// What a step changes on the disk is saved all at once, before any of its messages are sent.
import ./board { Board }
import ./holdings { Holdings, loses_nothing }
import ./messages { Address, Envelope, Message, Report }
import ./policy { Load, NodeId, Threshold }
import ./ranges { Range }
import ./shard { Row }

pub type NodeCount = Size where it >= 1

pub type Node {
  pub readonly id: NodeId,
  node_count: NodeCount,
  first_threshold: Threshold,

  // These are on the disk, and survive a crash.
  pub readonly holdings: Holdings,
  version: Size = 0,  // This goes up whenever the holdings change.

  memory: Memory = Memory {},
}

// What a crash wipes out.
type Memory { board: Board = Board(), ticks: Size = 0, outbox: List<Envelope> = [] }

pub fn Node.new(
  id: NodeId,
  node_count: NodeCount,
  first_threshold: Threshold,
  range: Range,
) -> Node {
  Node { id, node_count, first_threshold, holdings: Holdings(range) }
}

// Starts the node, for the first time or after a crash.
pub fn Node.restart(edit self) {
  claim identical(@holdings, old @holdings)

  @memory = Memory {}
  @announce()
  @send_to_peers(:hello)
}

pub fn Node.tick(edit self) {
  claim loses_nothing(old @holdings, @holdings)

  @repeat_news()
}

pub fn Node.receive(edit self, from: Address, message: Message) {
  claim loses_nothing(old @holdings, @holdings)

  match message {
    :store(row) => @store(from, row)
    :news(report) => @memory.board.post(report)
    :hello => @send(from, :news(@report()))
    :stored(_) => panic("only the importer is told that a row is stored")
  }
}

// Hands over the messages that the last step sent.
pub fn Node.take_outbox(edit self) -> List<Envelope> { @memory.outbox.take() }

pub fn Node.load(self) -> Load? {
  @holdings.shard.map(kept => Load { node: @id, range: kept.range, rows: kept.rows.size })
}

fn Node.report(self) -> Report { Report { node: @id, version: @version, load: @load() } }

fn Node.store(edit self, from: Address, row: Row) {
  if not @holdings.serves(row.name) {
    @send(from, :news(@report()))
    return
  }

  threshold = policy.crossed(@first_threshold, @holdings.row_count())
  @holdings.insert(row)
  @version += 1
  @send(from, :stored(row.name))
  if policy.crossed(@first_threshold, @holdings.row_count()) != threshold { @announce() }
}

fn Node.announce(edit self) {
  @send_to_peers(:news(@report()))
  @send(:importer, :news(@report()))
}

// Makes up for lost announcements. The neighbors and the importer hear at every tick, and the other
// nodes take turns.
fn Node.repeat_news(edit self) {
  var peers = @memory.board.nodes_where(range => {
    @holdings.shard is some(kept) and kept.range.touches(range)
  })

  @memory.ticks += 1
  in_turn = (@id + @memory.ticks) % @node_count
  if in_turn != @id { peers.push_unique(in_turn) }
  for peer in peers { @send(:node(peer), :news(@report())) }
  @send(:importer, :news(@report()))
}

fn Node.send_to_peers(edit self, message: Message) {
  for peer in 0..@node_count {
    if peer != @id { @send(:node(peer), message) }
  }
}

fn Node.send(edit self, to: Address, take message: Message) {
  @memory.outbox.push(Envelope { from: :node(@id), to, message })
}
