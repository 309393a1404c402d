// Everything that's sent over the network. Any message may be lost, repeated or delivered late.
import ./policy { Load, NodeId }
import ./ranges { Range }
import ./shard { Change, Entry, Shard }

pub type Address = node(NodeId) | importer

pub data Envelope { from: Address, to: Address, message: Message }

// A node's account of itself. A higher version is newer. A recruit between two ranges has no load.
pub data Report { node: NodeId, version: Size, load: Load? }

// One node's part of a scan: all of the rows that are in `range`.
pub data Page { node: NodeId, range: Range, entries: List<Entry> }

pub type Message =
  | apply(Change)  // Asks a node to put a row, or to delete one.
  | applied(name: Text, number: Int)  // That change, or a later one, is on the node's disk.
  | scan(number: Size, Range)  // Asks for as much of the start of this range as the node serves.
  | page(number: Size, Frozen<Page>)
  | news(Report)
  | hello  // The sender has restarted, and wants the receiver's news.
  | move(Move, Step)

// One attempt by a crowded node, the leader, to shed rows. `number` counts the leader's attempts,
// and `rows` is what it held at the start.
pub data Move { leader: NodeId, number: Size, rows: Size }

// When two moves want the same node, the more crowded leader waits and the other gives up. So no
// circle of moves can wait for each other.
pub fn Move.outranks(self, other: Move) -> Bool { (@rows, @leader) > (other.rows, other.leader) }

// Of two leaders' moves exactly one outranks the other, and no circle of moves outrank each other.
pub proof fn moves_are_ranked(a: Move, b: Move, c: Move) {
  claim if a.leader != b.leader { a.outranks(b) != b.outranks(a) }
  claim not a.outranks(a)
  claim if a.outranks(b) and b.outranks(c) { a.outranks(c) }
  claim if a.rows > b.rows { a.outranks(b) }
}

// Each request is repeated until it's answered.
pub type Step =
  | hold  // Keep your rows as they are, and help no other move.
  | held(Report)
  | refused               // The node is busy with a move that outranks this one.
  | vacate(heir: NodeId)  // Give your whole range to this neighbor of yours.
  | vacated
  | parcel(Frozen<Shard>)  // Take this range and its rows.
  | received
  | release  // The move is over, or has been given up.
  | released
