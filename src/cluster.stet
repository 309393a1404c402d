// The nodes and the importer together, with the audit watching each step. It knows nothing of time
// or chance, so its caller chooses what happens next.
import ./audit
import ./importer { Importer }
import ./layout { Layout }
import ./messages { Address, Envelope }
import ./node { Node }
import ./policy { Load, NodeId, Threshold }
import ./ranges { Range }
import ./shard { Entry }
import ./work { Work }

// The parcels of one kind that have been sent, each counted once however often it's repeated.
pub data Tally { parcels: Size = 0, rows: Size = 0 }

pub data Moved {
  slid: Tally = Tally {},     // From a crowded node to its neighbor.
  vacated: Tally = Tally {},  // From a recruit to its heir.
  split: Tally = Tally {},    // From a crowded node to its recruit.
}

pub fn Moved.total_rows(self) -> Int { @slid.rows + @vacated.rows + @split.rows }

// The scans that have passed the audit, their rows, and the most nodes that gave rows to one.
pub data Scanned { scans: Size = 0, rows: Size = 0, most_nodes: Size = 0 }

pub type Cluster {
  first_threshold: Threshold,
  pub readonly nodes: List<Node>,
  pub readonly importer: Importer,
  pub readonly stored_rows: Int = 0,
  pub readonly moved: Moved = Moved {},
  pub readonly scanned: Scanned = Scanned {},
  reference: audit.Reference = audit.Reference(),
}

pub fn Cluster.new(first_layout: Layout, first_threshold: Threshold, take work: Work) -> Cluster {
  claim result.has_ranges(first_layout.ranges)

  ranges = first_layout.ranges
  nodes = List.filled_by(ranges.size, id => Node(id, ranges.size, first_threshold, ranges[id]))
  Cluster { first_threshold, nodes, importer: Importer(work) }
}

// True if there's a node for each range, and it serves exactly that one.
pub spec fn Cluster.has_ranges(self, ranges: [Range]) -> Bool {
  @nodes.size == ranges.size and every id, node in @nodes {
    node.id == id and node.holdings.shard is some(kept) and kept.range == ranges[id]
  }
}

// Each of these three takes one step, and returns the messages that it sent.
pub fn Cluster.restart(edit self, id: NodeId) -> List<Envelope> {
  @nodes[id].restart()
  @nodes[id].take_outbox()
}

pub fn Cluster.tick(edit self, address: Address) -> List<Envelope> {
  :node(id) = address else {
    @importer.tick()
    return @importer.take_outbox()
  }

  @nodes[id].tick()
  @nodes[id].take_outbox()
}

pub fn Cluster.deliver(edit self, envelope: Envelope) -> List<Envelope> {
  :node(id) = envelope.to else {
    @importer.receive(envelope.message)
    return @importer.take_outbox()
  }

  before = glance_at(@nodes[id])
  @nodes[id].receive(envelope.from, envelope.message)
  after = glance_at(@nodes[id])
  if envelope.message is :apply(_) {
    // The range audit sorts every shard, and would learn nothing here. Node.receive claims that a
    // change moves no boundary, and the count that the audit expects comes from this very line. The
    // final audit checks what each change left, by name.
    @stored_rows += @nodes[id].holdings.row_count() - (before.load?.rows else 0)
  } else if after != before {
    audit.check_ranges(@nodes, @stored_rows)
    if after.has_parcel and not before.has_parcel { @watch_departure(id) }
  }

  @nodes[id].take_outbox()
}

// Audits the scans that have finished since the last call, and passes on each one's rows in turn.
pub fn Cluster.take_scans<E>(edit self, on_scan: fn([Entry]) fails E) {
  for listing in @importer.take_listings() {
    scan = @importer.work.scans[@scanned.scans]
    audit.check_scan(edit @reference, @importer.work.changes, scan, listing.entries)
    @scanned.scans += 1
    @scanned.rows += listing.entries.size
    @scanned.most_nodes = max(@scanned.most_nodes, listing.givers.size)
    on_scan(listing.entries)
  }
}

// Enough of a node to tell whether a step has changed its holdings.
data Glance { load: Load?, has_parcel: Bool }

fn glance_at(node: Node) -> Glance {
  Glance { load: node.load(), has_parcel: node.holdings.parcel is not none }
}

// Counts the parcel that a node has just packed, and checks that any recruit was needed.
fn Cluster.watch_departure(edit self, giver: NodeId) {
  parcel = @nodes[giver].holdings.parcel else panic("the giver has just packed a parcel")
  move = @nodes[giver].role.move() else panic("rows only leave in a move")

  // A parcel doesn't say what it's for, but only a recruit is ever without a shard: from when it
  // packs its whole range until it takes its new one. So a giver with none is a recruit that's
  // leaving, and a taker with none is a recruit that's waiting. In a slide, both have one.
  if @nodes[giver].holdings.shard is none {
    // The recruit counts where it was, in case it's the very neighbor that could have helped.
    vacated = Load { node: giver, range: parcel.shard.range, rows: parcel.shard.rows.size }
    audit.check_recruit(@first_threshold, in_order(@loads() + [vacated]), move.leader)
    @moved.vacated.add(parcel.shard.rows.size)
  } else if @nodes[parcel.to].holdings.shard is none {
    @moved.split.add(parcel.shard.rows.size)
  } else {
    @moved.slid.add(parcel.shard.rows.size)
  }
}

fn Tally.add(edit self, rows: Size) {
  @parcels += 1
  @rows += rows
}

// What each node serves, in alphabetical order.
pub fn Cluster.loads(self) -> List<Load> { in_order(@nodes.filter_map(node => node.load())) }

fn in_order(loads: [Load]) -> List<Load> { loads.sorted_by(load => load.range.low[..]) }

// True if every line is done, no move is under way, and none is due.
pub fn Cluster.is_settled(self) -> Bool {
  @importer.is_done()
    and @nodes.all(node => node.role is :free and node.holdings.parcel is none)
    and audit.is_balanced(@first_threshold, @loads())
}

// Checks the ranges, and each row by name.
pub fn Cluster.audit(self) {
  // Saying this here keeps the proof of simulation.run short.
  claim if succeeds {
    audit.check_ranges never failed and audit.check_rows never failed
  }

  // Neither check is skipped, and each is made of the whole cluster.
  claim if succeeds {
    last audit.check_ranges(nodes, row_count) returned _
      and identical(nodes, @nodes)
      and row_count == @stored_rows
  }

  claim if succeeds {
    last audit.check_rows(nodes, client) returned _
      and identical(nodes, @nodes)
      and identical(client, @importer)
  }

  audit.check_ranges(@nodes, @stored_rows)
  audit.check_rows(@nodes, @importer)
}
