// What each message promises about its sender's disk. The claims on Node say that it's true.
part of node

pub spec fn Node.outbox(self) -> [Envelope] { @memory.outbox }

spec fn Node.keeps_outbox_of(self, before: Node) -> Bool {
  before.memory.outbox.size <= @memory.outbox.size and every at in 0..before.memory.outbox.size {
    identical(@memory.outbox[at], before.memory.outbox[at])
  }
}

spec fn Node.is_truthful_from(self, first: Int) -> Bool {
  every at in first..@memory.outbox.size { @may_send(@memory.outbox[at]) }
}

pub spec fn Node.may_send(self, envelope: Envelope) -> Bool {
  envelope.from == :node(@id) and match envelope.message {
    :apply(_) | :scan(_, _) => false
    :applied(name, number) => @holdings.serves(name) and @holdings.latest(name) >= number
    :page(_, page) => page.node == @id and @serves_page(page.value)
    :news(report) => @is_described_by(report)
    :hello => true
    :move(move, step) => envelope.to is :node(peer) and @may_tell(peer, move, step)
  }
}

// True if each confirmation from `first` on is of the change in `request`, and isn't for a put
// whose name has no row.
pub spec fn Node.confirms_only(self, request: Message, first: Int) -> Bool {
  every at in first..@memory.outbox.size {
    @memory.outbox[at].message is not :applied(name, number)
      or (request is :apply(change)
        and change.name == name
        and change.number == number
        and (change.value is none or @holdings.stored(name) is not none))
  }
}

// True if the node serves all of the page's range, and has just the page's rows there.
pub spec fn Node.serves_page(self, page: Page) -> Bool {
  @holdings.shard is some(kept)
    and kept.is_listed_by(page.range, page.entries)
    and every name: Text { not page.range.covers(name) or kept.range.covers(name) }
}

spec fn Node.may_tell(self, peer: NodeId, move: Move, step: Step) -> Bool {
  match step {
    :hold => @role is :leading(led, helpers, :gathering(_)) and led == move and helpers.has(peer)
    :held(report) => peer == move.leader and @role.move() == move and @is_described_by(report)
    :refused => peer == move.leader and @role.move() is some(current) and current.outranks(move)
    :vacate(heir) =>
      @role is :leading(led, _, phase) and led == move and phase == :recruiting(peer, heir)
    :vacated => peer == move.leader
      and @role.move() == move
      and @holdings.shard is none
      and @holdings.parcel is none
    :parcel(given) => @role.move() == move
      and @holdings.parcel is some(parcel)
      and parcel.to == peer
      and identical(parcel.shard, given)
    :received => @role == :helping(move, :received)
    :release =>
      @role is :leading(led, _, :releasing(_)) and led == move and @holdings.parcel is none
    :released => peer == move.leader and @is_released_from(move)
  }
}

// True if the report gives exactly the range and the number of rows that this node serves.
spec fn Node.is_described_by(self, report: Report) -> Bool {
  report.node == @id
    and report.version == @version
    and if @holdings.shard is some(kept) {
      report.load is some(load)
        and load.node == @id
        and load.range == kept.range
        and load.rows == kept.rows.size
    } else {
      report.load is none
    }
}
