// The rules that each node follows. A node takes one step for each message, timer tick or restart.
// What a step changes on the disk is saved all at once, before any of its messages are sent.
//
// A move has one leader. It holds the nodes that it needs, decides from their exact loads, sees the
// rows across, and releases them. No timeout ever undoes a step, so a slow or crashed node can
// delay a move but can't split it.
part leading, helping, promises

import ./board { Board }
import ./holdings { Holdings, gains_change, gains_shard, has_same_contents, loses_nothing }
import ./messages { Address, Envelope, Message, Move, Page, Report, Step }
import ./policy { Load, NodeId, Threshold }
import ./ranges { Range, Side }
import ./shard { Change, Shard }

pub type NodeCount = Int where it >= 1

pub type Node {
  pub readonly id: NodeId,
  node_count: NodeCount,
  pub readonly first_threshold: Threshold,

  // These are on the disk, and survive a crash.
  pub readonly holdings: Holdings,
  version: Size = 0,  // This goes up whenever the range or the rows that it serves change.
  pub readonly role: Role = :free,
  pub readonly moves_led: Size = 0,
  last_released: Map<NodeId, Size> = Map(),  // Each leader's latest move that's known to be over.

  memory: Memory = Memory {},
}
  claim if @role is :helping(move, _) { not @is_released_from(move) }
  // A node only leads its own latest move.
  claim if @role is :leading(move, _, _) { move.leader == @id and move.number == @moves_led }
  // A recruit has given up its whole range.
  claim if @role is :helping(_, :vacating) { @holdings.shard is none }
  // A node that has confirmed a parcel has none of its own on the way out.
  claim if @role is :helping(_, :received) { @holdings.parcel is none }
  // A leader has a range, and only a leader that's handing over has a range and a parcel at once.
  claim if @role is :leading(_, _, _) { @holdings.shard is not none }
  claim if @holdings.shard is not none and @holdings.parcel is not none {
    @role is :leading(_, _, :handing_over)
  }
  // Each message that a step sends is true of the disk that the step leaves.
  claim every method except [restart, take_outbox, send_to_peers, tell, send] {
    @keeps_outbox_of(old self) and @is_truthful_from(old @memory.outbox.size)
  }
  // Nothing but a put or a delete is answered with a confirmation.
  claim every method except [receive, apply, restart, take_outbox, send_to_peers, tell, send] {
    every at in (old @memory.outbox.size)..@memory.outbox.size {
      @memory.outbox[at].message is not :applied(_, _)
    }
  }
  // A new load has a higher version, so nobody mistakes its news for old news.
  claim every pub method {
    @version > old @version or (@version == old @version and @load() == (old self).load())
  }
  // No move's number is used twice, so an answer can't be taken for that of another move.
  claim every pub method { @moves_led >= old @moves_led }
  // Only a message takes a node through a move, so the cluster's proof covers any other method as
  // it does a tick. One that gave a move up after a timeout would be refused here.
  claim every pub method except [receive] {
    identical(@holdings, old @holdings)
      and identical(@last_released, old @last_released)
      and @id == old @id
      and @first_threshold == old @first_threshold
      and (@role == old @role or @has_begun_move(old self))
  }
  // Not even a crash makes a node forget that it has had a move's parcel.
  claim every pub method {
    every move: Move {
      if (old self).is_past_parcel(move) { @is_past_parcel(move) }
    }
  }

pub type Role = free | leading(Move, helpers: List<NodeId>, Phase) | helping(Move, Stage)

// A leader saves each answer as it comes, so that even one that crashes often gets ahead.
pub type Phase =
  | gathering(held: List<Load>)
  | recruiting(recruit: NodeId, heir: NodeId)
  | handing_over
  | releasing(released: List<NodeId>)

pub type Stage = waiting | vacating | received

pub fn Role.move(self) -> Move? {
  match self {
    :free => none
    :leading(move, _, _) | :helping(move, _) => move
  }
}

// What a crash wipes out.
type Memory {
  board: Board = Board(),
  has_news: Bool = true,       // Something has changed since the node last found no move to make.
  next_to_help: Move? = none,  // The highest-ranking move that is waiting for this node.
  ticks: Size = 0,
  outbox: List<Envelope> = [],
}

pub fn Node.new(
  id: NodeId,
  node_count: NodeCount,
  first_threshold: Threshold,
  range: Range,
) -> Node {
  Node { id, node_count, first_threshold, holdings: Holdings(range) }
}

// Starts the node, for the first time or after a crash.
pub fn Node.restart(edit self) {
  // Everything that's on the disk stays as it is.
  claim identical(self, Node { ..old self, memory: @memory })
  claim @is_truthful_from(0)

  @memory = Memory {}
  @announce()
  @send_to_peers(:hello)
}

pub fn Node.tick(edit self) {
  @repeat_news()
  @send_parcel()
  @send_requests()
  @consider_move()
}

pub fn Node.receive(edit self, from: Address, message: Message) {
  // A node forgets rows only when their taker confirms them, and then only those in the parcel.
  // Otherwise no name goes back to an earlier state, and only something later changes one.
  claim if (old self).is_receipt(from, message) {
    identical(@holdings.shard, old @holdings.shard)
  } else {
    loses_nothing(old @holdings, @holdings)
  }

  // It gains nothing but the change or the parcel that it was sent, and takes all of that or none.
  claim (old self).is_receipt(from, message)
    or has_same_contents(old @holdings, @holdings)
    or (message is :apply(change) and gains_change(old @holdings, @holdings, change))
    or (message is :move(_, :parcel(given)) and gains_shard(old @holdings, @holdings, given.value))

  // A parcel stays just as it was packed, for the same taker, until the receipt ends it.
  claim if (old self).is_receipt(from, message) {
    @holdings.parcel is none
  } else {
    old @holdings.parcel is none or identical(@holdings.parcel, old @holdings.parcel)
  }

  // A free node does make a change that's in its range, unless that's too old.
  claim if message is :apply(change)
      and old @role is :free
      and (old @holdings).serves(change.name) {
    gains_change(old @holdings, @holdings, change)
  }

  // It only confirms the change that it was sent, and a put only if it has a row of that name.
  claim @confirms_only(message, old @memory.outbox.size)

  // Free or busy, a node that serves the start of a scan answers it, for all of it that it serves.
  claim if message is :scan(number, wanted) and @holdings.serves(wanted.low) {
    @memory.outbox.last()?.message is some(:page(answered, page))
      and answered == number
      and every name: Text {
        page.range.covers(name) == (wanted.covers(name) and @holdings.serves(name))
      }
  }

  // A parcel is taken at most once, however many copies arrive and however late.
  claim if message is :move(move, :parcel(_)) {
    identical(@holdings, old @holdings)
      or (not (old self).is_past_parcel(move) and @is_past_parcel(move))
  }

  // It only comes to confirm a move's parcel by taking all of it, and then it keeps what it has.
  claim if @role is :helping(move, :received) {
    if old @role == @role {
      identical(@holdings, old @holdings)
    } else {
      message is :move(sent_in, :parcel(given))
        and sent_in == move
        and gains_shard(old @holdings, @holdings, given.value)
    }
  }

  // While a node takes part in a move, nothing but that move changes its range or its rows.
  claim if (old @role).move() is some(current) {
    identical(@holdings, old @holdings) or (message is :move(move, _) and move == current)
  }

  // A leader's list of loads starts empty, and grows only by an answer to that move's own hold.
  claim if @role is :leading(move, _, :gathering(held)) and @role != old @role {
    @has_begun_move(old self) or (old @role).is_answered(move, message, held)
  }

  // It starts recruiting only if the policy says so, of its own load and those answers.
  claim if @role is :leading(move, _, :recruiting(recruit, heir)) and @role != old @role {
    last policy.choose(first, own, held) returned plan
      and plan == :recruit(recruit, heir)
      and first == @first_threshold
      and own == @load()
      and (old @role).is_answered(move, message, held)
      and policy.has_full_neighbors(first, own, held)
  }

  // A parcel is packed only for a slide that the policy chose, by a recruit for its heir, or for a
  // recruit that has said that it has vacated.
  claim if old @holdings.parcel is none and @holdings.parcel is some(parcel) {
    message is :move(move, step) and @role.move() == move and match old @role {
      :leading(_, _, :gathering(_)) => {
        last policy.choose(first, own, held) returned plan
          and plan is some(:slide(neighbor, side, count))
          and first == @first_threshold
          and own == (old self).load()
          and (old @role).is_answered(move, message, held)
          and parcel.to == neighbor
          and @holdings.has_packed(side, count)
      }
      :helping(_, :waiting) =>
        step is :vacate(heir) and parcel.to == heir and @role is :helping(_, :vacating)
      :leading(_, _, :recruiting(recruit, _)) => {
        step is :vacated
          and parcel.to == recruit
          and @holdings.has_packed(:right, (old @holdings).row_count() / 2)
      }
      else => false
    }
  }

  // A recruit takes nothing until its old range has been given away and confirmed, and then has
  // only the new one. If a parcel did come sooner, Holdings.accept would panic.
  claim if old @role is :helping(_, :vacating) and @holdings.shard is some(kept) {
    old @holdings.shard is none
      and old @holdings.parcel is none
      and message is :move(_, :parcel(given))
      and identical(kept, given.value)
  }

  // A helper stays in a move until its leader releases it.
  claim if old @role is :helping(current, _) {
    @role is :helping(move, _) and move == current
      or (message is :move(ended, :release)
        and ended.leader == current.leader
        and ended.number >= current.number)
  }

  // A leader never goes back to an earlier phase, and releases nobody between its choice and the
  // receipt.
  claim if old @role is :leading(current, helpers, phase) {
    if @role is :leading(move, still_held, next) {
      move == current and still_held == helpers and match phase {
        :gathering(_) => true
        :recruiting(_, _) => next == phase or next is :handing_over
        :handing_over =>
          next == phase or (next is :releasing(_) and (old self).is_receipt(from, message))
        :releasing(_) => next is :releasing(_)
      }
    } else {
      phase is :releasing(_)
    }
  }

  match message {
    :apply(change) => @apply(from, change)
    :scan(number, wanted) => @scan(from, number, wanted)
    :news(report) => @hear(report)
    :hello => @send(from, :news(@report()))
    :move(move, step) => {
      :node(peer) = from else panic("only nodes take part in moves")
      @take_step(peer, move, step)
    }
    :applied(_, _) | :page(_, _) => panic("that message is only sent to the importer")
  }
}

// True if the message confirms this node's parcel, in its current move, and is from the taker.
pub spec fn Node.is_receipt(self, from: Address, message: Message) -> Bool {
  message is :move(move, :received)
    and @role.move() == move
    and @holdings.parcel is some(parcel)
    and from == :node(parcel.to)
}

// True if the node was free, and now leads a move with a new number and no answers.
pub spec fn Node.has_begun_move(self, before: Node) -> Bool {
  before.role is :free
    and @role is :leading(move, _, :gathering(held))
    and held.is_empty()
    and move.leader == @id
    and move.rows == @holdings.row_count()
    and before.moves_led < move.number <= @moves_led
}

// True if this role is gathering for `move`, the message is a held node's answer in that move, and
// `loads` are the earlier answers and this one, which isn't a repeat.
pub spec fn Role.is_answered(self, move: Move, message: Message, loads: [Load]) -> Bool {
  self is :leading(current, _, :gathering(earlier))
    and current == move
    and message is :move(answered, :held(report))
    and answered == move
    and report.load is some(load)
    and loads == earlier + [load]
    and every other in earlier { other.node != report.node }
}

pub spec fn Node.is_past_parcel(self, move: Move) -> Bool {
  @is_released_from(move) or @role == :helping(move, :received)
}

fn Node.take_step(edit self, peer: NodeId, move: Move, step: Step) {
  match step {
    :hold => @on_hold(move)
    :held(report) => @on_held(move, report)
    :refused => @on_refused(move)
    :vacate(heir) => @on_vacate(move, heir)
    :vacated => @on_vacated(move)
    :parcel(given) => @on_parcel(peer, move, given.value)
    :received => @on_received(peer, move)
    :release => @on_release(move)
    :released => @on_released(peer, move)
  }
}

fn Node.send_parcel(edit self) {
  if @role.move() is some(move) and @holdings.parcel is some(parcel) {
    @tell(parcel.to, move, :parcel(parcel.shard))
  }
}

fn Node.on_received(edit self, taker: NodeId, move: Move) {
  if @role.move() != move or @holdings.parcel?.to != taker { return }
  @holdings.drop_parcel()
  if @role is :helping(_, _) { @tell(move.leader, move, :vacated) } else { @enter(:releasing([])) }
}

// Hands over the messages that the last step sent.
pub fn Node.take_outbox(edit self) -> List<Envelope> {
  claim identical(result, (old self).outbox()) and @outbox().is_empty()
  claim identical(self, Node { ..old self, memory: @memory })

  @memory.outbox.take()
}

pub fn Node.load(self) -> Load? {
  @holdings.shard.map(kept => Load { node: @id, range: kept.range, rows: kept.rows.size })
}

fn Node.report(self) -> Report { Report { node: @id, version: @version, load: @load() } }

fn Node.apply(edit self, from: Address, change: Change) {
  claim @confirms_only(:apply(change), old @memory.outbox.size)

  if not @holdings.serves(change.name) {
    @send(from, :news(@report()))
    return
  }

  // A move is decided from loads that mustn't change under it. The importer will ask again.
  if @role is not :free { return }

  threshold = policy.crossed(@first_threshold, @holdings.row_count())
  is_done = @holdings.apply(change)
  @note_change()

  // The importer had its answer to a put that's shut out, before it sent the delete.
  if is_done { @send(from, :applied(change.name, change.number)) }
  if policy.crossed(@first_threshold, @holdings.row_count()) != threshold {
    @announce()
    @consider_move()
  }
}

// A scan changes nothing, so even a node that's part of a move answers it, for what it still
// serves.
fn Node.scan(edit self, from: Address, number: Size, wanted: Range) {
  if @holdings.shard is some(kept) and kept.range.covers(wanted.low) {
    range = kept.range.part_of(wanted)
    @send(from, :page(number, Frozen.of(Page { node: @id, range, entries: kept.list(range) })))
  } else {
    @send(from, :news(@report()))
  }
}

fn Node.note_change(edit self) {
  @version += 1
  @memory.has_news = true
}

fn Node.hear(edit self, report: Report) {
  if @memory.board.post(report) { @memory.has_news = true }
}

fn Node.announce(edit self) {
  @send_to_peers(:news(@report()))
  @send(:importer, :news(@report()))
}

// Makes up for lost announcements. The neighbors and the importer hear at every tick, and the other
// nodes take turns.
fn Node.repeat_news(edit self) {
  var peers = @memory.board.nodes_where(range => {
    @holdings.shard is some(kept) and kept.range.touches(range)
  })

  @memory.ticks += 1
  in_turn = (@id + @memory.ticks) % @node_count
  if in_turn != @id { peers.push_unique(in_turn) }
  for peer in peers { @send(:node(peer), :news(@report())) }
  @send(:importer, :news(@report()))
}

fn Node.send_to_peers(edit self, message: Message) {
  claim @keeps_outbox_of(old self)
  claim every at in (old @memory.outbox.size)..@memory.outbox.size {
    @memory.outbox[at].from == :node(@id) and identical(@memory.outbox[at].message, message)
  }

  for peer in 0..@node_count {
    if peer != @id { @send(:node(peer), message) }
  }
}

fn Node.tell(edit self, peer: NodeId, move: Move, take step: Step) {
  @send(:node(peer), :move(move, step))
}

fn Node.send(edit self, to: Address, take message: Message) {
  @memory.outbox.push(Envelope { from: :node(@id), to, message })
}
