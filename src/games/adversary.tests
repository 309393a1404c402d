// Plays the worst network that it can, for the tests in this folder. Any message that was ever sent
// may arrive at any time, any number of times or never, and any node may restart between two steps.
import random
import ../cluster { Cluster }
import ../layout { Layout }
import ../made_up { Letters }
import ../messages { Address, Envelope }
import ../node { NodeCount }
import ../policy { Threshold }
import ../work { Work }

// A game has only a few dozen rows, so with more nodes or higher thresholds few would move.
pub type GameNodes = Int where 1 <= it <= 7
pub type GameThreshold = Int where 1 <= it <= 5

pub type Adversary {
  pub cluster: Cluster,
  rng: random.Rng,
  in_flight: List<Envelope> = [],
  pub readonly past_steps: List<Envelope> = [],  // Every message of every move so far.
  past_lines: List<Envelope> = [],  // Every put, delete and scan so far, and every answer to one.
}

pub fn Adversary.new(
  take rng: random.Rng,
  node_count: NodeCount,
  threshold: Threshold,
  take work: Work,
) -> Adversary {
  Adversary { cluster: Cluster(Layout.even(node_count), threshold, work), rng }
}

// A game whose work is 40 made-up rows.
pub fn Adversary.for_import(
  seed: Int,
  node_count: NodeCount,
  threshold: Threshold,
  hot: Letters,
) -> Adversary {
  var rng = random.new(seed)
  work = Work { source: :made_up, changes: made_up.make_puts(edit rng, 40, hot, 90) }
  Adversary(rng, node_count, threshold, work)
}

fn Adversary.post(edit self, take sent: List<Envelope>) {
  @past_steps.append(sent.filter(envelope => envelope.message is :move(_, _)))
  @past_lines.append(
    sent.filter(
      envelope => envelope.message is :apply(_) | :applied(_, _) | :scan(_, _) | :page(_, _)
    )
  )

  @in_flight.append(sent)
}

fn Adversary.take_any(edit self) -> Envelope? {
  if @in_flight.is_empty() { none } else { @in_flight.swap_remove(@rng.below(@in_flight.size)) }
}

pub fn Adversary.misbehave(edit self) {
  id = @rng.below(@cluster.nodes.size)
  match @rng.below(100) {
    0 => @post(@cluster.restart(id))
    1 => @post(@cluster.tick(:importer))
    2..=5 => @post(@cluster.tick(:node(id)))
    6..=15 => { _ = @take_any() }
    16..=30 => if @rng.choice(@past_steps) is some(envelope) { @post(@cluster.deliver(envelope)) }
    else => if @take_any() is some(envelope) { @post(@cluster.deliver(envelope)) }
  }
}

// Delivers an old put, delete, scan or answer again. A request goes to any node, so it also reaches
// the one that its name has moved to.
pub fn Adversary.repeat_line(edit self) {
  envelope = @rng.choice(@past_lines) else return
  to: Address = if envelope.to is :importer {
    :importer
  } else {
    :node(@rng.below(@cluster.nodes.size))
  }

  @post(@cluster.deliver(Envelope { ..envelope, to }))
}

// Ticks everyone, and delivers every message, though still in any order.
fn Adversary.behave(edit self) {
  @post(@cluster.tick(:importer))
  for id in 0..@cluster.nodes.size { @post(@cluster.tick(:node(id))) }
  while @take_any() is some(envelope) { @post(@cluster.deliver(envelope)) }
}

// Stops the faults, and gives the nodes time to settle.
pub fn Adversary.let_settle(edit self) {
  for _ in 0..200 {
    if not @cluster.is_settled() { @behave() }
  }
}
