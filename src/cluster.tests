// These play the worst network that they can. Any message that was ever sent may arrive at any
// time, any number of times or never, and any node may restart between two steps.
import random

type Adversary {
  cluster: Cluster,
  rng: random.Rng,
  in_flight: List<Envelope> = [],
  past_steps: List<Envelope> = [],  // Every message of every move so far.
}

fn Adversary.post(edit self, take sent: List<Envelope>) {
  @past_steps.append(sent.filter(envelope => envelope.message is :move(_, _)))
  @in_flight.append(sent)
}

fn Adversary.take_any(edit self) -> Envelope? {
  if @in_flight.is_empty() { none } else { @in_flight.swap_remove(@rng.below(@in_flight.size)) }
}

fn Adversary.misbehave(edit self) {
  id = @rng.below(@cluster.nodes.size)
  match @rng.below(100) {
    0 => @post(@cluster.restart(id))
    1 => @post(@cluster.tick(:importer))
    2..=5 => @post(@cluster.tick(:node(id)))
    6..=15 => { _ = @take_any() }
    16..=30 => if @rng.choice(@past_steps) is some(envelope) { @post(@cluster.deliver(envelope)) }
    else => if @take_any() is some(envelope) { @post(@cluster.deliver(envelope)) }
  }
}

// Ticks everyone, and delivers every message, though still in any order.
fn Adversary.behave(edit self) {
  @post(@cluster.tick(:importer))
  for id in 0..@cluster.nodes.size { @post(@cluster.tick(:node(id))) }
  while @take_any() is some(envelope) { @post(@cluster.deliver(envelope)) }
}

const row_count = 40

// Audits the cluster after every step, and then lets it settle.
fn play(seed: Int, node_count: NodeCount, threshold: Threshold, hot: names.Letters) -> Moved {
  var rng = random.new(seed)
  rows = names.make_rows(edit rng, row_count, hot, 90)
  var game = Adversary { cluster: Cluster(node_count, threshold, rows), rng }
  for _ in 0..3000 {
    game.misbehave()
    audit.check_ranges(game.cluster.nodes, game.cluster.stored_rows)
  }

  game.cluster.audit()
  for _ in 0..200 {
    if not game.cluster.is_settled() { game.behave() }
  }

  expect game.cluster.is_settled()
  game.cluster.audit()

  // Scanning the nodes in order gives the sorted directory, and nobody is left without a range.
  loads = game.cluster.loads()
  scan = loads.flat_map(load => game.cluster.nodes[load.node].holdings.shard?.rows.keys() else [])
  expect scan == rows.map(row => row.name).sorted() and loads.size == node_count
  expect loads.all(a => a.rows <= threshold or loads.all(b => a.rows < 8 * b.rows))
  game.cluster.moved
}

type FewNodes = Int where 1 <= it <= 7
type LowThreshold = Int where 1 <= it <= 5

test "no order of faults breaks a rule, or keeps the nodes from settling afterward" (
  seed: Int,
  node_count: FewNodes,
  threshold: LowThreshold,
  has_two_piles: Bool,
) {
  _ = play(seed, node_count, threshold, if has_two_piles { "cp" } else { "a" })
}

test "nodes whose timers tick together don't keep a waiting move from its helpers" {
  _ = play(1, 7, 1, "a")
}

test "those games include slides and recruits" {
  games = List.filled_by(10, seed => play(seed, 7, 2, "a"))
  expect games.sum(moved => moved.slid.parcels) >= 10
  expect games.sum(moved => moved.vacated.parcels) >= 10
  expect games.all(moved => moved.vacated.parcels == moved.split.parcels)
}
