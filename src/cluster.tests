// These play the worst network that they can. Any message that was ever sent may arrive at any
// time, any number of times or never, and any node may restart between two steps.
import random
import ./messages { Move, Page, Step }
import ./model
import ./made_up
import ./network { Traffic }
import ./node { NodeCount }
import ./replay_file
import ./summary
import ./ranges { Range }
import ./shard { Change, Shard }
import ./simulation { Crashes, Outcome }
import ./work { Scan }

type Adversary {
  cluster: Cluster,
  rng: random.Rng,
  in_flight: List<Envelope> = [],
  past_steps: List<Envelope> = [],  // Every message of every move so far.
  past_lines: List<Envelope> = [],  // Every put, delete and scan so far, and every answer to one.
}

fn Adversary.post(edit self, take sent: List<Envelope>) {
  @past_steps.append(sent.filter(envelope => envelope.message is :move(_, _)))
  @past_lines.append(
    sent.filter(
      envelope => envelope.message is :apply(_) | :applied(_, _) | :scan(_, _) | :page(_, _)
    )
  )

  @in_flight.append(sent)
}

fn Adversary.take_any(edit self) -> Envelope? {
  if @in_flight.is_empty() { none } else { @in_flight.swap_remove(@rng.below(@in_flight.size)) }
}

fn Adversary.misbehave(edit self) {
  id = @rng.below(@cluster.nodes.size)
  match @rng.below(100) {
    0 => @post(@cluster.restart(id))
    1 => @post(@cluster.tick(:importer))
    2..=5 => @post(@cluster.tick(:node(id)))
    6..=15 => { _ = @take_any() }
    16..=30 => if @rng.choice(@past_steps) is some(envelope) { @post(@cluster.deliver(envelope)) }
    else => if @take_any() is some(envelope) { @post(@cluster.deliver(envelope)) }
  }
}

// Ticks everyone, and delivers every message, though still in any order.
fn Adversary.behave(edit self) {
  @post(@cluster.tick(:importer))
  for id in 0..@cluster.nodes.size { @post(@cluster.tick(:node(id))) }
  while @take_any() is some(envelope) { @post(@cluster.deliver(envelope)) }
}

// Works out what has moved from the messages alone. The cluster's own count looks at the disks.
fn Adversary.moved_by_mail(self) -> Moved {
  var parcels = Map<(Move, NodeId), Size>(), recruiting = Set<Move>()
  for envelope in @past_steps {
    (:node(sender), :move(move, step)) = (envelope.from, envelope.message) else continue
    if step is :vacate(_) { recruiting.add(move) }
    if step is :parcel(shard) { parcels[(move, sender)] = shard.rows.size }
  }

  var moved = Moved {}
  for (move, giver), rows in parcels {
    edit tally = if not recruiting.has(move) {
      moved.slid
    } else if giver == move.leader {
      moved.split
    } else {
      moved.vacated
    }

    tally = Tally { parcels: tally.parcels + 1, rows: tally.rows + rows }
  }

  moved
}

const row_count = 40

// Audits the cluster after every step, and then lets it settle.
fn play(seed: Int, node_count: NodeCount, threshold: Threshold, hot: made_up.Letters) -> Moved {
  var rng = random.new(seed)
  puts = made_up.make_puts(edit rng, row_count, hot, 90)
  var game = Adversary {
    cluster: Cluster(Layout.even(node_count), threshold, Work { source: :made_up, changes: puts }),
    rng,
  }

  for _ in 0..3000 {
    game.misbehave()
    audit.check_ranges(game.cluster.nodes, game.cluster.stored_rows)
  }

  game.cluster.audit()
  for _ in 0..200 {
    if not game.cluster.is_settled() { game.behave() }
  }

  expect game.cluster.is_settled()
  game.cluster.audit()

  // Scanning the nodes in order gives the sorted directory, and nobody is left without a range.
  loads = game.cluster.loads()
  scan = loads.flat_map(load => game.cluster.nodes[load.node].holdings.shard?.rows.keys() else [])
  expect scan == puts.map(put => put.name).sorted() and loads.size == node_count
  expect loads.all(a => a.rows <= threshold or loads.all(b => a.rows < 8 * b.rows))
  expect game.cluster.moved == game.moved_by_mail()
  game.cluster.moved
}

type FewNodes = Int where 1 <= it <= 7
type LowThreshold = Int where 1 <= it <= 5

test "no order of faults breaks a rule, or keeps the nodes from settling afterward" (
  seed: Int,
  node_count: FewNodes,
  threshold: LowThreshold,
  has_two_piles: Bool,
) {
  _ = play(seed, node_count, threshold, if has_two_piles { "cp" } else { "a" })
}

test "nodes whose timers tick together don't keep a waiting move from its helpers" {
  _ = play(1, 7, 1, "a")
}

test "those games include slides and recruits" {
  games = List.filled_by(10, seed => play(seed, 7, 2, "a"))
  expect games.sum(moved => moved.slid.parcels) >= 10
  expect games.sum(moved => moved.vacated.parcels) >= 10
  expect games.all(moved => moved.vacated.parcels == moved.split.parcels)
}

// Delivers an old put, delete, scan or answer again. A request goes to any node, so it also reaches
// the one that its name has moved to.
fn Adversary.repeat_line(edit self) {
  envelope = @rng.choice(@past_lines) else return
  to: Address = if envelope.to is :importer {
    :importer
  } else {
    :node(@rng.below(@cluster.nodes.size))
  }

  @post(@cluster.deliver(Envelope { ..envelope, to }))
}

// Returns how many scans finished while a parcel was on its way.
fn play_replay(seed: Int, node_count: NodeCount, threshold: Threshold) -> Int {
  var rng = random.new(seed), printed = "", scans_in_moves = 0
  file = model.make_file(edit rng, 80)
  work = replay_file.parse(file)
  var game = Adversary { cluster: Cluster(Layout.even(node_count), threshold, work), rng }

  for step in 0..6000 {
    if step % 8 == 0 { game.repeat_line() } else { game.misbehave() }
    is_moving = game.cluster.nodes.any(node => node.holdings.parcel is not none)
    game.cluster.take_scans(scan => {
      printed.add(summary.describe_scan(scan))
      if is_moving { scans_in_moves += 1 }
    })
  }

  game.cluster.audit()
  for _ in 0..200 {
    if not game.cluster.is_settled() { game.behave() }
  }

  for _ in 0..200 { game.repeat_line() }
  game.cluster.take_scans(scan => printed.add(summary.describe_scan(scan)))
  game.cluster.audit()
  expected = model.replay(file)
  expect game.cluster.is_settled() and printed == expected.printed
  expect game.cluster.stored_rows == expected.directory.size
  scans_in_moves
}

test "no order of faults gives a wrong scan, or undoes a put or a delete" (
  seed: Int,
  node_count: FewNodes,
  threshold: LowThreshold,
) {
  set_time_limit(120s)
  _ = play_replay(seed, node_count, threshold)
}

test "those games include scans that finish in the middle of a move" {
  expect List.filled_by(20, seed => play_replay(seed, 5, 1)).sum() >= 5
}

// Works out the chart's lines, without their bars. It goes by the messages to tell whether a parcel
// has been taken, where the program goes by the taker's disk.
fn Adversary.true_chart(self) -> List<(Range, Text)> {
  var lines = List<(Range, Text)>()
  for node in @cluster.nodes {
    if node.holdings.shard is some(kept) {
      lines.push((kept.range, "{node.id} {start_and_rows(kept)}"))
    }

    (some(parcel), some(move)) = (node.holdings.parcel, node.role.move()) else continue
    receipt = Envelope {
      from: :node(parcel.to),
      to: :node(node.id),
      message: :move(move, :received),
    }

    if not @past_steps.has(receipt) {
      way = "on its way from node {node.id} to node {parcel.to}"
      lines.push((parcel.shard.range, "- {start_and_rows(parcel.shard.value)} {way}"))
    }
  }

  lines.sorted_by(((range, _)) => range.low[..])
}

fn start_and_rows(shard: Shard) -> Text {
  "{if shard.range.low == "" { "(start)" } else { shard.range.low }} {shard.rows.size}"
}

// The lines that a stall right now would chart, without their bars or padding.
fn printed_chart(cluster: Cluster) -> List<Text> {
  report = summary.describe(Outcome {
    is_settled: false,
    elapsed: 1s,
    first_layout: Layout.even(cluster.nodes.size),
    cluster,
    traffic: Traffic {},
    crashes: Crashes {},
  })

  report.cut_text("\n\n").0.lines()[1..].map(line => line.replace("#", "").words().list().join(" "))
}

// Checks the chart after each step. Returns how many parcels it saw before they were taken, and how
// many after.
fn play_charts(seed: Int, node_count: NodeCount, threshold: Threshold) -> (Int, Int) {
  var rng = random.new(seed), untaken = 0, taken = 0
  puts = made_up.make_puts(edit rng, row_count, "cp", 90)
  var game = Adversary {
    cluster: Cluster(Layout.even(node_count), threshold, Work { source: :made_up, changes: puts }),
    rng,
  }

  for _ in 0..2000 {
    game.misbehave()
    expected = game.true_chart()
    expect printed_chart(game.cluster) == expected.map(line => line.1)

    // A reader takes each line to end where the next one starts.
    expect expected[0].0.low == ""
    for at, (range, _) in expected { expect range.high == expected.get(at + 1)?.0.low }

    on_their_way = expected.count(line => line.1.starts_with("-"))
    untaken += on_their_way
    taken += game.cluster.nodes.count(node => node.holdings.parcel is not none) - on_their_way
  }

  (untaken, taken)
}

test "whenever a run stops, each name is in one line of the chart, which says where it is" (
  seed: Int,
  node_count: FewNodes,
  threshold: LowThreshold,
) {
  set_time_limit(120s)
  _ = play_charts(seed, node_count, threshold)
}

test "those games include parcels that haven't been taken, and ones whose giver hasn't heard" {
  games = List.filled_by(10, seed => play_charts(seed, 7, 1))
  expect games.count(game => game.0 > 0 and game.1 > 0) >= 5
}

// Honest nodes never set the audit off, so the tests below forge messages to make them break a
// rule.

// Four nodes, whose ranges start at "", g, n and t, hold these numbers of rows. They hear no news,
// so they start no moves. The first threshold is 4.
fn cluster_with(counts: [Int; 4]) -> Cluster {
  var puts = List<Change>()
  for id, letter in ["a", "g", "n", "t"] {
    for _ in 0..counts[id] {
      puts.push(Change { name: "{letter}{puts.size}", number: puts.size })
    }
  }

  var cluster = Cluster(Layout.even(4), 4, Work { source: :made_up, changes: puts })
  _ = cluster.tick(:importer)
  for put in puts {
    for id in 0..4 { cluster.offer(id, put) }
  }

  cluster
}

fn Cluster.offer(edit self, id: NodeId, put: Change) {
  for reply in @deliver(Envelope { from: :importer, to: :node(id), message: :apply(put) }) {
    if reply.to is :importer { _ = @deliver(reply) }
  }
}

// Delivers a step of a move that node 0 never started.
fn Cluster.forge(edit self, from: NodeId, to: NodeId, step: Step) {
  move = Move { leader: 0, number: 1, rows: 9 }
  _ = @deliver(Envelope { from: :node(from), to: :node(to), message: :move(move, step) })
}

// Has node 3 pack its whole range for node 2, and holds node 2.
fn Cluster.forge_recruit(edit self) {
  @forge(0, 2, :hold)
  @forge(0, 3, :hold)
  @forge(0, 3, :vacate(2))
}

fn parcel_of(low: Str, high: Text?, puts: [Change] = []) -> Step {
  var shard = Shard(Range { low, high })
  for put in puts { shard.apply(put) }
  :parcel(Frozen.of(shard))
}

test "the step that leaves a gap fails" {
  var cluster = cluster_with([9, 5, 1, 0])
  cluster.forge_recruit()
  expect cluster.forge(2, 3, :received) fails :gap
}

test "the step that makes an overlap fails" {
  var cluster = cluster_with([9, 5, 1, 0])
  cluster.forge(0, 1, :hold)
  expect cluster.forge(0, 1, parcel_of("n", "p")) fails :overlap
}

test "the step that loses or adds a row fails" {
  var cluster = cluster_with([9, 5, 1, 1])
  cluster.forge_recruit()
  if each(true, false) {
    expect cluster.forge(3, 2, parcel_of("t", none)) fails :row_lost
  } else {
    puts = [Change { name: "t15", number: 15 }, Change { name: "zed", number: 0 }]
    expect cluster.forge(3, 2, parcel_of("t", none, puts)) fails :row_invented
  }
}

test "the step that recruits a node fails if the leader's neighbor is light" {
  var full = cluster_with([9, 5, 1, 0]), light = cluster_with([9, 4, 1, 0])
  expect full.forge_recruit() succeeds
  expect light.forge_recruit() fails :needless_recruit
}

test "recruiting the light neighbor itself is needless too" {
  var cluster = cluster_with([9, 1, 5, 5])
  cluster.forge(0, 1, :hold)
  expect cluster.forge(0, 1, :vacate(2)) fails :needless_recruit
}

test "the final audit sees a row that was changed on its way" {
  var cluster = cluster_with([9, 5, 1, 1])
  number = each(15, 16)
  cluster.forge_recruit()
  cluster.forge(3, 2, parcel_of("t", none, [Change { name: "t15", number }]))
  if number == 15 { cluster.audit() } else { expect cluster.audit() fails :row_invented }
}

test "the final audit checks the ranges too" {
  var cluster = cluster_with([9, 5, 1, 0])
  cluster.nodes[3] = Node(3, 4, 4, Range { low: "u", high: none })
  expect cluster.audit() fails :gap
}

test "a wrong scan fails the audit, and isn't passed on" {
  whole = Range { low: "", high: none }
  var cluster = Cluster(Layout.even(1), 4, Work { scans: [Scan { after: 0, range: whole }] })
  _ = cluster.tick(:importer)
  page = Page { node: 0, range: whole, entries: [Entry { name: "al", value: "" }] }
  _ = cluster.deliver(Envelope {
    from: :node(0),
    to: :importer,
    message: :page(0, Frozen.of(page)),
  })

  expect cluster.take_scans(_ => panic("it was passed on")) fails :wrong_scan
}
