import ./made_up
import ./messages { Move }
import ./model
import ./replay_file
import ./summary
import ./ranges { Range }
import ./shard { Change }
import ./work { Scan }

fn stormy() -> Settings {
  Settings {
    layout: Layout.even(8),
    threshold: 4,
    work: made_up.make_work(1, 400, "s", 90),
    faults: Faults { loss: 20, repeat: 20, late: 10 },
    crash: 5,
    patience: 10m,
    seed: 1,
  }
}

fn outcome_of(settings: Settings) -> Outcome {
  run(settings, _ => {})
}

fn expect_balanced(settings: Settings) {
  outcome = outcome_of(settings)
  counts = outcome.cluster.loads().map(load => load.rows)
  expect outcome.is_settled
    and counts.size == settings.layout.ranges.size
    and counts.sum() == settings.work.changes.size
  expect counts.all(rows => rows <= settings.threshold or counts.all(other => rows < 8 * other))
}

test "a stormy run has every kind of fault and move, and competing moves that give up" {
  outcome = outcome_of(stormy())
  (traffic, moved) = (outcome.traffic, outcome.cluster.moved)
  expect traffic.lost > 0 and traffic.repeated > 0 and traffic.late > 0
  expect outcome.crashes.total > outcome.crashes.in_moves > 0
  expect moved.slid.parcels > 0 and moved.split.parcels > 0
  expect outcome.cluster.nodes.sum(node => node.moves_led)
    > moved.slid.parcels + moved.split.parcels
}

// Much above these chances, a run needs more patience than a test has. The next test covers those.
type Survivable = Int where 0 <= it <= 50
type FewCrashes = Int where 0 <= it <= 15

type SampleNodes = Int where 1 <= it <= 10
type SampleThreshold = Int where 1 <= it <= 20

data Sample {
  nodes: SampleNodes,
  threshold: SampleThreshold,
  rows: u8,
  skew: Percent,
  is_sorted: Bool,
  repeat: Percent,
  late: Percent,
  seed: Int,
}

fn Sample.settings(self, loss: Percent, crash: Percent) -> Settings {
  Settings {
    ..stormy(),
    layout: Layout.even(@nodes),
    threshold: @threshold,
    work: made_up.make_work(@seed, @rows, "s", @skew, @is_sorted),
    faults: Faults { loss, repeat: @repeat, late: @late },
    crash,
    seed: @seed,
  }
}

test "every run ends balanced, with all of its rows" (
  sample: Sample,
  loss: Survivable,
  crash: FewCrashes,
) {
  expect_balanced(sample.settings(loss, crash))
}

test "a run passes its audit even if the faults are too bad to finish" (
  sample: Sample,
  loss: Percent,
  crash: Percent,
) {
  outcome = outcome_of(Settings { ..sample.settings(loss, crash), patience: 3s })
  expect outcome.cluster.importer.confirmed_count() <= outcome.cluster.stored_rows <= sample.rows
}

test "nodes that crash at every other step still settle" {
  expect_balanced(Settings {
    ..stormy(),
    crash: 50,
    work: made_up.make_work(1, 400, "s", 90, is_sorted: true),
  })
}

test "a run that can't make progress gives up" {
  outcome = outcome_of(Settings { ..stormy(), faults: Faults { loss: 100 }, patience: 5s })
  expect not outcome.is_settled and outcome.elapsed == 5s and outcome.cluster.stored_rows == 0
}

test "a seed repeats its run, and another seed doesn't" {
  expect outcome_of(stormy()).traffic == outcome_of(stormy()).traffic
  expect outcome_of(stormy()).traffic != outcome_of(Settings { ..stormy(), seed: 2 }).traffic
}

// A simulation that hasn't begun, on a network with no faults, with nothing on its timeline.
fn at_rest(crash: Percent, seed: Int = 1) -> Simulation {
  var simulation = Simulation(Settings { ..stormy(), faults: Faults {}, crash, seed })
  simulation.timeline = Timeline()
  simulation
}

// Empties the timeline, and returns the messages that were on their way.
fn Simulation.take_mail(edit self) -> List<Envelope> {
  var mail = List<Envelope>()
  while @timeline.advance() is some(event) {
    if event is :arrival(envelope) { mail.push(envelope) }
  }

  mail
}

fn put_al() -> Envelope {
  Envelope { from: :importer, to: :node(0), message: :apply(Change { name: "al", number: 0 }) }
}

fn hold() -> Envelope {
  move = Move { leader: 1, number: 1, rows: 9 }
  Envelope { from: :node(1), to: :node(0), message: :move(move, :hold) }
}

test "a node that's down takes no message and no tick" {
  is_down = each(false, true)
  var simulation = at_rest(0)
  simulation.down.add(if is_down { 0 } else { 1 })
  simulation.deliver(put_al())
  simulation.deliver(hold())
  node = simulation.cluster.nodes[0]
  expect node.holdings.serves("al") and (node.holdings.row_count() == 0) == is_down
  expect (node.role is :free) == is_down and simulation.take_mail().is_empty() == is_down

  simulation.tick(:node(0))
  expect simulation.take_mail().is_empty() == is_down
}

test "a crash at a tick loses any number of the step's last messages" {
  var counts = Set<Int>()
  for seed in 0..20 {
    var simulation = at_rest(100, seed)
    simulation.tick(:node(0))
    mail = simulation.take_mail()
    counts.add(mail.size)

    // This tick sends news to node 1, and then to the importer.
    if mail is [only] { expect only.to == :node(1) }
  }

  expect counts == Set.of([0, 1, 2])
}

test "a crash in a move keeps the step on the disk, but may lose its answer" {
  var counts = Set<Int>()
  for seed in 0..20 {
    var simulation = at_rest(100, seed)
    simulation.deliver(hold())
    expect simulation.is_down(:node(0)) and simulation.cluster.nodes[0].role is :helping(_, _)
    expect simulation.crashes == Crashes { total: 1, in_moves: 1 }
    counts.add(simulation.take_mail().size)
  }

  expect counts == Set.of([0, 1])
}

test "a crashed node is down for up to half a second" {
  var downtimes = List<Duration>()
  var simulation = at_rest(100)
  for _ in 0..200 {
    crash_time = simulation.timeline.now
    var sent = List<Envelope>()
    simulation.maybe_crash(:node(3), edit sent)
    expect simulation.timeline.advance() is some(:restart(3))
    downtimes.push(simulation.timeline.now - crash_time)
  }

  expect downtimes.all(time => 0s < time <= 500ms) and downtimes.any(time => time > 450ms)
  expect simulation.crashes == Crashes { total: 200, in_moves: 0 }
}

test "the importer never crashes" {
  var simulation = at_rest(100)
  simulation.tick(:importer)
  expect simulation.crashes.total == 0 and simulation.down.is_empty()
}

test "a node comes back from a crash by restarting, and asks the others for news" {
  var simulation = at_rest(0)
  simulation.down.add(3)
  simulation.timeline.schedule(0s, :restart(3))
  simulation.timeline.schedule(0s, :inspection)
  expect not simulation.run_until_settled(1ms, _ => {}) and simulation.down.is_empty()

  // It sends its news to 7 nodes and the importer, and a hello to 7 nodes, who each answer.
  expect simulation.network.traffic.sent == 8 + 7 + 7
}

test "the last late messages reach even a node that was down as the run settled" {
  var simulation = Simulation(Settings { ..stormy(), work: Work {}, crash: 100 })
  simulation.down.add(0)
  simulation.timeline.schedule(2s, :arrival(put_al()))
  simulation.deliver_stragglers()

  // Nobody imported that row, so the audit shows that it arrived.
  expect simulation.cluster.audit() fails :row_invented
}

test "the faults change nothing about what's imported" {
  calm = Settings { ..stormy(), faults: Faults {}, crash: 0 }
  expect Simulation(each(stormy(), calm)).cluster.importer.work == stormy().work
}

test "confirmed rows renew the patience" {
  calm = Settings {
    ..stormy(),
    layout: Layout.even(1),
    work: made_up.make_work(1, 2000, "s", 90),
    faults: Faults { loss: 20 },
    crash: 0,
  }

  outcome = outcome_of(Settings { ..calm, patience: 200ms })
  expect outcome.is_settled and outcome.elapsed > 400ms
}

test "packed parcels renew the patience too, after the last row is confirmed" {
  var simulation = Simulation(Settings { ..stormy(), work: Work {}, faults: Faults {}, crash: 0 })
  for number in 0..400 {
    put = Change { name: "a{number}", number }
    simulation.deliver(Envelope { from: :importer, to: :node(0), message: :apply(put) })
  }

  expect simulation.run_until_settled(150ms, _ => {}) and simulation.timeline.now > 300ms
}

test "finished scans renew the patience" {
  scans = List.filled(100, Scan { after: 0, range: Range { low: "", high: none } })
  calm = Settings { ..stormy(), work: Work { scans }, faults: Faults {}, crash: 0 }
  outcome = outcome_of(Settings { ..calm, patience: 300ms })
  expect outcome.is_settled and outcome.elapsed > 3s and outcome.cluster.scanned.scans == 100
}

// Replays a made-up file, and returns what it printed and what the model says.
fn replay_sample(sample: Sample, settings: Settings) -> (Outcome, Text, model.Model) {
  var rng = random.new(sample.seed), printed = ""
  file = model.make_file(edit rng, sample.rows)
  replay = Settings {
    ..settings,
    threshold: 1 + sample.threshold % 3,
    work: replay_file.parse(file),
  }

  outcome = run(replay, scan => printed.add(summary.describe_scan(scan)))
  (outcome, printed, model.replay(file))
}

test "every replay prints what one sorted list would, and ends with its rows" (
  sample: Sample,
  loss: Survivable,
  crash: FewCrashes,
) {
  set_time_limit(120s)
  (outcome, printed, expected) = replay_sample(sample, sample.settings(loss, crash))
  expect outcome.is_settled and printed == expected.printed
  directory = outcome.cluster.loads().flat_map(load => {
    kept = outcome.cluster.nodes[load.node].holdings.shard else panic("a load has a shard")
    kept.rows.iter().map((name, row) => (copy name, copy row.value))
  })

  expect directory == expected.directory
}

test "a replay that stalls has printed only its first scans, each whole" (
  sample: Sample,
  loss: Percent,
  crash: Percent,
) {
  (_, printed, expected) =
    replay_sample(sample, Settings { ..sample.settings(loss, crash), patience: 500ms })

  expect expected.printed.starts_with(printed)
  expect printed.is_empty() or printed.ends_with(" rows\n") or printed.ends_with("1 row\n")
}

test "a scan of many nodes renews the patience with each page" {
  scans = [Scan { after: 0, range: Range { low: "", high: none } }]
  calm = Settings { ..stormy(), work: Work { scans }, faults: Faults {}, crash: 0 }
  outcome = outcome_of(Settings { ..calm, layout: Layout.even(40), patience: 150ms })
  expect outcome.is_settled and outcome.elapsed > 300ms
}

// Cuts the names at random places, many of them a row's own name, and deals the parts out in any
// order.
fn Sample.shuffled_layout(self) -> Layout {
  var rng = random.stream(@seed, 9)
  var cuts = [" ", "Z", "Z1", "Z10", "Z7", "m", "m0", "m3", "m4", "s", "sm", "é11", "é5", "ü"]
  rng.shuffle(edit cuts)
  lows = [""] + cuts[..@nodes - 1].sorted()
  var ranges = List.filled_by(@nodes, at => Range { low: lows[at], high: lows.get(at + 1) })
  rng.shuffle(edit ranges)
  Layout(ranges)
}

test "from any layout, each node begins with its own range, and an import ends balanced" (
  sample: Sample,
  loss: Survivable,
  crash: FewCrashes,
) {
  settings = Settings { ..sample.settings(loss, crash), layout: sample.shuffled_layout() }
  nodes = Simulation(settings).cluster.nodes
  expect nodes.filter_map(node => node.load()).map(load => load.range) == settings.layout.ranges
  expect_balanced(settings)
}

test "from any layout, a replay prints what one sorted list would, and counts by that layout" (
  sample: Sample,
  loss: Survivable,
  crash: FewCrashes,
) {
  set_time_limit(120s)
  settings = Settings { ..sample.settings(loss, crash), layout: sample.shuffled_layout() }
  (outcome, printed, expected) = replay_sample(sample, settings)
  expect outcome.is_settled and printed == expected.printed
  counts = settings.layout.ranges.map(range => expected.directory.count(row => range.covers(row.0)))
  expect counts.max() is some(most)
    and summary.describe(outcome).contains("with no moves, up to {most}\n")
}
