// Does a run's work on a cluster in simulated time, with crashes and message faults throughout.
import io
import random
import ./audit
import ./cluster { Cluster }
import ./layout { Layout }
import ./messages { Address, Envelope }
import ./network { Faults, Network, Percent, Traffic, happens }
import ./policy { NodeId, Threshold }
import ./shard { Entry }
import ./timeline { Timeline }
import ./work { Work }

pub type Patience = Duration where it > 0s, "has to be more than 0"

pub data Settings {
  layout: Layout,
  threshold: Threshold,
  work: Work,
  faults: Faults,
  crash: Percent,
  patience: Patience,
  seed: Int,
}

pub data Outcome {
  is_settled: Bool,  // Otherwise nothing made progress for as long as the settings' patience.
  elapsed: Duration,
  first_layout: Layout,
  cluster: Cluster,
  traffic: Traffic,
  crashes: Crashes,
}

pub data Crashes { total: Size = 0, in_moves: Size = 0 }

const tick_ms = 50
const max_downtime_ms = 500

// At an inspection, the simulation looks at whether the run is over.
type Event = arrival(Envelope) | tick(Address) | restart(NodeId) | inspection

type Simulation {
  cluster: Cluster,
  network: Network,
  timeline: Timeline<Event> = Timeline(),
  rng: random.Rng,
  crash_chance: Percent,
  down: Set<NodeId> = Set(),
  crashes: Crashes = Crashes {},
}

// The same settings always give the same outcome. It fails if the audit finds a broken rule.
// `on_scan` gets the rows of each scan in turn, once they have passed the audit.
pub fn run(take settings: Settings, on_scan: fn([Entry]) fails io.Error) -> Outcome {
  // Settled or stalled, the cluster that's returned has passed the final audit.
  claim if succeeds {
    last Cluster.audit(audited) returned _ and identical(audited, result.cluster)
  }

  // A settled run is audited after its last late messages have arrived.
  claim before Cluster.audit(_) {
    Simulation.run_until_settled returned false or Simulation.deliver_stragglers returned _
  }

  // No check's failure is swallowed on the way.
  claim if succeeds {
    audit.check_ranges never failed
      and audit.check_rows never failed
      and audit.check_recruit never failed
      and audit.check_scan never failed
  }

  (patience, first_layout) = (settings.patience, settings.layout)
  var simulation = Simulation(settings)
  is_settled = simulation.run_until_settled(patience, on_scan)
  elapsed = simulation.timeline.now
  if is_settled { simulation.deliver_stragglers() }
  simulation.cluster.audit()
  Simulation { cluster, network, crashes, .. } = take simulation
  Outcome { is_settled, elapsed, first_layout, cluster, traffic: network.traffic, crashes }
}

fn Simulation.new(take settings: Settings) -> Simulation {
  claim result.cluster.has_ranges((old settings).layout.ranges)

  var simulation = Simulation {
    cluster: Cluster(settings.layout, settings.threshold, take settings.work),
    network: Network(settings.faults, random.stream(settings.seed, 1)),
    rng: random.stream(settings.seed, 2),
    crash_chance: settings.crash,
  }

  for id in 0..simulation.cluster.nodes.size {
    simulation.timeline.schedule(0s, :restart(id))
    simulation.schedule_tick(:node(id))
  }

  simulation.schedule_tick(:importer)
  simulation.timeline.schedule(0s, :inspection)
  simulation
}

// Returns false if no line is finished, no page read and no parcel packed for as long as
// `patience`.
fn Simulation.run_until_settled<E>(
  edit self,
  patience: Patience,
  on_scan: fn([Entry]) fails E,
) -> Bool {
  var progress = (0, 0, @cluster.moved), progress_time = 0s
  loop {
    match @timeline.advance() else panic("an inspection is always scheduled") {
      :arrival(envelope) => @deliver(envelope)
      :tick(address) => @tick(address)
      :restart(id) => {
        @down.swap_remove(id)
        @send_all(@cluster.restart(id))
      }
      :inspection => {
        @cluster.take_scans(on_scan)
        if @cluster.is_settled() { return true }
        latest = (@cluster.importer.lines_done(), @cluster.importer.pages_read, @cluster.moved)
        if latest != progress {
          progress = latest
          progress_time = @timeline.now
        }

        if @timeline.now - progress_time >= patience { return false }
        @timeline.schedule(Duration.from_ms(tick_ms), :inspection)
      }
    }
  }
}

// Brings every node up and lets the last late copies arrive, so that the final audit would see any
// harm that they did.
fn Simulation.deliver_stragglers(edit self) {
  @crash_chance = 0
  for id in replace(edit @down, Set()) { @send_all(@cluster.restart(id)) }
  while @timeline.advance() is some(event) {
    if event is :arrival(envelope) { @deliver(envelope) }
  }

  if not @cluster.is_settled() { panic("a late message can't start a move") }
}

fn Simulation.deliver(edit self, envelope: Envelope) {
  if @is_down(envelope.to) { return }
  var sent = @cluster.deliver(envelope)
  if envelope.message is :move(_, _) { @maybe_crash(envelope.to, edit sent) }
  @send_all(sent)
}

fn Simulation.tick(edit self, address: Address) {
  @schedule_tick(address)
  if @is_down(address) { return }
  var sent = @cluster.tick(address)
  @maybe_crash(address, edit sent)
  @send_all(sent)
}

// Timers drift, so the nodes never act in a fixed order.
fn Simulation.schedule_tick(edit self, address: Address) {
  @timeline.schedule(Duration.from_ms(tick_ms / 2 + @rng.below(tick_ms)), :tick(address))
}

fn Simulation.is_down(self, address: Address) -> Bool { address is :node(id) and @down.has(id) }

// A crash comes after the step is on the disk, but perhaps before all of its messages are out.
fn Simulation.maybe_crash(edit self, address: Address, edit sent: List<Envelope>) {
  :node(id) = address else return
  if not happens(edit @rng, @crash_chance) { return }
  sent.truncate(@rng.below(sent.size + 1))
  @down.add(id)
  @timeline.schedule(Duration.from_ms(1 + @rng.below(max_downtime_ms)), :restart(id))
  @crashes.total += 1
  if @cluster.nodes[id].role is not :free { @crashes.in_moves += 1 }
}

fn Simulation.send_all(edit self, sent: [Envelope]) {
  for envelope in sent {
    @network.send(delay => @timeline.schedule(delay, :arrival(envelope)))
  }
}
