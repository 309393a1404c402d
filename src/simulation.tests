fn stormy() -> Settings {
  Settings {
    nodes: 8,
    threshold: 4,
    rows: 400,
    hot: "s",
    skew: 90,
    is_sorted: false,
    faults: Faults { loss: 20, repeat: 20, late: 10 },
    crash: 5,
    patience: 10m,
    seed: 1,
  }
}

fn expect_balanced(settings: Settings) {
  outcome = run(settings)
  counts = outcome.cluster.loads().map(load => load.rows)
  expect outcome.is_settled and counts.size == settings.nodes and counts.sum() == settings.rows
  expect counts.all(rows => rows <= settings.threshold or counts.all(other => rows < 8 * other))
}

test "a stormy run has every kind of fault and move, and competing moves that give up" {
  outcome = run(stormy())
  (traffic, moved) = (outcome.traffic, outcome.cluster.moved)
  expect traffic.lost > 0 and traffic.repeated > 0 and traffic.late > 0
  expect outcome.crashes.total > outcome.crashes.in_moves > 0
  expect moved.slid.parcels > 0 and moved.split.parcels > 0
  expect outcome.cluster.nodes.sum(node => node.moves_led)
    > moved.slid.parcels + moved.split.parcels
}

// Much above these chances, a run needs more patience than a test has. The next test covers those.
type Survivable = Int where 0 <= it <= 50
type FewCrashes = Int where 0 <= it <= 15
type FewNodes = Int where 1 <= it <= 10
type LowThreshold = Int where 1 <= it <= 20

data Sample {
  nodes: FewNodes,
  threshold: LowThreshold,
  rows: u8,
  skew: Percent,
  is_sorted: Bool,
  repeat: Percent,
  late: Percent,
  seed: Int,
}

fn Sample.settings(self, loss: Percent, crash: Percent) -> Settings {
  Settings {
    ..stormy(),
    nodes: @nodes,
    threshold: @threshold,
    rows: @rows,
    skew: @skew,
    is_sorted: @is_sorted,
    faults: Faults { loss, repeat: @repeat, late: @late },
    crash,
    seed: @seed,
  }
}

test "every run ends balanced, with all of its rows" (
  sample: Sample,
  loss: Survivable,
  crash: FewCrashes,
) {
  expect_balanced(sample.settings(loss, crash))
}

test "a run passes its audit even if the faults are too bad to finish" (
  sample: Sample,
  loss: Percent,
  crash: Percent,
) {
  outcome = run(Settings { ..sample.settings(loss, crash), patience: 3s })
  expect outcome.cluster.importer.confirmed_count() <= outcome.cluster.stored_rows <= sample.rows
}

test "nodes that crash at every other step still settle" {
  expect_balanced(Settings { ..stormy(), crash: 50, is_sorted: true })
}

test "a run that can't make progress gives up" {
  outcome = run(Settings { ..stormy(), faults: Faults { loss: 100 }, patience: 5s })
  expect not outcome.is_settled and outcome.elapsed == 5s and outcome.cluster.stored_rows == 0
}

test "a seed repeats its run, and another seed doesn't" {
  expect run(stormy()).traffic == run(stormy()).traffic
  expect run(stormy()).traffic != run(Settings { ..stormy(), seed: 2 }).traffic
}
