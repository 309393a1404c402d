// An import keeps every rule against the adversary, and settles afterward.
import ../audit
import ../cluster { Moved, Tally }
import ../made_up { Letters }
import ../messages { Move }
import ../node { NodeCount }
import ../policy { NodeId, Threshold }
import ./adversary { Adversary, GameNodes, GameThreshold }

// Works out what has moved from the messages alone. The cluster's own count looks at the disks.
fn Adversary.moved_by_mail(self) -> Moved {
  var parcels = Map<(Move, NodeId), Size>(), recruiting = Set<Move>()
  for envelope in @past_steps {
    (:node(sender), :move(move, step)) = (envelope.from, envelope.message) else continue
    if step is :vacate(_) { recruiting.add(move) }
    if step is :parcel(shard) { parcels[(move, sender)] = shard.rows.size }
  }

  var moved = Moved {}
  for (move, giver), rows in parcels {
    edit tally = if not recruiting.has(move) {
      moved.slid
    } else if giver == move.leader {
      moved.split
    } else {
      moved.vacated
    }

    tally = Tally { parcels: tally.parcels + 1, rows: tally.rows + rows }
  }

  moved
}

// Audits the cluster after every step, and then lets it settle.
fn play(seed: Int, node_count: NodeCount, threshold: Threshold, hot: Letters) -> Moved {
  var game = Adversary.for_import(seed, node_count, threshold, hot)
  names = game.cluster.importer.work.changes.map(put => copy put.name)
  for _ in 0..3000 {
    game.misbehave()
    audit.check_ranges(game.cluster.nodes, game.cluster.stored_rows)
  }

  game.cluster.audit()
  game.let_settle()
  expect game.cluster.is_settled()
  game.cluster.audit()

  // Scanning the nodes in order gives the sorted directory, and nobody is left without a range.
  loads = game.cluster.loads()
  scan = loads.flat_map(load => game.cluster.nodes[load.node].holdings.shard?.rows.keys() else [])
  expect scan == names.sorted() and loads.size == node_count
  expect loads.all(a => a.rows <= threshold or loads.all(b => a.rows < 8 * b.rows))
  expect game.cluster.moved == game.moved_by_mail()
  game.cluster.moved
}

test "no order of faults breaks a rule, or keeps the nodes from settling afterward" (
  seed: Int,
  node_count: GameNodes,
  threshold: GameThreshold,
  has_two_piles: Bool,
) {
  _ = play(seed, node_count, threshold, if has_two_piles { "cp" } else { "a" })
}

test "nodes whose timers tick together don't keep a waiting move from its helpers" {
  _ = play(1, 7, 1, "a")
}

test "those games include slides and recruits" {
  games = List.filled_by(10, seed => play(seed, 7, 2, "a"))
  expect games.sum(moved => moved.slid.parcels) >= 10
  expect games.sum(moved => moved.vacated.parcels) >= 10
  expect games.all(moved => moved.vacated.parcels == moved.split.parcels)
}
