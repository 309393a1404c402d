// A replay gives the model's scans against the adversary, which also repeats old lines.
import random
import ../model
import ../node { NodeCount }
import ../policy { Threshold }
import ../replay_file
import ../summary
import ./adversary { Adversary, GameNodes, GameThreshold }

// Returns how many scans finished while a parcel was on its way.
fn play_replay(seed: Int, node_count: NodeCount, threshold: Threshold) -> Int {
  var rng = random.new(seed), printed = "", scans_in_moves = 0
  file = model.make_file(edit rng, 80)
  var game = Adversary(rng, node_count, threshold, replay_file.parse(file))
  for step in 0..6000 {
    if step % 8 == 0 { game.repeat_line() } else { game.misbehave() }
    is_moving = game.cluster.nodes.any(node => node.holdings.parcel is not none)
    game.cluster.take_scans(scan => {
      printed.add(summary.describe_scan(scan))
      if is_moving { scans_in_moves += 1 }
    })
  }

  game.cluster.audit()
  game.let_settle()
  for _ in 0..200 { game.repeat_line() }
  game.cluster.take_scans(scan => printed.add(summary.describe_scan(scan)))
  game.cluster.audit()
  expected = model.replay(file)
  expect game.cluster.is_settled() and printed == expected.printed
  expect game.cluster.stored_rows == expected.directory.size
  scans_in_moves
}

test "no order of faults gives a wrong scan, or undoes a put or a delete" (
  seed: Int,
  node_count: GameNodes,
  threshold: GameThreshold,
) {
  set_time_limit(120s)
  _ = play_replay(seed, node_count, threshold)
}

test "those games include scans that finish in the middle of a move" {
  expect List.filled_by(20, seed => play_replay(seed, 5, 1)).sum() >= 5
}
