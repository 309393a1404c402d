// The chart is right after every step that the adversary takes.
import ../cluster { Cluster }
import ../layout { Layout }
import ../messages { Envelope }
import ../network { Traffic }
import ../node { NodeCount }
import ../policy { Threshold }
import ../ranges { Range }
import ../shard { Shard }
import ../simulation { Crashes, Outcome }
import ../summary
import ./adversary { Adversary, GameNodes, GameThreshold }

// Works out the chart's lines, without their bars. It goes by the messages to tell whether a parcel
// has been taken, where the program goes by the taker's disk.
fn Adversary.true_chart(self) -> List<(Range, Text)> {
  var lines = List<(Range, Text)>()
  for node in @cluster.nodes {
    if node.holdings.shard is some(kept) {
      lines.push((kept.range, "{node.id} {start_and_rows(kept)}"))
    }

    (some(parcel), some(move)) = (node.holdings.parcel, node.role.move()) else continue
    receipt = Envelope {
      from: :node(parcel.to),
      to: :node(node.id),
      message: :move(move, :received),
    }

    if not @past_steps.has(receipt) {
      way = "on its way from node {node.id} to node {parcel.to}"
      lines.push((parcel.shard.range, "- {start_and_rows(parcel.shard.value)} {way}"))
    }
  }

  lines.sorted_by(((range, _)) => range.low[..])
}

fn start_and_rows(shard: Shard) -> Text {
  "{if shard.range.low == "" { "(start)" } else { shard.range.low }} {shard.rows.size}"
}

// The report that a stall right now would print.
fn stalled_report(cluster: Cluster) -> Text {
  summary.describe(Outcome {
    is_settled: false,
    elapsed: 1s,
    first_layout: Layout.even(cluster.nodes.size),
    cluster,
    traffic: Traffic {},
    crashes: Crashes {},
  })
}

// The chart's lines, without their bars or padding.
fn chart_in(report: Str) -> List<Text> {
  report.cut_text("\n\n").0.lines()[1..].map(line => line.replace("#", "").words().list().join(" "))
}

// Checks the chart after each step. Returns how many parcels it saw before they were taken, and how
// many after.
fn play_charts(seed: Int, node_count: NodeCount, threshold: Threshold) -> (Int, Int) {
  var game = Adversary.for_import(seed, node_count, threshold, "cp"), untaken = 0, taken = 0
  for _ in 0..2000 {
    game.misbehave()
    expected = game.true_chart()
    report = stalled_report(game.cluster)
    expect chart_in(report) == expected.map(line => line.1)

    // The rows between nodes are just those that no node serves.
    served = game.cluster.nodes.sum(node => node.holdings.row_count())
    expect report.contains(" and {game.cluster.stored_rows - served} between nodes\n")

    // A reader takes each line to end where the next one starts.
    expect expected[0].0.low == ""
    for at, (range, _) in expected { expect range.high == expected.get(at + 1)?.0.low }

    on_their_way = expected.count(line => line.1.starts_with("-"))
    untaken += on_their_way
    taken += game.cluster.nodes.count(node => node.holdings.parcel is not none) - on_their_way
  }

  (untaken, taken)
}

test "whenever a run stops, each name is in one line of the chart, which says where it is" (
  seed: Int,
  node_count: GameNodes,
  threshold: GameThreshold,
) {
  set_time_limit(120s)
  _ = play_charts(seed, node_count, threshold)
}

test "those games include parcels that haven't been taken, and ones whose giver hasn't heard" {
  games = List.filled_by(10, seed => play_charts(seed, 7, 1))
  expect games.count(game => game.0 > 0 and game.1 > 0) >= 5
}
