// Describes a finished run: who holds what, how even that is, and what it cost.
import unicode
import ./cluster { Cluster, Moved }
import ./names
import ./network { Traffic }
import ./shard { Entry }
import ./simulation { Crashes, Outcome }

const bar_width = 30

pub fn describe(outcome: Outcome) -> Text {
  cluster = outcome.cluster
  """
    {chart(cluster)}
    Result    {result(outcome)}
    Balance   {balance(cluster)}
    Moves     {moves(cluster)}
    Moved     {rows_moved(cluster.moved)}
    Messages  {messages(outcome.traffic)}
    Crashes   {crashes(outcome.crashes)}
    Audit     no gap or overlap, each row stored once, no needless recruit

    """
}

pub fn describe_scan(entries: [Entry]) -> Text {
  var text = ""
  for entry in entries { text.add("{entry.name}\t{entry.value}\n") }
  text.add("{entries.size.with_noun("row")}\n")
  text
}

// One line for each range, in alphabetical order.
fn chart(cluster: Cluster) -> Text {
  loads = cluster.loads()
  most = most_rows(cluster)
  var lines: List<List<Text>> = [["node", "from", "rows"]]
  for load in loads {
    from = if load.range.low.is_empty() { "(start)" } else { load.range.low }
    var line: List<Text> = ["{load.node}", from, load.rows.with_commas()]
    if load.rows > 0 {
      line.push("#".repeat((load.rows * bar_width).ceil_div(most)))
    }

    lines.push(line)
  }

  unicode.format_table(lines, [:right, :left, :right])
}

fn result(outcome: Outcome) -> Text {
  cluster = outcome.cluster
  time = "{outcome.elapsed.float_seconds().to_fixed(2)}s of simulated time"
  total = cluster.importer.rows.size.with_noun("row")
  if outcome.is_settled { return "settled after {time}, with {total}" }

  confirmed = cluster.importer.confirmed_count().with_commas()
  in_parcels = cluster.stored_rows - cluster.nodes.sum(node => node.holdings.row_count())
  "stalled after {time}, with {confirmed} of {total} confirmed"
    + " and {in_parcels.with_commas()} between nodes"
}

fn balance(cluster: Cluster) -> Text {
  fewest = cluster.nodes.map(node => node.holdings.row_count()).min() else panic("no nodes")
  most = most_rows(cluster)
  ratio = if fewest > 0 { " ({(F64(most) / F64(fewest)).to_fixed(2)} to 1)" } else { "" }
  "{fewest.with_commas()} to {most.with_noun("row")} a node{ratio};"
    + " with no moves, up to {most_rows_without_moves(cluster).with_commas()}"
}

fn most_rows(cluster: Cluster) -> Int {
  cluster.nodes.map(node => node.holdings.row_count()).max() else panic("no nodes")
}

// What the fullest node would hold of the whole import, if no boundary had ever moved.
fn most_rows_without_moves(cluster: Cluster) -> Int {
  ranges = names.even_ranges(cluster.nodes.size)
  var counts = List.filled(ranges.size, 0)
  for row in cluster.importer.rows {
    counts[ranges.partition_point(range => range.low <= row.name) - 1] += 1
  }

  counts.max() else panic("no nodes")
}

fn moves(cluster: Cluster) -> Text {
  slides = cluster.moved.slid.parcels.with_noun("slide")
  recruits = cluster.moved.vacated.parcels.with_noun("recruit")
  attempts = cluster.nodes.sum(node => node.moves_led).with_noun("attempt")
  "{slides} and {recruits}, from {attempts}"
}

fn rows_moved(moved: Moved) -> Text {
  total = moved.slid.rows + moved.vacated.rows + moved.split.rows
  "{total.with_noun("row")}: {moved.slid.rows.with_commas()} slid,"
    + " {moved.vacated.rows.with_commas()} from recruits,"
    + " {moved.split.rows.with_commas()} to recruits"
}

fn messages(traffic: Traffic) -> Text {
  "{traffic.sent.with_commas()} sent: {traffic.lost.with_commas()} lost,"
    + " {traffic.repeated.with_commas()} repeated, {traffic.late.with_commas()} late"
}

fn crashes(counts: Crashes) -> Text {
  "{counts.total.with_commas()}, with {counts.in_moves.with_commas()} in the middle of a move"
}
