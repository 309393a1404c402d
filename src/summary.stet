// Words the report of a finished run: who holds what, how even that is, and what it cost.
import unicode
import ./cluster { Cluster, Moved, Scanned }
import ./figures { Figures }
import ./network { Traffic }
import ./shard { Entry }
import ./simulation { Crashes, Outcome }

const bar_width = 30

pub fn describe(outcome: Outcome) -> Text {
  cluster = outcome.cluster
  figures = Figures(outcome)
  wording = wording_for(cluster, figures.rows_between_nodes)
  """
    {chart(figures)}
    Result    {result(outcome, wording.progress)}
    Balance   {balance(figures)}
    Moves     {moves(cluster.moved, figures.attempts)}
    Moved     {rows_moved(cluster.moved)}{wording.scans_line}
    Messages  {messages(outcome.traffic)}
    Crashes   {crashes(outcome.crashes)}
    Audit     no gap or overlap, each row stored once, no needless recruit

    """
}

pub fn describe_scan(entries: [Entry]) -> Text {
  var text = ""
  for entry in entries { text.add("{entry.name}\t{entry.value}\n") }
  text.add("{entries.size.with_noun("row")}\n")
  text
}

fn chart(figures: Figures) -> Text {
  var lines: List<List<Text>> = [["node", "from", "rows"]]
  for home in figures.homes {
    (low, rows) = (home.shard.range.low[..], home.shard.rows.size)
    node = if home.taker is none { "{home.node}" } else { "-" }
    var line: List<Text> = [node, if low.is_empty() { "(start)" } else { low }, rows.with_commas()]
    if home.taker is some(taker) {
      line.push("on its way from node {home.node} to node {taker}")
    } else if rows > 0 {
      line.push("#".repeat((rows * bar_width).ceil_div(figures.most_rows)))
    }

    lines.push(line)
  }

  unicode.format_table(lines, [:right, :left, :right])
}

// The report speaks of an import's rows, but of a replay's lines and scans.
data Wording { progress: Text, scans_line: Text = "" }

fn wording_for(cluster: Cluster, in_parcels: Int) -> Wording {
  (done, total) = (cluster.importer.lines_done().with_commas(), cluster.importer.work.line_count())
  match cluster.importer.work.source {
    :made_up => Wording {
      progress: "{done} of {total.with_noun("row")} confirmed and {in_parcels.with_commas()}",
    }
    :replay => Wording {
      progress: "{done} of {total.with_noun("line")} done and {in_parcels.with_noun("row")}",
      scans_line: "\nScans     {scans(cluster.scanned)}",
    }
  }
}

fn result(outcome: Outcome, progress: Str) -> Text {
  time = "{outcome.elapsed.float_seconds().to_fixed(2)}s of simulated time"
  if outcome.is_settled {
    "settled after {time}, with {outcome.cluster.stored_rows.with_noun("row")}"
  } else {
    "stalled after {time}, with {progress} between nodes"
  }
}

fn balance(figures: Figures) -> Text {
  (fewest, most) = (figures.fewest_rows, figures.most_rows)
  ratio = if fewest > 0 { " ({(F64(most) / F64(fewest)).to_fixed(2)} to 1)" } else { "" }
  "{fewest.with_commas()} to {most.with_noun("row")} a node{ratio};"
    + " with no moves, up to {figures.most_rows_without_moves.with_commas()}"
}

fn moves(moved: Moved, attempts: Int) -> Text {
  "{moved.slid.parcels.with_noun("slide")} and {moved.vacated.parcels.with_noun("recruit")},"
    + " from {attempts.with_noun("attempt")}"
}

fn rows_moved(moved: Moved) -> Text {
  "{moved.total_rows().with_noun("row")}: {moved.slid.rows.with_commas()} slid,"
    + " {moved.vacated.rows.with_commas()} from recruits,"
    + " {moved.split.rows.with_commas()} to recruits"
}

fn scans(scanned: Scanned) -> Text {
  "{scanned.scans.with_noun("scan")} gave {scanned.rows.with_noun("row")},"
    + " from at most {scanned.most_nodes.with_noun("node")} each"
}

fn messages(traffic: Traffic) -> Text {
  "{traffic.sent.with_commas()} sent: {traffic.lost.with_commas()} lost,"
    + " {traffic.repeated.with_commas()} repeated, {traffic.late.with_commas()} late"
}

fn crashes(counts: Crashes) -> Text {
  "{counts.total.with_commas()}, with {counts.in_moves.with_commas()} in the middle of a move"
}
