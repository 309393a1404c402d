// Works out the facts in the report that weren't counted as the run went.
import ./audit { Home }
import ./layout { Layout }
import ./simulation { Outcome }
import ./work { Work }

pub data Figures {
  homes: List<Home>,  // The ranges that the audit checks, in alphabetical order.
  rows_between_nodes: Int,
  fewest_rows: Size,
  most_rows: Size,
  most_rows_without_moves: Int,
  attempts: Int,
}

pub fn Figures.new(outcome: Outcome) -> Figures {
  nodes = outcome.cluster.nodes
  homes = audit.homes_of(nodes)
  rows_between_nodes = homes.sum(home => if home.taker is none { 0 } else { home.shard.rows.size })
  row_counts = nodes.map(node => node.holdings.row_count())
  Figures {
    homes,
    rows_between_nodes,
    fewest_rows: row_counts.min() else panic("no nodes"),
    most_rows: row_counts.max() else panic("no nodes"),
    most_rows_without_moves: most_rows_left(outcome.first_layout, outcome.cluster.importer.work),
    attempts: nodes.sum(node => node.moves_led),
  }
}

// The most rows that any one range of the layout would hold, once all of the work was done.
fn most_rows_left(layout: Layout, work: Work) -> Int {
  ranges = layout.ranges.sorted_by(range => range.low[..])
  var counts = List.filled(ranges.size, 0)
  work.each_name_left(name => {
    counts[ranges.partition_point(range => range.low <= name) - 1] += 1
  })

  counts.max() else panic("no nodes")
}
