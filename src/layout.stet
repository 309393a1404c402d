// The ranges that the nodes start with.
import ./names
import ./node { NodeCount }
import ./policy { NodeId }
import ./ranges { Range, has_no_gap_or_overlap }

// The range at each index is that node's, so they needn't be in alphabetical order.
pub type Layout { pub readonly ranges: List<Range> }
  claim has_no_gap_or_overlap(@ranges)

pub fn Layout.even(count: NodeCount) -> Layout { Layout { ranges: names.even_ranges(count) } }

// The names that no node has, or two nodes that have the same name.
pub type Flaw = gap(Range) | overlap(NodeId, NodeId)

// Fails with the flaw that's first in the alphabet.
pub fn Layout.new(take ranges: List<Range>) -> Layout {
  var order = List.filled_by(ranges.size, id => id)
  order.sort_with((a, b) => ranges[a].low < ranges[b].low)
  check_chain(ranges, order)
  Layout { ranges }
}

// Checks that the ranges, taken in this order, lead from the first name to the last.
fn check_chain(ranges: [Range], order: [Int]) {
  var covered_to: Text? = ""
  for at, id in order {
    low = ranges[id].low
    end = covered_to else fail Flaw.overlap(order[at - 1], id)
    if low < end { fail Flaw.overlap(order[at - 1], id) }
    if low > end { fail Flaw.gap(Range { low: end, high: low }) }
    covered_to = ranges[id].high
  }

  if covered_to is some(end) { fail Flaw.gap(Range { low: end, high: none }) }
}
