// The ranges that the nodes start with.
import ./names
import ./node { NodeCount }
import ./ranges { Range, has_no_gap_or_overlap }

// The range at each index is that node's, so they needn't be in alphabetical order.
pub type Layout { pub readonly ranges: List<Range> }
  claim has_no_gap_or_overlap(@ranges)

pub fn Layout.even(count: NodeCount) -> Layout { Layout { ranges: names.even_ranges(count) } }
