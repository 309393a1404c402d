// The ranges that the nodes start with.
import ./alphabet
import ./node { NodeCount }
import ./policy { NodeId }
import ./ranges { Range, chain_has_no_gap_or_overlap, has_no_gap_or_overlap, is_covered_once }

// The range at each index is that node's, so they needn't be in alphabetical order.
pub type Layout { pub readonly ranges: List<Range> }
  claim has_no_gap_or_overlap(@ranges)

pub fn Layout.even(count: NodeCount) -> Layout { Layout { ranges: even_ranges(count) } }

// Divides the alphabet evenly, as someone would who hadn't seen the import.
fn even_ranges(count: NodeCount) -> List<Range> {
  claim result.size == count and has_no_gap_or_overlap(result)

  ranges = List.filled_by(count, index => Range {
    low: if index == 0 { "" } else { boundary(index, count) },
    high: if index + 1 < count { boundary(index + 1, count) } else { none },
  })

  proof chain_has_no_gap_or_overlap(ranges)
  ranges
}

// The name that's `index / count` of the way through the alphabet, with just enough letters to tell
// `count` such names apart.
fn boundary(index: Int, count: NodeCount) -> Text {
  var name = "", remainder = index, distinct_names = 1
  while distinct_names < count {
    name.push_char(alphabet.letter(remainder * alphabet.size / count))
    remainder = remainder * alphabet.size % count
    distinct_names *= alphabet.size
  }

  name
}

// The names that no node has, or two nodes that have the same name.
pub type Flaw = gap(Range) | overlap(NodeId, NodeId)

// Fails with the flaw that's first in the alphabet.
pub fn Layout.new(take ranges: List<Range>) -> Layout {
  claim succeeds == has_no_gap_or_overlap(old ranges)
  claim if succeeds { result.ranges == old ranges }

  var order = List.filled_by(ranges.size, id => id)
  order.sort_with((a, b) => ranges[a].low < ranges[b].low)
  check_chain(ranges, order)
  Layout { ranges }
}

// Checks that the ranges, taken in this order, lead from the first name to the last.
fn check_chain(ranges: [Range], order: [Int]) {
  proved require is_in_order(ranges, order)

  claim succeeds == has_no_gap_or_overlap(ranges)

  var covered_to: Text? = ""
  for at, id in order {
    invariant every name: Text { is_covered_up_to(ranges, order, at, covered_to, name) }

    low = ranges[id].low
    if covered_to is some(end) and end < low { fail Flaw.gap(Range { low: end, high: low }) }
    if covered_to != low { fail Flaw.overlap(order[at - 1], id) }
    covered_to = ranges[id].high
  }

  if covered_to is some(end) {
    prove not is_covered_once(ranges, ranges.size, end)
    fail Flaw.gap(Range { low: end, high: none })
  }

  prove every name: Text { is_covered_once(ranges, ranges.size, name) } by {
    has_one_home_in_any_order(ranges, order, name)
  }
}

// True if `order` has the index of each range once, by where they start.
spec fn is_in_order(ranges: [Range], order: [Int]) -> Bool {
  (every id in order { 0 <= id < ranges.size })
    and (every id in 0..ranges.size { order.has(id) })
    and every at in 0..order.size {
      every earlier in 0..at {
        order[earlier] != order[at] and ranges[order[earlier]].low <= ranges[order[at]].low
      }
    }
}

// True if the name is in just one of the first `count` ranges, or in none if it's past their end.
spec fn is_covered_up_to(
  ranges: [Range],
  order: [Int],
  count: Int,
  end: Text?,
  name: Text,
) -> Bool {
  if end is some(limit) and name >= limit {
    every at in 0..count { not ranges[order[at]].covers(name) }
  } else {
    any home in 0..count {
      every at in 0..count { ranges[order[at]].covers(name) == (at == home) }
    }
  }
}

proof fn has_one_home_in_any_order(ranges: [Range], order: [Int], name: Text) {
  require is_in_order(ranges, order), is_covered_up_to(ranges, order, order.size, none, name)

  claim is_covered_once(ranges, ranges.size, name)

  if order.find_where(id => ranges[id].covers(name)) is some(at) {
    prove every id in 0..ranges.size { ranges[id].covers(name) == (id == order[at]) } by {
      prove order.has(id)
    }
  }
}
