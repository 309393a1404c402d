// Decides whether a node should move rows, and where to.
import ./ranges { Range, Side }

pub type NodeId = Size

// The lowest threshold. Each later one is twice the one before.
pub type Threshold = Int where it >= 1

// What one node holds.
pub data Load { node: NodeId, range: Range, rows: Size }

pub type Plan =
  // Give `count` rows, from the end at `side`, to the neighbor there.
  | slide(neighbor: NodeId, side: Side, count: Int)
  // The recruit gives its whole range to its heir, and then takes half of the crowded node's rows.
  | recruit(recruit: NodeId, heir: NodeId)

// Returns the highest threshold that `rows` is above, or none if it hasn't crossed the first.
pub fn crossed(first: Threshold, rows: Size) -> Int? {
  claim (result is none) == (rows <= first)
  claim if result is some(threshold) { first <= threshold < rows <= 2 * threshold }
  claim if result is some(threshold) { is_threshold(first, threshold) }

  if rows <= first { return none }
  var threshold: Int = first
  while 2 * threshold < rows { threshold *= 2 }

  threshold
}

// True of the first threshold, and of each double of a threshold.
spec fn is_threshold(first: Threshold, rows: Int) -> Bool {
  if rows <= first { rows == first } else { rows % 2 == 0 and is_threshold(first, rows / 2) }
}

// Chooses the move for the node that holds `own`, from what's known of the other nodes.
pub fn choose(first: Threshold, own: Load, others: [Load]) -> Plan? {
  // A node with a light neighbor always slides, and no other node does.
  claim (result is some(:slide(_, _, _))) == has_light_neighbor(first, own, others)

  // A slide goes to a light neighbor on the side that it names, and leaves the two within a row.
  claim if result is some(:slide(neighbor, side, count)) {
    0 < count < own.rows and any other in others {
      other.node == neighbor
        and is_beside(own.range, side, other.range)
        and fits_in_threshold(first, own, 2 * other.rows)
        and 0 <= (own.rows - count) - (other.rows + count) <= 1
    }
  }

  // A recruit is the last resort, and isn't chosen while a neighbor's load is unknown.
  claim if result is some(:recruit(_, _)) { has_full_neighbors(first, own, others) }

  // With both neighbors full, a light node is recruited, unless the lightest one has no heir.
  claim if has_full_neighbors(first, own, others)
      and any other in others { fits_in_threshold(first, own, 4 * other.rows) } {
    result is some(:recruit(_, _)) or any lightest in others {
      (every other in others { lightest.rows <= other.rows }) and every next in others {
        if next.range.touches(lightest.range) { not fits_in_threshold(first, own, next.rows) }
      }
    }
  }

  // Whatever the thresholds are, nobody is recruited beside a neighbor with a quarter of the rows.
  claim if result is some(:recruit(_, _)) {
    every other in others {
      if other.range.touches(own.range) { 4 * other.rows > own.rows }
    }
  }

  // The recruit is distant and nearly empty, and its heir is beside it and lighter than this node.
  claim if result is some(:recruit(recruit, heir)) {
    any distant in others {
      distant.node == recruit
        and not distant.range.touches(own.range)
        and 4 * distant.rows < own.rows
        and fits_in_threshold(first, own, 4 * distant.rows)
        and any next in others {
          next.node == heir
            and next.range.touches(distant.range)
            and next.rows < own.rows
            and fits_in_threshold(first, own, next.rows)
        }
    }
  }

  threshold = try crossed(first, own.rows)
  if lightest_beside(own.range, others) is some(neighbor) and neighbor.rows <= threshold / 2 {
    side: Side = if own.range.is_followed_by(neighbor.range) { :right } else { :left }
    return :slide(neighbor.node, side, (own.rows - neighbor.rows) / 2)
  }

  if not knows_both_neighbors(own, others) { return none }
  recruit = try others.min_by(other => other.rows)
  if recruit.rows > threshold / 4 { return none }

  // An heir above the threshold could end up more crowded than this node, and moves might then go
  // on forever. Such an heir has a slide of its own to make, into the same light node.
  heir = try lightest_beside(recruit.range, others)
  if heir.rows > threshold { return none }
  :recruit(recruit.node, heir.node)
}

fn lightest_beside(range: Range, loads: [Load]) -> Load? {
  claim (result is none) == every load in loads { not range.touches(load.range) }
  claim if result is some(lightest) {
    loads.has(lightest) and range.touches(lightest.range) and every load in loads {
      if range.touches(load.range) { lightest.rows <= load.rows }
    }
  }

  loads.filter(load => range.touches(load.range)).min_by(load => load.rows)
}

fn knows_both_neighbors(own: Load, others: [Load]) -> Bool {
  claim result == has_both_neighbors(own, others)

  (own.range.low.is_empty() or others.any(other => other.range.is_followed_by(own.range)))
    and (own.range.high is none or others.any(other => own.range.is_followed_by(other.range)))
}

// True if `others` has both of this node's neighbors, and neither is light enough to help.
pub spec fn has_full_neighbors(first: Threshold, own: Load, others: [Load]) -> Bool {
  has_both_neighbors(own, others) and not has_light_neighbor(first, own, others)
}

// A node at either end of the alphabet has no neighbor to know of there.
spec fn has_both_neighbors(own: Load, others: [Load]) -> Bool {
  (own.range.low == "" or any other in others { other.range.high == own.range.low })
    and (own.range.high is none or any other in others { own.range.high == other.range.low })
}

pub spec fn has_light_neighbor(first: Threshold, own: Load, others: [Load]) -> Bool {
  crossed(first, own.rows) is some(threshold) and any other in others {
    (is_beside(own.range, :left, other.range) or is_beside(own.range, :right, other.range))
      and 2 * other.rows <= threshold
  }
}

spec fn fits_in_threshold(first: Threshold, own: Load, rows: Int) -> Bool {
  crossed(first, own.rows) is some(threshold) and rows <= threshold
}

spec fn is_beside(range: Range, side: Side, other: Range) -> Bool {
  if side is :left { other.high == range.low } else { range.high == other.low }
}
