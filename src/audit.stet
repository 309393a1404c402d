// Checks the spec's rules by looking at every node's disk at once, which no node can do. It doesn't
// call the policy, so that a mistake there isn't repeated here.
import sorted
import ./history { Scan }
import ./importer { Importer }
import ./node { Node }
import ./policy { Load, NodeId, Threshold }
import ./shard { Entry, Row, Shard, Version }

pub table Violation | message: LogLine {
  gap               | "some names have no range"
  overlap           | "two ranges overlap"
  row_lost          | "a row was lost"
  row_invented      | "a row was doubled, changed, brought back or never imported"
  needless_recruit  | "a node was recruited although a neighbor was light enough to help"
  wrong_scan        | "a scan didn't give what one sorted list would"
}

// Every shard in alphabetical order, including each parcel that its taker doesn't have yet.
fn shards_of(nodes: [Node]) -> List<read Shard> {
  var shards = List<read Shard>()
  for node in nodes {
    if node.holdings.shard is some(kept) { shards.push(kept) }
    if node.holdings.parcel is some(parcel)
        and not nodes[parcel.to].holdings.serves(parcel.shard.range.low) {
      shards.push(parcel.shard.value)
    }
  }

  shards.sort_with((a, b) => a.range.low < b.range.low)
  shards
}

// Each name is in exactly one shard's range, and the shards hold `row_count` rows between them.
pub fn check_ranges(nodes: [Node], row_count: Int) {
  claim if succeeds {
    shards_of(nodes).sum(shard => shard.rows.size) == row_count and every name: Text {
      shards_of(nodes).count(shard => shard.range.covers(name)) == 1
    }
  }

  shards = shards_of(nodes)
  check_coverage(shards)
  found = shards.sum(shard => shard.rows.size)
  if found < row_count { fail Violation.row_lost }
  if found > row_count { fail Violation.row_invented }
}

// `shards` have to be in alphabetical order to pass.
fn check_coverage(shards: [read Shard]) {
  claim if succeeds {
    every name: Text { shards.count(shard => shard.range.covers(name)) == 1 }
  }

  var covered_to: Text? = ""
  for at, shard in shards {
    invariant every name: Text {
      shards[..at].count(done => done.range.covers(name))
        == if covered_to is some(limit) and name >= limit { 0 } else { 1 }
    }

    end = covered_to else fail Violation.overlap
    if shard.range.low < end { fail Violation.overlap }
    if shard.range.low > end { fail Violation.gap }
    covered_to = shard.range.high
  }

  if covered_to is not none { fail Violation.gap }
}

// Each name has its last confirmed row exactly once, or else a later one that has been sent, and
// nothing else is stored. So once all are confirmed, the directory equals the final list.
pub fn check_rows(nodes: [Node], importer: Importer) {
  sent = importer.rows[..importer.offered]

  // For each name that was sent, the index of its last confirmed row.
  var unseen = Map<Str, Int?>()
  unseen.reserve(sent.size)
  var in_doubt = List<Int>()
  for index, row in sent {
    if importer.is_confirmed(index) {
      unseen[row.name] = index
    } else {
      in_doubt.push(index)
      _ = unseen.get_or_insert(row.name, none)
    }
  }

  for shard in shards_of(nodes) {
    for entry in shard.rows.iter() {
      confirmed = unseen.swap_remove(entry.key) else fail Violation.row_invented
      if not may_have(sent, in_doubt, confirmed, entry.key, entry.value) {
        fail Violation.row_invented
      }
    }
  }

  for name, confirmed in unseen {
    if not may_have(sent, in_doubt, confirmed, name, none) { fail Violation.row_lost }
  }
}

// True if `found` is what a name's last confirmed row leaves, or a later one that's in doubt. Both
// are given as indexes of `sent`.
fn may_have(sent: [Row], in_doubt: [Int], confirmed: Int?, name: Str, found: Version?) -> Bool {
  (if confirmed is some(last) { found == sent[last].version() } else { found is none })
    or in_doubt.any(index => {
      sent[index].name == name
        and (confirmed is not some(last) or index > last)
        and found == sent[index].version()
    })
}

// The one sorted list that scans are compared with, after the first `applied` puts and deletes.
pub type Reference {
  values: sorted.SortedMap<Text, Text> = sorted.SortedMap.new(),
  applied: Size = 0,
}

pub fn Reference.new() -> Reference { Reference {} }

// The scan gave exactly what the rows before it leave in its range. Check scans in their order.
pub fn check_scan(edit reference: Reference, rows: [Row], scan: Scan, found: [Entry]) {
  for row in rows[reference.applied..scan.after] {
    if row.value is some(value) {
      _ = reference.values.put(row.name, value)
    } else {
      _ = reference.values.remove(row.name)
    }
  }

  reference.applied = scan.after
  var expected = List<Entry>()
  if scan.range is some(range) {
    for (name, value) in reference.values.iter().at_least(range.low).pairs() {
      if not range.covers(name) { break }
      expected.push(Entry { name, value })
    }
  }

  if found != expected { fail Violation.wrong_scan }
}

// True if `crowded` is above some threshold that `rows` would fit into `times` over.
fn is_light(first: Threshold, crowded: Size, rows: Size, times: Int) -> Bool {
  claim if crowded > first and 2 * rows * times <= crowded { result }

  var threshold: Int = first
  while threshold < crowded {
    if rows * times <= threshold { return true }
    threshold *= 2
  }

  false
}

// `loads` are in alphabetical order, with no gap beside the one at `index`.
fn has_light_neighbor(first: Threshold, loads: [Load], index: Int) -> Bool {
  [index - 1, index + 1].any(beside => {
    loads.get(beside) is some(neighbor) and is_light(first, loads[index].rows, neighbor.rows, 2)
  })
}

// Call this at the moment that a recruit gives up its range. `loads` are in alphabetical order, and
// include the one that it had.
pub fn check_recruit(first: Threshold, loads: [Load], leader: NodeId) {
  index = loads.find_where(load => load.node == leader) else panic("a leader has a range")
  if has_light_neighbor(first, loads, index) { fail Violation.needless_recruit }
}

// True if no node has a light neighbor, or a node to recruit. `loads` are in alphabetical order.
pub fn is_balanced(first: Threshold, loads: [Load]) -> Bool {
  // Then a node above the first threshold has less than 8 times the rows of any other.
  claim if result {
    every load in loads {
      load.rows <= first or every other in loads { load.rows < 8 * other.rows }
    }
  }

  for index, load in loads {
    if has_light_neighbor(first, loads, index) { return false }
    if loads.any(other => is_light(first, load.rows, other.rows, 4)) { return false }
  }

  true
}
