// Checks the spec's rules by looking at every node's disk at once, which no node can do. It doesn't
// call the policy, so that a mistake there isn't repeated here.
import sorted
import ./importer { Importer }
import ./node { Node }
import ./policy { Load, NodeId, Threshold }
import ./shard { Change, Entry, Row, Shard }
import ./work { Scan }

pub table Violation | message: LogLine {
  gap               | "some names have no range"
  overlap           | "two ranges overlap"
  row_lost          | "a row was lost"
  row_invented      | "a row was doubled, changed, brought back or never imported"
  needless_recruit  | "a node was recruited although a neighbor was light enough to help"
  wrong_scan        | "a scan didn't give what one sorted list would"
}

// A shard on a node's disk. If it has a `taker`, the node has given it away, and it's on its way.
pub data Home { node: NodeId, shard: read Shard, taker: NodeId? = none }

// Every shard in alphabetical order, including each parcel that its taker doesn't have yet.
pub fn homes_of(nodes: [Node]) -> List<Home> {
  var homes = List<Home>()
  for node in nodes {
    if node.holdings.shard is some(kept) { homes.push(Home { node: node.id, shard: kept }) }

    // Any one name tells whether a parcel has been taken. Its taker serves none of its names until
    // it takes them all, in one step. It then keeps them at least until it's released, which is
    // only after the giver has dropped the parcel.
    if node.holdings.parcel is some(parcel)
        and not nodes[parcel.to].holdings.serves(parcel.shard.range.low) {
      homes.push(Home { node: node.id, shard: parcel.shard.value, taker: parcel.to })
    }
  }

  homes.sort_with((a, b) => a.shard.range.low < b.shard.range.low)
  homes
}

// Each name is in exactly one shard's range, and the shards hold `row_count` rows between them.
pub fn check_ranges(nodes: [Node], row_count: Int) {
  claim if succeeds {
    homes_of(nodes).sum(home => home.shard.rows.size) == row_count and every name: Text {
      homes_of(nodes).count(home => home.shard.range.covers(name)) == 1
    }
  }

  homes = homes_of(nodes)
  check_coverage(homes)
  found = homes.sum(home => home.shard.rows.size)
  if found < row_count { fail Violation.row_lost }
  if found > row_count { fail Violation.row_invented }
}

// `homes` have to be in alphabetical order to pass.
fn check_coverage(homes: [Home]) {
  claim if succeeds {
    every name: Text { homes.count(home => home.shard.range.covers(name)) == 1 }
  }

  var covered_to: Text? = ""
  for at, home in homes {
    invariant every name: Text {
      homes[..at].count(done => done.shard.range.covers(name))
        == if covered_to is some(limit) and name >= limit { 0 } else { 1 }
    }

    end = covered_to else fail Violation.overlap
    if home.shard.range.low < end { fail Violation.overlap }
    if home.shard.range.low > end { fail Violation.gap }
    covered_to = home.shard.range.high
  }

  if covered_to is not none { fail Violation.gap }
}

// Each name is as its last confirmed change left it, or a later one that has been sent. No row is
// stored twice, and nothing else is stored. So once all are confirmed, the directory equals the
// final list.
pub fn check_rows(nodes: [Node], importer: Importer) {
  sent = importer.work.changes[..importer.offered]

  // For each name that was sent, the index of its last confirmed change.
  var unseen = Map<Str, Int?>()
  unseen.reserve(sent.size)
  var in_doubt = List<Int>()
  for index, change in sent {
    if importer.is_confirmed(index) {
      unseen[change.name] = index
    } else {
      in_doubt.push(index)
      _ = unseen.get_or_insert(change.name, none)
    }
  }

  for home in homes_of(nodes) {
    for entry in home.shard.rows.iter() {
      confirmed = unseen.swap_remove(entry.key) else fail Violation.row_invented
      if not may_have(sent, in_doubt, confirmed, entry.key, entry.value) {
        fail Violation.row_invented
      }
    }
  }

  for name, confirmed in unseen {
    if not may_have(sent, in_doubt, confirmed, name, none) { fail Violation.row_lost }
  }
}

// True if `found` is what a name's last confirmed change leaves, or a later one that's in doubt.
// Both are given as indexes of `sent`.
fn may_have(sent: [Change], in_doubt: [Int], confirmed: Int?, name: Str, found: Row?) -> Bool {
  (if confirmed is some(last) { found == sent[last].row() } else { found is none })
    or in_doubt.any(index => {
      sent[index].name == name
        and (confirmed is not some(last) or index > last)
        and found == sent[index].row()
    })
}

// The one sorted list that scans are compared with, after the first `applied` changes.
pub type Reference {
  values: sorted.SortedMap<Text, Text> = sorted.SortedMap.new(),
  applied: Size = 0,
}

pub fn Reference.new() -> Reference { Reference {} }

// The scan gave exactly what the changes before it leave in its range. Check scans in their order.
pub fn check_scan(edit reference: Reference, changes: [Change], scan: Scan, found: [Entry]) {
  for change in changes[reference.applied..scan.after] {
    if change.value is some(value) {
      _ = reference.values.put(change.name, value)
    } else {
      _ = reference.values.remove(change.name)
    }
  }

  reference.applied = scan.after
  var expected = List<Entry>()
  if scan.range is some(range) {
    for (name, value) in reference.values.iter().at_least(range.low).pairs() {
      if not range.covers(name) { break }
      expected.push(Entry { name, value })
    }
  }

  if found != expected { fail Violation.wrong_scan }
}

// True if `crowded` is above some threshold that `rows` would fit into `times` over.
fn is_light(first: Threshold, crowded: Size, rows: Size, times: Int) -> Bool {
  claim if crowded > first and 2 * rows * times <= crowded { result }

  var threshold: Int = first
  while threshold < crowded {
    if rows * times <= threshold { return true }
    threshold *= 2
  }

  false
}

// `loads` are in alphabetical order, with no gap beside the one at `index`.
fn has_light_neighbor(first: Threshold, loads: [Load], index: Int) -> Bool {
  [index - 1, index + 1].any(beside => {
    loads.get(beside) is some(neighbor) and is_light(first, loads[index].rows, neighbor.rows, 2)
  })
}

// Call this at the moment that a recruit gives up its range. `loads` are in alphabetical order, and
// include the one that it had.
pub fn check_recruit(first: Threshold, loads: [Load], leader: NodeId) {
  index = loads.find_where(load => load.node == leader) else panic("a leader has a range")
  if has_light_neighbor(first, loads, index) { fail Violation.needless_recruit }
}

// True if no node has a light neighbor, or a node to recruit. `loads` are in alphabetical order.
pub fn is_balanced(first: Threshold, loads: [Load]) -> Bool {
  // Then a node above the first threshold has less than 8 times the rows of any other.
  claim if result {
    every load in loads {
      load.rows <= first or every other in loads { load.rows < 8 * other.rows }
    }
  }

  for index, load in loads {
    if has_light_neighbor(first, loads, index) { return false }
    if loads.any(other => is_light(first, load.rows, other.rows, 4)) { return false }
  }

  true
}
