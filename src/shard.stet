// One range together with its rows. A move cuts a shard in two, and joins one part to another
// shard.
import sorted
import ./ranges { Range, Side }

// A put, or a delete if it has no value. Later changes have higher numbers.
pub data Change { name: Text, number: Int, value: Text? = "" }

// What a shard stores under a name: the number and the value of the put that left it there.
pub data Row { number: Int, value: Text }

// The row that this change leaves, or none for a delete.
pub fn Change.row(self) -> Row? { @value.map(value => Row { number: @number, value }) }

// A row as a scan gives it.
pub data Entry { name: Text, value: Text }

pub const before_all_changes = -1  // Numbers start at 0.

pub type Shard {
  pub readonly range: Range,
  pub readonly rows: sorted.SortedMap<Text, Row>,

  // The highest number of any delete in this range, which is all that a delete leaves behind. A
  // marker for each name would pile up in light nodes, and have to be carried along in every move.
  pub readonly last_delete: Int = before_all_changes,
}
  claim @rows.is_valid()
  // Every row is inside the range.
  claim every name: Text {
    if @rows.has(name) { @range.covers(name) }
  }

pub fn Shard.new(take range: Range) -> Shard {
  claim result.range == range and result.rows.size == 0 and result.last_delete == before_all_changes

  Shard { range, rows: sorted.SortedMap.new() }
}

// Only a change with a higher number than this can alter what's under the name.
pub fn Shard.latest(self, name: Text) -> Int { @rows.get(name)?.number else @last_delete }

// Puts or deletes a row, unless something later has happened, so a late copy changes nothing.
// Returns false for a put that a later delete has shut out, which may have been of another name.
pub fn Shard.apply(edit self, change: Change) -> ignorable Bool {
  require @range.covers(change.name)

  spec is_new = change.number > (old self).latest(change.name)
  claim @range == old @range
  claim result == (change.value is none or @rows.has(change.name))
  claim @rows.get(change.name) == if is_new { change.row() } else { (old @rows).get(change.name) }
  claim every name: Text {
    if name != change.name { @rows.get(name) == (old @rows).get(name) }
  }

  claim @last_delete
    == if is_new and change.value is none {
      max(old @last_delete, change.number)
    } else {
      old @last_delete
    }

  // Nearly every put is new, so it's quicker to undo the odd one than to search twice for each.
  if change.number > @last_delete and change.row() is some(row) {
    displaced = @rows.put(change.name, row)
    if displaced is some(kept) and kept.number >= change.number { _ = @rows.put(change.name, kept) }
    return true
  }

  // That leaves the deletes, and the puts that are no later than the last delete. Such a put can't
  // add a name, which that delete may have removed, but it does replace an older row. The
  // importer's are all late copies, since it sends a delete after the earlier puts, so they stop at
  // this test.
  if change.number <= @latest(change.name) { return change.value is none or @rows.has(change.name) }
  if change.row() is some(row) {
    _ = @rows.put(change.name, row)
  } else {
    _ = @rows.remove(change.name)
    @last_delete = max(@last_delete, change.number)
  }

  true
}

// Returns the rows that are in `range`.
pub fn Shard.list(self, range: Range) -> List<Entry> {
  claim @is_listed_by(range, result)

  from_low = @rows.iter().at_least(range.low)
  wanted = if range.high is some(end) { from_low.less_than(end) } else { from_low }
  wanted.map((name, row) => Entry { name, value: row.value })
}

// True if `entries` are this shard's rows in `range`, each once and in order.
pub spec fn Shard.is_listed_by(self, range: Range, entries: [Entry]) -> Bool {
  (every at in 1..entries.size { entries[at - 1].name < entries[at].name })
    and (every entry in entries {
      range.covers(entry.name) and @rows.get(entry.name)?.value == entry.value
    })
    and every name: Text {
      not (range.covers(name) and @rows.has(name)) or any entry in entries { entry.name == name }
    }
}

// Cuts off the `count` rows at one end, with their part of the range.
pub fn Shard.cut(edit self, side: Side, count: Int) -> Shard {
  require 0 < count < @rows.size

  claim is_divided(old self, self, result)
  claim result.last_delete == old @last_delete and @last_delete == old @last_delete
  claim result.rows.size == count and @rows.size == old @rows.size - count
  claim if side is :left {
    result.range.is_followed_by(@range)
  } else {
    @range.is_followed_by(result.range)
  }

  rows_below = if side is :left { count } else { @rows.size - count }
  boundary = @rows.keys()[rows_below]
  proof @rows.is_ascending_when_valid()
  proof sorted.ranges_resume_at_entry(@rows.entries(), rows_below)
  var lower = replace(edit @rows, sorted.SortedMap.new())
  upper = lower.split_off(boundary)
  prove lower.size == rows_below
  prove lower.size + upper.size == old @rows.size
  last_delete = @last_delete

  // allow(slow-guard): it compares two names, once for each cut.
  left = Shard { range: Range { low: @range.low, high: boundary }, rows: lower, last_delete }

  // allow(slow-guard): the same.
  right = Shard { range: Range { low: boundary, high: @range.high }, rows: upper, last_delete }
  if side is :left {
    self = right
    left
  } else {
    self = left
    right
  }
}

// Takes in the range and the rows of a shard that touches this one.
pub fn Shard.join(edit self, other: Shard) {
  require @range.touches(other.range)

  claim is_divided(self, old self, other)
  claim @last_delete == max(old @last_delete, other.last_delete)

  @range = @range.joined(other.range)
  @last_delete = max(@last_delete, other.last_delete)
  add_all(edit @rows, other.rows)
}

fn add_all(edit rows: sorted.SortedMap<Text, Row>, more: sorted.SortedMap<Text, Row>) {
  proved require rows.is_valid() and more.is_valid()

  claim rows.is_valid()
  claim every name: Text { rows.get(name) == (more.get(name) else (old rows).get(name)) }

  for at, entry in more.iter() {
    invariant rows.is_valid()
    invariant every i in 0..at { rows.get(more.entries()[i].key) == more.entries()[i].value }
    invariant every name: Text {
      if not more.has(name) { rows.get(name) == (old rows).get(name) }
    }

    // Saying which entry this is keeps the proof quick.
    prove identical(entry, more.entries()[at])
    _ = rows.put(entry.key, entry.value)
  }
}

// Each name of `whole` is in exactly one of the parts, with the same row or lack of one, and the
// parts have nothing else.
pub spec fn is_divided(whole: Shard, a: Shard, b: Shard) -> Bool {
  every name: Text {
    whole.range.covers(name) == (a.range.covers(name) or b.range.covers(name))
      and not (a.range.covers(name) and b.range.covers(name))
      and whole.rows.get(name)
        == if a.range.covers(name) { a.rows.get(name) } else { b.rows.get(name) }
  }
}
