// One range together with its rows. A move cuts a shard in two, and joins one part to another
// shard.
import sorted
import ./ranges { Range, Side }

// A line of the directory, as one put leaves it. Of two rows with one name, the later has the
// higher `number`.
pub data Row { name: Text, number: Int, value: Text = "" }

// What a shard keeps under a row's name.
pub data Version { number: Int, value: Text }

pub fn Row.version(self) -> Version { Version { number: @number, value: @value } }

pub type Shard { pub readonly range: Range, pub readonly rows: sorted.SortedMap<Text, Version> }
  claim @rows.is_valid()
  // Every row is inside the range.
  claim every name: Text {
    if @rows.has(name) { @range.covers(name) }
  }

pub fn Shard.new(take range: Range) -> Shard {
  claim result.range == range and result.rows.size == 0

  Shard { range, rows: sorted.SortedMap.new() }
}

// Stores a row, unless it or a later one of that name is here, so a late copy changes nothing.
pub fn Shard.insert(edit self, row: Row) {
  require @range.covers(row.name)

  claim @range == old @range
  claim @rows.get(row.name)
    == if (old @rows).get(row.name) is some(kept) and kept.number >= row.number {
      kept
    } else {
      row.version()
    }

  claim every name: Text {
    if name != row.name { @rows.get(name) == (old @rows).get(name) }
  }

  if @rows.get(row.name) is some(kept) and kept.number >= row.number { return }
  _ = @rows.put(row.name, row.version())
}

// Cuts off the `count` rows at one end, with their part of the range.
pub fn Shard.cut(edit self, side: Side, count: Int) -> Shard {
  require 0 < count < @rows.size

  claim is_divided(old self, self, result)
  claim result.rows.size == count and @rows.size == old @rows.size - count
  claim if side is :left {
    result.range.is_followed_by(@range)
  } else {
    @range.is_followed_by(result.range)
  }

  rows_below = if side is :left { count } else { @rows.size - count }
  boundary = @rows.keys()[rows_below]
  proof @rows.is_ascending_when_valid()
  proof sorted.ranges_resume_at_entry(@rows.entries(), rows_below)
  var lower = replace(edit @rows, sorted.SortedMap.new())
  upper = lower.split_off(boundary)
  prove lower.size == rows_below
  prove lower.size + upper.size == old @rows.size

  // allow(slow-guard): it compares two names, once for each cut.
  left = Shard { range: Range { low: @range.low, high: boundary }, rows: lower }

  // allow(slow-guard): the same.
  right = Shard { range: Range { low: boundary, high: @range.high }, rows: upper }
  if side is :left {
    self = right
    left
  } else {
    self = left
    right
  }
}

// Takes in the range and the rows of a shard that touches this one.
pub fn Shard.join(edit self, other: Shard) {
  require @range.touches(other.range)

  claim is_divided(self, old self, other)

  @range = @range.joined(other.range)
  add_all(edit @rows, other.rows)
}

fn add_all(edit rows: sorted.SortedMap<Text, Version>, more: sorted.SortedMap<Text, Version>) {
  proved require rows.is_valid() and more.is_valid()

  claim rows.is_valid()
  claim every name: Text { rows.get(name) == (more.get(name) else (old rows).get(name)) }

  for at, entry in more.iter() {
    invariant rows.is_valid()
    invariant every i in 0..at { rows.get(more.entries()[i].key) == more.entries()[i].value }
    invariant every name: Text {
      if not more.has(name) { rows.get(name) == (old rows).get(name) }
    }

    _ = rows.put(entry.key, entry.value)
  }
}

// Each name of `whole` is in exactly one of the parts, with the same row or lack of one, and the
// parts have nothing else.
pub spec fn is_divided(whole: Shard, a: Shard, b: Shard) -> Bool {
  every name: Text {
    whole.range.covers(name) == (a.range.covers(name) or b.range.covers(name))
      and not (a.range.covers(name) and b.range.covers(name))
      and whole.rows.get(name)
        == if a.range.covers(name) { a.rows.get(name) } else { b.rows.get(name) }
  }
}
