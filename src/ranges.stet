// Unbroken ranges of names, in alphabetical order.

pub type Side = left | right

// The names from `low` up to, but not including, `high`. The first range starts at the empty name,
// and the last one has no `high`.
pub data Range { low: Text, high: Text? } where high is not some(end) or low < end

// The range that a file gives as FROM and TO, or none if no name could be in it.
pub fn Range.between(from: Str, to: Str) -> Range? {
  claim every name: Text {
    (result is some(range) and range.covers(name)) == (from <= name and (to == "" or name < to))
  }

  if to.is_empty() { return Range { low: from, high: none } }
  if from < to { Range { low: from, high: to } } else { none }
}

pub fn Range.covers(self, name: Str) -> Bool {
  @low <= name and (@high is not some(end) or name < end)
}

// True if `next` starts exactly where this range ends.
pub fn Range.is_followed_by(self, next: Range) -> Bool { @high is some(end) and end == next.low }

pub fn Range.touches(self, other: Range) -> Bool {
  @is_followed_by(other) or other.is_followed_by(self)
}

// Returns the one range that two touching ranges make together.
pub fn Range.joined(self, other: Range) -> Range {
  require @touches(other)

  claim every name: Text { result.covers(name) == (@covers(name) or other.covers(name)) }

  if @is_followed_by(other) {
    Range { low: @low, high: other.high }
  } else {
    Range { low: other.low, high: @high }
  }
}

// Returns the part of `wanted` that's in this range, which has to cover its start.
pub fn Range.part_of(self, wanted: Range) -> Range {
  require @covers(wanted.low)

  claim result.low == wanted.low
  claim every name: Text {
    result.covers(name) == (@covers(name) and wanted.covers(name))
  }

  if @high is some(end) and wanted.covers(end) {
    Range { low: wanted.low, high: end }
  } else {
    wanted
  }
}

// True if every name is in exactly one of the ranges.
pub spec fn has_no_gap_or_overlap(ranges: [Range]) -> Bool {
  every name: Text { is_covered_once(ranges, ranges.size, name) }
}

// True if exactly one of the first `count` ranges has this name.
pub spec fn is_covered_once(ranges: [Range], count: Int, name: Text) -> Bool {
  count <= ranges.size and any home in 0..count {
    every id in 0..count { ranges[id].covers(name) == (id == home) }
  }
}

// True if the first range starts at the empty name, and each later one where the one before ends.
spec fn is_chain(ranges: [Range]) -> Bool {
  ranges.size > 0
    and ranges[0].low == ""
    and every at in 1..ranges.size { ranges[at - 1].high == ranges[at].low }
}

pub proof fn chain_has_no_gap_or_overlap(ranges: [Range]) {
  require is_chain(ranges), ranges[ranges.size - 1].high is none

  claim has_no_gap_or_overlap(ranges)

  prove every name: Text { is_covered_once(ranges, ranges.size, name) } by {
    chain_covers_to_its_end(ranges, ranges.size, name)
  }
}

proof fn chain_covers_to_its_end(ranges: [Range], count: Int, name: Text) {
  require is_chain(ranges), 1 <= count <= ranges.size

  claim if ranges[count - 1].high is some(end) and name >= end {
    every id in 0..count { not ranges[id].covers(name) }
  } else {
    is_covered_once(ranges, count, name)
  }

  if count > 1 { chain_covers_to_its_end(ranges, count - 1, name) }
}

pub Range is Shown {
  fn text(self) -> Text { "{@low}..{@high else ""}" }
}

test "a range covers its low end, and not its high end" {
  range = Range { low: "f", high: "m" }
  expect range.covers("f") and range.covers("lzzz")
  expect not range.covers("ezzz") and not range.covers("m")
  expect Range { low: "", high: none }.covers(each("", "a", "zzzz"))
}

test "ranges touch only where one ends and the other starts" {
  range = Range { low: "f", high: "m" }
  expect range.touches(Range { low: "", high: "f" })
    and range.touches(Range { low: "m", high: none })
  expect not range.touches(range) and not range.touches(Range { low: "ma", high: none })
  expect not Range { low: "m", high: none }.touches(Range { low: "", high: "f" })
}
