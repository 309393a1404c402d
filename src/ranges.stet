// Unbroken ranges of names, in alphabetical order.

pub type Side = left | right

// The names from `low` up to, but not including, `high`. The first range starts at the empty name,
// and the last one has no `high`.
pub data Range { low: Text, high: Text? } where high is not some(end) or low < end

pub fn Range.covers(self, name: Str) -> Bool {
  @low <= name and (@high is not some(end) or name < end)
}

// True if `next` starts exactly where this range ends.
pub fn Range.is_followed_by(self, next: Range) -> Bool { @high is some(end) and end == next.low }

pub fn Range.touches(self, other: Range) -> Bool {
  @is_followed_by(other) or other.is_followed_by(self)
}

// Returns the one range that two touching ranges make together.
pub fn Range.joined(self, other: Range) -> Range {
  require @touches(other)

  claim every name: Text { result.covers(name) == (@covers(name) or other.covers(name)) }

  if @is_followed_by(other) {
    Range { low: @low, high: other.high }
  } else {
    Range { low: other.low, high: @high }
  }
}

pub Range is Shown {
  fn text(self) -> Text { "{@low}..{@high else ""}" }
}

test "a range covers its low end, and not its high end" {
  range = Range { low: "f", high: "m" }
  expect range.covers("f") and range.covers("lzzz")
  expect not range.covers("ezzz") and not range.covers("m")
  expect Range { low: "", high: none }.covers(each("", "a", "zzzz"))
}

test "ranges touch only where one ends and the other starts" {
  range = Range { low: "f", high: "m" }
  expect range.touches(Range { low: "", high: "f" })
    and range.touches(Range { low: "m", high: none })
  expect not range.touches(range) and not range.touches(Range { low: "ma", high: none })
  expect not Range { low: "m", high: none }.touches(Range { low: "", high: "f" })
}
