test "the alphabet is divided evenly, among any number of nodes" {
  expect even_ranges(1).map(range => "{range}") == [".."]
  expect even_ranges(4).map(range => "{range}") == ["..g", "g..n", "n..t", "t.."]
  many = even_ranges(each(26, 27, 677))
  for index in 1..many.size { expect many[index - 1].is_followed_by(many[index]) }
}

// The claim only covers calls that return, and a range with no names in it would panic.
test "the first ranges have no gap and no overlap" (more_nodes: u16) {
  ranges = even_ranges(1 + more_nodes % 2000)
  expect ranges[0].low == "" and ranges[ranges.size - 1].high is none
  for index in 1..ranges.size { expect ranges[index - 1].is_followed_by(ranges[index]) }
}

const ends = ["", "Z", "a", "é"]

// Ranges that only start and stop at `ends` cover every name once if they cover each of those once.
test "any few ranges are kept as they are if each name has one home, and refused otherwise" {
  choices = ends.flat_map(from => ends.filter_map(to => Range.between(from, to)))
  var kept = 0
  for count in 0..=4 {
    for code in 0..choices.size.pow(count) {
      ranges = List.filled_by(count, id => choices[code / choices.size.pow(id) % choices.size])
      if ends.first_where(name => ranges.count(range => range.covers(name)) != 1) is some(name) {
        expect Layout(ranges) fails flaw and flaw.is_true_of(ranges, name)
      } else {
        expect Layout(ranges).ranges == ranges
        kept += 1
      }
    }
  }

  expect kept == 1 + 3 * 2 + 3 * 6 + 24
}

fn Flaw.is_true_of(self, ranges: [Range], name: Str) -> Bool {
  match self {
    :gap(gap) => {
      gap.low == name and not ranges.any(range => range.covers(name) or gap.covers(range.low))
    }
    :overlap(a, b) => a != b and ranges[a].covers(name) and ranges[b].covers(name)
  }
}
