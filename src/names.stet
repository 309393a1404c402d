// Makes up the directory: the rows to import, and the ranges that the nodes start with.
import random
import ./network { Percent, happens }
import ./node { NodeCount }
import ./ranges { Range, chain_has_no_gap_or_overlap, has_no_gap_or_overlap }
import ./shard { Change }

const alphabet_size = 26
const name_size = 8

pub type Letters = Text
  where not it.is_empty() and it.bytes.all(byte => 'a' <= byte <= 'z'), "needs letters from a to z"

// Returns `count` puts of different names, numbered from 0. The `hot` letters take turns, so the
// crowded end moves. A name starts with the current one `skew` percent of the time, and otherwise
// with any letter.
pub fn make_puts(edit rng: random.Rng, count: Size, hot: Letters, skew: Percent) -> List<Change> {
  var names = Set<Text>()
  while names.size < count {
    var name = ""
    if happens(edit rng, skew) { name.push_char(Char(hot[names.size * hot.size / count])) }
    while name.size < name_size { name.push_char(letter(rng.below(alphabet_size))) }
    names.add(name)
  }

  var puts = List<Change>()
  for name in names { puts.push(Change { name, number: puts.size }) }
  puts
}

// Divides the alphabet evenly, as someone would who hadn't seen the import.
pub fn even_ranges(count: NodeCount) -> List<Range> {
  claim result.size == count and has_no_gap_or_overlap(result)

  ranges = List.filled_by(count, index => Range {
    low: if index == 0 { "" } else { boundary(index, count) },
    high: if index + 1 < count { boundary(index + 1, count) } else { none },
  })

  proof chain_has_no_gap_or_overlap(ranges)
  ranges
}

// The name that's `index / count` of the way through the alphabet, with just enough letters to tell
// `count` such names apart.
fn boundary(index: Int, count: NodeCount) -> Text {
  var name = "", remainder = index, distinct_names = 1
  while distinct_names < count {
    name.push_char(letter(remainder * alphabet_size / count))
    remainder = remainder * alphabet_size % count
    distinct_names *= alphabet_size
  }

  name
}

fn letter(index: Int) -> Char { Char(u8(Int('a') + index)) }

test "the alphabet is divided evenly, among any number of nodes" {
  expect even_ranges(1).map(range => "{range}") == [".."]
  expect even_ranges(4).map(range => "{range}") == ["..g", "g..n", "n..t", "t.."]
  many = even_ranges(each(26, 27, 677))
  for index in 1..many.size { expect many[index - 1].is_followed_by(many[index]) }
}

// The claim only covers calls that return, and a range with no names in it would panic.
test "the first ranges have no gap and no overlap" (more_nodes: u16) {
  ranges = even_ranges(1 + more_nodes % 2000)
  expect ranges[0].low == "" and ranges[ranges.size - 1].high is none
  for index in 1..ranges.size { expect ranges[index - 1].is_followed_by(ranges[index]) }
}

test "names pile up under each hot letter in turn" {
  var rng = random.new(1)
  expect make_puts(edit rng, 100, "q", 100).all(put => put.name.starts_with("q"))
  puts = make_puts(edit rng, 1000, "ms", 80)
  expect 375 < puts[..500].count(put => put.name.starts_with("m")) < 440
  expect 375 < puts[500..].count(put => put.name.starts_with("s")) < 440
  expect Set.of(puts.map(put => put.name)).size == 1000 and puts[999].number == 999
}
