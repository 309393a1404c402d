// Makes up a run's work, for when there's no file to replay.
import random
import ./alphabet
import ./network { Percent, happens }
import ./shard { Change }
import ./work { Work }

const name_size = 8

pub type Letters = Text
  where not it.is_empty() and it.bytes.all(byte => 'a' <= byte <= 'z'), "needs letters from a to z"

// An import of `rows` rows, with no delete and no scan.
pub fn make_work(
  seed: Int,
  rows: Size,
  hot: Letters,
  skew: Percent,
  is_sorted: Bool = false,
) -> Work {
  // The simulation uses the seed's other streams, so a seed gives the same names under any faults.
  var rng = random.stream(seed, 0)
  var puts = make_puts(edit rng, rows, hot, skew)
  if is_sorted { puts.sort_with((a, b) => a.name < b.name) }
  Work { source: :made_up, changes: puts }
}

// Returns `count` puts of different names, numbered from 0. The `hot` letters take turns, so the
// crowded end moves. A name starts with the current one `skew` percent of the time, and otherwise
// with any letter.
pub fn make_puts(edit rng: random.Rng, count: Size, hot: Letters, skew: Percent) -> List<Change> {
  var names = Set<Text>()
  while names.size < count {
    var name = ""
    if happens(edit rng, skew) { name.push_char(Char(hot[names.size * hot.size / count])) }
    while name.size < name_size { name.push_char(alphabet.letter(rng.below(alphabet.size))) }
    names.add(name)
  }

  var puts = List<Change>()
  for name in names { puts.push(Change { name, number: puts.size }) }
  puts
}

test "names pile up under each hot letter in turn" {
  var rng = random.new(1)
  expect make_puts(edit rng, 100, "q", 100).all(put => put.name.starts_with("q"))
  puts = make_puts(edit rng, 1000, "ms", 80)
  expect 375 < puts[..500].count(put => put.name.starts_with("m")) < 440
  expect 375 < puts[500..].count(put => put.name.starts_with("s")) < 440
  expect Set.of(puts.map(put => put.name)).size == 1000 and puts[999].number == 999
}

test "a sorted import has the same rows, in alphabetical order" {
  unsorted = make_work(1, 400, "s", 90).changes
  expect not unsorted.map(put => put.name).is_sorted()
  expect make_work(1, 400, "s", 90, is_sorted: true).changes
    == unsorted.sorted_by(put => put.name[..])
}

test "the names follow the seed, the letters and the skew" {
  puts = make_work(1, 400, "s", 90).changes
  expect puts.size == 400 and 340 < puts.count(put => put.name.starts_with("s")) < 380
  expect make_work(1, 400, "s", 90).changes == puts and make_work(2, 400, "s", 90).changes != puts
}
