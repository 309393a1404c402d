// Makes up the rows to import.
import random
import ./alphabet
import ./network { Percent, happens }
import ./shard { Change }

const name_size = 8

pub type Letters = Text
  where not it.is_empty() and it.bytes.all(byte => 'a' <= byte <= 'z'), "needs letters from a to z"

// Returns `count` puts of different names, numbered from 0. The `hot` letters take turns, so the
// crowded end moves. A name starts with the current one `skew` percent of the time, and otherwise
// with any letter.
pub fn make_puts(edit rng: random.Rng, count: Size, hot: Letters, skew: Percent) -> List<Change> {
  var names = Set<Text>()
  while names.size < count {
    var name = ""
    if happens(edit rng, skew) { name.push_char(Char(hot[names.size * hot.size / count])) }
    while name.size < name_size { name.push_char(alphabet.letter(rng.below(alphabet.size))) }
    names.add(name)
  }

  var puts = List<Change>()
  for name in names { puts.push(Change { name, number: puts.size }) }
  puts
}

test "names pile up under each hot letter in turn" {
  var rng = random.new(1)
  expect make_puts(edit rng, 100, "q", 100).all(put => put.name.starts_with("q"))
  puts = make_puts(edit rng, 1000, "ms", 80)
  expect 375 < puts[..500].count(put => put.name.starts_with("m")) < 440
  expect 375 < puts[500..].count(put => put.name.starts_with("s")) < 440
  expect Set.of(puts.map(put => put.name)).size == 1000 and puts[999].number == 999
}
