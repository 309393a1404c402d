fn shard_of(names: [Str]) -> Shard {
  var shard = Shard(Range { low: "", high: none })
  for number, name in names { shard.apply(Change { name, number }) }
  shard
}

test "a name is stored once, and keeps its latest row, whichever comes first" {
  var shard = shard_of(["bo", "al", "bo"])
  expect shard.rows.keys() == ["al", "bo"]
  expect shard.rows.values().map(kept => kept.number) == [1, 2]
  for number in each([4, 5], [5, 4]) {
    shard.apply(Change { name: "bo", number, value: "v{number}" })
  }

  expect shard.rows.get("bo") == Row { number: 5, value: "v5" } and shard.rows.size == 2
}

test "a cut takes rows from the end that it's told to" {
  var shard = shard_of(["al", "bo", "cy", "di", "ed"])
  right = shard.cut(:right, 2)
  expect right.rows.keys() == ["di", "ed"] and "{right.range}" == "di.."
  left = shard.cut(:left, 1)
  expect left.rows.keys() == ["al"] and "{left.range}" == "..bo"
  expect shard.rows.keys() == ["bo", "cy"] and "{shard.range}" == "bo..di"
}

test "a cut takes the number of rows asked for, and a join undoes it" (
  names: List<Text>,
  side: Side,
  choice: u8,
) {
  whole = shard_of((names + ["", "a"]).map(name => name[..]))
  count = 1 + choice % (whole.rows.size - 1)
  var shard = copy whole
  part = shard.cut(side, count)
  expect part.rows.size == count
  shard.join(part)
  expect shard.range == whole.range
  expect shard.rows.keys() == whole.rows.keys() and shard.rows.values() == whole.rows.values()
}

fn deleted(name: Str, number: Int) -> Change { Change { name, number, value: none } }

test "a delete removes only an earlier row, and only a later put brings the name back" {
  var shard = shard_of(["al", "bo", "cy"])
  shard.apply(deleted("bo", 3))
  shard.apply(Change { name: "bo", number: 1 })
  expect shard.rows.keys() == ["al", "cy"]
  shard.apply(Change { name: "bo", number: 4 })
  shard.apply(deleted("bo", 3))
  expect shard.rows.keys() == ["al", "bo", "cy"]
}

test "a put from before the last delete replaces an older row, but adds no name" {
  var shard = shard_of(["al", "bo"])
  shard.apply(deleted("bo", 9))
  expect shard.apply(Change { name: "al", number: 5, value: "new" })
  expect shard.apply(Change { name: "al", number: 4, value: "old" })
  expect not shard.apply(Change { name: "cy", number: 6 })
  expect shard.rows.keys() == ["al"] and shard.rows.get("al") == Row { number: 5, value: "new" }
}

test "a deleted name stays deleted in whichever shard it moves to" {
  var giver = shard_of(["al", "bo", "cy", "di", "ed"])
  side: Side = each(:left, :right)
  var taker = giver.cut(side, 1)
  giver.apply(deleted("cy", 5))
  taker.join(giver.cut(side, 1))
  edit home = if side is :left { taker } else { giver }
  home.apply(Change { name: "cy", number: 2 })
  expect not home.rows.has("cy")
}
