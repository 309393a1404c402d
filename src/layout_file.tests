fn ranges_in(file: Str) -> List<Text> { parse(file).ranges.map(range => "{range}") }

test "ranges keep the file's order, and an empty field is the start or the end" {
  expect ranges_in("m\t\n\tZoe\nZoe\tm\n") == ["m..", "..Zoe", "Zoe..m"]
  expect ranges_in(each("\t", "\t\n", "\u{feff}\t\r\n", "\n\r\n\t\n\n")) == [".."]
}

test "fields are kept exactly, even a CR or a later byte order mark" {
  end = each(" van Émile ", " ", "a\r", "\u{feff}m")
  expect ranges_in("\t{end}\r\n{end}\t") == ["..{end}", "{end}.."]
}

fn expect_mistake(file: [u8], expected: Mistake) {
  expect parse(file) fails mistake and mistake == expected
}

test "the first line that can't be read is given, counting empty ones, ahead of other mistakes" {
  start = each("\tg\n\r\n", "z\ta\n\n", "\t\n\t\n")
  for line in ["g", " ", "g n", "g\tn\t", "g\tn\textra", "\t\t"] {
    expect_mistake(concat([start, line, "\n", [0xff]]), :wrong_tabs(3))
  }

  expect_mistake(concat([start, "g\t", [0xc3], "\nn\n"]), :not_utf8(3))
}

test "a range with no names is refused, even if the others have them all" {
  expect_mistake("\tm\n\n{each("m\tm", "m\tg", "adam\tZoe")}\nm\t\nz\ta", :no_names(3))
}

test "an overlap gives both of its lines" {
  expect_mistake(each("\n\tn\n\ng\t", "\ng\t\n\n\tn", "\n\t\n\n\t", "\n\t\n\ng\tn"), :overlap(2, 4))
}

test "a gap gives the names that have no range" {
  expect_mistake("n\t\n\tg", :gap(Range { low: "g", high: "n" }))
  expect_mistake("\tm\nm \t", :gap(Range { low: "m", high: "m " }))
  expect_mistake("user:\t", :gap(Range { low: "", high: "user:" }))
  expect_mistake("\tz", :gap(Range { low: "z", high: none }))
  expect_mistake(each("", "\n\r\n", "\u{feff}"), :gap(Range { low: "", high: none }))
}
