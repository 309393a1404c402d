fn ranges_in(file: Str) -> List<Text> { parse(file).ranges.map(range => "{range}") }

test "ranges keep the file's order, and an empty field is the start or the end" {
  expect ranges_in("m\t\n\tZoe\nZoe\tm\n") == ["m..", "..Zoe", "Zoe..m"]
  expect ranges_in(each("\t", "\t\n", "\u{feff}\t\r\n", "\n\r\n\t\n\n")) == [".."]
}

test "fields are kept exactly, even a CR or a later byte order mark" {
  end = each(" van Émile ", " ", "a\r", "\u{feff}m")
  expect ranges_in("\t{end}\r\n{end}\t") == ["..{end}", "{end}.."]
}

fn expect_mistake(file: [u8], message: Str) {
  expect parse(file) fails mistake and "{mistake}" == message
}

test "the first line that can't be read is given, counting empty ones, ahead of other mistakes" {
  start = each("\tg\n\r\n", "z\ta\n\n", "\t\n\t\n")
  for line in ["g", " ", "g n", "g\tn\t", "g\tn\textra", "\t\t"] {
    file = concat([start, line, "\n", [0xff]])
    expect_mistake(file, "line 3: this has to be FROM, one tab, and TO")
  }

  expect_mistake(concat([start, "g\t", [0xc3], "\nn\n"]), "line 3: this isn't UTF-8")
}

test "a range with no names is refused, even if the others have them all" {
  file = "\tm\n\n{each("m\tm", "m\tg", "adam\tZoe")}\nm\t\nz\ta"
  expect_mistake(file, "line 3: TO has to be empty or come after FROM")
}

test "an overlap gives both of its lines" {
  file = each("\n\tn\n\ng\t", "\ng\t\n\n\tn", "\n\t\n\n\t", "\n\t\n\ng\tn")
  expect_mistake(file, "line 4: this overlaps the range on line 2")
}

test "a gap gives the names that have no range" {
  gap = "there's a gap: no range has the names"
  expect_mistake("n\t\n\tg", "{gap} from \"g\" to \"n\"")
  expect_mistake("\tm\nm \t", "{gap} from \"m\" to \"m \"")
  expect_mistake("user:\t", "{gap} from the start to \"user:\"")
  expect_mistake("\tz", "{gap} from \"z\" to the end")
  expect_mistake(each("", "\n\r\n", "\u{feff}"), "{gap} from the start to the end")
}
