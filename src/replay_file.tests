fn put(name: Str, number: Int, value: Str) -> Change { Change { name, number, value } }

test "puts and deletes are numbered in order, and each scan knows its place among them" {
  expect parse("scan\nput\tal\t1\ndelete\tal\nscan\ta\tb\nput\tbo\t2\n") == Work {
    changes: [put("al", 0, "1"), Change { name: "al", number: 1, value: none }, put("bo", 2, "2")],
    scans: [
      Scan { after: 0, range: Range { low: "", high: none } },
      Scan { after: 2, range: Range { low: "a", high: "b" } },
    ],
  }
}

test "fields are kept exactly, and a value may be empty or left out" {
  expect parse("put\t van Émile \t a\rb ").changes == [put(" van Émile ", 0, " a\rb ")]
  expect parse(each("put\tal", "put\tal\t")).changes == [put("al", 0, "")]
}

test "a line ends in LF, in CR LF or at the file's end, and empty ones are skipped" {
  expect parse(each("", "\n", "\r\n\n")) == Work {}
  expect parse("\nput\tal\t1\r\n\r\nput\tbo\t2\r\r\nput\tcy\t3\r").changes
    == [put("al", 0, "1"), put("bo", 1, "2\r"), put("cy", 2, "3\r")]
}

test "a byte order mark is skipped only at the start" {
  expect parse("\u{feff}put\tal\n").changes == [put("al", 0, "")]
  expect parse("\n\u{feff}put\tal\n") fails tsv.Mistake { line: some(2), .. }
}

fn range_of(line: Str) -> Text {
  parse(line).scans[0].range.map(range => "{range}") else "none"
}

test "a scan's ends may be empty or missing, and compare by their bytes" {
  expect range_of(each("scan", "scan\t", "scan\t\t")) == ".."
  expect range_of(each("scan\tm", "scan\tm\t")) == "m.." and range_of("scan\t\tm") == "..m"
  expect range_of("scan\tZoe\tadam") == "Zoe..adam"
  expect range_of(each("scan\tm\tm", "scan\tadam\tZoe", "scan\tÉ\tz")) == "none"
}

fn expect_mistake(line: [u8], problem: Str) {
  file = concat(["scan\n\r\n", line, "\nget\n", [0xff]])
  expect parse(file) fails mistake and "{mistake}" == "line 3: {problem}"
}

test "the first line with a mistake is given, counting empty ones" {
  for line in ["get\tal", "PUT\tal", "put al", " ", "\tal", "scan "] {
    expect_mistake(line, "the command has to be put, delete or scan")
  }

  for line in ["put", "put\t", "put\t\t1", "delete", "delete\t"] {
    expect_mistake(line, "the name is empty or missing")
  }

  for line in ["put\tal\t1\t", "delete\tal\t", "scan\ta\tb\tc", "scan\t\t\t"] {
    expect_mistake(line, "there are too many fields")
  }

  expect_mistake(concat(["put\tal\t", [0xc3]]), "this isn't UTF-8")
}
