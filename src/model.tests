// A slow and obvious replay, written from README.md's words. It shares no code with the program.
import random

pub data Model {
  printed: Text = "",                  // What the scans print.
  directory: List<(Text, Text)> = [],  // The names and values that are left, in order.
}

// `file` has no mistakes, and its lines end in LF.
pub fn replay(file: Str) -> Model {
  var model = Model {}
  for line in file.lines() {
    [command, first, second, ..] = "{line}\t\t".split('\t').map(field => "{field}") else continue
    if command == "scan" {
      found =
        model.directory.filter(((name, _)) => name >= first and (second == "" or name < second))
      for (name, value) in found { model.printed.add("{name}\t{value}\n") }
      model.printed.add(if found.size == 1 { "1 row\n" } else { "{found.size} rows\n" })
    } else {
      model.directory.retain(((name, _)) => name != first)
      if command == "put" { model.directory.push((first, second)) }
      model.directory.sort()
    }
  }

  model
}

// Makes up a file with few names, so that each is put and deleted many times. They pile up under
// one letter and then another, so ranges keep moving.
pub fn make_file(edit rng: random.Rng, line_count: Size) -> Text {
  var file = ""
  for at in 0..line_count {
    hot = ["m", "Z", "é"][at / 40 % 3]
    name = make_name(edit rng, hot)
    file.add(match rng.below(20) {
      0 => "scan\n"
      1 => "scan\t{name}\n"
      2..=3 => "scan\t{name}\t{make_name(edit rng, hot)}\n"
      4..=9 => "delete\t{name}\n"
      else => "put\t{name}\t{at}\n"
    })
  }

  file
}

fn make_name(edit rng: random.Rng, hot: Str) -> Text {
  letter = if rng.below(4) == 0 { ["m", "Z", "é"][rng.below(3)] } else { hot }
  "{letter}{rng.below(12)}"
}
