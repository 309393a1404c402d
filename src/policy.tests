// Nodes 0, 1, 2… hold these numbers of rows, in alphabetical order.
fn line_up(counts: [Size]) -> List<Load> {
  List.filled_by(counts.size, node => {
    low = "a".repeat(node)
    high: Text? = if node + 1 < counts.size { low + "a" } else { none }
    Load { node, range: Range { low, high }, rows: counts[node] }
  })
}

fn choice_of(node: NodeId, counts: [Size]) -> Plan? {
  loads = line_up(counts)
  choose(8, loads[node], loads.filter(load => load.node != node))
}

test "thresholds double, and a count has to pass one to cross it" {
  expect crossed(8, each(0, 8)) is none
  expect crossed(8, each(9, 16)) == 8
  expect crossed(8, each(17, 32)) == 16
  expect crossed(3, 100) == 96
}

test "a node below the first threshold stays as it is" { expect choice_of(1, [0, 8, 0]) is none }

test "a crowded node evens out with its lighter neighbor" {
  expect choice_of(1, [4, 9, 1]) == :slide(2, :right, 4)
  expect choice_of(1, [4, 9, 5]) == :slide(0, :left, 2)
  expect choice_of(1, [3, 9, 3]) == :slide(0, :left, 3)
}

test "a light neighbor comes before an empty distant node" {
  expect choice_of(1, [9, 17, 8, 0, 0]) == :slide(2, :right, 4)
}

test "with both neighbors full, the lightest node is recruited, and its lighter neighbor inherits" {
  expect choice_of(1, [9, 17, 9, 4, 6]) == :recruit(3, 4)
  expect choice_of(0, [17, 9, 4]) == :recruit(2, 1)
}

test "nothing moves when no node is light enough" {
  expect choice_of(1, [9, 17, 9, 5, 6]) is none
  expect choice_of(0, [1000]) is none
}

test "a recruit's rows aren't pushed onto a crowded heir" {
  expect choice_of(0, [17, 9, 16, 4]) == :recruit(3, 2)
  expect choice_of(0, [17, 9, 17, 4]) is none
  expect choice_of(2, [17, 9, 17, 4]) == :slide(3, :right, 6)
}

test "another light node isn't tried while the lightest one waits for a slide" {
  expect choice_of(0, [17, 9, 4, 9, 17, 3, 17]) is none
  expect choice_of(4, [17, 9, 4, 9, 17, 3, 17]) == :slide(5, :right, 7)
  expect choice_of(0, [17, 9, 4, 9, 10, 10, 17]) == :recruit(2, 1)
}

test "nobody is recruited while a neighbor's load is unknown" {
  loads = line_up([9, 17, 9, 4, 6])
  unknown = each(0, 2)
  expect choose(8, loads[1], loads.filter(load => load.node != 1 and load.node != unknown)) is none
}

type Counts = List<u8> where it.size <= 24

// The sum of squares can't fall forever, so this is why the moves end.
test "a move lowers the sum of squared loads, and moves stop only within a factor of 8" (
  counts: Counts,
) {
  before = counts.map(count => Size(count))
  plans = List.filled_by(before.size, node => choice_of(node, before))
  for node, chosen in plans {
    plan = chosen else continue
    var after = copy before
    match plan {
      :slide(neighbor, _, count) => {
        after[node] -= count
        after[neighbor] += count
      }
      :recruit(recruit, heir) => {
        after[heir] += after[recruit]
        after[recruit] = after[node] / 2
        after[node] -= after[recruit]
      }
    }

    expect after.sum(rows => rows * rows) < before.sum(rows => rows * rows)
  }

  if plans.all(plan => plan is none) {
    expect before.all(rows => rows <= 8 or before.all(other => rows < 8 * other))
  }
}
