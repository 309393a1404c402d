// The claims would also hold of a world in which nothing could happen, so this runs one.
import ../shard { Change }

// Delivers each message from `first` on, and each one that those lead to.
fn World.deliver_from(edit self, first: Int) {
  var next = first
  while @sent.get(next) is some(envelope) {
    if envelope.to is :node(id) { @step(id, :arrival(envelope.from, envelope.message)) }
    next += 1
  }
}

test "a world slides and recruits, and survives a replay of all that was sent" {
  ranges = [
    Range { low: "", high: "g" },
    Range { low: "g", high: "n" },
    Range { low: "n", high: "t" },
    Range { low: "t", high: none },
  ]

  var world = World(ranges, 2)
  for id in 0..4 { world.step(id, :restart) }
  world.deliver_from(0)
  for number in 0..16 {
    first = world.sent.size
    change = Change { name: "a{99 - number}", number }
    for id in 0..4 { world.step(id, :arrival(:importer, :apply(change))) }
    world.deliver_from(first)
  }

  world.deliver_from(0)
  expect world.sent.any(envelope => envelope.message is :move(_, :vacated))
  expect world.nodes.all(node => node.role is :free and node.holdings.row_count() > 0)
  expect world.nodes.sum(node => node.holdings.row_count()) == 16
}
