// Honest nodes never set the audit off, so these tests forge messages to make them break a rule.
import ./messages { Move, Page, Step }
import ./shard { Change, Shard }
import ./work { Scan }

// Four nodes, whose ranges start at "", g, n and t, hold these numbers of rows. They hear no news,
// so they start no moves. The first threshold is 4.
fn cluster_with(counts: [Int; 4]) -> Cluster {
  var puts = List<Change>()
  for id, letter in ["a", "g", "n", "t"] {
    for _ in 0..counts[id] {
      puts.push(Change { name: "{letter}{puts.size}", number: puts.size })
    }
  }

  var cluster = Cluster(Layout.even(4), 4, Work { source: :made_up, changes: puts })
  _ = cluster.tick(:importer)
  for put in puts {
    for id in 0..4 { cluster.offer(id, put) }
  }

  cluster
}

fn Cluster.offer(edit self, id: NodeId, put: Change) {
  for reply in @deliver(Envelope { from: :importer, to: :node(id), message: :apply(put) }) {
    if reply.to is :importer { _ = @deliver(reply) }
  }
}

// Delivers a step of a move that node 0 never started.
fn Cluster.forge(edit self, from: NodeId, to: NodeId, step: Step) {
  move = Move { leader: 0, number: 1, rows: 9 }
  _ = @deliver(Envelope { from: :node(from), to: :node(to), message: :move(move, step) })
}

// Has node 3 pack its whole range for node 2, and holds node 2.
fn Cluster.forge_recruit(edit self) {
  @forge(0, 2, :hold)
  @forge(0, 3, :hold)
  @forge(0, 3, :vacate(2))
}

fn parcel_of(low: Str, high: Text?, puts: [Change] = []) -> Step {
  var shard = Shard(Range { low, high })
  for put in puts { shard.apply(put) }
  :parcel(Frozen.of(shard))
}

test "the step that leaves a gap fails" {
  var cluster = cluster_with([9, 5, 1, 0])
  cluster.forge_recruit()
  expect cluster.forge(2, 3, :received) fails :gap
}

test "the step that makes an overlap fails" {
  var cluster = cluster_with([9, 5, 1, 0])
  cluster.forge(0, 1, :hold)
  expect cluster.forge(0, 1, parcel_of("n", "p")) fails :overlap
}

test "the step that loses or adds a row fails" {
  var cluster = cluster_with([9, 5, 1, 1])
  cluster.forge_recruit()
  if each(true, false) {
    expect cluster.forge(3, 2, parcel_of("t", none)) fails :row_lost
  } else {
    puts = [Change { name: "t15", number: 15 }, Change { name: "zed", number: 0 }]
    expect cluster.forge(3, 2, parcel_of("t", none, puts)) fails :row_invented
  }
}

test "the step that recruits a node fails if the leader's neighbor is light" {
  var full = cluster_with([9, 5, 1, 0]), light = cluster_with([9, 4, 1, 0])
  expect full.forge_recruit() succeeds
  expect light.forge_recruit() fails :needless_recruit
}

test "recruiting the light neighbor itself is needless too" {
  var cluster = cluster_with([9, 1, 5, 5])
  cluster.forge(0, 1, :hold)
  expect cluster.forge(0, 1, :vacate(2)) fails :needless_recruit
}

test "the final audit sees a row that was changed on its way" {
  var cluster = cluster_with([9, 5, 1, 1])
  number = each(15, 16)
  cluster.forge_recruit()
  cluster.forge(3, 2, parcel_of("t", none, [Change { name: "t15", number }]))
  if number == 15 { cluster.audit() } else { expect cluster.audit() fails :row_invented }
}

test "the final audit checks the ranges too" {
  var cluster = cluster_with([9, 5, 1, 0])
  cluster.nodes[3] = Node(3, 4, 4, Range { low: "u", high: none })
  expect cluster.audit() fails :gap
}

test "a wrong scan fails the audit, and isn't passed on" {
  whole = Range { low: "", high: none }
  var cluster = Cluster(Layout.even(1), 4, Work { scans: [Scan { after: 0, range: whole }] })
  _ = cluster.tick(:importer)
  page = Page { node: 0, range: whole, entries: [Entry { name: "al", value: "" }] }
  _ = cluster.deliver(Envelope {
    from: :node(0),
    to: :importer,
    message: :page(0, Frozen.of(page)),
  })

  expect cluster.take_scans(_ => panic("it was passed on")) fails :wrong_scan
}
