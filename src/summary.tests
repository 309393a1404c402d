import ./cluster { Tally }
import ./layout { Layout }
import ./messages { Envelope, Move }
import ./shard { Change }
import ./work { Work }

test "each kind of parcel has its own figure, and the total has them all" {
  moved = Moved {
    slid: Tally { parcels: 1, rows: 4000 },
    vacated: Tally { parcels: 2, rows: 30 },
    split: Tally { parcels: 2, rows: 500 },
  }

  expect rows_moved(moved) == "4,530 rows: 4,000 slid, 30 from recruits, 500 to recruits"
}

// Three nodes, whose ranges start at "", i and r, and which have stored all but one of 7 rows and
// confirmed all but two. Node 2 has packed its range for node 1, which hasn't got it yet.
fn cluster_in_mid_move() -> Cluster {
  homes = [("al", 0), ("bo", 0), ("cy", 0), ("i", 1), ("sy", 2), ("ty", 2), ("di", 0)]
  puts = List.filled_by(homes.size, number => Change { name: homes[number].0, number })
  var cluster = Cluster(Layout.even(3), 8, Work { source: :made_up, changes: puts })
  _ = cluster.tick(:importer)
  for index, put in puts[..6] {
    request = Envelope { from: :importer, to: :node(homes[index].1), message: :apply(put) }
    for reply in cluster.deliver(request) {
      if index > 0 { _ = cluster.deliver(reply) }
    }
  }

  move = Move { leader: 0, number: 1, rows: 3 }
  _ = cluster.deliver(Envelope { from: :node(0), to: :node(2), message: :move(move, :hold) })
  _ = cluster.deliver(Envelope { from: :node(0), to: :node(2), message: :move(move, :vacate(1)) })
  cluster
}

test "a run that stalls in the middle of a move accounts for every row" {
  outcome = Outcome {
    is_settled: false,
    elapsed: 61250ms,
    first_layout: Layout.even(3),
    cluster: cluster_in_mid_move(),
    traffic: Traffic { sent: 9000, lost: 800, repeated: 70, late: 6 },
    crashes: Crashes { total: 5, in_moves: 4 },
  }

  expect describe(outcome) == """
    node  from     rows
       0  (start)     3  ##############################
       1  i           1  ##########
       -  r           2  on its way from node 2 to node 1

    Result    stalled after 61.25s of simulated time, with 5 of 7 rows confirmed and 2 between nodes
    Balance   0 to 3 rows a node; with no moves, up to 4
    Moves     0 slides and 1 recruit, from 0 attempts
    Moved     2 rows: 0 slid, 2 from recruits, 0 to recruits
    Messages  9,000 sent: 800 lost, 70 repeated, 6 late
    Crashes   5, with 4 in the middle of a move
    Audit     no gap or overlap, each row stored once, no needless recruit

    """
}

test "a scan's count has commas" {
  entries = List.filled(1200, Entry { name: "al", value: "" })
  expect describe_scan(entries) == "al\t\n".repeat(1200) + "1,200 rows\n"
}
