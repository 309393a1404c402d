// Sends 1,000 messages, and returns the delays of what arrives.
fn arrivals(faults: Faults) -> (List<Duration>, Traffic) {
  var network = Network(faults, random.new(1)), delays = List<Duration>()
  for _ in 0..1000 { network.send(delay => delays.push(delay)) }
  (delays, network.traffic)
}

test "with no faults, each message arrives once and soon, but not in order" {
  (delays, traffic) = arrivals(Faults {})
  expect delays.size == 1000
    and delays.all(delay => 1ms <= delay <= 10ms)
    and not delays.is_sorted()
  expect traffic == Traffic { sent: 1000 }
}

test "a fault at 100 percent strikes every message" {
  expect arrivals(Faults { loss: 100 }).0.is_empty()
  expect arrivals(Faults { repeat: 100 }).0.size == 2000
  expect arrivals(Faults { late: 100 }).0.all(delay => 10ms < delay <= 2s)
}

test "the counts describe what arrived" {
  (delays, traffic) = arrivals(Faults { loss: 30, repeat: 20, late: 10 })
  expect delays.size == traffic.sent - traffic.lost + traffic.repeated
  expect delays.count(delay => delay > 10ms) == traffic.late
  expect 250 < traffic.lost < 350 and 110 < traffic.repeated < 170 and 60 < traffic.late < 110
}
