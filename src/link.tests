// Sends a frame in each of the first 200 minutes, and returns which arrived, in order.
fn carry(conditions: Conditions, outages: [(Minute, Minute)] = []) -> List<Int> {
  var link = Link(conditions, random.new(1)), arrived = List<Int>()
  for now in 0..1000 {
    for (from, to) in outages {
      if from == now { link.go_down_until(to) }
    }

    for packet in link.arrivals(now) { arrived.push(packet.bytes[0]) }
    if now < 200 { link.transmit(Packet { to: :hq, bytes: [u8(now)] }, now) }
  }

  arrived
}

const all_in_order = List.filled_by(200, index => index)

test "a link can be perfect, or lose, repeat or reorder frames" {
  expect carry(Conditions {}) == all_in_order
  expect carry(Conditions { loss: 100 }) == []
  expect 80 < carry(Conditions { loss: 50 }).size < 120
  expect carry(Conditions { repeats: 100 }).sorted() == (all_in_order + all_in_order).sorted()
  late = carry(Conditions { delay: 5 })
  expect late != all_in_order and late.sorted() == all_in_order
}

test "an outage loses what's sent or due during it, even if a shorter one overlaps it" {
  expect carry(Conditions {}, [(3, 198), (5, 6)]) == [0, 1, 198, 199]
}
