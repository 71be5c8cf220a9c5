import ./frame { bytes_of }

fn network_with(conditions: Conditions) -> Network { Network.new(conditions, random.new(1)) }

// Sends the bytes 0 to 199 from A to B, each at that tick, and lists what arrives in order.
fn arrivals(conditions: Conditions) -> List<Int> {
  var network = network_with(conditions), arrived = List<Int>()
  for now in 0..300 {
    while network.take_arrived(now) is some(delivery) { arrived.push(bytes_of(delivery.frame)[0]) }
    if now < 200 { network.send(now, :a, :b, Frame.of([u8(now)])) }
  }

  arrived
}

const in_order = List.filled_by(200, index => index)

test "a perfect network delivers everything in order" { expect arrivals(Conditions {}) == in_order }

test "frames are lost, duplicated and damaged as often as asked" {
  expect 130 <= arrivals(Conditions { loss: 25 }).size <= 170
  expect arrivals(Conditions { loss: 100 }).is_empty()
  expect arrivals(Conditions { duplication: 100 }) == in_order.flat_map(index => [index, index])
  for index, byte in arrivals(Conditions { damage: 100 }) { expect byte != index }
}

test "delays reorder frames" {
  arrived = arrivals(Conditions { max_delay: 20 })
  expect arrived != in_order and arrived.sorted() == in_order
}

test "an outage at either end stops frames that leave or arrive during it" {
  outage = Outage { replica: each(ReplicaId.a, :b), start: 10, end: 20 }
  expect arrivals(Conditions { outages: [outage] }) == in_order[..9] + in_order[20..]
  expect arrivals(Conditions { outages: [Outage { ..outage, replica: :c }] }) == in_order
}

test "the next chance comes after every outage in the way" {
  network = network_with(Conditions {
    outages: [
      Outage { replica: :b, start: 15, end: 30 },
      Outage { replica: :a, start: 10, end: 20 },
      Outage { replica: :c, start: 20, end: none },
    ],
  })

  expect network.next_chance(9, :a, :b) == 9
  expect network.next_chance(10, :a, :b) == 30
  expect network.next_chance(10, :a, :c) is none
}

// Whether two replicas are in touch at a tick.
fn is_open(outages: [Outage], time: Int, ends: [ReplicaId]) -> Bool {
  not outages.any(outage => {
    ends.has(outage.replica) and outage.start <= time < (outage.end else u32.max_value())
  })
}

test "however outages touch or overlap, just the ticks that they cover are cut off" (seed: Int) {
  var rng = random.new(seed)
  outages = List.filled_by(rng.below(20), _ => {
    start = u32(rng.below(40))
    end = if rng.chance(0.05) { none } else { some(start + u32(rng.between(1, 8))) }
    Outage { replica: ReplicaId.all[rng.below(3)], start, end }
  })

  var network = network_with(Conditions { outages })
  for sender in ReplicaId.all {
    for receiver in ReplicaId.all.filter(id => id != sender) {
      open = in_order.filter(time => is_open(outages, time, [sender, receiver]))
      for now in 0..50 {
        expect network.next_chance(now, sender, receiver) == open.first_where(time => time >= now)
        before = network.traffic.cut_off
        network.send(now, sender, receiver, Frame.of([0]))
        expect (network.traffic.cut_off == before) == (open.has(now) and open.has(now + 1))
      }
    }
  }
}

test "an outage reads back as it's printed" {
  text = each("A:0", "C:5-40")
  expect Outage.read(text).map(outage => "{outage}") == text
}

test "text that isn't an outage is refused" {
  expect Outage.read(each("A", "D:1", "A:", "A:1-", "A:5-5", "A:-5", "A:4294967296")) is none
}
