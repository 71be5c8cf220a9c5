// Runs three replicas on simulated memory and a simulated network, until nothing more can happen.
// In each tick, a replica reads what has arrived, runs at most one command, and sends what's due.
import random
import ./ballot { ReplicaId }
import ./link { Link }
import ./memory { Flip, Memory, Strike, StuckBit }
import ./network { Conditions, Delivery, Network, Traffic }
import ./planner { Command }
import ./replica { Interval, Message, Replica }

pub data Scenario {
  log: List<Command>,
  interval: Interval,
  flips: List<Flip> = [],
  stuck_bits: List<StuckBit> = [],
  conditions: Conditions = Conditions {},
  seed: Int = 1,
}

// How a run ended. `replicas` are A, B and C, in that order.
pub data Run {
  replicas: List<Replica>,
  stuck_bits: List<StuckBit>,
  strikes: List<Strike>,
  traffic: Traffic,
  ticks: Int,
}

pub fn run(scenario: Scenario) -> Run {
  log = Frozen.of(scenario.log)
  var replicas = ReplicaId.all.map(id => Replica.new(id, log, scenario.interval))
  var memory = Memory.new(scenario.flips, scenario.stuck_bits)
  var channel = Channel.new(scenario.conditions, random.new(scenario.seed))
  var now = 0
  while channel.next_event(replicas, now) is some(time) {
    now = time
    channel.deliver(edit replicas, now)
    for edit each_replica in replicas {
      id = each_replica.id
      messages = each_replica.step((position, state) => memory.hold(id, position, state))
      for message in messages { channel.broadcast(id, message) }
    }

    channel.transmit(now)
  }

  Run {
    replicas,
    stuck_bits: scenario.stuck_bits,
    strikes: memory.strikes,
    traffic: channel.network.traffic,
    ticks: now,
  }
}

// A network, and each replica's link to each of its peers over it.
type Channel { network: Network, links: List<Map<ReplicaId, Link>> }

fn Channel.new(conditions: Conditions, take rng: random.Rng) -> Channel {
  // This is just over the slowest round trip, so only a frame that went missing is repeated.
  retry_delay = 2 * Int(conditions.max_delay) + 1
  links = ReplicaId.all.map(id => {
    (one, other) = id.peers()
    Map.of([one, other], peer => (peer, Link.new(retry_delay)))
  })

  Channel { network: Network.new(conditions, rng), links }
}

// The next tick at which anything can happen. A replica that's cut off for good would retry
// forever, so a retry only counts if it has a chance.
fn Channel.next_event(self, replicas: [Replica], now: Int) -> Int? {
  if replicas.any(each_replica => each_replica.status() == :running) { return now + 1 }
  var earliest = @network.next_arrival()
  for sender in ReplicaId.all {
    for peer, link in @links[Int(sender)] {
      due_at = link.due_at() else continue
      chance = @network.next_chance(max(due_at, now + 1), sender, peer) else continue
      earliest = min(earliest else chance, chance)
    }
  }

  earliest
}

// Hands the replicas what has arrived, and queues their replies.
fn Channel.deliver(edit self, edit replicas: [Replica], now: Int) {
  while @network.take_arrived(now) is some(delivery) {
    Delivery { sender, receiver, frame, .. } = delivery
    edit link = @links[Int(receiver)].get(sender) else panic("only peers send to a replica")
    messages = link.accept(frame)
    for message in take messages {
      replies = replicas[Int(receiver)].receive(sender, message)
      for reply in replies { @broadcast(receiver, reply) }
    }
  }
}

fn Channel.broadcast(edit self, sender: ReplicaId, message: Message) {
  for _, edit link in @links[Int(sender)] { link.queue(message) }
}

fn Channel.transmit(edit self, now: Int) {
  for sender in ReplicaId.all {
    for peer, edit link in @links[Int(sender)] {
      if link.next_frame(now) is some(frame) { @network.send(now, sender, peer, frame) }
    }
  }
}
