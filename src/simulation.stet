// Runs three replicas on simulated memory and a simulated network, until nothing more can happen.
// In each tick, a replica reads what has arrived, runs at most one command, and sends what's due.
import random
import ./ballot { ReplicaId }
import ./link { Link }
import ./memory { Flip, Memory, Strike, StuckBit }
import ./network { Conditions, Delivery, Network, Traffic }
import ./planner { Command }
import ./replica { Interval, Message, Replica }

pub data Scenario {
  log: List<Command>,
  interval: Interval,
  flips: List<Flip> = [],
  stuck_bits: List<StuckBit> = [],
  conditions: Conditions = Conditions {},
  seed: Int = 1,
  is_auditing: Bool = false,
  // The positions whose plans are asked for, besides the checkpoints'.
  asked: Set<Size> = Set(),
}

// How a run ended. `replicas` are A, B and C, in that order.
pub data Run {
  replicas: List<Replica>,
  stuck_bits: List<StuckBit>,
  strikes: List<Strike>,
  traffic: Traffic,
  ticks: Int,
  is_auditing: Bool,
}

pub fn run(scenario: Scenario) -> Run {
  log = Frozen.of(scenario.log)
  var replicas = ReplicaId.all.map(
    id => Replica.new(id, log, scenario.interval, scenario.is_auditing, scenario.asked)
  )
  var memory = Memory.new(scenario.flips, scenario.stuck_bits)
  var voting = Channel.new(scenario.conditions, random.new(scenario.seed))

  // A link delivers in order, so on a shared one a vote would wait behind the audit's histories.
  // The audit's faults are drawn separately too, so that it changes no other frame's fate.
  var auditing = Channel.new(scenario.conditions, random.stream(scenario.seed, 2))
  var now = 0
  loop {
    is_running = replicas.any(each_replica => each_replica.status() == :running)
    voting_due_at = if is_running { some(now + 1) } else { voting.next_event(now) }
    now = earlier(voting_due_at, auditing.next_event(now)) else break
    voting.deliver(edit replicas, now)
    auditing.deliver(edit replicas, now)
    for edit each_replica in replicas {
      id = each_replica.id
      messages = each_replica.step((position, state) => memory.hold(id, position, state))
      for message in messages {
        edit channel = if message.content is :audit_history(_) { auditing } else { voting }
        channel.broadcast(id, message)
      }
    }

    // A hopeless retry, on a tick that only the audit needs, would put off the next one.
    if voting_due_at == now { voting.transmit(now) }
    auditing.transmit(now)
  }

  Run {
    replicas,
    stuck_bits: scenario.stuck_bits,
    strikes: memory.strikes,
    traffic: voting.network.traffic.plus(auditing.network.traffic),
    ticks: now,
    is_auditing: scenario.is_auditing,
  }
}

fn earlier(one: Int?, other: Int?) -> Int? {
  time = one else return other
  min(time, other else time)
}

// A network, and each replica's link to each of its peers over it.
type Channel { network: Network, links: List<Map<ReplicaId, Link>> }

fn Channel.new(conditions: Conditions, take rng: random.Rng) -> Channel {
  // This is just over the slowest round trip, so only a frame that went missing is repeated.
  retry_delay = 2 * Int(conditions.max_delay) + 1
  links = ReplicaId.all.map(id => {
    (one, other) = id.peers()
    Map.of([one, other], peer => (peer, Link.new(retry_delay)))
  })

  Channel { network: Network.new(conditions, rng), links }
}

// The next tick at which a frame arrives or is due. A replica that's cut off for good would retry
// forever, so a retry only counts if it has a chance.
fn Channel.next_event(self, now: Int) -> Int? {
  var earliest = @network.next_arrival()
  for sender in ReplicaId.all {
    for peer, link in @links[Int(sender)] {
      due_at = link.due_at() else continue
      earliest = earlier(earliest, @network.next_chance(max(due_at, now + 1), sender, peer))
    }
  }

  earliest
}

// Hands the replicas what has arrived, and queues their replies.
fn Channel.deliver(edit self, edit replicas: [Replica], now: Int) {
  while @network.take_arrived(now) is some(delivery) {
    Delivery { sender, receiver, frame, .. } = delivery
    edit link = @links[Int(receiver)].get(sender) else panic("only peers send to a replica")
    messages = link.accept(frame)
    for message in take messages {
      replies = replicas[Int(receiver)].receive(sender, message)
      for reply in replies { @broadcast(receiver, reply) }
    }
  }
}

fn Channel.broadcast(edit self, sender: ReplicaId, message: Message) {
  for _, edit link in @links[Int(sender)] { link.queue(message) }
}

fn Channel.transmit(edit self, now: Int) {
  for sender in ReplicaId.all {
    for peer, edit link in @links[Int(sender)] {
      if link.next_frame(now) is some(frame) { @network.send(now, sender, peer, frame) }
    }
  }
}
