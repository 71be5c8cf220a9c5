// Runs three replicas on simulated memory and a simulated network, until nothing more can happen.
// In each tick, a replica reads what has arrived, runs at most one command, and sends what's due.
import random
import ./ballot { ReplicaId }
import ./link { Link }
import ./memory { Flip, Memory, Strike, StuckBit }
import ./network { Conditions, Network, Traffic }
import ./planner { Command }
import ./replica { Interval, Message, Replica }

pub data Scenario {
  log: List<Command>,
  interval: Interval,
  flips: List<Flip> = [],
  stuck_bits: List<StuckBit> = [],
  conditions: Conditions = Conditions {},
  seed: Int = 1,
}

// How a run ended. `replicas` are A, B and C, in that order.
pub data Run {
  replicas: List<Replica>,
  stuck_bits: List<StuckBit>,
  strikes: List<Strike>,
  traffic: Traffic,
  ticks: Int,
}

pub fn run(scenario: Scenario) -> Run {
  log = Frozen.of(scenario.log)

  // This is just over the slowest round trip, so only a frame that went missing is repeated.
  retry_delay = 2 * Int(scenario.conditions.max_delay) + 1
  var nodes =
    ReplicaId.all.map(id => Node.new(Replica.new(id, log, scenario.interval), retry_delay))
  var memory = Memory.new(scenario.flips, scenario.stuck_bits)
  var network = Network.new(scenario.conditions, random.new(scenario.seed))
  var now = 0
  while next_event(nodes, network, now) is some(time) {
    now = time
    while network.take_arrived(now) is some(delivery) {
      nodes[Int(delivery.receiver)].receive(delivery.sender, delivery.frame)
    }

    for edit node in nodes {
      node.step(edit memory)
      node.transmit(edit network, now)
    }
  }

  var replicas = List<Replica>()
  for node in take nodes { replicas.push(take node.replica) }
  Run {
    replicas,
    stuck_bits: scenario.stuck_bits,
    strikes: memory.strikes,
    traffic: network.traffic,
    ticks: now,
  }
}

// The next tick at which anything can happen. A replica that's cut off for good would retry
// forever, so a retry only counts if it has a chance.
fn next_event(nodes: [Node], network: Network, now: Int) -> Int? {
  if nodes.any(node => node.replica.status() == :running) { return now + 1 }
  var earliest = network.next_arrival()
  for node in nodes {
    for peer, link in node.links {
      due_at = link.due_at() else continue
      chance = network.next_chance(max(due_at, now + 1), node.replica.id, peer) else continue
      earliest = min(earliest else chance, chance)
    }
  }

  earliest
}

// A replica, and its link to each peer.
type Node { replica: Replica, links: Map<ReplicaId, Link> }

fn Node.new(take replica: Replica, retry_delay: Int) -> Node {
  (one, other) = replica.id.peers()
  Node { replica, links: Map.of([one, other], peer => (peer, Link.new(retry_delay))) }
}

fn Node.receive(edit self, sender: ReplicaId, frame: [u8]) {
  edit link = @links.get(sender) else panic("only peers send to a node")
  messages = link.accept(frame)
  for message in take messages { @broadcast(@replica.receive(sender, message)) }
}

fn Node.step(edit self, edit memory: Memory) {
  id = @replica.id
  @broadcast(@replica.step((position, state) => memory.hold(id, position, state)))
}

fn Node.broadcast(edit self, messages: [Message]) {
  for message in messages {
    for _, edit link in @links { link.queue(message) }
  }
}

fn Node.transmit(edit self, edit network: Network, now: Int) {
  for peer, edit link in @links {
    if link.next_frame(now) is some(frame) { network.send(now, @replica.id, peer, frame) }
  }
}
