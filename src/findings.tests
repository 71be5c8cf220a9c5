// Compares whole runs with a model that's written from the spec, and has no replicas or messages.
import random
import ./ballot { ReplicaId }
import ./memory { Flip }
import ./network { Conditions, Outage }
import ./planner { Field }
import ./replica { Message }
import ./simulation { Scenario }

// A state is the sum of the fuel loaded and the latest mass, so an error in the fuel lasts and one
// in the mass can be overwritten. The fields are in the order that a diagnosis tries them.
const fields = [Field.dry_mass, :fuel]

data Expected {
  position: Int,
  plan: [Int; 2]?,
  outvoted: Int? = none,
  // The command, the field and each replica's value.
  earliest: (Int, Field, List<Int>)? = none,
  first_outvoted: Int? = none,
}

fn odd_one_out<T: Equal>(items: [T]) -> Int? {
  [0, 1, 2].first_where(who => {
    items[(who + 1) % 3] == items[(who + 2) % 3] and items[who] != items[(who + 1) % 3]
  })
}

fn model(scenario: Scenario) -> List<Expected> {
  var expected = List<Expected>(), states = [[0, 0], [0, 0], [0, 0]]
  var earliest: (Int, Field, List<Int>)? = none, first_outvoted: [Int?; 3] = [none, none, none]
  for index, command in scenario.log {
    position = index + 1
    for edit state in states {
      if command.action == :mass { state[0] = command.amount } else { state[1] += command.amount }
    }

    for flip in scenario.flips.filter(flip => flip.position == position) {
      states[Int(flip.replica)][if flip.field == :fuel { 1 } else { 0 }] ^= 1 << flip.bit
    }

    for column, field in fields {
      values = states.map(state => state[column])
      if earliest is none and values.min() != values.max() { earliest = (position, field, values) }
      who = odd_one_out(values) else continue
      if first_outvoted[who] is none { first_outvoted[who] = position }
    }

    if position % scenario.interval != 0 and position != scenario.log.size { continue }

    if odd_one_out(states) is some(who) {
      plan = states[(who + 1) % 3]
      expected.push(Expected {
        position,
        plan,
        outvoted: who,
        earliest,
        first_outvoted: first_outvoted[who],
      })

      states[who] = plan
    } else if states[0] == states[1] {
      expected.push(Expected { position, plan: states[0] })
    } else {
      expected.push(Expected { position, plan: none, earliest })
      break
    }

    earliest = none
    first_outvoted = [none, none, none]
  }

  expected
}

fn in_model_terms(finding: Finding) -> Expected {
  Expected {
    position: finding.position,
    plan: finding.plan.map(plan => [plan.dry_mass, plan.fuel]),
    outvoted: finding.ballot.outvoted().map(id => Int(id)),
    earliest: finding.diagnosis.map(found => {
      (Int(found.earliest.position), found.earliest.field, found.earliest.values.filter_map(v => v))
    }),
    first_outvoted: finding.diagnosis?.blame.map(blame => Int(blame.drifted.position)),
  }
}

// Few bits and positions, so that errors often coincide or cancel. Each outage ends.
fn random_scenario(edit rng: random.Rng) -> Scenario {
  log = List.filled_by(rng.between(1, 12), _ => {
    Command { action: if rng.chance(0.4) { :mass } else { :load }, amount: rng.below(4) }
  })

  flips = List.filled_by(rng.below(7), _ => Flip {
    replica: ReplicaId.all[rng.below(3)],
    position: rng.between(1, log.size),
    field: fields[rng.below(2)],
    bit: rng.below(2),
  })

  outages = List.filled_by(rng.below(3), _ => {
    start = u32(rng.below(60))
    Outage { replica: ReplicaId.all[rng.below(3)], start, end: start + u32(rng.between(1, 200)) }
  })

  conditions = Conditions {
    loss: rng.below(60),
    duplication: rng.below(60),
    damage: rng.below(30),
    max_delay: u16(rng.between(1, 8)),
    outages,
  }

  Scenario { log, interval: rng.between(1, 6), flips, conditions, seed: rng.below(1_000_000) }
}

test "once the network recovers, every replica has reached the model's conclusions" (seed: Int) {
  var rng = random.new(seed)
  for _ in 0..10 {
    scenario = random_scenario(edit rng)
    replicas = simulation.run(scenario).replicas
    expected = model(scenario)
    findings = collect(replicas)
    expect findings.map(in_model_terms) == expected
    expect findings.all(finding => finding.is_restored == (finding.ballot.outvoted() is not none))
    for each_replica in replicas {
      expect collect([each_replica]).map(in_model_terms) == expected
    }
  }
}

test "a replica that's cut off for good causes no other plan, and no other blame" (seed: Int) {
  var rng = random.new(seed)
  for _ in 0..10 {
    var scenario = random_scenario(edit rng)
    outage = Outage { replica: ReplicaId.all[rng.below(3)], start: u32(rng.below(60)), end: none }
    scenario.conditions.outages.push(outage)
    expected = model(scenario)
    for number, found in collect(simulation.run(scenario).replicas).map(in_model_terms) {
      expect found.plan is none or found.plan == expected[number].plan
      expect found.outvoted is none or found.outvoted == expected[number].outvoted
      expect found.first_outvoted is none or found.first_outvoted == expected[number].first_outvoted
    }
  }
}

test "the same error in two replicas wins the vote, and only the simulator knows" {
  log = List.filled(4, Command { action: :load, amount: 10 })
  flips = [ReplicaId.a, :c].map(id => Flip { replica: id, position: 3, field: :fuel, bit: 8 })
  fooled = collect(simulation.run(Scenario { log, interval: 2, flips }).replicas)
  expect fooled[1].ballot.outvoted() == :b and first_wrong_plan(fooled, log) == 4

  repaired = collect(simulation.run(Scenario { log, interval: 2, flips: [flips[0]] }).replicas)
  expect first_wrong_plan(repaired, log) is none
}

// A replica that has run a log of two commands, and held these states after them.
fn replica_that_held(id: ReplicaId, states: [State; 2]) -> Replica {
  var made = Replica.new(id, Frozen.of(List.filled(2, Command { action: :load, amount: 0 })), 2)
  for state in states { _ = made.step((_, _) => state) }
  made
}

// Hands the hearer each peer's vote and history.
fn having_heard(take hearer: Replica, peers: [Replica]) -> Replica {
  for peer in peers {
    states = peer.checkpoints[0].histories.get(peer.id) else panic("it ran to the checkpoint")
    _ = hearer.receive(peer.id, Message { checkpoint: 0, content: :vote(states[1]) })
    _ = hearer.receive(peer.id, Message { checkpoint: 0, content: :history(states) })
  }

  hearer
}

// The only finding, which mustn't depend on the order of the two replicas.
fn finding_of(one: Replica, other: Replica) -> Finding {
  findings = collect([one, other])
  expect findings.size == 1 and collect([other, one]) == findings
  findings[0]
}

const healthy = State {}

test "a release is reported, though a replica that stalled heard as many votes" {
  a = replica_that_held(:a, [healthy, State { fuel: 1 }])
  b = replica_that_held(:b, [healthy, healthy])
  c = replica_that_held(:c, [healthy, healthy])
  finding = finding_of(having_heard(a, [b]), having_heard(b, [c]))
  expect finding.plan == healthy and finding.ballot.verdict() == :agreed(healthy)
}

test "a diagnosis from three histories is chosen over one from two" {
  a = replica_that_held(:a, [healthy, healthy])
  b = replica_that_held(:b, [healthy, State { fuel: 1 }])
  c = replica_that_held(:c, [State { clock: 1 }, healthy])
  finding = finding_of(having_heard(a, [b]), having_heard(b, [a, c]))
  expect finding.diagnosis?.earliest == Difference { position: 1, field: :clock, values: [0, 0, 1] }
  expect finding.diagnosis?.blame?.replica == :b and finding.is_restored
}

test "of two partial diagnoses, the earlier command is chosen, and then the earlier field" {
  a = replica_that_held(:a, [healthy, State { fuel: 1 }])
  b = replica_that_held(:b, [healthy, healthy])
  (first, position, field) =
    each((State { last_burn: 1 }, 1, Field.last_burn), (healthy, 2, Field.clock))
  c = replica_that_held(:c, [first, State { clock: 1 }])
  for findings in [
    collect([having_heard(a, [b]), having_heard(c, [b])]),
    collect([having_heard(c, [b]), having_heard(a, [b])]),
  ] {
    expect findings[0].diagnosis?.earliest == Difference { position, field, values: [none, 0, 1] }
  }
}
