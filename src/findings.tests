// Compares whole runs with the model in model.tests.
import random
import ./ballot { ReplicaId }
import ./memory { Flip }
import ./model { Place, Round, Row, random_scenario, row_of }
import ./network { Outage }
import ./planner { Field }
import ./replica { Message }
import ./report { Outcome }
import ./simulation { Scenario }

data Conclusion {
  position: Int,
  plan: Row?,
  outvoted: Int?,
  since: Int?,
  earliest: Place?,
  // The blamed replica, and where it was first the odd one out.
  blame: (Int, Place)?,
}

// What a replica that has heard everything should conclude.
fn full_conclusion(round: Round) -> Conclusion {
  is_mismatch = round.plan() is none or round.outvoted() is not none
  Conclusion {
    position: round.position,
    plan: round.plan(),
    outvoted: round.outvoted(),
    since: if is_mismatch { round.start } else { none },
    earliest: if is_mismatch { round.earliest([0, 1, 2]) } else { none },
    blame: round.outvoted()
      .map(who => (who, round.first_outvoted(who) else panic("its vote differs"))),
  }
}

fn place_of(found: Difference) -> Place {
  Place { position: found.position, field: found.field, values: copy found.values[..] }
}

fn in_model_terms(finding: Finding) -> Conclusion {
  Conclusion {
    position: finding.position,
    plan: finding.plan.map(plan => row_of(plan)),
    outvoted: finding.ballot.outvoted().map(id => Int(id)),
    since: finding.diagnosis.map(found => Int(found.since)),
    earliest: finding.diagnosis.map(found => place_of(found.earliest)),
    blame: finding.diagnosis?.blame.map(blame => (Int(blame.replica), place_of(blame.drifted))),
  }
}

// How a run should end, if it released the plans of the rounds in `passed`.
fn outcome_after(passed: [Round], scenario: Scenario, has_seen_split: Bool) -> Outcome {
  if passed.any(round => round.plan() != round.fault_free) { return :wrong_plan }
  if passed.last()?.position == scenario.log.size { return :all_released }
  if has_seen_split { :halted } else { :stalled }
}

test "once the network recovers, every replica has reached the model's conclusions" (seed: Int) {
  var rng = random.new(seed)
  for _ in 0..10 {
    scenario = random_scenario(edit rng)
    run = simulation.run(scenario)
    rounds = model.rounds(scenario)
    expected = rounds.map(full_conclusion)
    findings = collect(run.replicas)
    expect findings.map(in_model_terms) == expected
    expect findings.all(finding => finding.is_restored == (finding.ballot.outvoted() is not none))
    for each_replica in run.replicas {
      expect collect([each_replica]).map(in_model_terms) == expected
    }

    passed = rounds.filter(round => round.plan() is not none)
    expect report.of(run, scenario.log).outcome
      == outcome_after(passed, scenario, has_seen_split: true)
  }
}

test "a replica that's cut off for good causes no other plan, and no other blame" (seed: Int) {
  var rng = random.new(seed)
  for _ in 0..10 {
    var scenario = random_scenario(edit rng)
    outage = Outage { replica: ReplicaId.all[rng.below(3)], start: u32(rng.below(60)), end: none }
    scenario.conditions.outages.push(outage)
    expected = model.rounds(scenario).map(full_conclusion)
    for number, found in collect(simulation.run(scenario).replicas).map(in_model_terms) {
      expect found.plan is none or found.plan == expected[number].plan
      expect found.outvoted is none or found.outvoted == expected[number].outvoted
      expect found.blame is none or found.blame == expected[number].blame
    }
  }
}

test "the same error in two replicas wins the vote, and only the simulator knows" {
  log = List.filled(4, Command { action: :load, amount: 10 })
  flips = [ReplicaId.a, :c].map(id => Flip { replica: id, position: 3, field: :fuel, bit: 8 })
  fooled = collect(simulation.run(Scenario { log, interval: 2, flips }).replicas)
  expect fooled[1].ballot.outvoted() == :b and first_wrong_plan(fooled, log) == 4

  repaired = collect(simulation.run(Scenario { log, interval: 2, flips: [flips[0]] }).replicas)
  expect first_wrong_plan(repaired, log) is none
}

// A replica that has run a log of two commands, and held these states after them.
fn replica_that_held(id: ReplicaId, states: [State; 2]) -> Replica {
  var made = Replica.new(id, Frozen.of(List.filled(2, Command { action: :load, amount: 0 })), 2)
  for state in states { _ = made.step((_, _) => state) }
  made
}

// Hands the hearer each peer's vote and history.
fn having_heard(take hearer: Replica, peers: [Replica]) -> Replica {
  for peer in peers {
    states = peer.checkpoints[0].histories.get(peer.id) else panic("it ran to the checkpoint")
    _ = hearer.receive(peer.id, Message { checkpoint: 0, content: :vote(states[1]) })
    _ = hearer.receive(peer.id, Message { checkpoint: 0, content: :history(states) })
  }

  hearer
}

// The only finding, which mustn't depend on the order of the two replicas.
fn finding_of(one: Replica, other: Replica) -> Finding {
  findings = collect([one, other])
  expect findings.size == 1 and collect([other, one]) == findings
  findings[0]
}

const healthy = State {}

test "a release is reported, though a replica that stalled heard as many votes" {
  a = replica_that_held(:a, [healthy, State { fuel: 1 }])
  b = replica_that_held(:b, [healthy, healthy])
  c = replica_that_held(:c, [healthy, healthy])
  finding = finding_of(having_heard(a, [b]), having_heard(b, [c]))
  expect finding.plan == healthy and finding.ballot.verdict() == :agreed(healthy)
}

test "a diagnosis from three histories is chosen over one from two" {
  a = replica_that_held(:a, [healthy, healthy])
  b = replica_that_held(:b, [healthy, State { fuel: 1 }])
  c = replica_that_held(:c, [State { clock: 1 }, healthy])
  finding = finding_of(having_heard(a, [b]), having_heard(b, [a, c]))
  expect finding.diagnosis?.earliest == Difference { position: 1, field: :clock, values: [0, 0, 1] }
  expect finding.diagnosis?.blame?.replica == :b and finding.is_restored
}

test "of two partial diagnoses, the earlier command is chosen, and then the earlier field" {
  a = replica_that_held(:a, [healthy, State { fuel: 1 }])
  b = replica_that_held(:b, [healthy, healthy])
  (first, position, field) =
    each((State { last_burn: 1 }, 1, Field.last_burn), (healthy, 2, Field.clock))
  c = replica_that_held(:c, [first, State { clock: 1 }])
  for findings in [
    collect([having_heard(a, [b]), having_heard(c, [b])]),
    collect([having_heard(c, [b]), having_heard(a, [b])]),
  ] {
    expect findings[0].diagnosis?.earliest == Difference { position, field, values: [none, 0, 1] }
  }
}
