// Compares whole runs with the model in model.tests.
import random
import ./ballot { ReplicaId }
import ./fault_free
import ./memory { Flip }
import ./model { Place, Round, Row, cut_off_for_good, random_scenario, row_of, scenario_with_cuts }
import ./network { Outage }
import ./planner { Command, Field }
import ./replica { Message }
import ./report
import ./simulation { Scenario }
import ./summary { Outcome }

data Conclusion {
  position: Int,
  plan: Row?,
  outvoted: Int?,
  since: Int?,
  earliest: Place?,
  // The blamed replica, and where it was first the odd one out.
  blame: (Int, Place)?,
  slips: List<Slip>?,
}

// What a replica that has heard everything should conclude.
fn full_conclusion(round: Round) -> Conclusion {
  is_searched = round.is_auditing or round.plan() is none or round.outvoted() is not none
  earliest = if is_searched { round.earliest([0, 1, 2]) } else { none }
  Conclusion {
    position: round.position,
    plan: round.plan(),
    outvoted: round.outvoted(),
    since: if earliest is not none { round.start } else { none },
    earliest,
    blame: round.outvoted()
      .map(who => (who, round.first_odd_one_out(who) else panic("its vote differs"))),
    slips: if round.is_auditing and round.plan() is not none { round.slips() } else { none },
  }
}

fn place_of(found: Difference) -> Place {
  Place { position: found.position, field: found.field, values: copy found.values[..] }
}

fn in_model_terms(finding: Finding) -> Conclusion {
  Conclusion {
    position: finding.position,
    plan: finding.plan.map(plan => row_of(plan)),
    outvoted: finding.ballot.outvoted().map(id => Int(id)),
    since: finding.diagnosis.map(found => Int(found.since)),
    earliest: finding.diagnosis.map(found => place_of(found.earliest)),
    blame: finding.diagnosis?.blame.map(blame => (Int(blame.replica), place_of(blame.drifted))),
    slips: finding.slips,
  }
}

fn wrong_checkpoints(findings: [Finding], log: [Command]) -> List<Size> {
  fault_free.wrong_plans(findings, log, finding => (finding.position, finding.plan))
}

data AskedConclusion { position: Int, plan: Row?, is_wrong: Bool }

// Checks the plans that were asked for, and returns them. `hearings` gives, for each replica that
// released a round's plan, whose votes it had.
fn expect_asked_plans(
  scenario: Scenario,
  replicas: [Replica],
  hearings: fn(Int) -> List<List<Int>>,
) -> List<AskedConclusion> {
  rounds = model.rounds(scenario)
  expected = scenario.asked.keys().sorted().map(position => {
    unreleased = AskedConclusion { position, plan: none, is_wrong: false }
    number = rounds.find_where(round => position <= round.position) else return unreleased
    round = rounds[number]
    plans = hearings(number).filter_map(heard => round.plan_after(position, heard))
    plan = plans.first() else return unreleased
    AskedConclusion { position, plan, is_wrong: plan != round.fault_free_at(position) }
  })

  asked = asked_plans(replicas)
  wrong = fault_free.wrong_plans(asked, scenario.log, found => (found.position, found.plan))
  expect expected == asked.map(found => AskedConclusion {
    position: found.position,
    plan: found.plan.map(plan => row_of(plan)),
    is_wrong: wrong.has(found.position),
  })

  expected
}

// How a run should end, if it released the plans of the rounds in `passed`, and audited those in
// `audited`.
fn outcome_after(
  passed: [Round],
  audited: [Round],
  asked: [AskedConclusion],
  scenario: Scenario,
  has_seen_split: Bool,
) -> Outcome {
  if passed.any(round => round.plan() != round.fault_free) { return :wrong_plan }
  if asked.any(conclusion => conclusion.is_wrong) { return :wrong_plan }
  if passed.last()?.position == scenario.log.size {
    if asked.any(conclusion => conclusion.plan is none) { return :plan_withheld }
    is_failing = ReplicaId.all.any(id => not model.looking_stuck(audited, id).is_empty())
    return if is_failing { :failing_replica } else { :all_released }
  }

  if has_seen_split { :halted } else { :stalled }
}

test "once the network recovers, every replica has reached the model's conclusions" (seed: Int) {
  var rng = random.new(seed)
  for _ in 0..10 {
    scenario = random_scenario(edit rng)
    run = simulation.run(scenario)
    rounds = model.rounds(scenario)
    expected = rounds.map(full_conclusion)
    findings = collect(run.replicas)
    expect findings.map(in_model_terms) == expected
    expect findings.all(finding => finding.is_restored == (finding.ballot.outvoted() is not none))
    for each_replica in run.replicas {
      expect collect([each_replica]).map(in_model_terms) == expected
      _ = expect_asked_plans(scenario, [each_replica], _ => [[0, 1, 2]])
    }

    passed = rounds.filter(round => round.plan() is not none)
    expect wrong_checkpoints(findings, scenario.log).map(position => Int(position))
      == passed.filter(round => round.plan() != round.fault_free).map(round => round.position)
    expect report.of(run, scenario.log).outcome == outcome_after(
      passed,
      passed.filter(round => round.is_auditing),
      expect_asked_plans(scenario, run.replicas, _ => [[0, 1, 2]]),
      scenario,
      has_seen_split: true,
    )
  }
}

// Checks that all that a replica holds is true, and that it concluded just what that shows.
fn expect_true_to_model(hearer: Replica, rounds: [Round]) {
  expect hearer.released.size <= rounds.size
  for number, round in rounds {
    checkpoint = hearer.checkpoints[number]
    var votes = List<Row>(), searched = List<Int>()
    for who, id in ReplicaId.all {
      if checkpoint.ballot.vote(id) is some(vote) {
        expect row_of(vote) == round.votes()[who]
        votes.push(row_of(vote))
      }

      if checkpoint.histories.get(id) is some(states) {
        expect states.map(state => row_of(state)) == round.histories[who]
        searched.push(who)
      }
    }

    has_match = votes.count(vote => vote == round.plan()) >= 2
    expect hearer.released.get(number).map(plan => row_of(plan))
      == if has_match { round.plan() } else { none }
    expect checkpoint.diagnose().map(found => place_of(found.earliest))
      == if round.is_auditing or votes.any(vote => vote != votes[0]) {
        round.earliest(searched)
      } else {
        none
      }

    if not has_match {
      expect hearer.status() == if votes.size == 3 { :halted } else { :waiting }
      return
    }
  }

  expect hearer.status() == :finished
}

// Checks that two replicas that can reach each other got as far as they could without the third.
fn expect_no_waiting(one: Replica, other: Replica, rounds: [Round]) {
  // Neither is left behind, and they stall only where neither has the third's vote.
  expect one.released == other.released and one.status() == other.status()
  for number, round in rounds {
    is_match = round.votes()[Int(one.id)] == round.votes()[Int(other.id)]
    for (hearer, peer) in [(one, other.id), (other, one.id)] {
      if is_match {
        expect number < hearer.released.size
      } else {
        expect hearer.checkpoints[number].diagnose()?.earliest.values[Int(peer)] is not none
      }
    }

    if number >= one.released.size { return }
  }
}

// Checks that a replica that saw a mismatch got the history of a peer that it can reach, wherever
// both of them voted.
fn expect_histories_gathered(searcher: Replica, peer: Replica) {
  for number, checkpoint in searcher.checkpoints {
    have_voted =
      checkpoint.histories.has(searcher.id) and checkpoint.ballot.vote(peer.id) is not none
    if have_voted and checkpoint.ballot.has_mismatch() { expect checkpoint.histories.has(peer.id) }
  }
}

// Checks a run in which messages were lost for good, and returns how it ended.
fn expect_sound_run(scenario: Scenario, run: simulation.Run) -> Outcome {
  rounds = model.rounds(scenario)
  for each_replica in run.replicas { expect_true_to_model(each_replica, rounds) }

  released = run.replicas.map(each_replica => each_replica.released.size).max() else 0
  findings = collect(run.replicas)
  expect findings.size == min(released + 1, rounds.size)
  var audited = List<Round>()
  for number, found in findings.map(in_model_terms) {
    round = rounds[number]
    expected = full_conclusion(round)
    expect found.plan == if number < released { expected.plan } else { none }
    expect found.outvoted is none or found.outvoted == expected.outvoted
    has_auditor = run.replicas.any(each_replica => {
      ReplicaId.all.all(id => each_replica.checkpoints[number].histories.has(id))
    })

    expect found.slips == if number < released and has_auditor { expected.slips } else { none }
    if found.slips is not none { audited.push(round) }

    // No replica's diagnosis rests on more histories, or on as many and is earlier.
    places = run.replicas
      .filter_map(each_replica => each_replica.checkpoints[number].diagnose())
      .map(known => place_of(known.earliest))
    expect found.earliest.map(rank) == places.map(rank).min()
    earliest = found.earliest else continue
    searched = [0, 1, 2].filter(who => earliest.values[who] is not none)
    expect earliest == round.earliest(searched) and found.since == round.start

    // The blame takes all three votes, and only the audit's histories can arrive without them.
    has_votes = not round.is_auditing or run.replicas.any(each_replica => {
      checkpoint = each_replica.checkpoints[number]
      checkpoint.ballot.vote_count() == 3 and ReplicaId.all.all(id => checkpoint.histories.has(id))
    })

    expect found.blame == if searched.size == 3 and has_votes { expected.blame } else { none }
  }

  asked = expect_asked_plans(scenario, run.replicas, number => {
    run.replicas.filter(hearer => number < hearer.released.size).map(hearer => {
      [0, 1, 2].filter(
        who => hearer.checkpoints[number].ballot.vote(ReplicaId.all[who]) is not none
      )
    })
  })

  has_seen_split = run.replicas.any(each_replica => each_replica.status() == :halted)
  outcome = report.of(run, scenario.log).outcome
  expect outcome == outcome_after(rounds[..released], audited, asked, scenario, has_seen_split)
  outcome
}

fn rank(place: Place) -> (Int, Int, Int) {
  (place.values.count(value => value is none), place.position, Int(place.field))
}

fn run_without_one(edit rng: random.Rng) -> Outcome {
  var scenario = random_scenario(edit rng)
  lost = cut_off_for_good(edit scenario, edit rng)
  expect_two_carry_on(scenario, lost)
}

// Checks a run in which just one replica is cut off for good, and returns how it ended.
fn expect_two_carry_on(scenario: Scenario, lost: ReplicaId) -> Outcome {
  (one, other) = lost.peers()
  run = simulation.run(scenario)
  expect_no_waiting(run.replicas[Int(one)], run.replicas[Int(other)], model.rounds(scenario))
  for (searcher, peer) in [(one, other), (other, one)] {
    expect_histories_gathered(run.replicas[Int(searcher)], run.replicas[Int(peer)])
  }

  expect_sound_run(scenario, run)
}

test "a replica that's cut off for good changes nothing, and isn't waited for" (seed: Int) {
  var rng = random.new(seed)
  for _ in 0..10 { _ = run_without_one(edit rng) }
}

test "a replica that's away while another is lost gets as far as its peer" (seed: Int) {
  var rng = random.new(seed)
  for _ in 0..10 {
    var scenario = random_scenario(edit rng)
    scenario.conditions.outages.clear()
    lost = cut_off_for_good(edit scenario, edit rng)
    (one, other) = lost.peers()
    away = if rng.chance(0.5) { one } else { other }
    scenario.conditions.outages.push(Outage { replica: away, start: u32(rng.below(10)), end: 100 })
    _ = expect_two_carry_on(scenario, lost)
  }
}

test "those runs end in every way" {
  var rng = random.new(1)
  outcomes = List.filled_by(300, _ => run_without_one(edit rng))
  for outcome in Outcome.all { expect outcomes.has(outcome) }
}

test "with two replicas cut off for good, each concludes just what it heard" (seed: Int) {
  var rng = random.new(seed)
  for _ in 0..10 {
    scenario = scenario_with_cuts(edit rng, min_cuts: 2)
    _ = expect_sound_run(scenario, simulation.run(scenario))
  }
}

test "the same error in two replicas wins the vote, and only the simulator knows" {
  log = List.filled(4, Command { action: :load, amount: 10 })
  flips = [ReplicaId.a, :c].map(id => Flip { replica: id, position: 3, field: :fuel, bit: 8 })
  fooled = collect(simulation.run(Scenario { log, interval: 2, flips }).replicas)
  expect fooled[1].ballot.outvoted() == :b and wrong_checkpoints(fooled, log) == [4]

  repaired = collect(simulation.run(Scenario { log, interval: 2, flips: [flips[0]] }).replicas)
  expect wrong_checkpoints(repaired, log).is_empty()
}

// A replica that has run a log of two commands, and held these states after them.
fn replica_that_held(id: ReplicaId, states: [State; 2], is_auditing: Bool = false) -> Replica {
  log = Frozen.of(List.filled(2, Command { action: :load, amount: 0 }))
  var made = Replica.new(id, log, 2, is_auditing)
  for state in states { _ = made.step((_, _) => state) }
  made
}

// Hands the hearer each peer's vote and history.
fn having_heard(take hearer: Replica, peers: [Replica]) -> Replica {
  for peer in peers {
    states = peer.checkpoints[0].histories.get(peer.id) else panic("it ran to the checkpoint")
    _ = hearer.receive(peer.id, Message { checkpoint: 0, content: :vote(states[1]) })
    _ = hearer.receive(peer.id, Message { checkpoint: 0, content: :history(states) })
  }

  hearer
}

// The only finding, which mustn't depend on the order of the two replicas.
fn finding_of(one: Replica, other: Replica) -> Finding {
  findings = collect([one, other])
  expect findings.size == 1 and collect([other, one]) == findings
  findings[0]
}

const healthy = State {}

test "a release is reported, though a replica that stalled heard as many votes" {
  a = replica_that_held(:a, [healthy, State { fuel: 1 }])
  b = replica_that_held(:b, [healthy, healthy])
  c = replica_that_held(:c, [healthy, healthy])
  finding = finding_of(having_heard(a, [b]), having_heard(b, [c]))
  expect finding.plan == healthy and finding.ballot.verdict() == :agreed(healthy)
}

test "a diagnosis from three histories is chosen over one from two" {
  a = replica_that_held(:a, [healthy, healthy])
  b = replica_that_held(:b, [healthy, State { fuel: 1 }])
  c = replica_that_held(:c, [State { clock: 1 }, healthy])
  finding = finding_of(having_heard(a, [b]), having_heard(b, [a, c]))
  expect finding.diagnosis?.earliest == Difference { position: 1, field: :clock, values: [0, 0, 1] }
  expect finding.diagnosis?.blame?.replica == :b and finding.is_restored
}

test "of two partial diagnoses, the earlier command is chosen, and then the earlier field" {
  a = replica_that_held(:a, [healthy, State { fuel: 1 }])
  b = replica_that_held(:b, [healthy, healthy])
  (first, position, field) =
    each((State { last_burn: 1 }, 1, Field.last_burn), (healthy, 2, Field.clock))
  c = replica_that_held(:c, [first, State { clock: 1 }])
  for findings in [
    collect([having_heard(a, [b]), having_heard(c, [b])]),
    collect([having_heard(c, [b]), having_heard(a, [b])]),
  ] {
    expect findings[0].diagnosis?.earliest == Difference { position, field, values: [none, 0, 1] }
  }
}

test "a replica with the audit's histories, but not the votes, doesn't hide the blame" {
  var a = replica_that_held(:a, [healthy, healthy], is_auditing: true)
  b = replica_that_held(:b, [healthy, State { fuel: 1 }], is_auditing: true)
  c = replica_that_held(:c, [healthy, healthy], is_auditing: true)
  for peer in [b, c] {
    states = peer.checkpoints[0].histories.get(peer.id) else panic("it ran to the checkpoint")
    _ = a.receive(peer.id, Message { checkpoint: 0, content: :audit_history(states) })
  }

  expect finding_of(a, having_heard(b, [a, c])).diagnosis?.blame?.replica == :b
}

// All three match at the checkpoint, but had these fuels after the command before it, which is
// asked for. Each hearer gets one voter's vote. Returns whose states the report is handed.
fn owners_shown(fuels: [Int; 3], hearings: [(ReplicaId, ReplicaId)]) -> List<ReplicaId> {
  log = Frozen.of(List.filled(2, Command { action: :load, amount: 0 }))
  var replicas = ReplicaId.all.map(id => Replica.new(id, log, 2, asked: Set.of([Size(1)])))
  var votes = List<Message>()
  for who, fuel in fuels {
    _ = replicas[who].step((_, _) => State { fuel })
    votes.append(replicas[who].step((_, _) => healthy))
  }

  for (hearer, voter) in hearings { _ = replicas[Int(hearer)].receive(voter, votes[Int(voter)]) }
  mismatch = asked_plans(replicas)[0].mismatch
  ReplicaId.all.filter(id => mismatch?.vote(id) is not none)
}

test "of the replicas that hold differing states, the first that holds the most is shown" {
  expect owners_shown([1, 2, 3], [(:a, :b), (:c, :a), (:c, :b)]) == [:a, :b, :c]
  expect owners_shown([1, 2, 3], [(:a, :c), (:b, :a), (:c, :b)]) == [:a, :c]
  expect owners_shown([1, 1, 3], [(:a, :b), (:b, :c), (:c, :a)]) == [:b, :c]

  // Nobody heard C's state, and it isn't pooled with the others.
  expect owners_shown([1, 1, 3], [(:a, :b), (:b, :a)]).is_empty()
}
