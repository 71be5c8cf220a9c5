import random
import ./memory { Flip }
import ./model { random_positions, random_scenario, scenario_with_cuts }
import ./network { Conditions, Outage }
import ./replica { Replica }
import ./simulation { Scenario }

// The mass is set twice, so an error in it can be overwritten.
const log = [
  Command { action: :mass, amount: 8 },
  Command { action: :mass, amount: 16 },
  Command { action: :load, amount: 32 },
]

const plan_line = "  plan: clock=0 dry_mass=16 fuel=32 exhaust_speed=0 delta_v=0 last_burn=0"

fn flip(replica: ReplicaId, position: Size, field: Field) -> Flip {
  Flip { replica, position, field, bit: 0 }
}

fn cut_off(replica: ReplicaId, start: u32) -> Outage { Outage { replica, start, end: none } }

// Checks the outcome, and the lines about the log's one checkpoint.
fn expect_report(flips: List<Flip>, outages: List<Outage>, outcome: Outcome, lines: [Str]) {
  scenario = Scenario { log: copy log[..], interval: 3, flips, conditions: Conditions { outages } }
  report = of(simulation.run(scenario), log)
  expect report.outcome == outcome
  expect report.text.lines().filter(line => line.starts_with("Check") or line.starts_with(" "))
    == lines
}

test "an error that's overwritten before the checkpoint is no mismatch" {
  expect_report([flip(:a, 1, :dry_mass)], [], :all_released, [
    "Checkpoint at command 3: released, A, B and C match",
    plan_line,
  ])
}

test "the earliest difference and the outvoted replica's own are both named" {
  expect_report([flip(:a, 1, :dry_mass), flip(:b, 3, :fuel)], [], :all_released, [
    "Checkpoint at command 3: released, A and C match",
    plan_line,
    "  first difference since the start: command 1 (mass 8), field dry_mass",
    "    A=9 B=8 C=8",
    "  B was first the odd one out at command 3 (load 32), field fuel",
    "    A=32 B=33 C=32",
    "  B was outvoted, and restored",
  ])
}

test "the outvoted replica's own field is named, even at the earliest command" {
  expect_report([flip(:a, 1, :dry_mass), flip(:c, 1, :fuel)], [], :all_released, [
    "Checkpoint at command 3: released, A and B match",
    plan_line,
    "  first difference since the start: command 1 (mass 8), field dry_mass",
    "    A=9 B=8 C=8",
    "  C was first the odd one out at command 1 (mass 8), field fuel",
    "    A=0 B=0 C=1",
    "  C was outvoted, and restored",
  ])
}

test "a halt is reported even if no history arrives" {
  flips = [flip(:a, 2, :clock), flip(:b, 3, :fuel)]
  expect_report(flips, [cut_off(:a, 5), cut_off(:b, 5)], :halted, [
    "Checkpoint at command 3: HALTED, all three replicas differ, so none is blamed",
    "  no diagnosis: the histories that differ never arrived",
  ])
}

test "a three-way disagreement halts" {
  expect_report([flip(:a, 2, :clock), flip(:b, 3, :fuel)], [], :halted, [
    "Checkpoint at command 3: HALTED, all three replicas differ, so none is blamed",
    "  first difference since the start: command 2 (mass 16), field clock",
    "    A=1 B=0 C=0",
  ])
}

test "two that differ are diagnosed without the third" {
  expect_report([flip(:b, 3, :fuel)], [cut_off(:c, 0)], :stalled, [
    "Checkpoint at command 3: STALLED, two replicas differ, so neither is blamed",
    "  no vote arrived from C",
    "  first difference since the start: command 3 (load 32), field fuel",
    "    A=32 B=33",
    "    C's history didn't reach this search, and might differ earlier",
  ])
}

test "a replica that's cut off isn't blamed" {
  expect_report([flip(:c, 3, :fuel)], [cut_off(:c, 0)], :all_released, [
    "Checkpoint at command 3: released, A and B match",
    plan_line,
    "  no vote arrived from C",
  ])
}

test "a replica that hears nobody releases nothing" {
  expect_report([], [cut_off(:a, 0), cut_off(:b, 0)], :stalled, [
    "Checkpoint at command 3: STALLED, no replica had two votes to compare",
  ])
}

test "a replica that's cut off just after the vote leaves no diagnosis" {
  expect_report([flip(:b, 3, :fuel)], [cut_off(:b, 5)], :all_released, [
    "Checkpoint at command 3: released, A and C match",
    plan_line,
    "  no diagnosis: the histories that differ never arrived",
    "  B was outvoted, and restored",
  ])
}

test "a replica that never hears that it lost isn't reported as restored" {
  var replicas = simulation.run(Scenario {
    log: copy log[..],
    interval: 3,
    flips: [flip(:b, 3, :fuel)],
  }).replicas

  replicas[1] = Replica.new(:b, Frozen.of(copy log[..]), 3)
  text = checkpoint_lines(findings.collect(replicas)[0], log, is_wrong: false)
  expect text.ends_with("  B was outvoted, but not restored: it never heard both of the others\n")
}

fn ballot_of(votes: [(ReplicaId, State)]) -> Ballot {
  var ballot = Ballot.new()
  for (voter, state) in votes { ballot.cast(voter, state) }
  ballot
}

test "each pair of votes that another replica compared is named once" {
  (a, b) = (State { fuel: 1 }, State { fuel: 2 })
  (voter, ending) = each((ReplicaId.a, ""), (ReplicaId.c, ", and that B and C differ"))
  finding = Finding {
    position: 3,
    plan: a,
    ballot: ballot_of([(:a, a), (:c, a)]),
    other_ballots: [ballot_of([(:a, a), (:b, b)]), ballot_of([(voter, a), (:b, b)])],
    diagnosis: none,
    is_restored: false,
  }

  expect missing_vote_line(finding)
    == "  no replica heard all three votes, but another saw that A and B differ{ending}\n"
}

// Checks the lines about a checkpoint's votes against what all three replicas heard there.
fn expect_true_of_votes(lines: Str, replicas: [Replica], number: Size) {
  ballots = replicas.map(each_replica => each_replica.checkpoints[number].ballot)
  audit_saw_difference = replicas.any(each_replica => {
    checkpoint = each_replica.checkpoints[number]
    held = ReplicaId.all.filter_map(id => checkpoint.histories.get(id))
    checkpoint.is_auditing and held.any(states => states != held[0])
  })

  expect lines.contains("differ")
    == (audit_saw_difference or ballots.any(ballot => ballot.has_mismatch()))
  if lines.contains("no replica heard all three") {
    expect ballots.all(ballot => ballot.vote_count() < 3)
  }

  for id in ReplicaId.all {
    (one, other) = id.peers()
    if lines.contains("no vote arrived from {id.label}") {
      expect ballots[Int(one)].vote(id) is none and ballots[Int(other)].vote(id) is none
    }

    for (word, is_match) in [("match", true), ("differ", false)] {
      if not lines.contains("{one.label} and {other.label} {word}") { continue }
      expect ballots.any(ballot => {
        ballot.vote(one) is some(x) and ballot.vote(other) is some(y) and (x == y) == is_match
      })
    }
  }
}

// Checks the line about an outvoted replica against what happened to it.
fn expect_true_of_outvoted(lines: Str, replicas: [Replica], number: Size) {
  for subject in replicas {
    (_, some(ending)) = lines.cut_text("{subject.id.label} was outvoted, ") else continue
    rest = ending.lines().filter(line => not line.contains(" slipped at "))
    (one, other) = subject.id.peers()
    ballot = subject.checkpoints[number].ballot
    expect ballot.vote(subject.id) is not none
    if number < subject.released.size {
      expect rest == ["and restored"]
    } else {
      expect ballot.vote(one) is none or ballot.vote(other) is none
      expect rest == ["but not restored: it never heard both of the others"]
    }
  }
}

test "whoever is cut off, the report is true of all three replicas" (seed: Int) {
  var rng = random.new(seed)
  for _ in 0..20 {
    scenario = scenario_with_cuts(edit rng, min_cuts: 1)
    replicas = simulation.run(scenario).replicas
    for number, finding in findings.collect(replicas) {
      lines = checkpoint_lines(finding, scenario.log, is_wrong: false)
      expect_true_of_votes(lines, replicas, number)
      expect_true_of_outvoted(lines, replicas, number)
    }
  }
}

test "just the plans that a fault-free run wouldn't give are marked as wrong" (seed: Int) {
  var rng = random.new(seed)
  for _ in 0..20 {
    var scenario = random_scenario(edit rng)

    // Another replica shares the first error, so that wrong plans are common.
    if scenario.flips.first() is some(first) {
      scenario.flips.push(Flip { ..first, replica: first.replica.peers().0 })
    }

    text = of(simulation.run(scenario), scenario.log).text
    (checkpoints, _) = text.cut_text("Plan after")
    marks =
      checkpoints.split_text("Checkpoint at").map(lines => lines.contains("this plan is wrong"))
    rounds = model.rounds(scenario)
    expect marks[1..]
      == rounds.map(round => round.plan() is some(plan) and plan != round.fault_free)
  }
}

// Shortens a full report by its text alone.
fn shortened(text: Str) -> Text {
  lines = text.lines()
  var kept = "", index = 0
  while lines.get(index) is some(line) {
    if line.ends_with("A, B and C match") and not lines[index + 2].starts_with(" ") {
      index += 2
      continue
    }

    if line.cut(':').0 is not ("" | "Injected" | "Network") { kept.add("{line}\n") }
    index += 1
  }

  kept
}

test "a brief report only leaves lines out" (seed: Int) {
  var rng = random.new(seed)
  for _ in 0..10 {
    scenario = scenario_with_cuts(edit rng)
    run = simulation.run(scenario)
    (full, brief) = (of(run, scenario.log), of(run, scenario.log, is_brief: true))
    expect brief.text == shortened(full.text) and brief.outcome == full.outcome
  }
}

fn without_closing_warning(text: Str) -> Text {
  text.lines().filter(line => not line.starts_with("WARNING")).join("\n")
}

// Checks a run against the same one with no plans asked for.
fn expect_only_plans_added(scenario: Scenario) {
  plain = of(simulation.run(Scenario { ..scenario, asked: Set() }), scenario.log).text
  text = of(simulation.run(scenario), scenario.log).text
  (checkpoints, some(rest)) = text.cut_text("Plan after") else panic("a plan was asked for")
  (_, some(ending)) = rest.cut_text("\n\n") else panic("the network's line follows")
  expect without_closing_warning("{checkpoints}\n{ending}") == without_closing_warning(plain)

  lines = text.lines()
  for index, line in lines {
    (digits, _) = (line.strip_prefix("Checkpoint at command ") else continue).cut(':')
    if not scenario.asked.has(Size(digits.to_int() else panic("it's a position"))) { continue }
    plan = lines[index + 1].strip_prefix("  plan: ") else "not released"
    expect lines.has("Plan after command {digits}: {plan}")
  }
}

test "asking changes no other line but the warning, and a checkpoint's command gets its plan" (
  seed: Int,
) {
  var rng = random.new(seed)
  for _ in 0..10 {
    var scenario = scenario_with_cuts(edit rng)
    scenario.asked = random_positions(edit rng, scenario.log.size)
    expect_only_plans_added(scenario)
  }
}

test "no vote is held up by the many states that it encloses" {
  expect_only_plans_added(Scenario {
    log: List.filled(500, Command { action: :load, amount: 1_000_000_000_000 }),
    interval: 100,
    flips: [flip(:a, 150, :fuel)],
    conditions: Conditions { loss: 40, damage: 20, outages: [cut_off(:c, 320)] },
    seed: each(0..10),
    asked: Set.of(List.filled_by(500, index => Size(index + 1))),
  })
}

// The indented lines below the one that starts with `heading`.
fn lines_under(text: Str, heading: Str) -> List<Text> {
  (_, some(rest)) = text.cut_text(heading) else panic("the report lacks a heading")
  var lines = List<Text>()
  for line in rest.lines()[1..] {
    if not line.starts_with(" ") { break }
    lines.push(line)
  }

  lines
}

// The model's lines about a command, for the replica that heard the most votes that differ there.
fn differences_seen(scenario: Scenario, replicas: [Replica], position: Size) -> List<Text> {
  number = (position - 1) / scenario.interval
  if replicas.all(hearer => hearer.released.size <= number) { return [] }
  round = model.rounds(scenario)[number]
  for count in [3, 2] {
    for hearer in replicas {
      ballot = hearer.checkpoints[number].ballot
      heard = [0, 1, 2].filter(who => ballot.vote(ReplicaId.all[who]) is not none)
      lines = round.differences_after(position, heard)
      if heard.size == count and not lines.is_empty() { return lines }
    }
  }

  []
}

test "whoever is cut off, each difference that's seen after an asked command is shown" (seed: Int) {
  var rng = random.new(seed)
  for _ in 0..10 {
    var scenario = scenario_with_cuts(edit rng)
    scenario.asked = random_positions(edit rng, scenario.log.size)
    run = simulation.run(scenario)
    text = of(run, scenario.log, is_brief: rng.chance(0.5)).text
    for position in scenario.asked {
      var lines = lines_under(text, "Plan after command {position}:")
      if lines.first() == "  WARNING: this plan is wrong" { lines.remove(0) }
      expect lines == differences_seen(scenario, run.replicas, position)

      // No plan is withheld without a reason, which is its checkpoint or else these lines.
      if lines.is_empty() and text.contains("Plan after command {position}: not released") {
        expect run.replicas.all(other => other.released.size * scenario.interval < position)
      }
    }
  }
}

// Where a replica stopped, which is the last checkpoint that it voted at.
fn last_vote_position(voter: Replica) -> Size {
  voter.checkpoints
      .last_where(checkpoint => checkpoint.ballot.vote(voter.id) is not none)
      ?.position()
    else panic("every replica reaches the first checkpoint")
}

test "whoever is cut off, a stall ends by saying who stopped short of it, and where" (seed: Int) {
  var rng = random.new(seed)
  for _ in 0..20 {
    scenario = scenario_with_cuts(edit rng, min_cuts: 1)
    run = simulation.run(scenario)
    text = of(run, scenario.log, is_brief: rng.chance(0.5)).text
    var expected = List<Text>()
    if text.contains("STALLED") {
      for subject in run.replicas {
        position = last_vote_position(subject)
        if text.contains("Checkpoint at command {position}: STALLED") { continue }
        expect subject.status() == :waiting
        expected.push("  {subject.id.label} is still waiting at command {position}")
      }

      expect lines_under(text, "STALLED").ends_with(expected)
    }

    expect text.count("waiting") == expected.size
  }
}
