// Compares the tallies of whole runs with the model in model.tests.
import random
import ./memory { Flip, StuckBit }
import ./model { Round, cut_off_for_good, random_scenario }
import ./planner { Command }
import ./simulation { Scenario }

// One replica has many errors in a few bits, which the log keeps changing too.
fn worn_scenario(edit rng: random.Rng) -> Scenario {
  var scenario = Scenario { ..random_scenario(edit rng), is_auditing: true, stuck_bits: [] }
  for _ in 0..20 {
    scenario.log.push(Command {
      action: if rng.chance(0.5) { :mass } else { :engine },
      amount: rng.below(4),
    })
  }

  worn = ReplicaId.all[rng.below(3)]
  for field in [Field.dry_mass, :exhaust_speed] {
    for bit in [0, 1, 63] {
      for _ in 0..rng.below(3) {
        position = rng.between(1, scenario.log.size)
        scenario.flips.push(Flip { replica: worn, position, field, bit })
      }

      if rng.chance(0.3) {
        position = rng.between(1, scenario.log.size)
        scenario.stuck_bits.push(StuckBit {
          replica: worn,
          position,
          field,
          bit,
          value: rng.below(2),
        })
      }
    }
  }

  if rng.chance(0.3) { _ = cut_off_for_good(edit scenario, edit rng) }
  scenario
}

// Checks the three tallies of a run, and returns them. findings.tests checks the findings.
fn expect_tallies(scenario: Scenario) -> List<Tally> {
  replicas = simulation.run(scenario).replicas
  found = findings.collect(replicas)
  var audited = List<Round>(), fully_voted = List<Round>()
  for number, round in model.rounds(scenario)[..found.size] {
    if found[number].slips is not none { audited.push(round) }
    if found[number].ballot.vote_count() == 3 { fully_voted.push(round) }
  }

  tallies = replicas.map(subject => of(subject, found))
  for who, counts in tallies {
    expect counts.slipped == audited.count(round => round.first_odd_one_out(who) is not none)
    expect counts.outvoted == fully_voted.count(round => round.outvoted() == who)
    expect counts.failing_bits.map(
      guess => (guess.field, Int(guess.bit), Int(guess.value), Int(guess.since))
    ) == model.looking_stuck(audited, ReplicaId.all[who])
  }

  tallies
}

test "each tally is the model's" (seed: Int) {
  var rng = random.new(seed)
  for _ in 0..5 { _ = expect_tallies(worn_scenario(edit rng)) }
}

test "those runs have replicas that slip often with no failing bit, with one, and with several" {
  var rng = random.new(1), sizes = Set<Int>()
  for _ in 0..300 {
    for counts in expect_tallies(worn_scenario(edit rng)) {
      if counts.slipped >= 4 { sizes.add(counts.failing_bits.size) }
    }
  }

  expect sizes.has_all(Set.of([0, 1, 2]))
}

test "a bit that changes only in an interval that wasn't audited still looks stuck" {
  log = List.filled(3, Command { action: :mass, amount: 8 })
  flips = [1, 3].map(position => Flip { replica: :b, position, field: :dry_mass, bit: 0 })
  replicas = simulation.run(Scenario { log, interval: 1, flips, is_auditing: true }).replicas
  var found = findings.collect(replicas)
  expect of(replicas[1], found).failing_bits.is_empty()

  found[1].slips = none
  expect of(replicas[1], found).failing_bits
    == [Suspect { field: :dry_mass, bit: 0, value: 1, since: 1, slips: 2 }]
}
