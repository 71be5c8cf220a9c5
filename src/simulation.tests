import ./model { scenario_with_cuts }
import ./network { Outage }
import ./planner { State }

// Loads 10 g six times, with a checkpoint after every second command.
const loading = Scenario { log: List.filled(6, Command { action: :load, amount: 10 }), interval: 2 }
const right_plans = [20, 40, 60].map(fuel => State { fuel })

fn fuel_flip(replica: ReplicaId, position: Size, bit: memory.Bit) -> Flip {
  Flip { replica, position, field: :fuel, bit }
}

fn with_outage(flips: List<Flip>, outage: Outage) -> Run {
  run(Scenario { ..loading, flips, conditions: Conditions { outages: [outage] } })
}

test "one bad replica is outvoted and restored, over a very bad network" (seed: Int) {
  conditions = Conditions { loss: 60, duplication: 30, damage: 30, max_delay: 9 }
  ended = run(Scenario { ..loading, flips: [fuel_flip(:b, 3, 8)], conditions, seed })
  expect ended.replicas[1].was_restored_at(1)
  for each_replica in ended.replicas {
    expect each_replica.released == right_plans
    expect each_replica.checkpoints[1].diagnose()?.earliest.position == 3
  }
}

test "two matching replicas don't wait for one that's cut off" {
  ended = with_outage([], Outage { replica: :c, start: 0, end: none })
  expect ended.replicas.map(each_replica => each_replica.released) == [right_plans, right_plans, []]
}

test "two replicas that differ release nothing while the third is cut off" {
  ended = with_outage([fuel_flip(:a, 1, 8)], Outage { replica: :c, start: 0, end: none })
  expect ended.replicas.all(each_replica => each_replica.status() == :waiting)
  expect ended.replicas.all(each_replica => each_replica.released.is_empty())
}

test "a replica that comes back much later catches up, and its error is found" {
  ended = with_outage([fuel_flip(:c, 5, 8)], Outage { replica: :c, start: 0, end: 4_000_000_000 })
  expect ended.ticks > 4_000_000_000
  expect ended.replicas[2].released == right_plans
  expect ended.replicas[0].checkpoints[2].diagnose()?.blame?.replica == :c
}

test "a run ends even if no frame ever gets through" {
  conditions = each(Conditions { loss: 100 }, Conditions { damage: 100 })
  ended = run(Scenario { ..loading, conditions })
  expect ended.replicas.all(each_replica => each_replica.released.is_empty())
}

// A vote that the audit held up would be missing if its sender were cut off just then.
fn expect_same_with_audit(scenario: Scenario) {
  plain = run(Scenario { ..scenario, is_auditing: false })
  audited = run(Scenario { ..scenario, is_auditing: true })
  expect audited.strikes == plain.strikes and audited.traffic.sent > plain.traffic.sent
  for who, expected in plain.replicas {
    expect audited.replicas[who].released == expected.released
    expect audited.replicas[who].checkpoints.map(checkpoint => checkpoint.ballot)
      == expected.checkpoints.map(checkpoint => checkpoint.ballot)
  }
}

test "whoever is cut off, the audit changes no replica's votes or plans" (seed: Int) {
  var rng = random.new(seed)
  for _ in 0..10 { expect_same_with_audit(scenario_with_cuts(edit rng)) }
}

test "no vote waits while the audit's long histories are repeated" {
  expect_same_with_audit(Scenario {
    log: List.filled(1_000, Command { action: :load, amount: 1_000_000_000_000 }),
    interval: 100,
    conditions: Conditions {
      loss: 50,
      outages: [
        Outage { replica: :c, start: 0, end: 600 },
        Outage { replica: :c, start: 620, end: none },
      ],
    },
    seed: each(0..10),
  })
}
