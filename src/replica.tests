// Five commands, with checkpoints after the second, the fourth and the fifth.
fn replica_named(id: ReplicaId, is_auditing: Bool = false) -> Replica {
  Replica.new(id, Frozen.of(List.filled(5, Command { action: :load, amount: 10 })), 2, is_auditing)
}

fn fuel(grams: Int) -> State { State { fuel: grams } }

fn vote(checkpoint: Size, state: State) -> Message { Message { checkpoint, content: :vote(state) } }

fn passed_on(checkpoint: Size, voter: ReplicaId, state: State) -> Message {
  Message { checkpoint, content: :passed_on_vote(voter, state) }
}

fn history_of(checkpoint: Size, levels: [Int]) -> Message {
  Message { checkpoint, content: :history(levels.map(grams => fuel(grams))) }
}

fn audit_history_of(checkpoint: Size, levels: [Int]) -> Message {
  Message { checkpoint, content: :audit_history(levels.map(grams => fuel(grams))) }
}

// Runs to the next checkpoint, and returns what the replica sends. Each command's fuel comes out
// too high by `error`.
fn run(edit replica: Replica, error: Int = 0) -> List<Message> {
  var sent = List<Message>()
  while sent.is_empty() and replica.status() == :running {
    sent = replica.step((_, state) => fuel(state.fuel + error))
  }

  sent
}

test "the end of the log is always a checkpoint" {
  expect replica_named(:a).checkpoints.map(checkpoint => checkpoint.position()) == [2, 4, 5]
}

fn checkpoint_positions(log_size: Size, interval: Interval) -> List<Size> {
  log = Frozen.of(List.filled(log_size, Command { action: :load, amount: 10 }))
  Replica.new(:a, log, interval).checkpoints.map(checkpoint => checkpoint.position())
}

test checkpoint_positions {
  3, 1               => [1, 2, 3]
  4, 2               => [2, 4]
  3, 3               => [3]
  3, Int.max_value() => [3]
  0, 2               => []
}

test "a replica votes at a checkpoint, and waits there for a match" {
  var a = replica_named(:a)
  expect run(edit a) == [vote(0, fuel(20))]
  expect a.step((_, state) => state).is_empty()
  expect a.status() == :waiting and a.released.is_empty() and a.state == fuel(20)

  _ = a.receive(:c, vote(0, fuel(20)))
  expect a.status() == :running and a.released == [fuel(20)]
}

test "a command that a damaged state makes impossible leaves every field as it was" {
  damaged = State {
    clock: Int.max_value(),
    dry_mass: 2,
    fuel: -3,
    exhaust_speed: 4,
    delta_v: 5,
    last_burn: 6,
  }

  log = [Command { action: :load, amount: 1 }, Command { action: each(:burn, :coast), amount: 1 }]
  var a = Replica.new(:a, Frozen.of(copy log[..]), 2)
  _ = a.step((_, _) => damaged)
  expect a.step((_, state) => state) == [vote(0, damaged)]
  expect a.checkpoints[0].histories.get(:a) == [damaged, damaged]
}

test "the same state at another log position isn't a match" {
  var a = replica_named(:a)
  _ = run(edit a)
  _ = a.receive(:b, vote(each(1, 99), fuel(20)))
  expect a.released.is_empty()
}

test "a message in its own name can't stand in for a replica's vote" {
  var a = replica_named(:a)
  _ = a.receive(:a, vote(0, fuel(99)))
  expect run(edit a) == [vote(0, fuel(20))]
}

test "an outvoted replica releases the others' plan, and continues from it" {
  var b = replica_named(:b)
  _ = run(edit b, error: 1)
  _ = b.receive(:a, vote(0, fuel(20)))
  expect b.status() == :waiting and not b.was_restored_at(0)

  _ = b.receive(:c, vote(0, fuel(20)))
  expect b.released == [fuel(20)] and b.was_restored_at(0)
  expect run(edit b) == [vote(1, fuel(40))]
}

test "a replica that's behind checks its own work against votes that came early" {
  var c = replica_named(:c)
  for number, grams in [20, 40, 50] {
    for peer in [ReplicaId.a, :b] { _ = c.receive(peer, vote(number, fuel(grams))) }
  }

  expect c.released.is_empty()
  for error in [0, 1, 0] { _ = run(edit c, error) }
  expect c.status() == :finished and c.released == [fuel(20), fuel(40), fuel(50)]
  expect c.was_restored_at(1) and not c.was_restored_at(0) and not c.was_restored_at(2)
}

test "a vote that's passed on restores a replica, once it has cast its own" {
  var a = replica_named(:a)
  for message in [vote(0, fuel(20)), passed_on(0, :c, fuel(20))] { _ = a.receive(:b, message) }
  expect a.released.is_empty()

  expect run(edit a, error: 1)[0] == vote(0, fuel(22))
  expect a.released == [fuel(20)] and a.state == fuel(20) and a.was_restored_at(0)
}

test "a vote counts once, for its voter at its checkpoint, by whichever ways it arrives" {
  var a = replica_named(:a)
  _ = run(edit a, error: 1)
  ways = [(ReplicaId.b, passed_on(0, :c, fuel(20))), (ReplicaId.c, vote(0, fuel(20)))]
  for _ in 0..3 {
    (sender, message) = ways[each(0, 1)]
    _ = a.receive(sender, message)
  }

  _ = a.receive(:c, passed_on(1, :b, fuel(20)))
  ballot = a.checkpoints[0].ballot
  expect ballot.vote(:c) == fuel(20) and ballot.vote(:b) is none and a.released.is_empty()
}

test "a peer can't cast a replica's own vote for it" {
  var a = replica_named(:a)
  for message in [vote(0, fuel(99)), passed_on(0, :a, fuel(99))] { _ = a.receive(:b, message) }
  expect a.released.is_empty() and run(edit a)[0] == vote(0, fuel(20))
  expect a.status() == :waiting
}

test "a replica passes no vote on while all three match" {
  var a = replica_named(:a)
  _ = run(edit a)
  for peer in [ReplicaId.b, :c] { expect a.receive(peer, vote(0, fuel(20))).is_empty() }
}

test "a three-way disagreement halts a replica for good" {
  var a = replica_named(:a)
  _ = run(edit a)
  _ = a.receive(:b, vote(0, fuel(21)))
  _ = a.receive(:c, vote(0, fuel(22)))
  for number in 0..3 {
    for peer in [ReplicaId.b, :c] { _ = a.receive(peer, vote(number, fuel(20))) }
  }

  expect a.status() == :halted and a.released.is_empty() and not a.was_restored_at(0)
}

test "a replica shares its peers' votes and its history once, when the third vote differs" {
  var a = replica_named(:a)
  _ = run(edit a)
  expect a.receive(:b, vote(0, fuel(20))).is_empty()

  // It has moved on by the time that the third vote comes.
  _ = run(edit a)
  expect a.receive(:c, vote(0, fuel(22)))
    == [passed_on(0, :b, fuel(20)), passed_on(0, :c, fuel(22)), history_of(0, [10, 20])]
  expect a.receive(:c, vote(0, fuel(22))).is_empty()
}

test "a replica that saw no mismatch answers a peer's history with its own, once" {
  var a = replica_named(:a)
  _ = run(edit a)
  peer = each(ReplicaId.b, :c)
  _ = a.receive(peer, vote(0, fuel(20)))
  expect a.receive(peer, history_of(0, [10, 20])) == [history_of(0, [10, 20])]
  expect a.receive(peer, history_of(0, [10, 20])).is_empty()
}

test "an outvoted replica shares the history that it had before it was restored" {
  var b = replica_named(:b)
  for peer in [ReplicaId.a, :c] { _ = b.receive(peer, vote(0, fuel(20))) }
  expect run(edit b, error: 1) == [
    vote(0, fuel(22)),
    passed_on(0, :a, fuel(20)),
    passed_on(0, :c, fuel(20)),
    history_of(0, [11, 22]),
  ]
}

test "a history counts only for its sender, at the checkpoint that it names" {
  var a = replica_named(:a)
  _ = a.receive(:b, history_of(1, [30, 41]))
  _ = a.receive(:a, history_of(0, [11, 21]))
  for number, checkpoint in a.checkpoints {
    for owner in ReplicaId.all {
      expect checkpoint.histories.has(owner) == (number == 1 and owner == :b)
    }
  }

  expect a.checkpoints[1].histories.state(:b, 4) == fuel(41)
  expect a.checkpoints[1].histories.state(:b, each(2, 5)) is none
}

test "a diagnosis improves as histories arrive" {
  var a = replica_named(:a)
  _ = run(edit a)
  _ = a.receive(:b, vote(0, fuel(21)))
  expect a.checkpoints[0].diagnose() is none

  _ = a.receive(:b, history_of(0, [10, 21]))
  partial = a.checkpoints[0].diagnose() else panic("two histories differ")
  expect partial.earliest.position == 2 and partial.blame is none

  // C's error at the first command was gone by the checkpoint.
  _ = a.receive(:c, history_of(0, [99, 20]))
  _ = a.receive(:c, vote(0, fuel(20)))
  full = a.checkpoints[0].diagnose() else panic("three histories differ")
  expect full.earliest.position == 1 and full.earliest.values == [10, 10, 99]
  expect full.blame?.replica == :b and full.blame?.drifted.position == 2
}

test "a three-way disagreement is located, but nobody is blamed" {
  var a = replica_named(:a)
  _ = run(edit a)
  for message in [vote(0, fuel(21)), history_of(0, [11, 21])] { _ = a.receive(:b, message) }
  for message in [vote(0, fuel(22)), history_of(0, [10, 22])] { _ = a.receive(:c, message) }
  diagnosis = a.checkpoints[0].diagnose() else panic("three histories differ")
  expect diagnosis.earliest.position == 1 and diagnosis.blame is none
}

test "in an audit, a replica sends its history with each vote, and waits for nobody's" {
  var a = replica_named(:a, is_auditing: true)
  expect run(edit a) == [vote(0, fuel(20)), audit_history_of(0, [10, 20])]
  expect a.receive(:b, vote(0, fuel(20))).is_empty() and a.released == [fuel(20)]
  expect run(edit a) == [vote(1, fuel(40)), audit_history_of(1, [30, 40])]
}

test "an audit's history is compared though the votes match, and gets no answer" {
  var a = replica_named(:a, is_auditing: true)
  _ = run(edit a)
  expect a.receive(:b, audit_history_of(0, [11, 20])).is_empty()
  expect a.receive(:b, vote(0, fuel(20))).is_empty()
  expect a.checkpoints[0].diagnose()?.earliest.values == [10, 11, none]
}

// Three commands and one checkpoint, with the plans after the first two asked for.
fn asked_replica(id: ReplicaId) -> Replica {
  log = Frozen.of(List.filled(3, Command { action: :load, amount: 10 }))
  Replica.new(id, log, 3, asked: Set.of([2, 1]))
}

fn enclosing(message: Message, levels: [Int]) -> Message {
  Message { ..message, enclosed: levels.map(grams => fuel(grams)) }
}

fn asked_fuel(replica: Replica) -> List<Int?> {
  [0, 1].map(index => replica.asked_plan(0, index)?.fuel)
}

test "each command that's asked for belongs to the interval that it's in" {
  log = Frozen.of(List.filled(7, Command { action: :load, amount: 10 }))
  made = Replica.new(:a, log, 2, asked: Set.of([7, 2, 3, 1]))
  expect made.checkpoints.map(checkpoint => checkpoint.asked.positions()) == [[1, 2], [3], [], [7]]
}

test "a plan that's asked for is released with its checkpoint's" {
  var a = asked_replica(:a)
  expect run(edit a) == [enclosing(vote(0, fuel(30)), [10, 20])]
  expect asked_fuel(a) == [none, none]

  _ = a.receive(:b, enclosing(vote(0, fuel(30)), [10, 20]))
  expect asked_fuel(a) == [10, 20]
}

test "states that match release nothing while the votes differ" {
  var a = asked_replica(:a)
  _ = run(edit a)
  _ = a.receive(:b, enclosing(vote(0, fuel(31)), [10, 20]))
  expect asked_fuel(a) == [none, none]

  _ = a.receive(:c, enclosing(vote(0, fuel(32)), [10, 20]))
  expect a.status() == :halted and asked_fuel(a) == [none, none]
}

test "where the two that match saved different states, the third's decides" {
  var a = asked_replica(:a)
  _ = run(edit a)
  _ = a.receive(:b, enclosing(vote(0, fuel(30)), [11, 20]))
  expect a.released == [fuel(30)] and asked_fuel(a) == [none, 20]

  (third, plan) = each((10, some(10)), (11, some(11)), (12, none))
  _ = a.receive(:c, enclosing(vote(0, fuel(each(30, 99))), [third, 99]))
  expect a.status() == :finished and asked_fuel(a) == [plan, 20]
}

test "only the states in a peer's first vote count" {
  var a = asked_replica(:a)
  _ = run(edit a)
  _ = a.receive(:b, enclosing(vote(0, fuel(30)), [11, 21]))
  _ = a.receive(:b, enclosing(vote(0, fuel(30)), [10, 21]))
  _ = a.receive(:c, enclosing(passed_on(0, each(:a, :b), fuel(30)), [11, 21]))
  expect asked_fuel(a) == [none, none]
}

test "a vote is passed on with the states that it enclosed" {
  var a = asked_replica(:a), b = asked_replica(:b)
  from_a = run(edit a, error: 1)[0]
  var from_b = run(edit b)
  _ = b.receive(:c, enclosing(vote(0, fuel(30)), [10, 29]))
  from_b.append(b.receive(:a, from_a))
  for message in from_b { _ = a.receive(:b, message) }
  expect a.was_restored_at(0) and asked_fuel(a) == [10, none] and asked_fuel(b) == [10, none]
}
