// What holds of the three replicas together, at any moment of a run. All of it supposes that each
// message that's delivered is one that its sender sent, which is only tested. Messages may still be
// lost, late or repeated. The rules are numbered as in NOTES.md.
part of replica

spec data Trio { a: Replica, b: Replica, c: Replica }

spec fn Trio.at(self, id: ReplicaId) -> Replica {
  match id {
    :a => @a
    :b => @b
    :c => @c
  }
}

// Whether they run one log, and what each holds of another is what that one computed.
spec fn Trio.is_consistent(self) -> Bool {
  opaque
  every hearer: ReplicaId, peer: ReplicaId {
    @at(peer).id == peer
      and @at(hearer).has_schedule_of(@at(peer))
      and @at(hearer).has_heard_truly(@at(peer))
  }
}

spec fn Replica.has_heard_truly(self, peer: Replica) -> Bool {
  every number, heard in @checkpoints {
    peer.checkpoints.get(number) is some(own)
      and (heard.ballot.vote(peer.id) is none
        or (heard.ballot.vote(peer.id) == own.ballot.vote(peer.id)
          and heard.asked.enclosure(peer.id) == own.asked.enclosure(peer.id)))
      and (not heard.histories.has(peer.id)
        or heard.histories.get(peer.id) == own.histories.get(peer.id))
  }
}

// The state that an interval's last command left, if it has run them all.
spec fn Replica.result_of(self, number: Int) -> State? {
  opaque
  is_finished = @start_of(number) + @computed(number).size == @start_of(number + 1)
  if is_finished { @computed(number).last() } else { none }
}

// Rule 1: two different replicas computed each released plan, as their state at that position.
pub proof fn two_replicas_computed_each_plan(trio: Trio, id: ReplicaId, number: Size) {
  require trio.is_consistent(), number < trio.at(id).released.size

  spec plan = trio.at(id).released[number]
  claim Int(trio.a.result_of(number) == plan)
      + Int(trio.b.result_of(number) == plan)
      + Int(trio.c.result_of(number) == plan)
    >= 2

  votes_are_results(trio, id, number)
}

// Rules 5 and 6: whatever each has heard, no two replicas go on from different plans.
pub proof fn replicas_release_the_same_plans(
  trio: Trio,
  one: ReplicaId,
  other: ReplicaId,
  number: Size,
) {
  require trio.is_consistent(),
    number < trio.at(one).released.size,
    number < trio.at(other).released.size

  claim trio.at(one).released[number] == trio.at(other).released[number]

  two_replicas_computed_each_plan(trio, one, number)
  two_replicas_computed_each_plan(trio, other, number)
}

// Rule 4: if the three results all differ, no replica releases that plan or a later one, and none
// blames anyone there.
pub proof fn a_split_stops_every_replica(trio: Trio, id: ReplicaId, number: Size) {
  require trio.is_consistent(), number < trio.at(id).checkpoints.size
  require trio.a.result_of(number) != trio.b.result_of(number)
  require trio.a.result_of(number) != trio.c.result_of(number)
  require trio.b.result_of(number) != trio.c.result_of(number)

  claim trio.at(id).released.size <= number
  claim trio.at(id).checkpoints[number].ballot.outvoted() is none

  votes_are_results(trio, id, number)
}

// Rule 7: once two replicas have heard the votes that they owe each other, if one has passed a
// checkpoint, the other has passed it too or is still running commands. `step` and `receive` claim
// that they send those votes, ignore none, and never leave a replica holding a plan.
pub proof fn no_replica_is_left_behind(trio: Trio, ahead_id: ReplicaId, behind_id: ReplicaId) {
  spec ahead = trio.at(ahead_id)
  spec behind = trio.at(behind_id)

  require trio.is_consistent(), not behind.is_holding_a_plan()
  require ahead.has_votes_owed_by(behind), behind.has_votes_owed_by(ahead)

  claim behind.released.size >= ahead.released.size or behind.status() == :running

  same_schedule(trio, ahead_id, 0)
  same_schedule(trio, behind_id, 0)
  number = behind.released.size
  if number < ahead.released.size and behind.has_voted(number) {
    votes_are_results(trio, ahead_id, number)
    votes_are_results(trio, behind_id, number)
    prove ahead.id == ahead_id and behind.id == behind_id
    plan = ahead.released[number]
    full = ahead.checkpoints[number].ballot
    heard = behind.checkpoints[number].ballot
    prove full.support(plan) >= 2
    prove full.vote(ahead_id) is not none and heard.vote(behind_id) is not none
    prove full.vote(behind_id) is not none
    prove full.vote(behind_id) == heard.vote(behind_id)
      and full.vote(ahead_id) == heard.vote(ahead_id)

    // Either their own two votes match, or the plan took the third's, which was passed on.
    if full.vote(ahead_id) != full.vote(behind_id) {
      prove ahead.owes_peers_votes(number)
      prove every voter: ReplicaId { heard.vote(voter) == full.vote(voter) }
    }

    // So it would be holding the plan, which it never does.
    prove behind.is_holding_a_plan()
  }
}

// Whether it has a vote from each voter that the peer has had to send one for.
spec fn Replica.has_votes_owed_by(self, peer: Replica) -> Bool {
  every number, heard in @checkpoints {
    (heard.ballot.vote(peer.id) is not none or not peer.has_voted(number))
      and if peer.owes_peers_votes(number) {
        every voter: ReplicaId { voter == @id or heard.ballot.vote(voter) is not none }
      }
  }
}

// Rule 3: a replica that has seen a mismatch, and holds all three histories, names the first
// command of the interval after which the three replicas' states weren't all the same.
pub proof fn a_full_diagnosis_is_the_earliest(trio: Trio, id: ReplicaId, number: Size) {
  require trio.is_consistent(), number < trio.at(id).checkpoints.size
  require trio.at(id).checkpoints[number].ballot.has_mismatch()
  require every owner: ReplicaId { trio.at(id).checkpoints[number].histories.has(owner) }

  spec start = trio.at(id).start_of(number)
  claim trio.at(id).checkpoints[number].diagnose() is some(found)
    and found.since == start
    and not trio.computed_the_same(number, found.earliest.position - start)
    and every count in 1..found.earliest.position - start { trio.computed_the_same(number, count) }

  histories = trio.at(id).checkpoints[number].histories
  heard_is_computed(trio, id, :a, number)
  heard_is_computed(trio, id, :b, number)
  heard_is_computed(trio, id, :c, number)
  prove histories.start == start
  prove every position in start + 1..=histories.end {
    histories.match_at(position) == trio.computed_the_same(number, position - start)
  } by {
    match_is_computed(trio, histories, number, position)
  }

  prove not histories.match_at(histories.end)
}

// Whether the three had the same state after this many of an interval's commands.
spec fn Trio.computed_the_same(self, number: Int, count: Int) -> Bool {
  opaque
  @a.computed(number).get(count - 1) == @b.computed(number).get(count - 1)
    and @b.computed(number).get(count - 1) == @c.computed(number).get(count - 1)
}

// Rule 2: if at most one machine has errors in each interval, every released plan is the one that
// a fault-free run gives, only the machine with errors is outvoted, and release never halts.
pub proof fn one_bad_machine_is_harmless(trio: Trio, right: [State], id: ReplicaId, number: Size) {
  require trio.is_consistent(),
    trio.has_one_bad_machine_at_a_time(),
    is_fault_free_run(right, trio.a.log)
  require number < trio.at(id).checkpoints.size

  spec checkpoint = trio.at(id).checkpoints[number]
  claim if trio.at(id).released.get(number) is some(plan) {
    right.get(checkpoint.position()) == plan
  }

  claim if checkpoint.ballot.outvoted() is some(blamed) {
    not trio.at(blamed).is_healthy_in(number)
  }

  claim checkpoint.ballot.verdict() != :split

  healthy_results_are_right(trio, right, number)
  votes_are_results(trio, id, number)
  same_schedule(trio, id, number)
  prove trio.healthy_count(number) >= 2
}

// Whether `states` has a fault-free planner's state at each position of the log, from 0.
spec fn is_fault_free_run(states: [State], log: [Command]) -> Bool {
  opaque
  states.size == log.size + 1
    and states[0] == State {}
    and every index, command in log { states[index + 1].follows_from(states[index], command) }
}

// Whether no memory error has struck it in an interval.
spec fn Replica.is_healthy_in(self, number: Int) -> Bool {
  opaque
  every done, state in @computed(number) {
    @log.get(@start_of(number) + done) is some(command)
      and state.follows_from(@input_to(number, done), command)
  }
}

spec fn Trio.healthy_count(self, number: Int) -> Int {
  Int(@a.is_healthy_in(number)) + Int(@b.is_healthy_in(number)) + Int(@c.is_healthy_in(number))
}

spec fn Trio.has_one_bad_machine_at_a_time(self) -> Bool {
  every number in 0..@a.checkpoints.size { @healthy_count(number) >= 2 }
}

// By induction, the plan before was right, so each healthy replica began from the right state.
proof fn healthy_results_are_right(trio: Trio, right: [State], number: Size) {
  require trio.is_consistent(),
    trio.has_one_bad_machine_at_a_time(),
    is_fault_free_run(right, trio.a.log)
  require number < trio.a.checkpoints.size
  decreases number

  claim every id: ReplicaId {
    if trio.at(id).is_healthy_in(number) and trio.at(id).result_of(number) is some(state) {
      right.get(trio.a.start_of(number + 1)) == state
    }
  }

  if number > 0 { healthy_results_are_right(trio, right, number - 1) }
  prove every id: ReplicaId {
    if trio.at(id).is_healthy_in(number) and trio.at(id).result_of(number) is some(state) {
      right.get(trio.a.start_of(number + 1)) == state
    }
  } by {
    same_schedule(trio, id, number)
    if number > 0 {
      two_replicas_computed_each_plan(trio, id, number - 1)
      prove trio.healthy_count(number - 1) >= 2
      prove trio.at(:a) == trio.a and trio.at(:b) == trio.b and trio.at(:c) == trio.c
    }

    healthy_states_are_right(trio.at(id), right, number, trio.at(id).computed(number).size)
  }
}

proof fn healthy_states_are_right(replica: Replica, right: [State], number: Size, done: Int) {
  require is_fault_free_run(right, replica.log), replica.is_healthy_in(number)
  require 0 <= done <= replica.computed(number).size
  require right.get(replica.start_of(number)) == replica.input_to(number, 0)
  decreases done

  claim right.get(replica.start_of(number) + done) == replica.input_to(number, done)

  if done > 0 {
    healthy_states_are_right(replica, right, number, done - 1)
    index = replica.start_of(number) + done - 1
    prove index < replica.log.size
      and replica.computed(number)[done - 1].follows_from(right[index], replica.log[index])
  }
}

// Rule 1 for a plan that was asked for: two different replicas computed it, as their state after
// that very command.
pub proof fn two_replicas_computed_each_asked_plan(
  trio: Trio,
  id: ReplicaId,
  number: Size,
  index: Size,
) {
  require trio.is_consistent(), trio.at(id).is_asked_for(number, index)

  spec position = trio.at(id).checkpoints[number].asked.positions()[index]
  claim if trio.at(id).asked_plan(number, index) is some(plan) {
    Int(trio.a.state_at(number, position) == plan)
        + Int(trio.b.state_at(number, position) == plan)
        + Int(trio.c.state_at(number, position) == plan)
      >= 2
  }

  enclosed_is_computed(trio, id, :a, number, index)
  enclosed_is_computed(trio, id, :b, number, index)
  enclosed_is_computed(trio, id, :c, number, index)
}

// Rule 2 for a plan that was asked for: if at most one machine has errors in each interval, it's
// the fault-free one, even where the error was overwritten before the checkpoint.
pub proof fn one_bad_machine_spoils_no_asked_plan(
  trio: Trio,
  right: [State],
  id: ReplicaId,
  number: Size,
  index: Size,
) {
  require trio.is_consistent(),
    trio.has_one_bad_machine_at_a_time(),
    is_fault_free_run(right, trio.a.log)
  require trio.at(id).is_asked_for(number, index)

  spec position = trio.at(id).checkpoints[number].asked.positions()[index]
  claim if trio.at(id).asked_plan(number, index) is some(plan) { right.get(position) == plan }

  same_schedule(trio, id, number)
  two_replicas_computed_each_asked_plan(trio, id, number, index)
  healthy_state_is_right(trio, right, :a, number, position)
  healthy_state_is_right(trio, right, :b, number, position)
  healthy_state_is_right(trio, right, :c, number, position)

  // So one of the two that computed the plan is healthy.
  prove trio.healthy_count(number) >= 2
}

// Rule 6 for a plan that was asked for: a replica that has passed the checkpoint has released it
// too, if it has the votes of two replicas that computed the same state after that command.
pub proof fn an_asked_plan_waits_for_no_third(
  trio: Trio,
  id: ReplicaId,
  number: Size,
  index: Size,
  one: ReplicaId,
  other: ReplicaId,
) {
  require trio.is_consistent(), trio.at(id).is_asked_for(number, index)
  require number < trio.at(id).released.size, one != other

  spec heard = trio.at(id).checkpoints[number]
  spec position = heard.asked.positions()[index]

  require heard.ballot.vote(one) is not none, heard.ballot.vote(other) is not none
  require trio.at(one).state_at(number, position) == trio.at(other).state_at(number, position)

  claim trio.at(id).asked_plan(number, index) is some(plan)
    and trio.at(one).state_at(number, position) == plan

  enclosed_is_computed(trio, id, one, number, index)
  enclosed_is_computed(trio, id, other, number, index)
}

// Rule 11: the plan after a checkpoint's own command is that checkpoint's, and is released with it.
pub proof fn a_checkpoints_command_gets_its_plan(
  trio: Trio,
  id: ReplicaId,
  number: Size,
  index: Size,
) {
  require trio.is_consistent(), trio.at(id).is_asked_for(number, index)

  spec heard = trio.at(id).checkpoints[number]

  require heard.asked.positions()[index] == heard.position()

  claim trio.at(id).asked_plan(number, index) == trio.at(id).released.get(number)

  enclosed_is_computed(trio, id, :a, number, index)
  enclosed_is_computed(trio, id, :b, number, index)
  enclosed_is_computed(trio, id, :c, number, index)
}

// Rule 13: a replica that has passed the checkpoint withholds an asked plan only if the states that
// it holds for it differ. Each of those is what its owner computed after that very command.
pub proof fn a_withheld_plan_has_a_difference(
  trio: Trio,
  id: ReplicaId,
  number: Size,
  index: Size,
) {
  require trio.is_consistent(), trio.at(id).is_asked_for(number, index)

  spec heard = trio.at(id).checkpoints[number].asked
  claim if number < trio.at(id).released.size and trio.at(id).asked_plan(number, index) is none {
    heard.ballot(index).has_mismatch()
  }

  claim every owner: ReplicaId {
    if heard.ballot(index).vote(owner) is some(state) {
      trio.at(owner).state_at(number, heard.positions()[index]) == state
    }
  }

  enclosed_is_computed(trio, id, :a, number, index)
  enclosed_is_computed(trio, id, :b, number, index)
  enclosed_is_computed(trio, id, :c, number, index)
}

spec fn Replica.is_asked_for(self, number: Int, index: Int) -> Bool {
  @checkpoints.get(number) is some(checkpoint) and 0 <= index < checkpoint.asked.positions().size
}

// The state that it computed at a position in a checkpoint's interval, if it has got that far.
spec fn Replica.state_at(self, number: Int, position: Int) -> State? {
  @computed(number).get(position - @start_of(number) - 1)
}

proof fn enclosed_is_computed(
  trio: Trio,
  hearer: ReplicaId,
  peer: ReplicaId,
  number: Size,
  index: Size,
) {
  require trio.is_consistent(), trio.at(hearer).is_asked_for(number, index)

  spec heard = trio.at(hearer).checkpoints[number]
  spec position = heard.asked.positions()[index]
  spec enclosed = heard.asked.enclosure(peer).get(index)
  claim (enclosed is none) == (heard.ballot.vote(peer) is none)
  claim enclosed is none or enclosed == trio.at(peer).state_at(number, position)
  claim if position == heard.position() { enclosed == heard.ballot.vote(peer) }

  prove trio.at(peer).id == peer
    and trio.at(hearer).has_schedule_of(trio.at(peer))
    and trio.at(hearer).has_heard_truly(trio.at(peer))
}

proof fn healthy_state_is_right(
  trio: Trio,
  right: [State],
  id: ReplicaId,
  number: Size,
  position: Int,
) {
  require trio.is_consistent(),
    trio.has_one_bad_machine_at_a_time(),
    is_fault_free_run(right, trio.a.log)
  require number < trio.a.checkpoints.size

  claim if trio.at(id).is_healthy_in(number)
      and trio.at(id).state_at(number, position) is some(state) {
    right.get(position) == state
  }

  same_schedule(trio, id, number)
  if trio.at(id).is_healthy_in(number) and trio.at(id).state_at(number, position) is not none {
    if number > 0 { one_bad_machine_is_harmless(trio, right, id, number - 1) }
    healthy_states_are_right(trio.at(id), right, number, position - trio.at(id).start_of(number))
  }
}

// Rule 8: if just one machine's memory changed a result in an interval, whoever holds the three
// histories finds that it slipped at the first such command, and that no other did. `done` of the
// interval's commands come before that one.
pub proof fn only_the_bad_machine_slips(
  trio: Trio,
  auditor: ReplicaId,
  number: Size,
  bad: ReplicaId,
  done: Size,
) {
  require trio.is_consistent(), number < trio.at(auditor).checkpoints.size
  require trio.at(auditor).checkpoints[number].histories.has_all()
  require every id: ReplicaId { id == bad or trio.at(id).is_healthy_in(number) }
  require done < trio.at(bad).computed(number).size, not trio.at(bad).kept_result(number, done)
  require every earlier in 0..done { trio.at(bad).kept_result(number, earlier) }

  spec histories = trio.at(auditor).checkpoints[number].histories
  claim histories.slip_of(bad)?.position == histories.start + done + 1
  claim every id: ReplicaId { id == bad or histories.slip_of(id) is none }

  (one, other) = bad.peers()
  heard_is_computed(trio, auditor, bad, number)
  heard_is_computed(trio, auditor, one, number)
  heard_is_computed(trio, auditor, other, number)
  size = histories.end - histories.start
  healthy_keeps_results(trio.at(one), number)
  kept_results_match(trio, one, other, number, size - 1)
  kept_results_match(trio, one, bad, number, done)

  history.only_the_odd_history_slips(histories, bad, histories.start + done + 1)
}

// Whether its memory left a command's result unchanged, when `done` of the interval's came before.
spec fn Replica.kept_result(self, number: Int, done: Int) -> Bool {
  opaque
  @computed(number).get(done) is some(state)
    and @log.get(@start_of(number) + done) is some(command)
    and state.follows_from(@input_to(number, done), command)
}

proof fn healthy_keeps_results(replica: Replica, number: Size) {
  require replica.is_healthy_in(number)

  claim every done in 0..replica.computed(number).size { replica.kept_result(number, done) }
}

// All start an interval from one plan, so a machine matches a healthy one just until its first
// error.
proof fn kept_results_match(
  trio: Trio,
  healthy: ReplicaId,
  other: ReplicaId,
  number: Size,
  done: Int,
) {
  require trio.is_consistent()
  require 0 <= done < trio.at(healthy).computed(number).size,
    done < trio.at(other).computed(number).size
  require every index in 0..=done { trio.at(healthy).kept_result(number, index) }
  require every index in 0..done { trio.at(other).kept_result(number, index) }
  decreases done

  claim every index in 0..=done {
    (trio.at(healthy).computed(number)[index] == trio.at(other).computed(number)[index])
      == trio.at(other).kept_result(number, index)
  }

  same_schedule(trio, healthy, number)
  same_schedule(trio, other, number)
  if done > 0 {
    kept_results_match(trio, healthy, other, number, done - 1)
  } else if number > 0 {
    replicas_release_the_same_plans(trio, healthy, other, number - 1)
  }

  same_input_gives_same_result(trio.at(healthy), trio.at(other), number, done)
}

proof fn same_input_gives_same_result(healthy: Replica, other: Replica, number: Size, done: Int) {
  require healthy.log == other.log, healthy.start_of(number) == other.start_of(number)
  require healthy.input_to(number, done) == other.input_to(number, done)
  require healthy.kept_result(number, done)

  claim (healthy.computed(number).get(done) == other.computed(number).get(done))
    == other.kept_result(number, done)
}

proof fn same_schedule(trio: Trio, id: ReplicaId, number: Size) {
  require trio.is_consistent()

  claim trio.at(id).log == trio.a.log and trio.at(id).checkpoints.size == trio.a.checkpoints.size
  claim trio.at(id).start_of(number) == trio.a.start_of(number)
    and trio.at(id).start_of(number + 1) == trio.a.start_of(number + 1)

  prove trio.at(id).has_schedule_of(trio.at(:a))
}

proof fn match_is_computed(trio: Trio, histories: Histories, number: Size, position: Int) {
  require histories.start < position <= histories.end
  require histories.get(:a) == trio.a.computed(number),
    histories.get(:b) == trio.b.computed(number),
    histories.get(:c) == trio.c.computed(number)

  claim histories.match_at(position) == trio.computed_the_same(number, position - histories.start)
}

proof fn votes_are_results(trio: Trio, hearer: ReplicaId, number: Size) {
  require trio.is_consistent(), number < trio.at(hearer).checkpoints.size

  claim every voter: ReplicaId {
    if trio.at(hearer).checkpoints[number].ballot.vote(voter) is some(vote) {
      trio.at(voter).result_of(number) == vote
    }
  }

  heard_is_computed(trio, hearer, :a, number)
  heard_is_computed(trio, hearer, :b, number)
  heard_is_computed(trio, hearer, :c, number)
}

proof fn heard_is_computed(trio: Trio, hearer: ReplicaId, peer: ReplicaId, number: Size) {
  require trio.is_consistent(), number < trio.at(hearer).checkpoints.size

  spec heard = trio.at(hearer).checkpoints[number]
  claim if heard.ballot.vote(peer) is some(vote) { trio.at(peer).result_of(number) == vote }
  claim if heard.histories.get(peer) is some(states) {
    trio.at(peer).computed(number) == states and trio.at(peer).result_of(number) == states.last()
  }

  prove trio.at(peer).id == peer
    and trio.at(hearer).has_schedule_of(trio.at(peer))
    and trio.at(hearer).has_heard_truly(trio.at(peer))
  own_vote_is_result(trio.at(peer), number)
}

proof fn own_vote_is_result(replica: Replica, number: Size) {
  require number < replica.checkpoints.size

  claim replica.checkpoints[number].ballot.vote(replica.id) == replica.result_of(number)
  claim if replica.checkpoints[number].histories.get(replica.id) is some(states) {
    replica.computed(number) == states and replica.result_of(number) == states.last()
  }
}

// The rest shows that a run starts out consistent, and stays so. Nothing calls these functions.
pub fn starting_is_consistent(
  log: Frozen<List<Command>>,
  interval: Interval,
  is_auditing: Bool,
  asked: Set<Size>,
) -> ProofOnly<Bool> {
  claim result

  a = Replica.new(:a, log, interval, is_auditing, asked)
  b = Replica.new(:b, log, interval, is_auditing, asked)
  c = Replica.new(:c, log, interval, is_auditing, asked)
  prove every number in 0..a.checkpoints.size {
    a.start_of(number) == b.start_of(number) and a.start_of(number) == c.start_of(number)
  }

  prove a.has_schedule_of(b) and a.has_schedule_of(c)
  proof_only(Trio { a, b, c }.is_consistent())
}

// `held` is whatever a faulty memory leaves, and `sent` is any message that's still on its way.
pub fn stepping_is_consistent(
  before: Replica,
  peer: Replica,
  held: State,
  sent: Message,
) -> ProofOnly<Bool> {
  claim result

  var after = copy before
  _ = after.step((_, _) => held)
  proof_only(after.keeps_consistent(before, peer, sent))
}

// A vote that's passed on is true because its sender heard it truly.
pub fn receiving_is_consistent(
  before: Replica,
  peer: Replica,
  sender: Replica,
  message: Message,
  sent: Message,
) -> ProofOnly<Bool> {
  proved require sender.stands_by(message), sender.has_heard_truly(peer)
  claim result

  var after = copy before
  _ = after.receive(sender.id, message)
  proof_only(after.keeps_consistent(before, peer, sent))
}

spec fn Replica.keeps_consistent(self, before: Replica, peer: Replica, sent: Message) -> Bool {
  if peer.id == @id or not before.has_schedule_of(peer) { return true }
  (@has_heard_truly(peer) or not before.has_heard_truly(peer))
    and (peer.has_heard_truly(self) or not peer.has_heard_truly(before))
    and (@stands_by(sent) or not before.stands_by(sent))
}

// One replica's move that keeps it consistent with each of the three keeps the three consistent.
pub proof fn a_move_keeps_the_trio_consistent(trio: Trio, after: Replica, sent: Message) {
  spec before = trio.at(after.id)

  require trio.is_consistent(), after.has_schedule_of(before)
  require every peer: ReplicaId { after.keeps_consistent(before, trio.at(peer), sent) }

  claim trio.replacing(after).is_consistent()
}

spec fn Trio.replacing(self, moved: Replica) -> Trio {
  match moved.id {
    :a => Trio { ..self, a: moved }
    :b => Trio { ..self, b: moved }
    :c => Trio { ..self, c: moved }
  }
}

// Rule 2's premises can be met. A replica is healthy in an interval until its memory changes a
// result there, and every log has a fault-free run.
pub fn starting_is_healthy(
  id: ReplicaId,
  log: Frozen<List<Command>>,
  interval: Interval,
  is_auditing: Bool,
  asked: Set<Size>,
  number: Size,
) -> ProofOnly<Bool> {
  claim result

  started = Replica.new(id, log, interval, is_auditing, asked)
  proof_only(started.is_healthy_in(number))
}

pub fn a_faithful_step_is_healthy(before: Replica, number: Size) -> ProofOnly<Bool> {
  claim result

  var after = copy before
  _ = after.step((_, state) => state)
  proof_only(after.is_healthy_in(number) or not before.is_healthy_in(number))
}

pub fn receiving_is_healthy(
  before: Replica,
  sender: ReplicaId,
  message: Message,
  number: Size,
) -> ProofOnly<Bool> {
  claim result

  var after = copy before
  _ = after.receive(sender, message)
  proof_only(after.is_healthy_in(number) or not before.is_healthy_in(number))
}

pub fn fault_free_run(log: [Command]) -> List<State> {
  claim is_fault_free_run(result, log)

  var states: List<State> = [State {}]
  for index, command in log {
    var state = states[index]
    state.apply(command) catch _ {}
    states.push(state)
  }

  states
}
