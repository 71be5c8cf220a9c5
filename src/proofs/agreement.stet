// The rules that hold of the three replicas together, at any moment of a run, numbered as in
// NOTES.md. Their terms are in trio.stet and their lemmas in lemmas.stet, and premises.stet shows
// that their premises can be met. What's proved of the other rules is claimed beside the code: 9
// and 12 in replica.stet, 10 in tally.stet, and 14 in findings.stet.
//
// All of it supposes that each message that's delivered is one that its sender sent, which is only
// tested. Messages may still be lost, late or repeated.
part of replica

// Rule 1: two different replicas computed each released plan, as their state at that position.
pub proof fn two_replicas_computed_each_plan(trio: Trio, id: ReplicaId, number: Size) {
  require trio.is_consistent(), number < trio.at(id).released.size

  spec plan = trio.at(id).released[number]
  claim Int(trio.a.result_of(number) == plan)
      + Int(trio.b.result_of(number) == plan)
      + Int(trio.c.result_of(number) == plan)
    >= 2

  votes_are_results(trio, id, number)
}

// Rule 1 for a plan that was asked for: two different replicas computed it, as their state after
// that very command.
pub proof fn two_replicas_computed_each_asked_plan(
  trio: Trio,
  id: ReplicaId,
  number: Size,
  index: Size,
) {
  require trio.is_consistent(), trio.at(id).is_asked_for(number, index)

  spec position = trio.at(id).checkpoints[number].asked.positions()[index]
  claim if trio.at(id).asked_plan(number, index) is some(plan) {
    Int(trio.a.state_at(number, position) == plan)
        + Int(trio.b.state_at(number, position) == plan)
        + Int(trio.c.state_at(number, position) == plan)
      >= 2
  }

  enclosed_is_computed(trio, id, :a, number, index)
  enclosed_is_computed(trio, id, :b, number, index)
  enclosed_is_computed(trio, id, :c, number, index)
}

// Rule 2: if at most one machine has errors in each interval, every released plan is the one that
// a fault-free run gives, only the machine with errors is outvoted, and release never halts.
pub proof fn one_bad_machine_is_harmless(trio: Trio, right: [State], id: ReplicaId, number: Size) {
  require trio.is_consistent(),
    trio.has_one_bad_machine_at_a_time(),
    is_fault_free_run(right, trio.a.log)
  require number < trio.at(id).checkpoints.size

  spec checkpoint = trio.at(id).checkpoints[number]
  claim if trio.at(id).released.get(number) is some(plan) {
    right.get(checkpoint.position()) == plan
  }

  claim if checkpoint.ballot.outvoted() is some(blamed) {
    not trio.at(blamed).is_healthy_in(number)
  }

  claim checkpoint.ballot.verdict() != :split

  healthy_votes_are_right(trio, right, number)
  votes_are_results(trio, id, number)
  same_schedule(trio, id, number)
  prove trio.healthy_count(number) >= 2
}

// Rule 2 for a plan that was asked for: if at most one machine has errors in each interval, it's
// the fault-free one, even where the error was overwritten before the checkpoint.
pub proof fn one_bad_machine_spoils_no_asked_plan(
  trio: Trio,
  right: [State],
  id: ReplicaId,
  number: Size,
  index: Size,
) {
  require trio.is_consistent(),
    trio.has_one_bad_machine_at_a_time(),
    is_fault_free_run(right, trio.a.log)
  require trio.at(id).is_asked_for(number, index)

  spec position = trio.at(id).checkpoints[number].asked.positions()[index]
  claim if trio.at(id).asked_plan(number, index) is some(plan) { right.get(position) == plan }

  same_schedule(trio, id, number)
  two_replicas_computed_each_asked_plan(trio, id, number, index)
  healthy_history_is_right_at(trio, right, :a, number, position)
  healthy_history_is_right_at(trio, right, :b, number, position)
  healthy_history_is_right_at(trio, right, :c, number, position)

  // So one of the two that computed the plan is healthy.
  prove trio.healthy_count(number) >= 2
}

// Rule 3: a replica that has seen a mismatch, and holds all three histories, names the first
// command of the interval after which the three replicas' states weren't all the same.
pub proof fn a_full_diagnosis_is_the_earliest(trio: Trio, id: ReplicaId, number: Size) {
  require trio.is_consistent(), number < trio.at(id).checkpoints.size
  require trio.at(id).checkpoints[number].ballot.has_mismatch()
  require every owner: ReplicaId { trio.at(id).checkpoints[number].histories.has(owner) }

  spec start = trio.at(id).start_of(number)
  claim trio.at(id).checkpoints[number].diagnose() is some(found)
    and found.since == start
    and not trio.computed_the_same(number, found.earliest.position - start)
    and every count in 1..found.earliest.position - start { trio.computed_the_same(number, count) }

  histories = trio.at(id).checkpoints[number].histories
  heard_is_computed(trio, id, :a, number)
  heard_is_computed(trio, id, :b, number)
  heard_is_computed(trio, id, :c, number)
  prove histories.start == start
  prove every position in start + 1..=histories.end {
    histories.match_at(position) == trio.computed_the_same(number, position - start)
  } by {
    match_is_computed(trio, histories, number, position)
  }

  prove not histories.match_at(histories.end)
}

// Rule 4: if the three results all differ, no replica releases that plan or a later one, and none
// blames anyone there.
pub proof fn a_split_stops_every_replica(trio: Trio, id: ReplicaId, number: Size) {
  require trio.is_consistent(), number < trio.at(id).checkpoints.size
  require trio.a.result_of(number) != trio.b.result_of(number)
  require trio.a.result_of(number) != trio.c.result_of(number)
  require trio.b.result_of(number) != trio.c.result_of(number)

  claim trio.at(id).released.size <= number
  claim trio.at(id).checkpoints[number].ballot.outvoted() is none

  votes_are_results(trio, id, number)
}

// Rules 5 and 6: whatever each has heard, no two replicas go on from different plans.
pub proof fn replicas_release_the_same_plans(
  trio: Trio,
  one: ReplicaId,
  other: ReplicaId,
  number: Size,
) {
  require trio.is_consistent(),
    number < trio.at(one).released.size,
    number < trio.at(other).released.size

  claim trio.at(one).released[number] == trio.at(other).released[number]

  two_replicas_computed_each_plan(trio, one, number)
  two_replicas_computed_each_plan(trio, other, number)
}

// Rule 6 for a plan that was asked for: a replica that has passed the checkpoint has released it
// too, if it has the votes of two replicas that computed the same state after that command.
pub proof fn an_asked_plan_waits_for_no_third(
  trio: Trio,
  id: ReplicaId,
  number: Size,
  index: Size,
  one: ReplicaId,
  other: ReplicaId,
) {
  require trio.is_consistent(), trio.at(id).is_asked_for(number, index)
  require number < trio.at(id).released.size, one != other

  spec heard = trio.at(id).checkpoints[number]
  spec position = heard.asked.positions()[index]

  require heard.ballot.vote(one) is not none, heard.ballot.vote(other) is not none
  require trio.at(one).state_at(number, position) == trio.at(other).state_at(number, position)

  claim trio.at(id).asked_plan(number, index) is some(plan)
    and trio.at(one).state_at(number, position) == plan

  enclosed_is_computed(trio, id, one, number, index)
  enclosed_is_computed(trio, id, other, number, index)
}

// Rule 7: once two replicas have heard the votes that they owe each other, if one has passed a
// checkpoint, the other has passed it too or is still running commands. `step` and `receive` claim
// that they send those votes, ignore none, and never leave a replica holding a plan.
pub proof fn no_replica_is_left_behind(trio: Trio, ahead_id: ReplicaId, behind_id: ReplicaId) {
  spec ahead = trio.at(ahead_id)
  spec behind = trio.at(behind_id)

  require trio.is_consistent(), not behind.is_holding_a_plan()
  require ahead.has_votes_owed_by(behind), behind.has_votes_owed_by(ahead)

  claim behind.released.size >= ahead.released.size or behind.status() == :running

  same_schedule(trio, ahead_id, 0)
  same_schedule(trio, behind_id, 0)
  number = behind.released.size
  if number < ahead.released.size and behind.has_voted(number) {
    votes_are_results(trio, ahead_id, number)
    votes_are_results(trio, behind_id, number)
    prove ahead.id == ahead_id and behind.id == behind_id
    plan = ahead.released[number]
    full = ahead.checkpoints[number].ballot
    heard = behind.checkpoints[number].ballot
    prove full.support(plan) >= 2
    prove full.vote(ahead_id) is not none and heard.vote(behind_id) is not none
    prove full.vote(behind_id) is not none
    prove full.vote(behind_id) == heard.vote(behind_id)
      and full.vote(ahead_id) == heard.vote(ahead_id)

    // Either their own two votes match, or the plan took the third's, which was passed on.
    if full.vote(ahead_id) != full.vote(behind_id) {
      prove ahead.owes_peers_votes(number)
      prove every voter: ReplicaId { heard.vote(voter) == full.vote(voter) }
    }

    // So it would be holding the plan, which it never does.
    prove behind.is_holding_a_plan()
  }
}

// Rule 8: if just one machine's memory changed a result in an interval, whoever holds the three
// histories finds that it slipped at the first such command, and that no other did. `done` of the
// interval's commands come before that one.
pub proof fn only_the_bad_machine_slips(
  trio: Trio,
  auditor: ReplicaId,
  number: Size,
  bad: ReplicaId,
  done: Size,
) {
  require trio.is_consistent(), number < trio.at(auditor).checkpoints.size
  require trio.at(auditor).checkpoints[number].histories.has_all()
  require every id: ReplicaId { id == bad or trio.at(id).is_healthy_in(number) }
  require done < trio.at(bad).computed(number).size, not trio.at(bad).kept_result(number, done)
  require every earlier in 0..done { trio.at(bad).kept_result(number, earlier) }

  spec histories = trio.at(auditor).checkpoints[number].histories
  claim histories.slip_of(bad)?.position == histories.start + done + 1
  claim every id: ReplicaId { id == bad or histories.slip_of(id) is none }

  (one, other) = bad.peers()
  heard_is_computed(trio, auditor, bad, number)
  heard_is_computed(trio, auditor, one, number)
  heard_is_computed(trio, auditor, other, number)
  size = histories.end - histories.start
  healthy_keeps_results(trio.at(one), number)
  kept_results_match(trio, one, other, number, size - 1)
  kept_results_match(trio, one, bad, number, done)

  history.only_the_odd_history_slips(histories, bad, histories.start + done + 1)
}

// Rule 11: the plan after a checkpoint's own command is that checkpoint's, and is released with it.
pub proof fn a_checkpoints_command_gets_its_plan(
  trio: Trio,
  id: ReplicaId,
  number: Size,
  index: Size,
) {
  require trio.is_consistent(), trio.at(id).is_asked_for(number, index)

  spec heard = trio.at(id).checkpoints[number]

  require heard.asked.positions()[index] == heard.position()

  claim trio.at(id).asked_plan(number, index) == trio.at(id).released.get(number)

  enclosed_is_computed(trio, id, :a, number, index)
  enclosed_is_computed(trio, id, :b, number, index)
  enclosed_is_computed(trio, id, :c, number, index)
}

// Rule 13: a replica that has passed the checkpoint withholds an asked plan only if the states that
// it holds for it differ. Each of those is what its owner computed after that very command.
pub proof fn a_withheld_plan_has_a_difference(
  trio: Trio,
  id: ReplicaId,
  number: Size,
  index: Size,
) {
  require trio.is_consistent(), trio.at(id).is_asked_for(number, index)

  spec heard = trio.at(id).checkpoints[number].asked
  claim if number < trio.at(id).released.size and trio.at(id).asked_plan(number, index) is none {
    heard.ballot(index).has_mismatch()
  }

  claim every owner: ReplicaId {
    if heard.ballot(index).vote(owner) is some(state) {
      trio.at(owner).state_at(number, heard.positions()[index]) == state
    }
  }

  enclosed_is_computed(trio, id, :a, number, index)
  enclosed_is_computed(trio, id, :b, number, index)
  enclosed_is_computed(trio, id, :c, number, index)
}
