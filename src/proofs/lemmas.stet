// The lemmas behind agreement.stet. They show in turn that what a replica has heard is what its
// peer computed, that a healthy replica is right, and that a bad one matches it until its first
// error.
part of replica

proof fn same_schedule(trio: Trio, id: ReplicaId, number: Size) {
  require trio.is_consistent()

  claim trio.at(id).log == trio.a.log and trio.at(id).checkpoints.size == trio.a.checkpoints.size
  claim trio.at(id).start_of(number) == trio.a.start_of(number)
    and trio.at(id).start_of(number + 1) == trio.a.start_of(number + 1)

  prove trio.at(id).has_schedule_of(trio.at(:a))
}

proof fn own_vote_is_result(replica: Replica, number: Size) {
  require number < replica.checkpoints.size

  claim replica.checkpoints[number].ballot.vote(replica.id) == replica.result_of(number)
  claim if replica.checkpoints[number].histories.get(replica.id) is some(states) {
    replica.computed(number) == states and replica.result_of(number) == states.last()
  }
}

proof fn heard_is_computed(trio: Trio, hearer: ReplicaId, peer: ReplicaId, number: Size) {
  require trio.is_consistent(), number < trio.at(hearer).checkpoints.size

  spec heard = trio.at(hearer).checkpoints[number]
  claim if heard.ballot.vote(peer) is some(vote) { trio.at(peer).result_of(number) == vote }
  claim if heard.histories.get(peer) is some(states) {
    trio.at(peer).computed(number) == states and trio.at(peer).result_of(number) == states.last()
  }

  prove trio.at(peer).id == peer
    and trio.at(hearer).has_schedule_of(trio.at(peer))
    and trio.at(hearer).has_heard_truly(trio.at(peer))
  own_vote_is_result(trio.at(peer), number)
}

proof fn votes_are_results(trio: Trio, hearer: ReplicaId, number: Size) {
  require trio.is_consistent(), number < trio.at(hearer).checkpoints.size

  claim every voter: ReplicaId {
    if trio.at(hearer).checkpoints[number].ballot.vote(voter) is some(vote) {
      trio.at(voter).result_of(number) == vote
    }
  }

  heard_is_computed(trio, hearer, :a, number)
  heard_is_computed(trio, hearer, :b, number)
  heard_is_computed(trio, hearer, :c, number)
}

proof fn enclosed_is_computed(
  trio: Trio,
  hearer: ReplicaId,
  peer: ReplicaId,
  number: Size,
  index: Size,
) {
  require trio.is_consistent(), trio.at(hearer).is_asked_for(number, index)

  spec heard = trio.at(hearer).checkpoints[number]
  spec position = heard.asked.positions()[index]
  spec enclosed = heard.asked.enclosure(peer).get(index)
  claim (enclosed is none) == (heard.ballot.vote(peer) is none)
  claim enclosed is none or enclosed == trio.at(peer).state_at(number, position)
  claim if position == heard.position() { enclosed == heard.ballot.vote(peer) }

  prove trio.at(peer).id == peer
    and trio.at(hearer).has_schedule_of(trio.at(peer))
    and trio.at(hearer).has_heard_truly(trio.at(peer))
}

proof fn match_is_computed(trio: Trio, histories: Histories, number: Size, position: Int) {
  require histories.start < position <= histories.end
  require histories.get(:a) == trio.a.computed(number),
    histories.get(:b) == trio.b.computed(number),
    histories.get(:c) == trio.c.computed(number)

  claim histories.match_at(position) == trio.computed_the_same(number, position - histories.start)
}

// A healthy replica that began an interval from the right state has the right one after `done`
// commands.
proof fn a_right_start_stays_right(replica: Replica, right: [State], number: Size, done: Int) {
  require is_fault_free_run(right, replica.log), replica.is_healthy_in(number)
  require 0 <= done <= replica.computed(number).size
  require right.get(replica.start_of(number)) == replica.input_to(number, 0)
  decreases done

  claim right.get(replica.start_of(number) + done) == replica.input_to(number, done)

  if done > 0 {
    a_right_start_stays_right(replica, right, number, done - 1)
    index = replica.start_of(number) + done - 1
    prove index < replica.log.size
      and replica.computed(number)[done - 1].follows_from(right[index], replica.log[index])
  }
}

// A healthy replica's last state in an interval is the fault-free one. By induction, the plan
// before was right, so it began from the right state.
proof fn healthy_votes_are_right(trio: Trio, right: [State], number: Size) {
  require trio.is_consistent(),
    trio.has_one_bad_machine_at_a_time(),
    is_fault_free_run(right, trio.a.log)
  require number < trio.a.checkpoints.size
  decreases number

  claim every id: ReplicaId {
    if trio.at(id).is_healthy_in(number) and trio.at(id).result_of(number) is some(state) {
      right.get(trio.a.start_of(number + 1)) == state
    }
  }

  if number > 0 { healthy_votes_are_right(trio, right, number - 1) }
  prove every id: ReplicaId {
    if trio.at(id).is_healthy_in(number) and trio.at(id).result_of(number) is some(state) {
      right.get(trio.a.start_of(number + 1)) == state
    }
  } by {
    same_schedule(trio, id, number)
    if number > 0 {
      two_replicas_computed_each_plan(trio, id, number - 1)
      prove trio.healthy_count(number - 1) >= 2
      prove trio.at(:a) == trio.a and trio.at(:b) == trio.b and trio.at(:c) == trio.c
    }

    a_right_start_stays_right(trio.at(id), right, number, trio.at(id).computed(number).size)
  }
}

// So is each state that a healthy replica saved on the way to its vote.
proof fn healthy_history_is_right_at(
  trio: Trio,
  right: [State],
  id: ReplicaId,
  number: Size,
  position: Int,
) {
  require trio.is_consistent(),
    trio.has_one_bad_machine_at_a_time(),
    is_fault_free_run(right, trio.a.log)
  require number < trio.a.checkpoints.size

  claim if trio.at(id).is_healthy_in(number)
      and trio.at(id).state_at(number, position) is some(state) {
    right.get(position) == state
  }

  same_schedule(trio, id, number)
  if trio.at(id).is_healthy_in(number) and trio.at(id).state_at(number, position) is not none {
    if number > 0 { one_bad_machine_is_harmless(trio, right, id, number - 1) }
    a_right_start_stays_right(trio.at(id), right, number, position - trio.at(id).start_of(number))
  }
}

proof fn healthy_keeps_results(replica: Replica, number: Size) {
  require replica.is_healthy_in(number)

  claim every done in 0..replica.computed(number).size { replica.kept_result(number, done) }
}

proof fn same_input_gives_same_result(healthy: Replica, other: Replica, number: Size, done: Int) {
  require healthy.log == other.log, healthy.start_of(number) == other.start_of(number)
  require healthy.input_to(number, done) == other.input_to(number, done)
  require healthy.kept_result(number, done)

  claim (healthy.computed(number).get(done) == other.computed(number).get(done))
    == other.kept_result(number, done)
}

// All start an interval from one plan, so a machine matches a healthy one just until its first
// error.
proof fn kept_results_match(
  trio: Trio,
  healthy: ReplicaId,
  other: ReplicaId,
  number: Size,
  done: Int,
) {
  require trio.is_consistent()
  require 0 <= done < trio.at(healthy).computed(number).size,
    done < trio.at(other).computed(number).size
  require every index in 0..=done { trio.at(healthy).kept_result(number, index) }
  require every index in 0..done { trio.at(other).kept_result(number, index) }
  decreases done

  claim every index in 0..=done {
    (trio.at(healthy).computed(number)[index] == trio.at(other).computed(number)[index])
      == trio.at(other).kept_result(number, index)
  }

  same_schedule(trio, healthy, number)
  same_schedule(trio, other, number)
  if done > 0 {
    kept_results_match(trio, healthy, other, number, done - 1)
  } else if number > 0 {
    replicas_release_the_same_plans(trio, healthy, other, number - 1)
  }

  same_input_gives_same_result(trio.at(healthy), trio.at(other), number, done)
}
