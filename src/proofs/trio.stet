// The terms in which agreement.stet states its rules about the three replicas.
part of replica

spec data Trio { a: Replica, b: Replica, c: Replica }

spec fn Trio.at(self, id: ReplicaId) -> Replica {
  match id {
    :a => @a
    :b => @b
    :c => @c
  }
}

// Whether they run one log, and what each holds of another is what that one computed.
spec fn Trio.is_consistent(self) -> Bool {
  opaque
  every hearer: ReplicaId, peer: ReplicaId {
    @at(peer).id == peer
      and @at(hearer).has_schedule_of(@at(peer))
      and @at(hearer).has_heard_truly(@at(peer))
  }
}

spec fn Replica.has_heard_truly(self, peer: Replica) -> Bool {
  every number, heard in @checkpoints {
    peer.checkpoints.get(number) is some(own)
      and (heard.ballot.vote(peer.id) is none
        or (heard.ballot.vote(peer.id) == own.ballot.vote(peer.id)
          and heard.asked.enclosure(peer.id) == own.asked.enclosure(peer.id)))
      and (not heard.histories.has(peer.id)
        or heard.histories.get(peer.id) == own.histories.get(peer.id))
  }
}

// Whether it has a vote from each voter that the peer has had to send one for.
spec fn Replica.has_votes_owed_by(self, peer: Replica) -> Bool {
  every number, heard in @checkpoints {
    (heard.ballot.vote(peer.id) is not none or not peer.has_voted(number))
      and if peer.owes_peers_votes(number) {
        every voter: ReplicaId { voter == @id or heard.ballot.vote(voter) is not none }
      }
  }
}

// The state that an interval's last command left, if it has run them all.
spec fn Replica.result_of(self, number: Int) -> State? {
  opaque
  is_finished = @start_of(number) + @computed(number).size == @start_of(number + 1)
  if is_finished { @computed(number).last() } else { none }
}

// The state that it computed at a position in a checkpoint's interval, if it has got that far.
spec fn Replica.state_at(self, number: Int, position: Int) -> State? {
  @computed(number).get(position - @start_of(number) - 1)
}

// Whether the three had the same state after this many of an interval's commands.
spec fn Trio.computed_the_same(self, number: Int, count: Int) -> Bool {
  opaque
  @a.computed(number).get(count - 1) == @b.computed(number).get(count - 1)
    and @b.computed(number).get(count - 1) == @c.computed(number).get(count - 1)
}

spec fn Replica.is_asked_for(self, number: Int, index: Int) -> Bool {
  @checkpoints.get(number) is some(checkpoint) and 0 <= index < checkpoint.asked.positions().size
}

// Whether `states` has a fault-free planner's state at each position of the log, from 0.
spec fn is_fault_free_run(states: [State], log: [Command]) -> Bool {
  opaque
  states.size == log.size + 1
    and states[0] == State {}
    and every index, command in log { states[index + 1].follows_from(states[index], command) }
}

// Whether no memory error has struck it in an interval.
spec fn Replica.is_healthy_in(self, number: Int) -> Bool {
  opaque
  every done, state in @computed(number) {
    @log.get(@start_of(number) + done) is some(command)
      and state.follows_from(@input_to(number, done), command)
  }
}

// Whether its memory left a command's result unchanged, when `done` of the interval's came before.
spec fn Replica.kept_result(self, number: Int, done: Int) -> Bool {
  opaque
  @computed(number).get(done) is some(state)
    and @log.get(@start_of(number) + done) is some(command)
    and state.follows_from(@input_to(number, done), command)
}

spec fn Trio.healthy_count(self, number: Int) -> Int {
  Int(@a.is_healthy_in(number)) + Int(@b.is_healthy_in(number)) + Int(@c.is_healthy_in(number))
}

spec fn Trio.has_one_bad_machine_at_a_time(self) -> Bool {
  every number in 0..@a.checkpoints.size { @healthy_count(number) >= 2 }
}
