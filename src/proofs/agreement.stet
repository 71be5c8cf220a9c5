// What holds of the three replicas together, at any moment of a run. All of it supposes that the
// network changes no message, which is only tested. Messages may still be lost, late or repeated.
part of replica

spec data Trio { a: Replica, b: Replica, c: Replica }

spec fn Trio.at(self, id: ReplicaId) -> Replica {
  match id {
    :a => @a
    :b => @b
    :c => @c
  }
}

// Whether they run one log, and what each holds of another is what that one computed.
spec fn Trio.is_consistent(self) -> Bool {
  opaque
  every hearer: ReplicaId, peer: ReplicaId {
    @at(peer).id == peer
      and @at(hearer).has_schedule_of(@at(peer))
      and @at(hearer).has_heard_truly(@at(peer))
  }
}

spec fn Replica.has_heard_truly(self, peer: Replica) -> Bool {
  every number, heard in @checkpoints {
    peer.checkpoints.get(number) is some(own)
      and (heard.ballot.vote(peer.id) is none
        or heard.ballot.vote(peer.id) == own.ballot.vote(peer.id))
      and (not heard.histories.has(peer.id)
        or heard.histories.get(peer.id) == own.histories.get(peer.id))
  }
}

// The state that an interval's last command left, if it has run them all.
spec fn Replica.result_of(self, number: Int) -> State? {
  opaque
  is_finished = @start_of(number) + @computed(number).size == @start_of(number + 1)
  if is_finished { @computed(number).last() } else { none }
}

// Rule 1: two different replicas computed each released plan, as their state at that position.
pub proof fn two_replicas_computed_each_plan(trio: Trio, id: ReplicaId, number: Size) {
  require trio.is_consistent(), number < trio.at(id).released.size

  spec plan = trio.at(id).released[number]
  claim Int(trio.a.result_of(number) == plan)
      + Int(trio.b.result_of(number) == plan)
      + Int(trio.c.result_of(number) == plan)
    >= 2

  votes_are_results(trio, id, number)
}

// Rules 5 and 6: whatever each has heard, no two replicas go on from different plans.
pub proof fn replicas_release_the_same_plans(
  trio: Trio,
  one: ReplicaId,
  other: ReplicaId,
  number: Size,
) {
  require trio.is_consistent(),
    number < trio.at(one).released.size,
    number < trio.at(other).released.size

  claim trio.at(one).released[number] == trio.at(other).released[number]

  two_replicas_computed_each_plan(trio, one, number)
  two_replicas_computed_each_plan(trio, other, number)
}

// Rule 4: if the three results all differ, no replica releases that plan or a later one, and none
// blames anyone there.
pub proof fn a_split_stops_every_replica(trio: Trio, id: ReplicaId, number: Size) {
  require trio.is_consistent(), number < trio.at(id).checkpoints.size
  require trio.a.result_of(number) != trio.b.result_of(number)
  require trio.a.result_of(number) != trio.c.result_of(number)
  require trio.b.result_of(number) != trio.c.result_of(number)

  claim trio.at(id).released.size <= number
  claim trio.at(id).checkpoints[number].ballot.outvoted() is none

  votes_are_results(trio, id, number)
}

proof fn votes_are_results(trio: Trio, hearer: ReplicaId, number: Size) {
  require trio.is_consistent(), number < trio.at(hearer).checkpoints.size

  claim every voter: ReplicaId {
    if trio.at(hearer).checkpoints[number].ballot.vote(voter) is some(vote) {
      trio.at(voter).result_of(number) == vote
    }
  }

  heard_is_computed(trio, hearer, :a, number)
  heard_is_computed(trio, hearer, :b, number)
  heard_is_computed(trio, hearer, :c, number)
}

proof fn heard_is_computed(trio: Trio, hearer: ReplicaId, peer: ReplicaId, number: Size) {
  require trio.is_consistent(), number < trio.at(hearer).checkpoints.size

  spec heard = trio.at(hearer).checkpoints[number]
  claim if heard.ballot.vote(peer) is some(vote) { trio.at(peer).result_of(number) == vote }
  claim if heard.histories.get(peer) is some(states) {
    trio.at(peer).computed(number) == states and trio.at(peer).result_of(number) == states.last()
  }

  prove trio.at(peer).id == peer
    and trio.at(hearer).has_schedule_of(trio.at(peer))
    and trio.at(hearer).has_heard_truly(trio.at(peer))
  own_vote_is_result(trio.at(peer), number)
}

proof fn own_vote_is_result(replica: Replica, number: Size) {
  require number < replica.checkpoints.size

  claim replica.checkpoints[number].ballot.vote(replica.id) == replica.result_of(number)
  claim if replica.checkpoints[number].histories.get(replica.id) is some(states) {
    replica.computed(number) == states and replica.result_of(number) == states.last()
  }
}
