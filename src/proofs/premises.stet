// Shows that the premises of agreement.stet's rules can be met: a run starts out consistent and
// stays so, and a replica with no errors is healthy. Nothing calls these functions.
part of replica

pub fn starting_is_consistent(
  log: Frozen<List<Command>>,
  interval: Interval,
  is_auditing: Bool,
  asked: Set<Size>,
) -> ProofOnly<Bool> {
  claim result

  a = Replica.new(:a, log, interval, is_auditing, asked)
  b = Replica.new(:b, log, interval, is_auditing, asked)
  c = Replica.new(:c, log, interval, is_auditing, asked)
  prove every number in 0..a.checkpoints.size {
    a.start_of(number) == b.start_of(number) and a.start_of(number) == c.start_of(number)
  }

  prove a.has_schedule_of(b) and a.has_schedule_of(c)
  proof_only(Trio { a, b, c }.is_consistent())
}

// `held` is whatever a faulty memory leaves, and `sent` is any message that's still on its way.
pub fn stepping_is_consistent(
  before: Replica,
  peer: Replica,
  held: State,
  sent: Message,
) -> ProofOnly<Bool> {
  claim result

  var after = copy before
  _ = after.step((_, _) => held)
  proof_only(after.keeps_consistent(before, peer, sent))
}

// A vote that's passed on is true because its sender heard it truly.
pub fn receiving_is_consistent(
  before: Replica,
  peer: Replica,
  sender: Replica,
  message: Message,
  sent: Message,
) -> ProofOnly<Bool> {
  proved require sender.stands_by(message), sender.has_heard_truly(peer)
  claim result

  var after = copy before
  _ = after.receive(sender.id, message)
  proof_only(after.keeps_consistent(before, peer, sent))
}

spec fn Replica.keeps_consistent(self, before: Replica, peer: Replica, sent: Message) -> Bool {
  if peer.id == @id or not before.has_schedule_of(peer) { return true }
  (@has_heard_truly(peer) or not before.has_heard_truly(peer))
    and (peer.has_heard_truly(self) or not peer.has_heard_truly(before))
    and (@stands_by(sent) or not before.stands_by(sent))
}

// One replica's move that keeps it consistent with each of the three keeps the three consistent.
pub proof fn a_move_keeps_the_trio_consistent(trio: Trio, after: Replica, sent: Message) {
  spec before = trio.at(after.id)

  require trio.is_consistent(), after.has_schedule_of(before)
  require every peer: ReplicaId { after.keeps_consistent(before, trio.at(peer), sent) }

  claim trio.replacing(after).is_consistent()
}

spec fn Trio.replacing(self, moved: Replica) -> Trio {
  match moved.id {
    :a => Trio { ..self, a: moved }
    :b => Trio { ..self, b: moved }
    :c => Trio { ..self, c: moved }
  }
}

// A replica is healthy in an interval until its memory changes a result there.
pub fn starting_is_healthy(
  id: ReplicaId,
  log: Frozen<List<Command>>,
  interval: Interval,
  is_auditing: Bool,
  asked: Set<Size>,
  number: Size,
) -> ProofOnly<Bool> {
  claim result

  started = Replica.new(id, log, interval, is_auditing, asked)
  proof_only(started.is_healthy_in(number))
}

pub fn a_faithful_step_is_healthy(before: Replica, number: Size) -> ProofOnly<Bool> {
  claim result

  var after = copy before
  _ = after.step((_, state) => state)
  proof_only(after.is_healthy_in(number) or not before.is_healthy_in(number))
}

pub fn receiving_is_healthy(
  before: Replica,
  sender: ReplicaId,
  message: Message,
  number: Size,
) -> ProofOnly<Bool> {
  claim result

  var after = copy before
  _ = after.receive(sender, message)
  proof_only(after.is_healthy_in(number) or not before.is_healthy_in(number))
}

// Every log has a fault-free run.
pub fn fault_free_run(log: [Command]) -> List<State> {
  claim is_fault_free_run(result, log)

  var states: List<State> = [State {}]
  for index, command in log {
    var state = states[index]
    state.apply(command) catch _ {}
    states.push(state)
  }

  states
}
