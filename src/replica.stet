// The rules that each replica follows. It has no clock and no network: its caller lets it run a
// command or hands it a message, and sends the messages that it returns to both of its peers.
//
// A replica runs commands up to a checkpoint, votes, and waits there. Once two votes match, it
// releases that plan and continues from it, so all replicas start each interval from one state.
// If it sees two votes differ, it shares its history of the interval, for every replica to search.
// It does so too when it gets a peer's history, since it may never hear the vote that differed.
// Once it has all three votes, and they aren't all the same, it passes each peer's on to the other,
// which may be waiting for a replica that it can't reach.
//
// In an audit it also sends its history with each vote. That's a kind of message of its own, which
// starts no search, so that everything above happens just as it would without the audit.
//
// A vote encloses the voter's states after the commands whose plans were asked for. Such a plan is
// released with its checkpoint's, or as soon after as two of those states match.
import ./asked_states { AskedStates }
import ./ballot { ReplicaId }
import ./checkpoint { Checkpoint }
import ./history { Histories }
import ./planner { Command, State }

part proofs/agreement, proofs/lemmas, proofs/premises, proofs/trio

// The number of commands between checkpoints.
pub type Interval = Int where it >= 1

// Checkpoints are numbered from 0. All replicas have the same log and interval, so a number stands
// for the same log position on each.
pub data Message {
  checkpoint: Size,
  content: Content,
  // With a vote, the voter's state after each command of the interval whose plan was asked for.
  enclosed: List<State> = [],
}

pub type Content =
  | vote(State)
  | history(List<State>)
  | passed_on_vote(voter: ReplicaId, State)
  | audit_history(List<State>)

pub type Status = running | waiting | halted | finished

pub type Replica {
  pub readonly id: ReplicaId,
  log: Frozen<List<Command>>,
  pub readonly checkpoints: List<Checkpoint>,
  // The plan for each checkpoint that it has passed.
  pub readonly released: List<State> = [],
  // The working memory, which is where errors strike.
  pub readonly state: State = State {},
  // The state after each command since the last checkpoint, until it votes on the next.
  trail: List<State> = [],
}
  claim @released.size <= @checkpoints.size

  // The checkpoints cover the log from end to end, with no gap or overlap.
  claim every number, checkpoint in @checkpoints {
    checkpoint.histories.start == @start_of(number) < checkpoint.histories.end <= @log.size
  }

  claim @start_of(@checkpoints.size) == @log.size

  // Every released plan has the votes of two replicas at its checkpoint.
  claim every number, plan in @released { @checkpoints[number].ballot.support(plan) >= 2 }

  // Nothing is released at or after a three-way disagreement.
  claim every number, checkpoint in @checkpoints {
    if checkpoint.ballot.verdict() == :split { @released.size <= number }
  }

  // It never votes on a checkpoint before it has passed the one before.
  claim every number, checkpoint in @checkpoints {
    if number > @released.size { checkpoint.ballot.vote(@id) is none }
  }

  // Its vote is the last state of its own history, and it has voted wherever it has released.
  claim every number, checkpoint in @checkpoints {
    checkpoint.ballot.vote(@id) == checkpoint.histories.state(@id, checkpoint.histories.end)
      and if number < @released.size { checkpoint.histories.has(@id) }
  }

  // A plan that's asked for belongs to the interval that its command is in.
  claim every checkpoint in @checkpoints {
    are_within(checkpoint.asked.positions(), checkpoint.histories.start, checkpoint.histories.end)
  }

  // Only a vote encloses states, and its own are those in its history.
  claim every checkpoint in @checkpoints {
    (every voter: ReplicaId {
      if checkpoint.ballot.vote(voter) is none { checkpoint.asked.enclosure(voter).is_empty() }
    })
      and if checkpoint.histories.get(@id) is some(states) {
        are_states_at(
          checkpoint.asked.enclosure(@id),
          checkpoint.asked.positions(),
          states,
          checkpoint.histories.start,
        )
      }
  }

  // The trail is only for an interval that it has yet to finish.
  claim @trail.is_empty()
    or (@checkpoints.get(@released.size) is some(current)
      and not current.histories.has(@id)
      and current.histories.start + @trail.size < current.histories.end)

  // It works on from the result of its latest command, or else from the plan that it just released.
  claim @state == @input_to(@released.size, @computed(@released.size).size)

  // It shares a history only once it knows of a search.
  claim every number, checkpoint in @checkpoints {
    if checkpoint.has_shared_history { @owes_history(number) }
  }

  // It passes votes on only once they're due.
  claim every number, checkpoint in @checkpoints {
    if checkpoint.has_passed_on_votes { @owes_peers_votes(number) }
  }

  // A released plan is never changed or taken back.
  claim every method { @released.starts_with(old @released) }

  // Its name, its log and the positions of its checkpoints and of the plans asked for never change.
  claim every method { @id == old @id and @has_schedule_of(old self) }

  // An audit is never switched on or off.
  claim every method {
    every number in 0..@checkpoints.size {
      @is_auditing_at(number) == (old self).is_auditing_at(number)
    }
  }

// There's a checkpoint after every `interval` commands, and one at the end of the log. `asked` has
// the positions of the other plans to release.
pub fn Replica.new(
  id: ReplicaId,
  log: Frozen<List<Command>>,
  interval: Interval,
  is_auditing: Bool = false,
  asked: Set<Size> = Set(),
) -> Replica {
  claim not result.is_holding_a_plan()
  claim result.id == id and result.log == log
  claim result.released.is_empty() and result.computed(0).is_empty()
  claim every checkpoint in result.checkpoints {
    every voter: ReplicaId {
      checkpoint.ballot.vote(voter) is none and not checkpoint.histories.has(voter)
    }
  }

  claim every number, checkpoint in result.checkpoints {
    checkpoint.position() == min((number + 1) * interval, log.size)
      and checkpoint.is_auditing == is_auditing
  }

  claim every checkpoint in result.checkpoints {
    checkpoint.asked.positions()
      == asked_states.between(asked, checkpoint.histories.start, checkpoint.histories.end)
  }

  var checkpoints = List<Checkpoint>()
  for start in 0..log.size by interval {
    end = start + min(interval, log.size - start)
    checkpoints.push(Checkpoint {
      histories: Histories.new(start, end),
      asked: AskedStates.new(asked, start, end),
      is_auditing,
    })
  }

  Replica { id, log, checkpoints }
}

pub fn Replica.status(self) -> Status {
  current = @checkpoints.get(@released.size) else return :finished
  if current.ballot.vote(@id) is none { return :running }
  if current.ballot.verdict() == :split { :halted } else { :waiting }
}

// Runs the next command, if the replica is running. `memory` is given the new log position and the
// result, and returns what the machine's memory then holds.
pub fn Replica.step(edit self, memory: fn(Size, State) -> State) -> List<Message> {
  claim @starts_from_any_new_plan(old self)
  claim if not (old self).is_holding_a_plan() { not @is_holding_a_plan() }

  // It runs the log's next command on its state. A command that's refused changes nothing.
  spec current = old @released.size
  claim hold.calls.size == Int((old self).status() == :running)
  claim before hold(position, outcome, _) {
    position == (old self).start_of(current) + (old self).computed(current).size + 1
      and outcome.follows_from(old @state, (old @log)[position - 1])
  }

  // It saves what its memory then holds as its next state, and rewrites no history.
  claim every hold(_, _, _) returned held {
    @computed(current) == (old self).computed(current) + [held]
  }

  claim every number in 0..@checkpoints.size {
    if number != current { @computed(number) == (old self).computed(number) }
  }

  claim if (old self).status() != :running { identical(self, old self) }

  // It casts only its own vote, and only for the checkpoint at the position that it has reached.
  claim @checkpoints.size == (old @checkpoints).size
  claim every number, checkpoint in old @checkpoints {
    every voter: ReplicaId {
      if @checkpoints[number].ballot.vote(voter) != checkpoint.ballot.vote(voter) {
        voter == @id
          and checkpoint.ballot.vote(voter) is none
          and (old self).next_position() == checkpoint.position()
      }
    }
  }

  // It makes up nothing that it sends, and keeps nothing back.
  claim every message in result { @stands_by(message) }
  claim @has_sent_what_is_due(old self, result)

  // It changes no states that a vote enclosed.
  claim @keeps_enclosures_of(old self)

  // It makes up no history for a peer.
  claim every number, checkpoint in old @checkpoints {
    every owner: ReplicaId {
      if owner != @id {
        @checkpoints[number].histories.get(owner) == checkpoint.histories.get(owner)
      }
    }
  }

  if @status() != :running { return [] }
  number = @released.size
  position = @next_position()

  // Only a damaged state makes the planner refuse a command of a checked log. The state then stays
  // as it was, for the vote to judge.
  @state.apply(@log[position - 1]) catch _ {}
  @state = hold(position, @state, memory)
  @trail.push(@state)
  if position != @checkpoints[number].position() { return [] }

  vote = @state
  start = @checkpoints[number].histories.start
  enclosed = @checkpoints[number].asked.positions().map(asked => @trail[asked - start - 1])
  @checkpoints[number].histories.add(@id, replace(edit @trail, []))
  @checkpoints[number].cast(@id, vote, enclosed)
  @release_if_agreed()
  var messages: List<Message> = [Message { checkpoint: number, content: :vote(vote), enclosed }]
  messages.append(@pass_on_votes_if_needed(number))
  messages.append(@share_history_if_needed(number))
  if @checkpoints[number].is_auditing { messages.push(@audit_message(number)) }
  messages
}

// A claim can't name a closure's calls, so `step` calls its memory through this.
fn hold(position: Size, state: State, memory: fn(Size, State) -> State) -> State {
  memory(position, state)
}

fn Replica.next_position(self) -> Size {
  @checkpoints[@released.size].histories.start + @trail.size + 1
}

// Messages may come in any order, and any number of times.
pub fn Replica.receive(edit self, sender: ReplicaId, take message: Message) -> List<Message> {
  claim @starts_from_any_new_plan(old self)
  claim if not (old self).is_holding_a_plan() { not @is_holding_a_plan() }

  // No message changes what it computed.
  claim every number in 0..@checkpoints.size { @computed(number) == (old self).computed(number) }

  // A vote counts once, for the peer that cast it, and only at the checkpoint that it names.
  claim @checkpoints.size == (old @checkpoints).size
  claim every number, checkpoint in old @checkpoints {
    every voter: ReplicaId {
      if @checkpoints[number].ballot.vote(voter) != checkpoint.ballot.vote(voter) {
        voter != @id
          and checkpoint.ballot.vote(voter) is none
          and (old message).checkpoint == number
          and @checkpoints[number].ballot.vote(voter) == (old message).vote_of(voter, sender)
      }
    }
  }

  // The states that a vote encloses count with it, and in no other way.
  claim @keeps_enclosures_of(old self)
  claim every number, checkpoint in old @checkpoints {
    every voter: ReplicaId {
      if @checkpoints[number].ballot.vote(voter) != checkpoint.ballot.vote(voter) {
        @checkpoints[number].asked.enclosure(voter) == (old message).enclosed
          or checkpoint.asked.positions().is_empty()
      }
    }
  }

  // The same goes for a history, which is always its sender's.
  claim every number, checkpoint in old @checkpoints {
    every owner: ReplicaId {
      if @checkpoints[number].histories.get(owner) != checkpoint.histories.get(owner) {
        owner == sender
          and not checkpoint.histories.has(owner)
          and (old message).checkpoint == number
          and @checkpoints[number].histories.get(owner) == (old message).history()
      }
    }
  }

  // A peer's vote or full history is never ignored.
  claim if sender != @id and @checkpoints.get((old message).checkpoint) is some(checkpoint) {
    match (old message).content {
      :vote(_) => checkpoint.ballot.vote(sender) is not none
      :history(states) | :audit_history(states) => checkpoint.histories.has(sender)
        or states.size != checkpoint.histories.end - checkpoint.histories.start
      :passed_on_vote(voter, _) => voter == @id or checkpoint.ballot.vote(voter) is not none
    }
  }

  // It learns of a peer's search from that peer's history, and in no other way.
  claim every number, checkpoint in old @checkpoints {
    @checkpoints[number].is_peer_searching
      == (checkpoint.is_peer_searching
        or (sender != @id
          and (old message).checkpoint == number
          and (old message).content is :history(_)))
  }

  // A history for the audit is only saved.
  claim if (old message).content is :audit_history(_) {
    result.is_empty() and @released == old @released and @state == old @state
  }

  claim every reply in result { @stands_by(reply) }
  claim @has_sent_what_is_due(old self, result)

  number = message.checkpoint
  if sender == @id or number >= @checkpoints.size { return [] }
  match take message.content {
    :vote(state) => @checkpoints[number].cast(sender, state, take message.enclosed)
    :history(states) => {
      @checkpoints[number].histories.add(sender, states)
      @checkpoints[number].is_peer_searching = true
    }
    :audit_history(states) => {
      @checkpoints[number].histories.add(sender, states)
      return []
    }

    // Its own vote comes back too, since every message goes to both peers.
    :passed_on_vote(voter, state) => if voter != @id {
      @checkpoints[number].cast(voter, state, take message.enclosed)
    }
  }

  @release_if_agreed()
  var replies = @pass_on_votes_if_needed(number)
  replies.append(@share_history_if_needed(number))
  replies
}

// A peer needs the third's vote only if its own differs from this replica's, and its own is sure to
// arrive while they're in touch. So waiting for all three strands nobody, and a run in which all
// votes match sends nothing more.
fn Replica.pass_on_votes_if_needed(edit self, number: Size) -> List<Message> {
  edit checkpoint = @checkpoints[number]
  ballot = checkpoint.ballot
  is_due = ballot.vote_count() == 3 and ballot.has_mismatch()
  if checkpoint.has_passed_on_votes or not is_due { return [] }
  checkpoint.has_passed_on_votes = true
  (one, other) = @id.peers()
  [one, other].map(voter => {
    state = ballot.vote(voter) else panic("all three have voted")
    enclosed = checkpoint.asked.enclosure(voter)
    Message { checkpoint: number, content: :passed_on_vote(voter, state), enclosed }
  })
}

// A late vote can show a mismatch long after a plan's release, so histories are kept.
fn Replica.share_history_if_needed(edit self, number: Size) -> List<Message> {
  edit checkpoint = @checkpoints[number]
  knows_of_search = checkpoint.ballot.has_mismatch() or checkpoint.is_peer_searching
  if checkpoint.has_shared_history or not knows_of_search { return [] }
  states = checkpoint.histories.get(@id) else return []
  checkpoint.has_shared_history = true
  [Message { checkpoint: number, content: :history(states) }]
}

fn Replica.audit_message(self, number: Size) -> Message {
  states = @checkpoints[number].histories.get(@id) else panic("it has voted")
  Message { checkpoint: number, content: :audit_history(states) }
}

// A replica that's behind still computes its own vote first, so that its errors are found too.
fn Replica.release_if_agreed(edit self) {
  claim @starts_from_any_new_plan(old self)

  if @status() != :waiting { return }
  :agreed(plan) = @checkpoints[@released.size].ballot.verdict() else return
  @released.push(plan)
  @state = plan  // This restores an outvoted replica, and changes nothing on the other two.
}

// The plan after the command at `asked.positions()[index]` of a checkpoint, once it's released.
pub fn Replica.asked_plan(self, number: Size, index: Size) -> State? {
  claim every plan: State {
    (result == plan)
      == (number < @released.size and @checkpoints[number].asked.support(index, plan) >= 2)
  }

  if number < @released.size { @checkpoints[number].asked.agreed_state(index) } else { none }
}

pub fn Replica.was_restored_at(self, number: Size) -> Bool {
  number < @released.size and @checkpoints[number].ballot.outvoted() == @id
}

// Whether a replica that has just passed a checkpoint holds exactly the agreed state.
pub spec fn Replica.starts_from_any_new_plan(self, before: Replica) -> Bool {
  @released.size == before.released.size or @released.last() == @state
}

// Whether it has voted and two votes match, and yet it hasn't released the plan.
pub spec fn Replica.is_holding_a_plan(self) -> Bool {
  @checkpoints.get(@released.size) is some(current)
    and current.ballot.vote(@id) is not none
    and current.ballot.verdict() is :agreed(_)
}

// The log position that a checkpoint's interval starts from.
pub spec fn Replica.start_of(self, number: Int) -> Int {
  @checkpoints.get(number - 1)?.histories.end else 0
}

pub spec fn Replica.has_schedule_of(self, other: Replica) -> Bool {
  @log == other.log
    and @checkpoints.size == other.checkpoints.size
    and every number, checkpoint in @checkpoints {
      checkpoint.histories.end == other.checkpoints[number].histories.end
        and checkpoint.asked.positions() == other.checkpoints[number].asked.positions()
    }
}

spec fn are_within(positions: [Size], start: Int, end: Int) -> Bool {
  every position in positions { start < position <= end }
}

// Whether `picked` has just the state at each position, from a history that follows `start`.
spec fn are_states_at(picked: [State], positions: [Size], history: [State], start: Int) -> Bool {
  picked.size == positions.size
    and every index, position in positions { history.get(position - start - 1) == picked[index] }
}

// Whether each vote that `before` had still has the states that it enclosed.
pub spec fn Replica.keeps_enclosures_of(self, before: Replica) -> Bool {
  every number, checkpoint in before.checkpoints {
    every voter: ReplicaId {
      if checkpoint.ballot.vote(voter) is not none {
        @checkpoints.get(number) is some(now)
          and now.asked.enclosure(voter) == checkpoint.asked.enclosure(voter)
      }
    }
  }
}

// The state after each command that it has run so far in a checkpoint's interval.
pub spec fn Replica.computed(self, number: Int) -> [State] {
  if @checkpoints.get(number)?.histories.get(@id) is some(states) { return states }
  if number == @released.size { @trail } else { [] }
}

// The state that an interval's command is given, when `done` of its commands have come before.
pub spec fn Replica.input_to(self, number: Int, done: Int) -> State {
  @computed(number).get(done - 1) else @released.get(number - 1) else State {}
}

// The vote that a message from `sender` holds for `voter`, if any.
pub spec fn Message.vote_of(self, voter: ReplicaId, sender: ReplicaId) -> State? {
  match @content {
    :vote(state) if voter == sender => state
    :passed_on_vote(named, state) if voter == named => state
    else => none
  }
}

// The history that a message holds, whether it's for a search or for the audit.
pub spec fn Message.history(self) -> List<State>? {
  match @content {
    :history(states) | :audit_history(states) => states
    else => none
  }
}

// Whether the message holds this replica's own vote or history, or a peer's vote just as it was
// heard, for the checkpoint that it names.
pub spec fn Replica.stands_by(self, message: Message) -> Bool {
  checkpoint = @checkpoints.get(message.checkpoint) else return false
  match message.content {
    :vote(state) =>
      checkpoint.ballot.vote(@id) == state and checkpoint.asked.enclosure(@id) == message.enclosed
    :history(states) | :audit_history(states) => checkpoint.histories.get(@id) == states
    :passed_on_vote(voter, state) => voter != @id
      and checkpoint.ballot.vote(voter) == state
      and checkpoint.asked.enclosure(voter) == message.enclosed
  }
}

// Whether `sent` has each vote and history that has come due since `before`.
pub spec fn Replica.has_sent_what_is_due(self, before: Replica, sent: [Message]) -> Bool {
  every number in 0..@checkpoints.size {
    has_vote = sent.any(message => message.checkpoint == number and message.content is :vote(_))
    has_history =
      sent.any(message => message.checkpoint == number and message.content is :history(_))
    has_audit_history =
      sent.any(message => message.checkpoint == number and message.content is :audit_history(_))
    has_peers_votes = every peer: ReplicaId {
      peer == @id or sent.any(message => {
        message.checkpoint == number
          and message.content is :passed_on_vote(voter, _)
          and voter == peer
      })
    }

    ((has_vote and (has_audit_history or not @is_auditing_at(number)))
        or before.has_voted(number)
        or not @has_voted(number))
      and (has_history or before.owes_history(number) or not @owes_history(number))
      and (has_peers_votes or before.owes_peers_votes(number) or not @owes_peers_votes(number))
  }
}

pub spec fn Replica.has_voted(self, number: Int) -> Bool {
  @checkpoints.get(number)?.ballot.vote(@id) is not none
}

pub spec fn Replica.is_auditing_at(self, number: Int) -> Bool {
  @checkpoints.get(number)?.is_auditing else false
}

// Whether it has all three votes at a checkpoint, and two of them differ.
spec fn Replica.owes_peers_votes(self, number: Int) -> Bool {
  @checkpoints.get(number)?.ballot is some(ballot)
    and ballot.has_mismatch()
    and every voter: ReplicaId { ballot.vote(voter) is not none }
}

// Whether it has voted at a checkpoint, and knows of a search there: it has seen two votes differ,
// or a peer has sent it a history for one.
spec fn Replica.owes_history(self, number: Int) -> Bool {
  @has_voted(number)
    and (@checkpoints[number].ballot.has_mismatch() or @checkpoints[number].is_peer_searching)
}
