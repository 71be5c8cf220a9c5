// The vote on the state at one log position, as one replica has heard it so far. Each checkpoint
// has one, and so does each asked command. Two matching votes settle either plan, but only a
// checkpoint's ballot gets a replica blamed or halts a run.
import ./planner { State }

part proofs/ballot

pub table ReplicaId | label: Str {
  a                 | "A"
  b                 | "B"
  c                 | "C"
}

pub fn ReplicaId.from_label(text: Str) -> ReplicaId? { ReplicaId.from_name(text.lower_ascii()) }

pub table ReplicaId.peers(self) -> (ReplicaId, ReplicaId) {
  :a => (:b, :c)
  :b => (:a, :c)
  :c => (:a, :b)
}

// A vote is a replica's whole state. A digest would be smaller, but could hide a difference.
pub type Ballot { votes: [State?; 3] = [none, none, none] }
  // A vote is never changed or withdrawn.
  claim every method { @includes(old self) }

pub type Verdict = undecided | agreed(State) | split

pub fn Ballot.new() -> Ballot { Ballot {} }

pub fn Ballot.vote(self, voter: ReplicaId) -> State? { @votes[Int(voter)] }

// Only a replica's first vote counts, so a repeated message can't make a majority.
pub fn Ballot.cast(edit self, voter: ReplicaId, state: State) {
  claim @vote(voter) == ((old self).vote(voter) else state)
  claim every other: ReplicaId {
    if other != voter { @vote(other) == (old self).vote(other) }
  }

  if @vote(voter) is none { @votes[Int(voter)] = state }
}

pub fn Ballot.verdict(self) -> Verdict {
  claim every plan: State { (result == :agreed(plan)) == (@support(plan) >= 2) }
  claim (result == :split) == every voter: ReplicaId { @stands_alone(voter) }

  [a, b, c] = @votes
  if a is some(plan) and (a == b or a == c) { return :agreed(plan) }
  if b is some(plan) and b == c { return :agreed(plan) }
  if a is none or b is none or c is none { :undecided } else { :split }
}

// The replica whose vote differs from one that the other two share.
pub fn Ballot.outvoted(self) -> ReplicaId? {
  claim every voter: ReplicaId {
    (result == voter) == (@stands_alone(voter) and @verdict() is :agreed(_))
  }

  :agreed(plan) = @verdict() else return none
  ReplicaId.all.first_where(voter => @vote(voter) is some(state) and state != plan)
}

pub fn Ballot.has_mismatch(self) -> Bool {
  claim result == any voter: ReplicaId {
    @vote(voter) is some(state) and @support(state) < @vote_count()
  }

  [a, b, c] = @votes
  conflict(a, b) or conflict(a, c) or conflict(b, c)
}

// Whether both are known, and they differ.
pub fn conflict<T: Equal>(one: T?, other: T?) -> Bool {
  one is not none and other is not none and one != other
}

pub fn Ballot.vote_count(self) -> Int { @votes.count(vote => vote is not none) }

// How many replicas voted for exactly this state.
pub spec fn Ballot.support(self, state: State) -> Int {
  Int(@vote(:a) == state) + Int(@vote(:b) == state) + Int(@vote(:c) == state)
}

pub spec fn Ballot.stands_alone(self, voter: ReplicaId) -> Bool {
  @vote(voter) is some(state) and @support(state) == 1
}

// Whether this ballot has every vote that `part` has.
pub spec fn Ballot.includes(self, part: Ballot) -> Bool {
  every voter: ReplicaId { part.vote(voter) is none or part.vote(voter) == @vote(voter) }
}
