// What one replica knows about a checkpoint, and the diagnosis that it draws from that.
import ./asked_states { AskedStates }
import ./ballot { Ballot, ReplicaId }
import ./history { Difference, Histories }
import ./planner { State }

pub data Checkpoint {
  histories: Histories,
  asked: AskedStates,
  ballot: Ballot = Ballot.new(),
  // Whether histories are compared here even if the votes match.
  is_auditing: Bool = false,
  // Whether a peer has sent its history for a search. One that's sent for the audit doesn't count.
  is_peer_searching: Bool = false,
  has_shared_history: Bool = false,
  has_passed_on_votes: Bool = false,
}

pub fn Checkpoint.position(self) -> Size { @histories.end }

// Only a replica's first vote counts, with the states that it enclosed.
pub fn Checkpoint.cast(edit self, voter: ReplicaId, vote: State, take enclosed: List<State>) {
  if @ballot.vote(voter) is none { @asked.set_enclosure(voter, enclosed) }
  @ballot.cast(voter, vote)
}

pub data Diagnosis {
  // The position of the last matching checkpoint, or 0 for the start of the log.
  since: Size,
  earliest: Difference,
  // This is none unless all three histories were searched.
  blame: Blame?,
}

// The outvoted replica, and where it was first the odd one out. That can be later than the earliest
// difference, if another replica had an error that was overwritten.
pub data Blame { replica: ReplicaId, drifted: Difference }

// Returns none until the histories at hand show a difference. Without an audit, two votes have to
// differ as well.
pub fn Checkpoint.diagnose(self) -> Diagnosis? {
  claim (result is not none)
    == ((@is_auditing or @ballot.has_mismatch()) and @histories.first_difference() is not none)

  claim if result is some(found) {
    found.since == @histories.start and found.earliest == @histories.first_difference()
  }

  // Only a replica that two matching votes stand against is blamed.
  claim if result?.blame is some(blame) {
    @ballot.stands_alone(blame.replica) and @ballot.verdict() is :agreed(_)
  }

  // The outvoted replica is blamed as soon as the histories show where it drifted.
  claim if result is some(found) {
    found.blame?.drifted
      == if @ballot.outvoted() is some(id) { @histories.first_odd_one_out(id) } else { none }
  }

  if not (@is_auditing or @ballot.has_mismatch()) { return none }
  Diagnosis {
    since: @histories.start,
    earliest: try @histories.first_difference(),
    blame: @blame(),
  }
}

fn Checkpoint.blame(self) -> Blame? {
  replica = try @ballot.outvoted()
  Blame { replica, drifted: try @histories.first_odd_one_out(replica) }
}
