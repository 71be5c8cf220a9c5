// Adds up each replica's errors over a run with an audit.
import ./ballot { ReplicaId }
import ./findings { Finding }
import ./replica { Replica }

pub data Tally { replica: ReplicaId, slipped: Int, outvoted: Int }

pub fn of(subject: Replica, found: [Finding]) -> Tally {
  Tally {
    replica: subject.id,
    slipped: found.count(finding => finding.slip_of(subject.id) is not none),
    outvoted: found.count(finding => finding.ballot.outvoted() == subject.id),
  }
}
