// Adds up each replica's errors over a run with an audit, and guesses whether it's failing.
import ./ballot { ReplicaId }
import ./findings { Finding }
import ./history { Slip }
import ./memory { Bit, BitValue }
import ./planner { Field }
import ./replica { Replica }

pub data Tally { replica: ReplicaId, slipped: Int, outvoted: Int, failing_bits: List<Suspect> }

// A bit that has kept its value since the replica slipped in it alone, at the position `since`.
// `slips` counts that slip and any like it that followed. With two, the bit looks stuck.
pub data Suspect { field: Field, bit: Bit, value: BitValue, since: Size, slips: Int }

pub fn of(subject: Replica, found: [Finding]) -> Tally {
  // Only a slip that was found counts, or a vote that was heard and lost to two that match.
  claim result.slipped == found.count(finding => {
    finding.slips is some(slips) and slips.any(slip => slip.replica == subject.id)
  })

  claim result.outvoted == found.count(finding => {
    finding.ballot.stands_alone(subject.id) and finding.ballot.verdict() is :agreed(_)
  })

  Tally {
    replica: subject.id,
    slipped: found.count(finding => finding.slip_of(subject.id) is not none),
    outvoted: found.count(finding => finding.ballot.outvoted() == subject.id),
    failing_bits: suspects_in(subject, found)
      .filter(suspect => suspect.slips >= 2)
      .sorted_by(suspect => (Int(suspect.field), suspect.bit)),
  }
}

// The suspects that are left at the end of the replica's audited history.
fn suspects_in(subject: Replica, found: [Finding]) -> List<Suspect> {
  var suspects = List<Suspect>()
  for number, finding in found {
    if finding.slips is none { continue }
    histories = subject.checkpoints[number].histories
    for position in histories.start + 1..=histories.end {
      state = histories.state(subject.id, position) else panic("its history was audited")
      suspects.retain(suspect => bit_of(state.get(suspect.field), suspect.bit) == suspect.value)
      if finding.slip_of(subject.id) is some(slip) and slip.position == position {
        count_slip(edit suspects, slip)
      }
    }
  }

  suspects
}

// A slip in several bits counts for none of them.
fn count_slip(edit suspects: List<Suspect>, slip: Slip) {
  wrong_bits = u64.wrap(slip.value ^ slip.others_value)
  if wrong_bits.count_ones() != 1 { return }
  (field, bit) = (slip.field, Bit(wrong_bits.trailing_zeros()))
  if edit suspects.first_where(suspect => suspect.field == field and suspect.bit == bit)
      is some(known) {
    known.slips += 1
  } else {
    value = bit_of(slip.value, bit)
    suspects.push(Suspect { field, bit, value, since: slip.position, slips: 1 })
  }
}

fn bit_of(number: Int, bit: Bit) -> BitValue { (number >> bit) & 1 }
