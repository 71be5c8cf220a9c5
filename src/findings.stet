// Collects what the replicas concluded at each checkpoint. It never pools their evidence, so it
// holds nothing that no replica knew.
import ./ballot { Ballot, ReplicaId }
import ./checkpoint { Diagnosis }
import ./history { Difference, Slip }
import ./planner { State }
import ./replica { Replica }

pub data Finding {
  position: Size,
  // The plan, if any replica released it.
  plan: State?,
  // The fullest ballot, from a replica that released the plan if there is one.
  ballot: Ballot,
  // The ballots of the replicas that compared a vote which `ballot` lacks.
  other_ballots: List<Ballot>,
  // The diagnosis that rests on the most histories, and of those the earliest by command and field.
  diagnosis: Diagnosis?,
  is_restored: Bool,
  // This is none unless the interval was audited.
  slips: List<Slip>? = none,
  // At a stall, the replicas that never got this far.
  stragglers: List<Straggler> = [],
}

// What became of a checkpoint's plan. It's halted if all three votes differ, and stalled if it
// still lacks a vote.
pub type Fate = released(State) | halted | stalled

pub fn Finding.fate(self) -> Fate { fate_of(@plan, @ballot) }

fn fate_of(plan: State?, ballot: Ballot) -> Fate {
  if plan is some(state) { return :released(state) }
  if ballot.verdict() == :split { :halted } else { :stalled }
}

pub fn Finding.slip_of(self, id: ReplicaId) -> Slip? {
  claim (result is not none) == (@slips is some(slips) and any slip in slips { slip.replica == id })

  (try @slips).first_where(slip => slip.replica == id)
}

// Returns a finding for each checkpoint, up to and including the first whose plan wasn't released.
pub fn collect(replicas: [Replica]) -> List<Finding> {
  claim every number, finding in result { finding.sums_up(replicas, number) }
  claim every number in 0..result.size - 1 { result[number].plan is not none }
  claim result.size == replicas[0].checkpoints.size
    or (result.last() is some(last) and last.plan is none)

  var findings = List<Finding>()
  for number in 0..replicas[0].checkpoints.size {
    finding = finding_at(replicas, number)
    findings.push(finding)
    if finding.plan is none { break }
  }

  findings
}

fn finding_at(replicas: [Replica], number: Size) -> Finding {
  claim if result.plan is some(plan) { result.ballot.support(plan) >= 2 }
  claim result.sums_up(replicas, number)

  witness = replicas.max_by(each_replica => {
    (number < each_replica.released.size, each_replica.checkpoints[number].ballot.vote_count())
  }) else panic("a run has three replicas")

  plan = witness.released.get(number)
  ballot = witness.checkpoints[number].ballot
  ballots = replicas.map(each_replica => each_replica.checkpoints[number].ballot)
  diagnoses = replicas.filter_map(each_replica => each_replica.checkpoints[number].diagnose())
  Finding {
    position: witness.checkpoints[number].position(),
    plan,
    ballot,
    other_ballots: ballots.filter(other => compares_more(other, ballot)),
    diagnosis: best_of(diagnoses),
    is_restored: replicas.any(each_replica => each_replica.was_restored_at(number)),
    slips: if number < witness.released.size { slips_at(replicas, number) } else { none },
    stragglers: if fate_of(plan, ballot) == :stalled { stragglers(replicas, number) } else { [] },
  }
}

// Any replica that holds all three histories finds the same slips.
fn slips_at(replicas: [Replica], number: Size) -> List<Slip>? {
  claim if result is some(slips) {
    any auditor in replicas {
      can_audit(auditor, number) and auditor.checkpoints[number].histories.slips() == slips
    }
  } else {
    every other in replicas { not can_audit(other, number) }
  }

  for auditor in replicas {
    checkpoint = auditor.checkpoints[number]
    if checkpoint.is_auditing and checkpoint.histories.has_all() {
      return checkpoint.histories.slips()
    }
  }

  none
}

fn compares_more(other: Ballot, ballot: Ballot) -> Bool {
  other.vote_count() >= 2
    and ReplicaId.all.any(id => other.vote(id) is not none and ballot.vote(id) is none)
}

fn best_of(diagnoses: [Diagnosis]) -> Diagnosis? {
  claim if result is some(best) {
    diagnoses.has(best)
      and every rival in diagnoses { not is_better(rival.earliest, best.earliest) }
  } else {
    diagnoses.is_empty()
  }

  diagnoses.min_by(found => {
    earliest = found.earliest
    missing = earliest.values.count(value => value is none)

    // In an audit, a replica can have all three histories but lack a vote that the blame needs.
    (missing, earliest.position, Int(earliest.field), found.blame is none)
  })
}

// A replica that never reached a checkpoint, and the position of the first that it didn't pass.
pub data Straggler { replica: ReplicaId, position: Size }

// Returns them in the replicas' order.
fn stragglers(replicas: [Replica], number: Size) -> List<Straggler> {
  claim result.map(straggler => straggler.replica)
    == replicas.filter(subject => subject.released.size < number).map(subject => subject.id)

  // Each has yet to vote at that checkpoint, and is placed at the first that it has no plan for.
  claim every straggler in result {
    any subject in replicas {
      subject.id == straggler.replica
        and not subject.has_voted(number)
        and subject.checkpoints.get(subject.released.size)?.position() == straggler.position
    }
  }

  replicas.filter_map(subject => {
    passed = subject.released.size
    if passed >= number { return none }
    Straggler { replica: subject.id, position: subject.checkpoints[passed].position() }
  })
}

// A command whose plan was asked for.
pub data AskedPlan {
  position: Size,
  // The plan, if any replica released it.
  plan: State?,
  // The states that one replica holds for it, if they differ and its checkpoint was released.
  mismatch: Ballot?,
}

// Returns them in rising order, including those after a halt or a stall.
pub fn asked_plans(replicas: [Replica]) -> List<AskedPlan> {
  claim result.map(asked => asked.position)
    == replicas[0].checkpoints.flat_map(checkpoint => checkpoint.asked.positions())
  claim every asked in result {
    any number, checkpoint in replicas[0].checkpoints {
      any index, position in checkpoint.asked.positions() {
        asked.position == position
          and asked.sums_up(replicas, number, index)
          and is_fullest_mismatch(asked.mismatch, replicas, number, index)
      }
    }
  }

  var found = List<AskedPlan>()
  for number, checkpoint in replicas[0].checkpoints {
    for index, position in checkpoint.asked.positions() {
      plans = replicas.filter_map(each_replica => each_replica.asked_plan(number, index))
      mismatch = mismatch_at(replicas, number, index)
      found.push(AskedPlan { position, plan: plans.first(), mismatch })
    }
  }

  found
}

// Of the replicas that hold differing states, this takes the first that holds the most.
fn mismatch_at(replicas: [Replica], number: Size, index: Size) -> Ballot? {
  claim is_fullest_mismatch(result, replicas, number, index)

  if replicas.all(each_replica => each_replica.released.size <= number) { return none }
  ballots = replicas.map(each_replica => each_replica.checkpoints[number].asked.ballot(index))
  ballots.filter(ballot => ballot.has_mismatch()).max_by(ballot => ballot.vote_count())
}

// The plan is one that a replica released, and no release goes unreported.
spec fn AskedPlan.sums_up(self, replicas: [Replica], number: Size, index: Size) -> Bool {
  if @plan is none {
    return every other in replicas { other.asked_plan(number, index) is none }
  }

  any witness in replicas { witness.asked_plan(number, index) == @plan }
}

// The states are one replica's, and they differ. Once the checkpoint is released, no difference
// goes unreported, and no replica that saw one holds more states.
spec fn is_fullest_mismatch(
  mismatch: Ballot?,
  replicas: [Replica],
  number: Size,
  index: Size,
) -> Bool {
  opaque
  if every other in replicas { other.released.size <= number } { return mismatch is none }
  (mismatch is none or any holder in replicas {
    holder.checkpoints.get(number)?.asked.ballot(index) is some(held)
      and held.has_mismatch()
      and mismatch == held
  })
    and every other in replicas {
      if other.checkpoints.get(number)?.asked.ballot(index) is some(held) and held.has_mismatch() {
        mismatch is some(shown) and held.vote_count() <= shown.vote_count()
      }
    }
}

spec fn Finding.sums_up(self, replicas: [Replica], number: Int) -> Bool {
  opaque
  (every each_replica in replicas { 0 <= number < each_replica.checkpoints.size })
    and @has_best_witness(replicas, number)
    and @has_every_comparison(replicas, number)
    and @has_best_diagnosis(replicas, number)
    and @has_an_auditors_slips(replicas, number)
    and @has_a_stalls_stragglers(replicas, number)
    and @is_restored == any each_replica in replicas {
      number < each_replica.released.size
        and each_replica.checkpoints[number].ballot.outvoted() == each_replica.id
    }
}

// The plan and the ballot are one replica's. No release goes unreported, and no replica that got as
// far heard more votes.
spec fn Finding.has_best_witness(self, replicas: [Replica], number: Int) -> Bool {
  (any witness in replicas {
    witness.checkpoints.get(number) is some(checkpoint)
      and @position == checkpoint.position()
      and @ballot == checkpoint.ballot
      and @plan == witness.released.get(number)
  })
    and every other in replicas {
      has_released = number < other.released.size
      votes = other.checkpoints.get(number)?.ballot.vote_count() else 0
      if @plan is none {
        not has_released and votes <= @ballot.vote_count()
      } else {
        not has_released or votes <= @ballot.vote_count()
      }
    }
}

// Each other ballot is one replica's. If a replica heard two votes, its ballot is among them,
// unless the main one has those voters too.
spec fn Finding.has_every_comparison(self, replicas: [Replica], number: Int) -> Bool {
  (every other in @other_ballots {
    any hearer in replicas { hearer.checkpoints.get(number)?.ballot == other }
  })
    and every hearer in replicas {
      if hearer.checkpoints.get(number)?.ballot is some(heard) and heard.vote_count() >= 2 {
        @other_ballots.has(heard)
          or every voter: ReplicaId { heard.vote(voter) is none or @ballot.vote(voter) is not none }
      }
    }
}

// The diagnosis is one replica's, and no replica has a better one.
spec fn Finding.has_best_diagnosis(self, replicas: [Replica], number: Int) -> Bool {
  (@diagnosis is none
      or any searcher in replicas { searcher.checkpoints.get(number)?.diagnose() == @diagnosis })
    and every other in replicas {
      if other.checkpoints.get(number)?.diagnose() is some(rival) {
        @diagnosis is some(shown) and not is_better(rival.earliest, shown.earliest)
      }
    }
}

// The interval is audited just if its plan was released, and an auditing replica holds all three
// histories. The slips are then that replica's.
spec fn Finding.has_an_auditors_slips(self, replicas: [Replica], number: Int) -> Bool {
  slips = @slips
    else return @plan is none or every other in replicas { not can_audit(other, number) }

  @plan is not none and any auditor in replicas {
    can_audit(auditor, number) and auditor.checkpoints[number].histories.slips() == slips
  }
}

// Only a stall has stragglers, and it has them all.
spec fn Finding.has_a_stalls_stragglers(self, replicas: [Replica], number: Int) -> Bool {
  if @plan is not none or @ballot.verdict() == :split { return @stragglers.is_empty() }
  Size.of(number) is some(reached) and @stragglers == stragglers(replicas, reached)
}

spec fn can_audit(auditor: Replica, number: Int) -> Bool {
  auditor.is_auditing_at(number)
    and every owner: ReplicaId { auditor.checkpoints[number].histories.has(owner) }
}

// More histories are better. With as many, an earlier command is, and then an earlier field.
spec fn is_better(one: Difference, other: Difference) -> Bool {
  opaque
  if histories_behind(one) != histories_behind(other) {
    return histories_behind(one) > histories_behind(other)
  }

  if one.position != other.position { return one.position < other.position }
  Int(one.field) < Int(other.field)
}

spec fn histories_behind(found: Difference) -> Int {
  [a, b, c] = found.values
  Int(a is not none) + Int(b is not none) + Int(c is not none)
}
