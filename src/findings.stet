// Collects what the replicas concluded at each checkpoint. It never pools their evidence, so it
// holds nothing that no replica knew.
import ./ballot { Ballot }
import ./checkpoint { Diagnosis }
import ./planner { Command, State }
import ./replica { Replica }

pub data Finding {
  position: Size,
  // The plan, if any replica released it.
  plan: State?,
  // The fullest ballot, from a replica that released the plan if there is one.
  ballot: Ballot,
  // The diagnosis that rests on the most histories.
  diagnosis: Diagnosis?,
  is_restored: Bool,
}

// Returns a finding for each checkpoint, up to and including the first whose plan wasn't released.
pub fn collect(replicas: [Replica]) -> List<Finding> {
  var findings = List<Finding>()
  for number in 0..replicas[0].checkpoints.size {
    finding = finding_at(replicas, number)
    findings.push(finding)
    if finding.plan is none { break }
  }

  findings
}

fn finding_at(replicas: [Replica], number: Size) -> Finding {
  claim if result.plan is some(plan) { result.ballot.support(plan) >= 2 }

  witness = replicas.max_by(each_replica => {
    (number < each_replica.released.size, each_replica.checkpoints[number].ballot.vote_count())
  }) else panic("a run has three replicas")

  diagnoses = replicas.filter_map(each_replica => each_replica.checkpoints[number].diagnose())
  Finding {
    position: witness.checkpoints[number].position(),
    plan: witness.released.get(number),
    ballot: witness.checkpoints[number].ballot,
    diagnosis: diagnoses.min_by(found => {
      (found.earliest.values.count(value => value is none), found.earliest.position)
    }),
    is_restored: replicas.any(each_replica => each_replica.was_restored_at(number)),
  }
}

// The position of the first released plan that a fault-free run wouldn't give. That takes the same
// error in two replicas, and only the simulator can see it.
pub fn first_wrong_plan(findings: [Finding], log: [Command]) -> Size? {
  var state = State {}, position: Size = 0
  for finding in findings {
    plan = finding.plan else break
    for command in log[position..finding.position] {
      state.apply(command) catch _ { panic("the log was checked when it was read") }
    }

    position = finding.position
    if plan != state { return position }
  }

  none
}
