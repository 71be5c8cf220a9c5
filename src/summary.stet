// Gathers all that a report tells, and decides how the run ended. report.stet has the words.
import ./fault_free
import ./findings { AskedPlan, Finding }
import ./planner { Command }
import ./simulation { Run }
import ./tally { Tally }

pub data Summary {
  // One for each checkpoint, up to and including the first whose plan wasn't released.
  findings: List<Finding>,
  // This counts those after a halt or a stall too.
  checkpoint_count: Size,
  asked_plans: List<AskedPlan>,
  // The position of each wrong plan that was released, whether it's a checkpoint's or an asked one.
  wrong_plans: Set<Size>,
  audit: Audit?,
}

pub data Audit { intervals_audited: Int, tallies: List<Tally> }

// `plan_withheld` is when every checkpoint's plan was released, but not every plan that was asked
// for.
pub type Outcome = all_released | failing_replica | plan_withheld | halted | stalled | wrong_plan

pub fn of(run: Run, log: [Command]) -> Summary {
  found = findings.collect(run.replicas)
  asked_plans = findings.asked_plans(run.replicas)
  wrong = fault_free.wrong_plans(found, log, finding => (finding.position, finding.plan))
    + fault_free.wrong_plans(asked_plans, log, asked => (asked.position, asked.plan))
  audit = audit_of(run, found)
  Summary {
    findings: found,
    checkpoint_count: run.replicas[0].checkpoints.size,
    asked_plans,
    wrong_plans: Set.of(wrong),
    audit,
  }
}

fn audit_of(run: Run, found: [Finding]) -> Audit? {
  if not run.is_auditing { return none }
  Audit {
    intervals_audited: found.count(finding => finding.slips is not none),
    tallies: run.replicas.map(subject => tally.of(subject, found)),
  }
}

pub fn Summary.released_count(self) -> Int { @findings.count(finding => finding.plan is not none) }

// Several of these can be true of one run, and the first decides.
pub fn Summary.outcome(self) -> Outcome {
  last_fate = @findings.last()?.fate()
  if not @wrong_plans.is_empty() { return :wrong_plan }
  if last_fate == :halted { return :halted }
  if last_fate == :stalled { return :stalled }
  if @asked_plans.any(asked => asked.plan is none) { return :plan_withheld }
  if @has_failing_replica() { :failing_replica } else { :all_released }
}

fn Summary.has_failing_replica(self) -> Bool {
  @audit is some(audit) and audit.tallies.any(counts => not counts.failing_bits.is_empty())
}
