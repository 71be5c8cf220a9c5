// Words a run's summary for the person who ran it.
import ./ballot { Ballot, ReplicaId }
import ./checkpoint { Diagnosis }
import ./findings { AskedPlan, Finding, Straggler }
import ./history { Difference, Slip }
import ./memory { Strike, StuckBit }
import ./planner { Command, Field, State }
import ./simulation { Run }
import ./summary { Audit, Outcome, Summary }
import ./tally { Tally }

pub data Report { text: Text, outcome: Outcome }

const wrong_plan_line = "  WARNING: this plan is wrong\n"

pub fn of(run: Run, log: [Command], is_brief: Bool = false) -> Report {
  found = summary.of(run, log)
  Report { text: all_lines(found, run, log, is_brief), outcome: found.outcome() }
}

fn all_lines(found: Summary, run: Run, log: [Command], is_brief: Bool) -> Text {
  wrong = found.wrong_plans
  var text = ""
  if not is_brief { text.add(injection_lines(run)) }
  for finding in found.findings {
    text.add(checkpoint_lines(finding, log, is_wrong: wrong.has(finding.position), is_brief))
  }

  for asked in found.asked_plans {
    text.add(asked_plan_lines(asked, is_wrong: wrong.has(asked.position)))
  }

  if not is_brief { text.add("\n{network_line(run)}") }
  if found.audit is some(audit) { text.add(audit_lines(audit, found.checkpoint_count)) }
  text.add(result_line(found))
  text.add(closing_warning(wrong))
  text
}

fn injection_lines(run: Run) -> Text {
  var text = ""
  for stuck in run.stuck_bits { text.add(stuck_line(stuck)) }
  for strike in run.strikes { text.add(strike_line(strike)) }
  if not text.is_empty() { text.add("\n") }
  text
}

fn stuck_line(stuck: StuckBit) -> Text {
  "Injected: bit {stuck.bit} of {stuck.replica.label}'s {stuck.field.name} stuck at {stuck.value} "
    + "from command {stuck.position}\n"
}

fn strike_line(strike: Strike) -> Text {
  flip = strike.flip
  "Injected: bit {flip.bit} of {flip.replica.label}'s {flip.field.name} after command "
    + "{flip.position} ({strike.before} became {strike.after})\n"
}

fn network_line(run: Run) -> Text {
  traffic = run.traffic
  "Network: {traffic.sent} frames in {run.ticks} ticks; {traffic.lost} lost, "
    + "{traffic.duplicated} duplicated, {traffic.damaged} damaged, {traffic.cut_off} cut off\n"
}

fn checkpoint_lines(
  finding: Finding,
  log: [Command],
  is_wrong: Bool,
  is_brief: Bool = false,
) -> Text {
  remarks = remark_lines(finding, log, is_wrong)
  lines = match finding.fate() {
    // A vote that's missing or outvoted gets a remark, so all three match where a plan has none.
    :released(_) if is_brief and remarks.is_empty() => return ""
    :released(plan) =>
      "released, {voters(finding.ballot, plan)} match\n  plan: {fields(plan)}\n{remarks}"
    :halted => "HALTED, all three replicas differ, so none is blamed\n{remarks}"
    :stalled => {
      waiting = finding.stragglers.map(waiting_line).join("")
      "STALLED, {stall_reason(finding.ballot)}\n{remarks}{waiting}"
    }
  }

  "Checkpoint at command {finding.position}: {lines}"
}

fn stall_reason(ballot: Ballot) -> Text {
  if ballot.has_mismatch() { return "two replicas differ, so neither is blamed" }
  "no replica had two votes to compare"
}

fn waiting_line(straggler: Straggler) -> Text {
  "  {straggler.replica.label} is still waiting at command {straggler.position}\n"
}

fn asked_plan_lines(asked: AskedPlan, is_wrong: Bool) -> Text {
  plan = asked.plan.map(state => fields(state)) else "not released"
  var text = "Plan after command {asked.position}: {plan}\n"
  if is_wrong { text.add(wrong_plan_line) }
  if asked.mismatch is some(ballot) { text.add(mismatch_lines(ballot)) }
  text
}

fn mismatch_lines(ballot: Ballot) -> Text {
  var text = ""
  for field in Field.all {
    values = ReplicaId.all.map(id => ballot.vote(id)?.get(field))
    known = values.filter_map(value => value)
    if known.min() != known.max() { text.add("  differs in {field.name}: {labeled(values)}\n") }
  }

  text
}

fn remark_lines(finding: Finding, log: [Command], is_wrong: Bool) -> Text {
  ballot = finding.ballot
  var text = ""
  if is_wrong { text.add(wrong_plan_line) }
  if ballot.vote_count() == 2 { text.add(missing_vote_line(finding)) }

  if finding.diagnosis is some(diagnosis) {
    text.add(diagnosis_lines(diagnosis, log))
  } else if ballot.has_mismatch() or finding.other_ballots.any(other => other.has_mismatch()) {
    text.add("  no diagnosis: the histories that differ never arrived\n")
  }

  if ballot.outvoted() is some(outvoted) {
    fate = if finding.is_restored {
      "and restored"
    } else {
      "but not restored: it never heard both of the others"
    }

    text.add("  {outvoted.label} was outvoted, {fate}\n")
  }

  for slip in finding.slips else [] { text.add(slip_line(slip, log)) }
  text
}

// A vote that's missing from the finding's ballot may still be on another replica's.
fn missing_vote_line(finding: Finding) -> Text {
  if finding.other_ballots.is_empty() {
    return "  no vote arrived from {voters(finding.ballot, none)}\n"
  }

  comparisons = Set.of(finding.other_ballots.map(comparison)).keys().join(", and that ")
  "  no replica heard all three votes, but another saw that {comparisons}\n"
}

// Returns "A and B match" or "A and B differ".
fn comparison(ballot: Ballot) -> Text {
  heard = names(ReplicaId.all.filter(id => ballot.vote(id) is not none))
  if ballot.has_mismatch() { "{heard} differ" } else { "{heard} match" }
}

fn diagnosis_lines(diagnosis: Diagnosis, log: [Command]) -> Text {
  earliest = diagnosis.earliest
  since = if diagnosis.since == 0 { "the start" } else { "command {diagnosis.since}" }
  var text = "  first difference since {since}: {difference_lines(earliest, log)}"
  missing = ReplicaId.all.filter(id => earliest.values[Int(id)] is none)
  if not missing.is_empty() {
    text.add("    {names(missing)}'s history didn't reach this search, and might differ earlier\n")
  }

  if diagnosis.blame is some(blame) and blame.drifted != earliest {
    text.add("  {blame.replica.label} was first the odd one out at ")
    text.add(difference_lines(blame.drifted, log))
  }

  text
}

fn difference_lines(difference: Difference, log: [Command]) -> Text {
  "command {difference.position} ({log[difference.position - 1]}), field {difference.field.name}\n"
    + "    {labeled(difference.values)}\n"
}

// Returns "A=5 C=7" for [5, none, 7].
fn labeled(values: [Int?]) -> Text {
  ReplicaId.all.filter_map(id => values[Int(id)].map(value => "{id.label}={value}")).join(" ")
}

fn slip_line(slip: Slip, log: [Command]) -> Text {
  "  {slip.replica.label} slipped at command {slip.position} ({log[slip.position - 1]}): "
    + "{slip.field.name}={slip.value}, not {slip.others_value}\n"
}

fn audit_lines(audit: Audit, interval_count: Size) -> Text {
  "Intervals audited: {audit.intervals_audited.with_commas()} of {interval_count.with_commas()}\n"
    + audit.tallies.map(tally_lines).join("")
}

fn tally_lines(counts: Tally) -> Text {
  var text = "  {counts.replica.label}: slipped {counts.slipped.with_commas()}, "
    + "outvoted {counts.outvoted.with_commas()}\n"
  for suspect in counts.failing_bits {
    text.add("    FAILING: bit {suspect.bit} of {suspect.field.name} looks stuck ")
    text.add("at {suspect.value} since command {suspect.since}\n")
  }

  text
}

fn result_line(found: Summary) -> Text {
  total = found.checkpoint_count.with_noun("plan", "plans")
  "Result: {found.released_count().with_commas()} of {total} released\n"
}

// This is empty if no plan was wrong.
fn closing_warning(wrong: Set<Size>) -> Text {
  first = wrong.keys().min() else return ""
  plans = wrong.size.with_noun("wrong plan", "wrong plans")
  "WARNING: {plans} released, the first at command {first}. "
    + "Two replicas reached the same wrong state, which no vote can catch.\n"
}

fn fields(state: State) -> Text {
  Field.all.map(field => "{field.name}={state.get(field)}").join(" ")
}

fn voters(ballot: Ballot, vote: State?) -> Text {
  names(ReplicaId.all.filter(id => ballot.vote(id) == vote))
}

// Returns "A", "A and B" or "A, B and C".
fn names(replicas: [ReplicaId]) -> Text {
  labels = replicas.map(id => id.label)
  if labels is [a, b, c] { "{a}, {b} and {c}" } else { labels.join(" and ") }
}
