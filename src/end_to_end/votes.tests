// Tests who is outvoted and restored, and when release halts or stalls.
import server/scenarios { CommandResult, run_command }
import ../main { expect_brief, expect_verdicts, plan_4, plan_8, plan_12, with_tool }

test "a replica whose damage makes it refuse a burn is outvoted" with scenarios {
  with_tool(() => {
    stdout = run_command("log --flip C:6:fuel:63").stdout
    expect stdout.contains("command 6 (coast 47000), field fuel\n")
    expect stdout.contains("C was outvoted, and restored\n")
    expect stdout.ends_with("3 of 3 plans released\n")
  })
}

test "an outvoted replica is restored if it stays in reach, and otherwise the report says why not"
    with scenarios {
  with_tool(() => {
    // C's vote reaches only B before C is cut off.
    faults = "--interval 1 --flip A:1:fuel:0 --loss 30 --outage C:3 --seed 1"
    stdout = run_command(faults, input: "load 8\nload 8").stdout
    expect stdout.contains("  A was outvoted, and restored\n")

    // A is back just long enough for its vote to reach B.
    brief_return = "log --flip A:2:fuel:3 --outage A:0-20 --outage A:22 --outage C:7"
    expect run_command(brief_return).stdout
      .contains("  A was outvoted, but not restored: it never heard both of the others\n")
  })
}

test "a run in which no votes differ sends just the replicas' own votes" with scenarios {
  report = """
    Checkpoint at command 4: released, A, B and C match
      plan: {plan_4}
    Checkpoint at command 8: released, A and B match
      plan: {plan_8}
      no vote arrived from C
    Checkpoint at command 12: released, A and B match
      plan: {plan_12}
      no vote arrived from C

    Network: 40 frames in 30 ticks; 0 lost, 0 duplicated, 0 damaged, 26 cut off
    Result: 3 of 3 plans released
    """

  with_tool(() => {
    expect run_command("log --outage A:0-20 --outage C:7") == CommandResult { stdout: "{report}\n" }

    faults = "--loss 20 --damage 10 --duplication 10 --outage A:0-900 --outage C:1500"
    stdout = run_command("--interval 1 {faults}", input: "load 1000000000000\n".repeat(200)).stdout
    expect stdout.contains(
      "Network: 1583 frames in 1108 ticks; 318 lost, 144 duplicated, 75 damaged, 689 cut off\n"
    )
  })
}

// A misses C's votes, since C is lost for good before A is back.
test "a replica that missed the third's vote gets it from its peer" with scenarios {
  (bad, healthy) = each(("A", "B"), ("B", "A"))
  with_tool(() => {
    expect_verdicts("--flip {bad}:2:fuel:3 --outage A:0-20 --outage C:7", 0, [
      "Checkpoint at command 4: released, {healthy} and C match",
      "  {bad} was outvoted, and restored",
      "Checkpoint at command 8: released, A and B match",
      "Checkpoint at command 12: released, A and B match",
    ])
  })
}

test "a vote that's passed on is reported like any other, and comes with no history"
    with scenarios {
  with_tool(() => {
    expect run_command("log --flip A:2:fuel:3 --outage A:0-20 --outage C:7").stdout.contains(
      "delta_v=0 last_burn=0\n"
        + "  first difference since the start: command 2 (load 950000), field fuel\n"
        + "    A=950008 B=950000\n"
        + "    C's history didn't reach this search, and might differ earlier\n"
        + "  A was outvoted, and restored\n"
    )
  })
}

test "a replica is restored as far as its peer has the third's votes, and no further"
    with scenarios {
  faults = "--flip A:2:fuel:3 --flip A:6:clock:0 --outage A:0-20"
  with_tool(() => {
    expect_verdicts("{faults} --outage C:12", 0, [
      "Checkpoint at command 4: released, B and C match",
      "  A was outvoted, and restored",
      "Checkpoint at command 8: released, B and C match",
      "  A was outvoted, and restored",
      "Checkpoint at command 12: released, A and B match",
    ])

    expect_verdicts("{faults} --outage C:7", 1, [
      "Checkpoint at command 4: released, B and C match",
      "  A was outvoted, and restored",
      "Checkpoint at command 8: STALLED, two replicas differ, so neither is blamed",
    ])
  })
}

test "a vote that some replica heard isn't reported as missing" with scenarios {
  with_tool(() => {
    faults = "--flip B:1:fuel:0 --loss 30 --outage A:5 --outage B:5 --seed 11"
    stdout = run_command(faults, input: "load 8").stdout
    expect stdout.contains("    B=9 C=8\n") and not stdout.contains("no vote arrived from B")
  })
}

test "three that differ halt, though two of them were never in touch" with scenarios {
  with_tool(() => {
    expect_verdicts("--flip A:2:fuel:3 --flip B:3:clock:0 --outage A:0-20 --outage C:7", 1, [
      "Checkpoint at command 4: HALTED, all three replicas differ, so none is blamed",
    ])
  })
}

test "a stall names the replicas that are waiting at an earlier checkpoint" with scenarios {
  options = "--flip A:2:fuel:3 --delay 2 --outage C:6 --seed 5"
  report = """
    Checkpoint at command 4: released, B and C match
      plan: {plan_4}
      no replica heard all three votes, but another saw that A and B differ
      first difference since the start: command 2 (load 950000), field fuel
        A=950008 B=950000
        C's history didn't reach this search, and might differ earlier
    Checkpoint at command 8: STALLED, no replica had two votes to compare
      A is still waiting at command 4
      B is still waiting at command 4
    Result: 1 of 3 plans released
    """

  with_tool(() => { expect_brief(options, 1, report) })
}
