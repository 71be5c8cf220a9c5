// Tests `--audit`: first the slips and the tally, and then the bits that look stuck.
import server/scenarios { run_command }
import ../main { expect_brief, plan_4, plan_5, plan_8, plan_12, with_tool }

test "the audit finds an error that was overwritten before the checkpoint" with scenarios {
  report = """
    Checkpoint at command 8: released, A, B and C match
      plan: {plan_8}
      first difference since command 4: command 5 (burn 600000), field last_burn
        A=379412 B=379413 C=379412
      B slipped at command 5 (burn 600000): last_burn=379413, not 379412
    Intervals audited: 3 of 3
      A: slipped 0, outvoted 0
      B: slipped 1, outvoted 0
      C: slipped 0, outvoted 0
    Result: 3 of 3 plans released
    """

  with_tool(() => { expect_brief("--audit --flip B:5:last_burn:0", 0, report) })
}

test "slips come in the order of the replicas, and are added up" with scenarios {
  report = """
    Checkpoint at command 4: released, A and C match
      plan: {plan_4}
      first difference since the start: command 2 (load 950000), field dry_mass
        A=1200000 B=1200001 C=1200000
      B was outvoted, and restored
      B slipped at command 2 (load 950000): dry_mass=1200001, not 1200000
    Checkpoint at command 8: released, A and C match
      plan: {plan_8}
      first difference since command 4: command 5 (burn 600000), field last_burn
        A=379412 B=379412 C=379413
      B was first the odd one out at command 6 (coast 47000), field dry_mass
        A=1200000 B=1200001 C=1200000
      B was outvoted, and restored
      B slipped at command 6 (coast 47000): dry_mass=1200001, not 1200000
      C slipped at command 5 (burn 600000): last_burn=379413, not 379412
    Intervals audited: 3 of 3
      A: slipped 0, outvoted 0
      B: slipped 2, outvoted 2
      C: slipped 1, outvoted 0
    Result: 3 of 3 plans released
    """

  with_tool(() => {
    expect_brief(
      "--audit --flip B:2:dry_mass:0 --flip B:6:dry_mass:0 --flip C:5:last_burn:0",
      0,
      report,
    )
  })
}

test "with a history missing, a difference is shown but counts against nobody" with scenarios {
  report = """
    Checkpoint at command 4: released, A and B match
      plan: {plan_4}
      no vote arrived from C
    Checkpoint at command 8: released, A and B match
      plan: {plan_8}
      no vote arrived from C
      first difference since command 4: command 5 (burn 600000), field last_burn
        A=379412 B=379413
        C's history didn't reach this search, and might differ earlier
    Checkpoint at command 12: released, A and B match
      plan: {plan_12}
      no vote arrived from C
    Intervals audited: 0 of 3
      A: slipped 0, outvoted 0
      B: slipped 0, outvoted 0
      C: slipped 0, outvoted 0
    Result: 3 of 3 plans released
    """

  with_tool(() => {
    expect_brief("--audit --flip B:5:last_burn:0 --outage C:0", 0, report)
  })
}

test "an interval is audited if the third history arrives, though its vote doesn't" with scenarios {
  options =
    "--audit --interval 12 --flip C:5:last_burn:0 --plan-at 5 --loss 50 --outage C:14 --seed 11"
  report = """
    Checkpoint at command 12: released, A and B match
      plan: {plan_12}
      no vote arrived from C
      first difference since the start: command 5 (burn 600000), field last_burn
        A=379412 B=379412 C=379413
      C slipped at command 5 (burn 600000): last_burn=379413, not 379412
    Plan after command 5: {plan_5}
    Intervals audited: 1 of 1
      A: slipped 0, outvoted 0
      B: slipped 0, outvoted 0
      C: slipped 1, outvoted 0
    Result: 1 of 1 plan released
    """

  with_tool(() => { expect_brief(options, 0, report) })
}

test "three different values are nobody's slip" with scenarios {
  options = "--audit --flip A:5:last_burn:0 --flip B:5:last_burn:1"
  report = """
    Checkpoint at command 8: released, A, B and C match
      plan: {plan_8}
      first difference since command 4: command 5 (burn 600000), field last_burn
        A=379413 B=379414 C=379412
    Intervals audited: 3 of 3
      A: slipped 0, outvoted 0
      B: slipped 0, outvoted 0
      C: slipped 0, outvoted 0
    Result: 3 of 3 plans released
    """

  with_tool(() => { expect_brief(options, 0, report) })
}

test "a halt counts against nobody, and keeps its exit code" with scenarios {
  report = """
    Checkpoint at command 4: released, A and C match
      plan: {plan_4}
      first difference since the start: command 1 (mass 1200000), field dry_mass
        A=1200000 B=1200001 C=1200000
      B was outvoted, and restored
      B slipped at command 1 (mass 1200000): dry_mass=1200001, not 1200000
    Checkpoint at command 8: released, A and C match
      plan: {plan_8}
      first difference since command 4: command 5 (burn 600000), field dry_mass
        A=1200000 B=1200001 C=1200000
      B was outvoted, and restored
      B slipped at command 5 (burn 600000): dry_mass=1200001, not 1200000
    Checkpoint at command 12: HALTED, all three replicas differ, so none is blamed
      first difference since command 8: command 9 (burn 330000), field dry_mass
        A=1200000 B=1200001 C=1200000
    Intervals audited: 2 of 3
      A: slipped 0, outvoted 0
      B: slipped 2, outvoted 2
        FAILING: bit 0 of dry_mass looks stuck at 1 since command 1
      C: slipped 0, outvoted 0
    Result: 2 of 3 plans released
    """

  with_tool(() => {
    expect_brief("--audit --stuck B:1:dry_mass:0:1 --flip A:11:clock:0", 1, report)
  })
}

test "the tally comes between the network and the result, with commas" with scenarios {
  with_tool(() => {
    // Two bits take turns, so that neither looks stuck.
    flips = List.filled_by(1_000, index => "--flip B:{index + 1}:clock:{index % 2}").join(" ")
    result = run_command("--audit --interval 1 {flips}", input: "load 1\n".repeat(1_001))
    expect result.exit_code == 0
      and result.stdout.ends_with(
        " 0 cut off\n"
          + "Intervals audited: 1,001 of 1,001\n"
          + "  A: slipped 0, outvoted 0\n"
          + "  B: slipped 1,000, outvoted 1,000\n"
          + "  C: slipped 0, outvoted 0\n"
          + "Result: 1,001 of 1,001 plans released\n"
      )
  })
}

fn expect_failing(faults: Str, exit_code: u8, guesses: [Str]) {
  result = run_command("log --audit {faults}")
  expect result.exit_code == exit_code
  expect result.stdout.lines().filter_map(line => line.strip_prefix("    FAILING: ")) == guesses
}

test "a stuck bit is found once the network recovers, and the exit code is 4" with scenarios {
  report = """
    Checkpoint at command 8: released, A, B and C match
      plan: {plan_8}
      first difference since command 4: command 5 (burn 600000), field last_burn
        A=379412 B=379413 C=379412
      B slipped at command 5 (burn 600000): last_burn=379413, not 379412
    Checkpoint at command 12: released, A and C match
      plan: {plan_12}
      first difference since command 8: command 9 (burn 330000), field last_burn
        A=149794 B=149795 C=149794
      B was outvoted, and restored
      B slipped at command 9 (burn 330000): last_burn=149795, not 149794
    Intervals audited: 3 of 3
      A: slipped 0, outvoted 0
      B: slipped 2, outvoted 1
        FAILING: bit 0 of last_burn looks stuck at 1 since command 5
      C: slipped 0, outvoted 0
    Result: 3 of 3 plans released
    """

  with_tool(() => {
    expect_brief(
      "--audit --stuck B:5:last_burn:0:1 --loss 30 --delay 5 --outage C:0-100",
      4,
      report,
    )
  })
}

test "a stuck bit is missed unless it shows twice, and alone" with scenarios {
  with_tool(() => {
    expect_failing("--stuck A:1:dry_mass:7:0", 4, [
      "bit 7 of dry_mass looks stuck at 0 since command 1",
    ])
    expect_failing("--stuck A:1:dry_mass:7:0 --interval 12", 0, [])
    expect_failing("--stuck A:1:dry_mass:7:0 --stuck A:1:dry_mass:0:1", 0, [])
  })
}

test "failing bits are listed by field, and then by bit" with scenarios {
  // Each bit is wrong at two commands, and then stays as the healthy replicas have it.
  log =
    "engine 0\nengine 0\nengine 1\nmass 0\nmass 0\nmass 4\nmass 4\nmass 4\nmass 5\nload 0\nload 0"
  faults = ["1:exhaust_speed:0", "4:dry_mass:2", "7:dry_mass:0", "10:clock:63"].map(
    place => "--stuck C:{place}:1"
  )
  with_tool(() => {
    expect run_command("--audit --interval 1 {faults.join(" ")}", input: log).stdout.contains(
      "  C: slipped 8, outvoted 8\n"
        + "    FAILING: bit 63 of clock looks stuck at 1 since command 10\n"
        + "    FAILING: bit 0 of dry_mass looks stuck at 1 since command 7\n"
        + "    FAILING: bit 2 of dry_mass looks stuck at 1 since command 4\n"
        + "    FAILING: bit 0 of exhaust_speed looks stuck at 1 since command 1\n"
    )
  })
}

test "flips can look like a stuck bit, from the first slip after which it held" with scenarios {
  report = """
    Checkpoint at command 4: released, A and C match
      plan: {plan_4}
      first difference since the start: command 2 (load 950000), field dry_mass
        A=1200000 B=1200001 C=1200000
      B was outvoted, and restored
      B slipped at command 2 (load 950000): dry_mass=1200001, not 1200000
    Checkpoint at command 8: released, A and C match
      plan: {plan_8}
      first difference since command 4: command 6 (coast 47000), field dry_mass
        A=1200000 B=1200001 C=1200000
      B was outvoted, and restored
      B slipped at command 6 (coast 47000): dry_mass=1200001, not 1200000
    Checkpoint at command 12: released, A and C match
      plan: {plan_12}
      first difference since command 8: command 9 (burn 330000), field dry_mass
        A=1200000 B=1200001 C=1200000
      B was outvoted, and restored
      B slipped at command 9 (burn 330000): dry_mass=1200001, not 1200000
    Intervals audited: 3 of 3
      A: slipped 0, outvoted 0
      B: slipped 3, outvoted 3
        FAILING: bit 0 of dry_mass looks stuck at 1 since command 6
      C: slipped 0, outvoted 0
    Result: 3 of 3 plans released
    """

  with_tool(() => {
    expect_brief(
      "--audit --flip B:2:dry_mass:0 --flip B:6:dry_mass:0 --flip B:9:dry_mass:0",
      4,
      report,
    )
  })
}

test "two machines with the same error make the healthy one slip, and the exit code stays 3"
    with scenarios {
  with_tool(() => {
    result =
      run_command("log --audit --stuck A:1:clock:0:1 --stuck C:1:clock:0:1 --stuck B:5:fuel:63:1")
    expect result.stdout.contains("  B slipped at command 1 (mass 1200000): clock=0, not 1\n")
    expect result.exit_code == 3 and result.stdout.contains("FAILING: bit 63 of fuel")
  })
}

test "two machines with the same error can get the healthy one called failing" with scenarios {
  flips = ["A:5", "B:5", "A:9", "B:9"].map(place => "--flip {place}:last_burn:40").join(" ")
  report = """
    Checkpoint at command 8: released, A, B and C match
      plan: {plan_8}
      first difference since command 4: command 5 (burn 600000), field last_burn
        A=1099512007188 B=1099512007188 C=379412
      C slipped at command 5 (burn 600000): last_burn=379412, not 1099512007188
    Checkpoint at command 12: released, A, B and C match
      plan: {plan_12}
      first difference since command 8: command 9 (burn 330000), field last_burn
        A=1099511777570 B=1099511777570 C=149794
      C slipped at command 9 (burn 330000): last_burn=149794, not 1099511777570
    Intervals audited: 3 of 3
      A: slipped 0, outvoted 0
      B: slipped 0, outvoted 0
      C: slipped 2, outvoted 0
        FAILING: bit 40 of last_burn looks stuck at 0 since command 5
    Result: 3 of 3 plans released
    """

  with_tool(() => { expect_brief("--audit {flips}", 4, report) })
}
