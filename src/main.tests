// These tests run the real main on a simulated machine.
import server/scenarios { CommandResult, run_command }

const transfer: [u8] = embed "../examples/transfer.txt"

// The sample log's right plan after each of these commands.
const plan_4 =
  "clock=18900 dry_mass=1200000 fuel=950000 exhaust_speed=3100000 delta_v=0 last_burn=0"

const plan_5 =
  "clock=18900 dry_mass=1200000 fuel=570588 exhaust_speed=3100000 delta_v=600000 last_burn=379412"

const plan_6 =
  "clock=65900 dry_mass=1200000 fuel=570588 exhaust_speed=3100000 delta_v=600000 last_burn=379412"

const plan_7 =
  "clock=65900 dry_mass=1200000 fuel=282047 exhaust_speed=3100000 delta_v=1150000 last_burn=288541"

const plan_8 =
  "clock=129900 dry_mass=1200000 fuel=282047 exhaust_speed=3100000 delta_v=1150000 last_burn=288541"

const plan_9 =
  "clock=129900 dry_mass=1200000 fuel=132253 exhaust_speed=3100000 delta_v=1480000 last_burn=149794"

const plan_12 =
  "clock=172900 dry_mass=1200000 fuel=125005 exhaust_speed=2200000 delta_v=1492000 last_burn=7248"

fn with_tool(scene: fn()) {
  scenarios.run(main, autostart: false, files: [("log", transfer.utf8_lossy())], scene)
}

test "the log comes from a file or from standard input" with scenarios {
  with_tool(() => {
    expect run_command("log").exit_code == 0
    expect run_command("", input: transfer.utf8_lossy()) == run_command("log")
  })
}

test "a log that's missing or wrong is rejected" with scenarios {
  with_tool(() => {
    expect run_command("x")
      == CommandResult { exit_code: 2, stderr: "drift: \"x\": no such file or folder\n" }
    expect run_command("", input: "").stderr == "drift: the log has no commands\n"
    expect run_command("", input: "fly 5").stderr
      == "drift: line 1: expected a command (mass, engine, load, burn, coast) "
        + "and a whole number from 0 to 10^15\n"
    expect run_command("", input: "load 5\nburn 1") == CommandResult {
      exit_code: 2,
      stderr: "drift: line 2: a burn needs a mass and an engine first\n",
    }
  })
}

test "a burn that only looks as if it follows a comment isn't left out" with scenarios {
  (log, number, code) = each(
    ("mass 1000\nload 1000\nengine 1000 # x\u{2028}burn 5\n", 3, "U+2028"),
    ("mass 1000\nload 1000\n\nengine 1000\n# trim\u{c}burn 5\n", 5, "U+000C"),
  )
  with_tool(() => {
    expect run_command("", input: log) == CommandResult {
      exit_code: 2,
      stderr: "drift: line {number}: the comment has {code}, "
        + "which can look like a line break and hide a command\n",
    }
  })
}

const repaired = """
  Injected: bit 12 of B's fuel after command 6 (570588 became 566492)

  Checkpoint at command 4: released, A, B and C match
    plan: {plan_4}
  Checkpoint at command 8: released, A and C match
    plan: {plan_8}
    first difference since command 4: command 6 (coast 47000), field fuel
      A=570588 B=566492 C=570588
    B was outvoted, and restored
  Checkpoint at command 12: released, A, B and C match
    plan: {plan_12}

  Network: 30 frames in 33 ticks; 3 lost, 0 duplicated, 0 damaged, 0 cut off
  Result: 3 of 3 plans released
  """

test "a flipped bit is traced and repaired" with scenarios {
  with_tool(() => {
    expect run_command("log --flip B:6:fuel:12 --loss 20 --delay 5")
      == CommandResult { stdout: "{repaired}\n" }
  })
}

test "a run in which no votes differ sends just the replicas' own votes" with scenarios {
  report = """
    Checkpoint at command 4: released, A, B and C match
      plan: {plan_4}
    Checkpoint at command 8: released, A and B match
      plan: {plan_8}
      no vote arrived from C
    Checkpoint at command 12: released, A and B match
      plan: {plan_12}
      no vote arrived from C

    Network: 40 frames in 30 ticks; 0 lost, 0 duplicated, 0 damaged, 26 cut off
    Result: 3 of 3 plans released
    """

  with_tool(() => {
    expect run_command("log --outage A:0-20 --outage C:7") == CommandResult { stdout: "{report}\n" }

    faults = "--loss 20 --damage 10 --duplication 10 --outage A:0-900 --outage C:1500"
    stdout = run_command("--interval 1 {faults}", input: "load 1000000000000\n".repeat(200)).stdout
    expect stdout.contains(
      "Network: 1583 frames in 1108 ticks; 318 lost, 144 duplicated, 75 damaged, 689 cut off\n"
    )
  })
}

fn expect_ending(options: Str, exit_code: u8, ending: Str) {
  result = run_command("log {options}")
  expect result.exit_code == exit_code and result.stdout.ends_with("{ending}\n")
}

test "the exit code says how the run ended" with scenarios {
  with_tool(() => {
    expect_ending("--interval 100 --outage C:0", 0, "1 of 1 plan released")
    expect_ending("--flip A:5:fuel:3 --flip C:7:clock:0", 1, "1 of 3 plans released")
    expect_ending("--flip A:9:fuel:3 --outage C:0", 1, "2 of 3 plans released")
    expect_ending("--damage 100", 1, "0 of 3 plans released")
    expect_ending("--flip A:6:fuel:1 --flip C:6:fuel:1", 3, "which no vote can catch.")
  })
}

test "a replica whose damage makes it refuse a burn is outvoted" with scenarios {
  with_tool(() => {
    stdout = run_command("log --flip C:6:fuel:63").stdout
    expect stdout.contains("command 6 (coast 47000), field fuel\n")
    expect stdout.contains("C was outvoted, and restored\n")
    expect stdout.ends_with("3 of 3 plans released\n")
  })
}

test "of two partial diagnoses of one command, the one with the first field is printed"
    with scenarios {
  with_tool(() => {
    faults = "--flip A:1:fuel:0 --flip C:1:clock:0 --loss 30 --outage A:5 --outage C:5 --seed 3"
    stdout = run_command(faults, input: "load 8").stdout
    expect stdout.contains("command 1 (load 8), field clock\n    A=0 C=1\n")
  })
}

test "the history of a replica that missed the mismatch is searched too" with scenarios {
  with_tool(() => {
    // B's vote and history reach only C before B is cut off. A and C stay in touch.
    faults = "--flip A:1:dry_mass:0 --flip B:2:fuel:0 --loss 30 --outage B:7 --seed 12"
    stdout = run_command(faults, input: "mass 8\nmass 16").stdout
    expect stdout.contains("command 1 (mass 8), field dry_mass\n    A=9 B=8 C=8\n")
  })
}

test "a mismatch is reported, though the replicas that released the plan missed it" with scenarios {
  with_tool(() => {
    faults = "--flip B:1:fuel:0 --loss 30 --outage B:3 --seed 6"
    expect run_command(faults, input: "load 8").stdout.contains(
      "  no replica heard all three votes, but another saw that A and B differ\n"
        + "  no diagnosis: the histories that differ never arrived\n"
    )
  })
}

test "a vote that some replica heard isn't reported as missing" with scenarios {
  with_tool(() => {
    faults = "--flip B:1:fuel:0 --loss 30 --outage A:5 --outage B:5 --seed 11"
    stdout = run_command(faults, input: "load 8").stdout
    expect stdout.contains("    B=9 C=8\n") and not stdout.contains("no vote arrived from B")
  })
}

test "an outvoted replica is restored if it stays in reach, and otherwise the report says why not"
    with scenarios {
  with_tool(() => {
    // C's vote reaches only B before C is cut off.
    faults = "--interval 1 --flip A:1:fuel:0 --loss 30 --outage C:3 --seed 1"
    stdout = run_command(faults, input: "load 8\nload 8").stdout
    expect stdout.contains("  A was outvoted, and restored\n")

    // A is back just long enough for its vote to reach B.
    brief_return = "log --flip A:2:fuel:3 --outage A:0-20 --outage A:22 --outage C:7"
    expect run_command(brief_return).stdout
      .contains("  A was outvoted, but not restored: it never heard both of the others\n")
  })
}

// Checks the exit code, and the lines that give each checkpoint's verdict and who was outvoted.
fn expect_verdicts(options: Str, exit_code: u8, verdicts: [Str]) {
  result = run_command("log {options}")
  expect result.exit_code == exit_code
  expect result.stdout.lines()
      .filter(line => line.starts_with("Checkpoint") or line.contains("outvoted"))
    == verdicts
}

// A misses C's votes, since C is lost for good before A is back.
test "a replica that missed the third's vote gets it from its peer" with scenarios {
  (bad, healthy) = each(("A", "B"), ("B", "A"))
  with_tool(() => {
    expect_verdicts("--flip {bad}:2:fuel:3 --outage A:0-20 --outage C:7", 0, [
      "Checkpoint at command 4: released, {healthy} and C match",
      "  {bad} was outvoted, and restored",
      "Checkpoint at command 8: released, A and B match",
      "Checkpoint at command 12: released, A and B match",
    ])
  })
}

test "a vote that's passed on is reported like any other, and comes with no history"
    with scenarios {
  with_tool(() => {
    expect run_command("log --flip A:2:fuel:3 --outage A:0-20 --outage C:7").stdout.contains(
      "delta_v=0 last_burn=0\n"
        + "  first difference since the start: command 2 (load 950000), field fuel\n"
        + "    A=950008 B=950000\n"
        + "    C's history didn't reach this search, and might differ earlier\n"
        + "  A was outvoted, and restored\n"
    )
  })
}

test "a replica is restored as far as its peer has the third's votes, and no further"
    with scenarios {
  faults = "--flip A:2:fuel:3 --flip A:6:clock:0 --outage A:0-20"
  with_tool(() => {
    expect_verdicts("{faults} --outage C:12", 0, [
      "Checkpoint at command 4: released, B and C match",
      "  A was outvoted, and restored",
      "Checkpoint at command 8: released, B and C match",
      "  A was outvoted, and restored",
      "Checkpoint at command 12: released, A and B match",
    ])

    expect_verdicts("{faults} --outage C:7", 1, [
      "Checkpoint at command 4: released, B and C match",
      "  A was outvoted, and restored",
      "Checkpoint at command 8: STALLED, two replicas differ, so neither is blamed",
    ])
  })
}

test "three that differ halt, though two of them were never in touch" with scenarios {
  with_tool(() => {
    expect_verdicts("--flip A:2:fuel:3 --flip B:3:clock:0 --outage A:0-20 --outage C:7", 1, [
      "Checkpoint at command 4: HALTED, all three replicas differ, so none is blamed",
    ])
  })
}

test "a wrong plan that follows another is marked too" with scenarios {
  with_tool(() => {
    stdout = run_command("log --flip A:6:fuel:1 --flip C:6:fuel:1").stdout
    expect stdout.contains("last_burn=7248\n  WARNING: this plan is wrong\n")
    expect stdout.contains("WARNING: 2 wrong plans released, the first at command 8. ")
  })
}

test "different errors that make two replicas skip a burn aren't called the same" with scenarios {
  with_tool(() => {
    log = "mass 1000\nload 1000\nengine 1000\nburn 100\nmass 1000\nengine 1000"
    faults = "--interval 6 --flip A:3:dry_mass:63 --flip B:3:exhaust_speed:63"
    result = run_command(faults, input: log)
    expect result.exit_code == 3
    expect result.stdout.ends_with(
      "Two replicas reached the same wrong state, which no vote can catch.\n"
    )
  })
}

test "two replicas that had to refuse a burn still vote, and outvote the healthy one"
    with scenarios {
  with_tool(() => {
    result = run_command("log --interval 5 --flip A:8:exhaust_speed:63 --flip B:8:exhaust_speed:21")
    expect result.exit_code == 3 and result.stdout.contains("C was outvoted, and restored\n")
    checkpoints = result.stdout.split_text("Checkpoint at command ").list()
    expect checkpoints
        .filter(lines => lines.contains("this plan is wrong"))
        .map(lines => lines.cut(':').0)
      == ["10", "12"]
  })
}

test "a burn that the formula overstates is rejected, but its two halves aren't" with scenarios {
  with_tool(() => {
    craft = "mass 1000\nload 9000\nengine 1000\n"
    expect run_command("", input: "{craft}burn 1700\n") == CommandResult {
      exit_code: 2,
      stderr: "drift: line 4: the burn needs more fuel than is left\n",
    }

    expect run_command("", input: "{craft}burn 850\nburn 850\n").exit_code == 0
  })
}

test "the seed decides the random faults" with scenarios {
  with_tool(() => {
    faults = "log --random-flips 2 --interval 12 --loss 30 --duplication 30 --damage 30 --delay 9"
    first = run_command("{faults} --seed 7")
    expect first.stdout.count("Injected") == 2
    expect run_command("{faults} --seed 7") == first
    expect run_command("{faults} --seed 8") != first
  })
}

test "each network option causes its own kind of fault, and no other" with scenarios {
  (option, kind) = each(
    ("--loss 50", "lost"),
    ("--duplication 50", "duplicated"),
    ("--damage 50", "damaged"),
    ("--outage C:0-9", "cut off"),
  )
  audit = each("", "--audit")
  with_tool(() => {
    stdout = run_command("log {option} {audit}").stdout
    for counted in ["lost", "duplicated", "damaged", "cut off"] {
      expect stdout.contains(" 0 {counted}") == (counted != kind)
    }
  })
}

test "a fault that makes no sense is rejected" with scenarios {
  options = each(
    "--flip B:0:fuel:1",
    "--flip B:13:fuel:1",
    "--flip B:6:oil:1",
    "--stuck B:0:fuel:1:1",
    "--stuck B:13:fuel:1:1",
    "--stuck D:6:fuel:1:1",
    "--stuck B:6:oil:1:1",
    "--stuck B:6:fuel:64:1",
    "--stuck B:6:fuel:1:2",
    "--stuck B:6:fuel:1",
    "--stuck B:6:fuel:1:1:1",
    "--stuck B:2:fuel:3:1 --stuck B:6:fuel:3:0",
    "--stuck B:2:fuel:3:1 --stuck A:2:fuel:3:1 --stuck b:2:fuel:3:1",
    "--outage C:4-2",
    "--loss 101",
    "--delay 0",
    "--interval 0",
  )

  with_tool(() => {
    result = run_command("log {options}")
    expect result.exit_code == 2 and result.stdout == ""
    expect result.stderr.starts_with("drift: {options.cut(' ').0} ")
  })
}

test "a stuck bit is listed before the flips, and traced like one" with scenarios {
  report = """
    Injected: bit 3 of B's fuel stuck at 1 from command 2
    Injected: bit 0 of A's last_burn after command 9 (149794 became 149795)

    Checkpoint at command 4: released, A and C match
      plan: {plan_4}
      first difference since the start: command 2 (load 950000), field fuel
        A=950000 B=950008 C=950000
      B was outvoted, and restored
    Checkpoint at command 8: released, A, B and C match
      plan: {plan_8}
    Checkpoint at command 12: released, A, B and C match
      plan: {plan_12}

    Network: 48 frames in 14 ticks; 0 lost, 0 duplicated, 0 damaged, 0 cut off
    Result: 3 of 3 plans released
    """

  with_tool(() => {
    expect run_command("log --flip A:9:last_burn:0 --stuck B:2:fuel:3:1")
      == CommandResult { stdout: "{report}\n" }
  })
}

test "stuck bits are listed in the order given, even if the run halts before them" with scenarios {
  with_tool(() => {
    faults = "--stuck C:12:fuel:3:0 --stuck B:2:fuel:3:1 --stuck B:1:fuel:0:0 --stuck C:1:clock:3:1"
    expect run_command("log {faults}").stdout.lines()[..6] == [
      "Injected: bit 3 of C's fuel stuck at 0 from command 12",
      "Injected: bit 3 of B's fuel stuck at 1 from command 2",
      "Injected: bit 0 of B's fuel stuck at 0 from command 1",
      "Injected: bit 3 of C's clock stuck at 1 from command 1",
      "",
      "Checkpoint at command 4: HALTED, all three replicas differ, so none is blamed",
    ]
  })
}

test "a brief report of an uneventful run is just its result" with scenarios {
  with_tool(() => {
    expect run_command("log --brief --flip B:5:last_burn:0 --stuck A:1:fuel:63:0")
      == CommandResult { stdout: "Result: 3 of 3 plans released\n" }
  })
}

test "a brief report keeps a wrong plan that all three match on, and a bare stall" with scenarios {
  with_tool(() => {
    expect_verdicts("--brief --flip A:9:clock:0 --flip B:9:clock:0 --flip C:9:clock:0", 3, [
      "Checkpoint at command 12: released, A, B and C match",
    ])

    expect_verdicts("--brief --loss 100", 1, [
      "Checkpoint at command 4: STALLED, no replica had two votes to compare",
    ])
  })
}

test "the audit finds an error that was overwritten before the checkpoint" with scenarios {
  report = """
    Checkpoint at command 8: released, A, B and C match
      plan: {plan_8}
      first difference since command 4: command 5 (burn 600000), field last_burn
        A=379412 B=379413 C=379412
      B slipped at command 5 (burn 600000): last_burn=379413, not 379412
    Intervals audited: 3 of 3
      A: slipped 0, outvoted 0
      B: slipped 1, outvoted 0
      C: slipped 0, outvoted 0
    Result: 3 of 3 plans released
    """

  with_tool(() => { expect_brief("--audit --flip B:5:last_burn:0", 0, report) })
}

test "slips come in the order of the replicas, and are added up" with scenarios {
  report = """
    Checkpoint at command 4: released, A and C match
      plan: {plan_4}
      first difference since the start: command 2 (load 950000), field dry_mass
        A=1200000 B=1200001 C=1200000
      B was outvoted, and restored
      B slipped at command 2 (load 950000): dry_mass=1200001, not 1200000
    Checkpoint at command 8: released, A and C match
      plan: {plan_8}
      first difference since command 4: command 5 (burn 600000), field last_burn
        A=379412 B=379412 C=379413
      B was first the odd one out at command 6 (coast 47000), field dry_mass
        A=1200000 B=1200001 C=1200000
      B was outvoted, and restored
      B slipped at command 6 (coast 47000): dry_mass=1200001, not 1200000
      C slipped at command 5 (burn 600000): last_burn=379413, not 379412
    Intervals audited: 3 of 3
      A: slipped 0, outvoted 0
      B: slipped 2, outvoted 2
      C: slipped 1, outvoted 0
    Result: 3 of 3 plans released
    """

  with_tool(() => {
    expect_brief(
      "--audit --flip B:2:dry_mass:0 --flip B:6:dry_mass:0 --flip C:5:last_burn:0",
      0,
      report,
    )
  })
}

test "with a history missing, a difference is shown but counts against nobody" with scenarios {
  report = """
    Checkpoint at command 4: released, A and B match
      plan: {plan_4}
      no vote arrived from C
    Checkpoint at command 8: released, A and B match
      plan: {plan_8}
      no vote arrived from C
      first difference since command 4: command 5 (burn 600000), field last_burn
        A=379412 B=379413
        C's history didn't reach this search, and might differ earlier
    Checkpoint at command 12: released, A and B match
      plan: {plan_12}
      no vote arrived from C
    Intervals audited: 0 of 3
      A: slipped 0, outvoted 0
      B: slipped 0, outvoted 0
      C: slipped 0, outvoted 0
    Result: 3 of 3 plans released
    """

  with_tool(() => {
    expect_brief("--audit --flip B:5:last_burn:0 --outage C:0", 0, report)
  })
}

test "the tally comes between the network and the result, with commas" with scenarios {
  with_tool(() => {
    // Two bits take turns, so that neither looks stuck.
    flips = List.filled_by(1_000, index => "--flip B:{index + 1}:clock:{index % 2}").join(" ")
    result = run_command("--audit --interval 1 {flips}", input: "load 1\n".repeat(1_001))
    expect result.exit_code == 0
      and result.stdout.ends_with(
        " 0 cut off\n"
          + "Intervals audited: 1,001 of 1,001\n"
          + "  A: slipped 0, outvoted 0\n"
          + "  B: slipped 1,000, outvoted 1,000\n"
          + "  C: slipped 0, outvoted 0\n"
          + "Result: 1,001 of 1,001 plans released\n"
      )
  })
}

test "a stuck bit is found once the network recovers, and the exit code is 4" with scenarios {
  report = """
    Checkpoint at command 8: released, A, B and C match
      plan: {plan_8}
      first difference since command 4: command 5 (burn 600000), field last_burn
        A=379412 B=379413 C=379412
      B slipped at command 5 (burn 600000): last_burn=379413, not 379412
    Checkpoint at command 12: released, A and C match
      plan: {plan_12}
      first difference since command 8: command 9 (burn 330000), field last_burn
        A=149794 B=149795 C=149794
      B was outvoted, and restored
      B slipped at command 9 (burn 330000): last_burn=149795, not 149794
    Intervals audited: 3 of 3
      A: slipped 0, outvoted 0
      B: slipped 2, outvoted 1
        FAILING: bit 0 of last_burn looks stuck at 1 since command 5
      C: slipped 0, outvoted 0
    Result: 3 of 3 plans released
    """

  with_tool(() => {
    expect_brief(
      "--audit --stuck B:5:last_burn:0:1 --loss 30 --delay 5 --outage C:0-100",
      4,
      report,
    )
  })
}

test "flips can look like a stuck bit, from the first slip after which it held" with scenarios {
  report = """
    Checkpoint at command 4: released, A and C match
      plan: {plan_4}
      first difference since the start: command 2 (load 950000), field dry_mass
        A=1200000 B=1200001 C=1200000
      B was outvoted, and restored
      B slipped at command 2 (load 950000): dry_mass=1200001, not 1200000
    Checkpoint at command 8: released, A and C match
      plan: {plan_8}
      first difference since command 4: command 6 (coast 47000), field dry_mass
        A=1200000 B=1200001 C=1200000
      B was outvoted, and restored
      B slipped at command 6 (coast 47000): dry_mass=1200001, not 1200000
    Checkpoint at command 12: released, A and C match
      plan: {plan_12}
      first difference since command 8: command 9 (burn 330000), field dry_mass
        A=1200000 B=1200001 C=1200000
      B was outvoted, and restored
      B slipped at command 9 (burn 330000): dry_mass=1200001, not 1200000
    Intervals audited: 3 of 3
      A: slipped 0, outvoted 0
      B: slipped 3, outvoted 3
        FAILING: bit 0 of dry_mass looks stuck at 1 since command 6
      C: slipped 0, outvoted 0
    Result: 3 of 3 plans released
    """

  with_tool(() => {
    expect_brief(
      "--audit --flip B:2:dry_mass:0 --flip B:6:dry_mass:0 --flip B:9:dry_mass:0",
      4,
      report,
    )
  })
}

test "a halt counts against nobody, and keeps its exit code" with scenarios {
  report = """
    Checkpoint at command 4: released, A and C match
      plan: {plan_4}
      first difference since the start: command 1 (mass 1200000), field dry_mass
        A=1200000 B=1200001 C=1200000
      B was outvoted, and restored
      B slipped at command 1 (mass 1200000): dry_mass=1200001, not 1200000
    Checkpoint at command 8: released, A and C match
      plan: {plan_8}
      first difference since command 4: command 5 (burn 600000), field dry_mass
        A=1200000 B=1200001 C=1200000
      B was outvoted, and restored
      B slipped at command 5 (burn 600000): dry_mass=1200001, not 1200000
    Checkpoint at command 12: HALTED, all three replicas differ, so none is blamed
      first difference since command 8: command 9 (burn 330000), field dry_mass
        A=1200000 B=1200001 C=1200000
    Intervals audited: 2 of 3
      A: slipped 0, outvoted 0
      B: slipped 2, outvoted 2
        FAILING: bit 0 of dry_mass looks stuck at 1 since command 1
      C: slipped 0, outvoted 0
    Result: 2 of 3 plans released
    """

  with_tool(() => {
    expect_brief("--audit --stuck B:1:dry_mass:0:1 --flip A:11:clock:0", 1, report)
  })
}

fn expect_failing(faults: Str, exit_code: u8, guesses: [Str]) {
  result = run_command("log --audit {faults}")
  expect result.exit_code == exit_code
  expect result.stdout.lines().filter_map(line => line.strip_prefix("    FAILING: ")) == guesses
}

test "failing bits are listed by field, and then by bit" with scenarios {
  // Each bit is wrong at two commands, and then stays as the healthy replicas have it.
  log =
    "engine 0\nengine 0\nengine 1\nmass 0\nmass 0\nmass 4\nmass 4\nmass 4\nmass 5\nload 0\nload 0"
  faults = ["1:exhaust_speed:0", "4:dry_mass:2", "7:dry_mass:0", "10:clock:63"].map(
    place => "--stuck C:{place}:1"
  )
  with_tool(() => {
    expect run_command("--audit --interval 1 {faults.join(" ")}", input: log).stdout.contains(
      "  C: slipped 8, outvoted 8\n"
        + "    FAILING: bit 63 of clock looks stuck at 1 since command 10\n"
        + "    FAILING: bit 0 of dry_mass looks stuck at 1 since command 7\n"
        + "    FAILING: bit 2 of dry_mass looks stuck at 1 since command 4\n"
        + "    FAILING: bit 0 of exhaust_speed looks stuck at 1 since command 1\n"
    )
  })
}

test "a stuck bit is missed unless it shows twice, and alone" with scenarios {
  with_tool(() => {
    expect_failing("--stuck A:1:dry_mass:7:0", 4, [
      "bit 7 of dry_mass looks stuck at 0 since command 1",
    ])
    expect_failing("--stuck A:1:dry_mass:7:0 --interval 12", 0, [])
    expect_failing("--stuck A:1:dry_mass:7:0 --stuck A:1:dry_mass:0:1", 0, [])
  })
}

test "two machines with the same error make the healthy one slip, and the exit code stays 3"
    with scenarios {
  with_tool(() => {
    result =
      run_command("log --audit --stuck A:1:clock:0:1 --stuck C:1:clock:0:1 --stuck B:5:fuel:63:1")
    expect result.stdout.contains("  B slipped at command 1 (mass 1200000): clock=0, not 1\n")
    expect result.exit_code == 3 and result.stdout.contains("FAILING: bit 63 of fuel")
  })
}

fn expect_brief(options: Str, exit_code: u8, lines: Str) {
  expect run_command("log --brief {options}") == CommandResult { exit_code, stdout: "{lines}\n" }
}

test "each command that's asked for gets one line, in rising order" with scenarios {
  options = "--plan-at 9 --plan-at 5 --plan-at 12 --plan-at 5 --plan-at 1"
  report = """
    Plan after command 1: clock=0 dry_mass=1200000 fuel=0 exhaust_speed=0 delta_v=0 last_burn=0
    Plan after command 5: {plan_5}
    Plan after command 9: {plan_9}
    Plan after command 12: {plan_12}
    Result: 3 of 3 plans released
    """

  with_tool(() => { expect_brief(options, 0, report) })
}

test "the plan after a command isn't the outvoted replica's" with scenarios {
  options = "--flip A:5:fuel:3 --loss 20 --delay 5 --plan-at 5 --plan-at 7"
  report = """
    Checkpoint at command 8: released, B and C match
      plan: {plan_8}
      first difference since command 4: command 5 (burn 600000), field fuel
        A=570580 B=570588 C=570588
      A was outvoted, and restored
    Plan after command 5: {plan_5}
      differs in fuel: A=570580 B=570588 C=570588
    Plan after command 7: {plan_7}
      differs in fuel: A=282041 B=282047 C=282047
      differs in last_burn: A=288539 B=288541 C=288541
    Result: 3 of 3 plans released
    """

  with_tool(() => { expect_brief(options, 0, report) })
}

test "no plan is given in or after an interval that halted" with scenarios {
  options = "--flip A:5:fuel:3 --flip C:7:clock:0 --plan-at 2 --plan-at 7 --plan-at 9"
  report = """
    Checkpoint at command 8: HALTED, all three replicas differ, so none is blamed
      first difference since command 4: command 5 (burn 600000), field fuel
        A=570580 B=570588 C=570588
    Plan after command 2: clock=0 dry_mass=1200000 fuel=950000 exhaust_speed=0 delta_v=0 last_burn=0
    Plan after command 7: not released
    Plan after command 9: not released
    Result: 1 of 3 plans released
    """

  with_tool(() => { expect_brief(options, 1, report) })
}

test "no plan is given in an interval that stalled" with scenarios {
  options = "--flip A:9:fuel:3 --outage C:0 --plan-at 5 --plan-at 11"
  report = """
    Checkpoint at command 4: released, A and B match
      plan: {plan_4}
      no vote arrived from C
    Checkpoint at command 8: released, A and B match
      plan: {plan_8}
      no vote arrived from C
    Checkpoint at command 12: STALLED, two replicas differ, so neither is blamed
      no vote arrived from C
      first difference since command 8: command 9 (burn 330000), field fuel
        A=132245 B=132253
        C's history didn't reach this search, and might differ earlier
      C is still waiting at command 4
    Plan after command 5: {plan_5}
    Plan after command 11: not released
    Result: 2 of 3 plans released
    """

  with_tool(() => { expect_brief(options, 1, report) })
}

test "each command with a wrong plan is marked, and counted once" with scenarios {
  options = "--flip A:9:fuel:3 --flip B:9:fuel:3 --plan-at 8 --plan-at 9 --plan-at 12"
  report = """
    Checkpoint at command 12: released, A and B match
      plan: clock=172900 dry_mass=1200000 fuel=124997 exhaust_speed=2200000 delta_v=1492000 last_burn=7248
      WARNING: this plan is wrong
      first difference since command 8: command 9 (burn 330000), field fuel
        A=132245 B=132245 C=132253
      C was outvoted, and restored
    Plan after command 8: {plan_8}
    Plan after command 9: clock=129900 dry_mass=1200000 fuel=132245 exhaust_speed=3100000 delta_v=1480000 last_burn=149794
      WARNING: this plan is wrong
      differs in fuel: A=132245 B=132245 C=132253
    Plan after command 12: clock=172900 dry_mass=1200000 fuel=124997 exhaust_speed=2200000 delta_v=1492000 last_burn=7248
      WARNING: this plan is wrong
      differs in fuel: A=124997 B=124997 C=125005
    Result: 3 of 3 plans released
    WARNING: 2 wrong plans released, the first at command 9. Two replicas reached the same wrong state, which no vote can catch.
    """

  with_tool(() => { expect_brief(options, 3, report) })
}

test "the plans that are asked for come before the tally, which doesn't count them" with scenarios {
  options = "--audit --interval 6 --stuck B:2:clock:40:1 --plan-at 7"
  report = """
    Checkpoint at command 6: released, A and C match
      plan: {plan_6}
      first difference since the start: command 2 (load 950000), field clock
        A=0 B=1099511627776 C=0
      B was outvoted, and restored
      B slipped at command 2 (load 950000): clock=1099511627776, not 0
    Checkpoint at command 12: released, A and C match
      plan: {plan_12}
      first difference since command 6: command 7 (burn 550000), field clock
        A=65900 B=1099511693676 C=65900
      B was outvoted, and restored
      B slipped at command 7 (burn 550000): clock=1099511693676, not 65900
    Plan after command 7: {plan_7}
      differs in clock: A=65900 B=1099511693676 C=65900
    Intervals audited: 2 of 2
      A: slipped 0, outvoted 0
      B: slipped 2, outvoted 2
        FAILING: bit 40 of clock looks stuck at 1 since command 2
      C: slipped 0, outvoted 0
    Result: 2 of 2 plans released
    """

  with_tool(() => { expect_brief(options, 4, report) })
}

test "the plans that are asked for follow the last checkpoint's lines" with scenarios {
  with_tool(() => {
    expect run_command("log --flip B:6:fuel:12 --loss 20 --delay 5 --plan-at 5").stdout
      == repaired.replace("\n\nNetwork", "\nPlan after command 5: {plan_5}\n\nNetwork") + "\n"
  })
}

// The burn at command 7 overwrites last_burn, so all three match at command 8.
test "an error that's overwritten before the checkpoint doesn't get into a plan" with scenarios {
  (bad, values) = each(
    ("A", "A=379413 B=379412 C=379412"),
    ("B", "A=379412 B=379413 C=379412"),
    ("C", "A=379412 B=379412 C=379413"),
  )

  report = """
    Plan after command 5: {plan_5}
      differs in last_burn: {values}
    Result: 3 of 3 plans released
    """

  with_tool(() => {
    expect_brief("--flip {bad}:5:last_burn:0 --plan-at 5", 0, report)
  })
}

// Checks the exit code, and the lines about the plans that were asked for.
fn expect_asked(options: Str, exit_code: u8, answers: [Str]) {
  result = run_command("log {options}")
  expect result.exit_code == exit_code and result.stdout.contains("3 of 3 plans released")
  expect result.stdout.lines().filter(line => line.starts_with("Plan after")) == answers
}

test "a replica that's outvoted later still settles an earlier plan" with scenarios {
  with_tool(() => {
    expect_asked("--flip A:5:last_burn:0 --flip C:6:fuel:0 --plan-at 5", 0, [
      "Plan after command 5: {plan_5}",
    ])
  })
}

test "a plan that no two replicas are known to share isn't released" with scenarios {
  faults = each("--outage C:0", "--flip B:5:last_burn:1", "--flip C:5:fuel:0")
  with_tool(() => {
    expect_asked("--flip A:5:last_burn:0 {faults} --plan-at 5", 1, [
      "Plan after command 5: not released",
    ])
  })
}

test "a difference after an asked command is shown, though its plan is released" with scenarios {
  report = """
    Plan after command 5: {plan_5}
      differs in last_burn: A=379413 B=379412 C=379412
    Plan after command 7: {plan_7}
    Result: 3 of 3 plans released
    """

  with_tool(() => {
    expect_brief("--flip A:5:last_burn:0 --plan-at 5 --plan-at 7", 0, report)
  })
}

test "a plan that's withheld shows what differed" with scenarios {
  report = """
    Checkpoint at command 4: released, A and B match
      plan: {plan_4}
      no vote arrived from C
    Checkpoint at command 8: released, A and B match
      plan: {plan_8}
      no vote arrived from C
    Checkpoint at command 12: released, A and B match
      plan: {plan_12}
      no vote arrived from C
    Plan after command 5: not released
      differs in last_burn: A=379413 B=379412
    Result: 3 of 3 plans released
    """

  with_tool(() => {
    expect_brief("--flip A:5:last_burn:0 --outage C:0 --plan-at 5", 1, report)
  })
}

test "three different states withhold just that plan, with a line for each field" with scenarios {
  options = "--flip A:5:last_burn:0 --flip C:5:fuel:3 --plan-at 5 --plan-at 9"
  report = """
    Checkpoint at command 8: released, A and B match
      plan: {plan_8}
      first difference since command 4: command 5 (burn 600000), field fuel
        A=570588 B=570588 C=570580
      C was outvoted, and restored
    Plan after command 5: not released
      differs in fuel: A=570588 B=570588 C=570580
      differs in last_burn: A=379413 B=379412 C=379412
    Plan after command 9: {plan_9}
    Result: 3 of 3 plans released
    """

  with_tool(() => { expect_brief(options, 1, report) })
}

test "a state that arrives long after the plan's release is shown too" with scenarios {
  options = "--flip C:5:last_burn:0 --outage C:0-100 --plan-at 6"
  report = """
    Plan after command 6: {plan_6}
      differs in last_burn: A=379412 B=379412 C=379413
    Result: 3 of 3 plans released
    """

  with_tool(() => { expect_brief(options, 0, report) })
}

test "a wrong plan is counted though every checkpoint's is right" with scenarios {
  faults = "--flip A:5:last_burn:0 --flip B:5:last_burn:0 --flip A:6:last_burn:1"
  report = """
    Plan after command 5: {plan_5.replace("379412", "379413")}
      WARNING: this plan is wrong
      differs in last_burn: A=379413 B=379413 C=379412
    Plan after command 6: not released
      differs in last_burn: A=379415 B=379413 C=379412
    Result: 3 of 3 plans released
    WARNING: 1 wrong plan released, the first at command 5. Two replicas reached the same wrong state, which no vote can catch.
    """

  with_tool(() => { expect_brief("{faults} --plan-at 6 --plan-at 5", 3, report) })
}

test "anything but the number of a command is refused as --plan-at" with scenarios {
  value = each("13", "0", "-1", "five", "1.5", "5,6", "99999999999999999999", "")
  with_tool(() => {
    result = run_command("log --plan-at 5 --plan-at {value}")
    expect result.exit_code == 2 and result.stdout == ""
    expect result.stderr.starts_with("drift: --plan-at")
  })
}

test "a stall names the replicas that are waiting at an earlier checkpoint" with scenarios {
  options = "--flip A:2:fuel:3 --delay 2 --outage C:6 --seed 5"
  report = """
    Checkpoint at command 4: released, B and C match
      plan: {plan_4}
      no replica heard all three votes, but another saw that A and B differ
      first difference since the start: command 2 (load 950000), field fuel
        A=950008 B=950000
        C's history didn't reach this search, and might differ earlier
    Checkpoint at command 8: STALLED, no replica had two votes to compare
      A is still waiting at command 4
      B is still waiting at command 4
    Result: 1 of 3 plans released
    """

  with_tool(() => { expect_brief(options, 1, report) })
}

test "outages that touch or overlap act as one" with scenarios {
  outages = each("--outage C:15-40 --outage C:0-10 --outage C:10-20", "--outage C:0-40")
  log = "mass 1000\nload 1000\nengine 1000\nburn 5\n"
  report = """
    Injected: bit 3 of B's fuel after command 2 (1000 became 992)

    Checkpoint at command 4: released, A and C match
      plan: clock=0 dry_mass=1000 fuel=990 exhaust_speed=1000 delta_v=5 last_burn=10
      first difference since the start: command 2 (load 1000), field fuel
        A=1000 B=992 C=1000
      B was outvoted, and restored

    Network: 49 frames in 51 ticks; 12 lost, 0 duplicated, 0 damaged, 10 cut off
    Result: 1 of 1 plan released
    """

  with_tool(() => {
    expect run_command("{outages} --flip B:2:fuel:3 --loss 30", input: log)
      == CommandResult { stdout: "{report}\n" }
  })
}

test "odd characters that can't hide a command are read" with scenarios {
  odd = "mass 1000 # Å, Δv…\n\u{c}\nload 1000 #\ta tab\nengine 1000\nburn 5\n"
  plain = "mass 1000\nload 1000\nengine 1000\nburn 5\n"
  with_tool(() => {
    result = run_command("", input: odd)
    expect result.exit_code == 0 and result == run_command("", input: plain)
  })
}
