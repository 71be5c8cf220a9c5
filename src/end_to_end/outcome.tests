// Tests the exit code, the warnings about wrong plans, and what `--brief` keeps.
import server/scenarios { CommandResult, run_command }
import ../main { expect_brief, expect_verdicts, with_tool }

fn expect_ending(options: Str, exit_code: u8, ending: Str) {
  result = run_command("log {options}")
  expect result.exit_code == exit_code and result.stdout.ends_with("{ending}\n")
}

test "the exit code says how the run ended" with scenarios {
  with_tool(() => {
    expect_ending("--interval 100 --outage C:0", 0, "1 of 1 plan released")
    expect_ending("--flip A:5:fuel:3 --flip C:7:clock:0", 1, "1 of 3 plans released")
    expect_ending("--flip A:9:fuel:3 --outage C:0", 1, "2 of 3 plans released")
    expect_ending("--damage 100", 1, "0 of 3 plans released")
    expect_ending("--flip A:6:fuel:1 --flip C:6:fuel:1", 3, "which no vote can catch.")
  })
}

test "a wrong plan that follows another is marked too" with scenarios {
  with_tool(() => {
    stdout = run_command("log --flip A:6:fuel:1 --flip C:6:fuel:1").stdout
    expect stdout.contains("last_burn=7248\n  WARNING: this plan is wrong\n")
    expect stdout.contains("WARNING: 2 wrong plans released, the first at command 8. ")
  })
}

test "a wrong plan's exit code comes before a later halt's" with scenarios {
  options = "--flip A:2:clock:0 --flip B:2:clock:0 --flip A:5:fuel:3 --flip C:7:clock:1"
  report = """
    Checkpoint at command 4: released, A and B match
      plan: clock=18901 dry_mass=1200000 fuel=950000 exhaust_speed=3100000 delta_v=0 last_burn=0
      WARNING: this plan is wrong
      first difference since the start: command 2 (load 950000), field clock
        A=1 B=1 C=0
      C was outvoted, and restored
    Checkpoint at command 8: HALTED, all three replicas differ, so none is blamed
      first difference since command 4: command 5 (burn 600000), field fuel
        A=570580 B=570588 C=570588
    Result: 1 of 3 plans released
    WARNING: 1 wrong plan released, the first at command 4. Two replicas reached the same wrong state, which no vote can catch.
    """

  with_tool(() => { expect_brief(options, 3, report) })
}

test "different errors that make two replicas skip a burn aren't called the same" with scenarios {
  with_tool(() => {
    log = "mass 1000\nload 1000\nengine 1000\nburn 100\nmass 1000\nengine 1000"
    faults = "--interval 6 --flip A:3:dry_mass:63 --flip B:3:exhaust_speed:63"
    result = run_command(faults, input: log)
    expect result.exit_code == 3
    expect result.stdout.ends_with(
      "Two replicas reached the same wrong state, which no vote can catch.\n"
    )
  })
}

test "two replicas that had to refuse a burn still vote, and outvote the healthy one"
    with scenarios {
  with_tool(() => {
    result = run_command("log --interval 5 --flip A:8:exhaust_speed:63 --flip B:8:exhaust_speed:21")
    expect result.exit_code == 3 and result.stdout.contains("C was outvoted, and restored\n")
    checkpoints = result.stdout.split_text("Checkpoint at command ").list()
    expect checkpoints
        .filter(lines => lines.contains("this plan is wrong"))
        .map(lines => lines.cut(':').0)
      == ["10", "12"]
  })
}

test "a brief report of an uneventful run is just its result" with scenarios {
  with_tool(() => {
    expect run_command("log --brief --flip B:5:last_burn:0 --stuck A:1:fuel:63:0")
      == CommandResult { stdout: "Result: 3 of 3 plans released\n" }
  })
}

test "a brief report keeps a wrong plan that all three match on, and a bare stall" with scenarios {
  with_tool(() => {
    expect_verdicts("--brief --flip A:9:clock:0 --flip B:9:clock:0 --flip C:9:clock:0", 3, [
      "Checkpoint at command 12: released, A, B and C match",
    ])

    expect_verdicts("--brief --loss 100", 1, [
      "Checkpoint at command 4: STALLED, no replica had two votes to compare",
    ])
  })
}
