// Tests `--plan-at`: where its lines go, and then plans that are released, withheld or wrong.
import server/scenarios { run_command }
import ../main {
  expect_brief, plan_4, plan_5, plan_6, plan_7, plan_8, plan_9, plan_12, repaired_report, with_tool,
}

// Checks the exit code, and the lines about the plans that were asked for.
fn expect_asked(options: Str, exit_code: u8, lines: [Str]) {
  result = run_command("log {options}")
  expect result.exit_code == exit_code and result.stdout.contains("3 of 3 plans released")
  expect result.stdout.lines().filter(line => line.starts_with("Plan after")) == lines
}

test "each command that's asked for gets one line, in rising order" with scenarios {
  options = "--plan-at 9 --plan-at 5 --plan-at 12 --plan-at 5 --plan-at 1"
  report = """
    Plan after command 1: clock=0 dry_mass=1200000 fuel=0 exhaust_speed=0 delta_v=0 last_burn=0
    Plan after command 5: {plan_5}
    Plan after command 9: {plan_9}
    Plan after command 12: {plan_12}
    Result: 3 of 3 plans released
    """

  with_tool(() => { expect_brief(options, 0, report) })
}

test "the plans that are asked for follow the last checkpoint's lines" with scenarios {
  with_tool(() => {
    expect run_command("log --flip B:6:fuel:12 --loss 20 --delay 5 --plan-at 5").stdout
      == repaired_report.replace("\n\nNetwork", "\nPlan after command 5: {plan_5}\n\nNetwork")
        + "\n"
  })
}

test "the plans that are asked for come before the tally, which doesn't count them" with scenarios {
  options = "--audit --interval 6 --stuck B:2:clock:40:1 --plan-at 7"
  report = """
    Checkpoint at command 6: released, A and C match
      plan: {plan_6}
      first difference since the start: command 2 (load 950000), field clock
        A=0 B=1099511627776 C=0
      B was outvoted, and restored
      B slipped at command 2 (load 950000): clock=1099511627776, not 0
    Checkpoint at command 12: released, A and C match
      plan: {plan_12}
      first difference since command 6: command 7 (burn 550000), field clock
        A=65900 B=1099511693676 C=65900
      B was outvoted, and restored
      B slipped at command 7 (burn 550000): clock=1099511693676, not 65900
    Plan after command 7: {plan_7}
      differs in clock: A=65900 B=1099511693676 C=65900
    Intervals audited: 2 of 2
      A: slipped 0, outvoted 0
      B: slipped 2, outvoted 2
        FAILING: bit 40 of clock looks stuck at 1 since command 2
      C: slipped 0, outvoted 0
    Result: 2 of 2 plans released
    """

  with_tool(() => { expect_brief(options, 4, report) })
}

test "the plan after a command isn't the outvoted replica's" with scenarios {
  options = "--flip A:5:fuel:3 --loss 20 --delay 5 --plan-at 5 --plan-at 7"
  report = """
    Checkpoint at command 8: released, B and C match
      plan: {plan_8}
      first difference since command 4: command 5 (burn 600000), field fuel
        A=570580 B=570588 C=570588
      A was outvoted, and restored
    Plan after command 5: {plan_5}
      differs in fuel: A=570580 B=570588 C=570588
    Plan after command 7: {plan_7}
      differs in fuel: A=282041 B=282047 C=282047
      differs in last_burn: A=288539 B=288541 C=288541
    Result: 3 of 3 plans released
    """

  with_tool(() => { expect_brief(options, 0, report) })
}

// The burn at command 7 overwrites last_burn, so all three match at command 8.
test "an error that's overwritten before the checkpoint doesn't get into a plan" with scenarios {
  (bad, values) = each(
    ("A", "A=379413 B=379412 C=379412"),
    ("B", "A=379412 B=379413 C=379412"),
    ("C", "A=379412 B=379412 C=379413"),
  )

  report = """
    Plan after command 5: {plan_5}
      differs in last_burn: {values}
    Result: 3 of 3 plans released
    """

  with_tool(() => {
    expect_brief("--flip {bad}:5:last_burn:0 --plan-at 5", 0, report)
  })
}

test "a replica that's outvoted later still settles an earlier plan" with scenarios {
  with_tool(() => {
    expect_asked("--flip A:5:last_burn:0 --flip C:6:fuel:0 --plan-at 5", 0, [
      "Plan after command 5: {plan_5}",
    ])
  })
}

test "a difference after an asked command is shown, though its plan is released" with scenarios {
  report = """
    Plan after command 5: {plan_5}
      differs in last_burn: A=379413 B=379412 C=379412
    Plan after command 7: {plan_7}
    Result: 3 of 3 plans released
    """

  with_tool(() => {
    expect_brief("--flip A:5:last_burn:0 --plan-at 5 --plan-at 7", 0, report)
  })
}

test "a state that arrives long after the plan's release is shown too" with scenarios {
  options = "--flip C:5:last_burn:0 --outage C:0-100 --plan-at 6"
  report = """
    Plan after command 6: {plan_6}
      differs in last_burn: A=379412 B=379412 C=379413
    Result: 3 of 3 plans released
    """

  with_tool(() => { expect_brief(options, 0, report) })
}

test "no plan is given in or after an interval that halted" with scenarios {
  options = "--flip A:5:fuel:3 --flip C:7:clock:0 --plan-at 2 --plan-at 7 --plan-at 9"
  report = """
    Checkpoint at command 8: HALTED, all three replicas differ, so none is blamed
      first difference since command 4: command 5 (burn 600000), field fuel
        A=570580 B=570588 C=570588
    Plan after command 2: clock=0 dry_mass=1200000 fuel=950000 exhaust_speed=0 delta_v=0 last_burn=0
    Plan after command 7: not released
    Plan after command 9: not released
    Result: 1 of 3 plans released
    """

  with_tool(() => { expect_brief(options, 1, report) })
}

test "no plan is given in an interval that stalled" with scenarios {
  options = "--flip A:9:fuel:3 --outage C:0 --plan-at 5 --plan-at 11"
  report = """
    Checkpoint at command 4: released, A and B match
      plan: {plan_4}
      no vote arrived from C
    Checkpoint at command 8: released, A and B match
      plan: {plan_8}
      no vote arrived from C
    Checkpoint at command 12: STALLED, two replicas differ, so neither is blamed
      no vote arrived from C
      first difference since command 8: command 9 (burn 330000), field fuel
        A=132245 B=132253
        C's history didn't reach this search, and might differ earlier
      C is still waiting at command 4
    Plan after command 5: {plan_5}
    Plan after command 11: not released
    Result: 2 of 3 plans released
    """

  with_tool(() => { expect_brief(options, 1, report) })
}

test "a stall's lines come before the asked plans and the tally" with scenarios {
  options = "--audit --interval 6 --flip A:9:fuel:3 --outage C:0 --plan-at 11"
  report = """
    Checkpoint at command 6: released, A and B match
      plan: {plan_6}
      no vote arrived from C
    Checkpoint at command 12: STALLED, two replicas differ, so neither is blamed
      no vote arrived from C
      first difference since command 6: command 9 (burn 330000), field fuel
        A=132245 B=132253
        C's history didn't reach this search, and might differ earlier
      C is still waiting at command 6
    Plan after command 11: not released
    Intervals audited: 0 of 2
      A: slipped 0, outvoted 0
      B: slipped 0, outvoted 0
      C: slipped 0, outvoted 0
    Result: 1 of 2 plans released
    """

  with_tool(() => { expect_brief(options, 1, report) })
}

test "a plan that no two replicas are known to share isn't released" with scenarios {
  faults = each("--outage C:0", "--flip B:5:last_burn:1", "--flip C:5:fuel:0")
  with_tool(() => {
    expect_asked("--flip A:5:last_burn:0 {faults} --plan-at 5", 1, [
      "Plan after command 5: not released",
    ])
  })
}

test "a plan that's withheld shows what differed" with scenarios {
  report = """
    Checkpoint at command 4: released, A and B match
      plan: {plan_4}
      no vote arrived from C
    Checkpoint at command 8: released, A and B match
      plan: {plan_8}
      no vote arrived from C
    Checkpoint at command 12: released, A and B match
      plan: {plan_12}
      no vote arrived from C
    Plan after command 5: not released
      differs in last_burn: A=379413 B=379412
    Result: 3 of 3 plans released
    """

  with_tool(() => {
    expect_brief("--flip A:5:last_burn:0 --outage C:0 --plan-at 5", 1, report)
  })
}

test "three different states withhold just that plan, with a line for each field" with scenarios {
  options = "--flip A:5:last_burn:0 --flip C:5:fuel:3 --plan-at 5 --plan-at 9"
  report = """
    Checkpoint at command 8: released, A and B match
      plan: {plan_8}
      first difference since command 4: command 5 (burn 600000), field fuel
        A=570588 B=570588 C=570580
      C was outvoted, and restored
    Plan after command 5: not released
      differs in fuel: A=570588 B=570588 C=570580
      differs in last_burn: A=379413 B=379412 C=379412
    Plan after command 9: {plan_9}
    Result: 3 of 3 plans released
    """

  with_tool(() => { expect_brief(options, 1, report) })
}

test "a withheld plan's exit code comes before a failing replica's" with scenarios {
  options = "--audit --interval 6 --stuck B:2:clock:40:1 --flip A:7:last_burn:0 --plan-at 7"
  report = """
    Checkpoint at command 6: released, A and C match
      plan: {plan_6}
      first difference since the start: command 2 (load 950000), field clock
        A=0 B=1099511627776 C=0
      B was outvoted, and restored
      B slipped at command 2 (load 950000): clock=1099511627776, not 0
    Checkpoint at command 12: released, A and C match
      plan: {plan_12}
      first difference since command 6: command 7 (burn 550000), field clock
        A=65900 B=1099511693676 C=65900
      B was outvoted, and restored
      A slipped at command 7 (burn 550000): last_burn=288540, not 288541
      B slipped at command 7 (burn 550000): clock=1099511693676, not 65900
    Plan after command 7: not released
      differs in clock: A=65900 B=1099511693676 C=65900
      differs in last_burn: A=288540 B=288541 C=288541
    Intervals audited: 2 of 2
      A: slipped 1, outvoted 0
      B: slipped 2, outvoted 2
        FAILING: bit 40 of clock looks stuck at 1 since command 2
      C: slipped 0, outvoted 0
    Result: 2 of 2 plans released
    """

  with_tool(() => { expect_brief(options, 1, report) })
}

test "each command with a wrong plan is marked, and counted once" with scenarios {
  options = "--flip A:9:fuel:3 --flip B:9:fuel:3 --plan-at 8 --plan-at 9 --plan-at 12"
  report = """
    Checkpoint at command 12: released, A and B match
      plan: clock=172900 dry_mass=1200000 fuel=124997 exhaust_speed=2200000 delta_v=1492000 last_burn=7248
      WARNING: this plan is wrong
      first difference since command 8: command 9 (burn 330000), field fuel
        A=132245 B=132245 C=132253
      C was outvoted, and restored
    Plan after command 8: {plan_8}
    Plan after command 9: clock=129900 dry_mass=1200000 fuel=132245 exhaust_speed=3100000 delta_v=1480000 last_burn=149794
      WARNING: this plan is wrong
      differs in fuel: A=132245 B=132245 C=132253
    Plan after command 12: clock=172900 dry_mass=1200000 fuel=124997 exhaust_speed=2200000 delta_v=1492000 last_burn=7248
      WARNING: this plan is wrong
      differs in fuel: A=124997 B=124997 C=125005
    Result: 3 of 3 plans released
    WARNING: 2 wrong plans released, the first at command 9. Two replicas reached the same wrong state, which no vote can catch.
    """

  with_tool(() => { expect_brief(options, 3, report) })
}

test "a wrong plan is counted though every checkpoint's is right" with scenarios {
  faults = "--flip A:5:last_burn:0 --flip B:5:last_burn:0 --flip A:6:last_burn:1"
  report = """
    Plan after command 5: {plan_5.replace("379412", "379413")}
      WARNING: this plan is wrong
      differs in last_burn: A=379413 B=379413 C=379412
    Plan after command 6: not released
      differs in last_burn: A=379415 B=379413 C=379412
    Result: 3 of 3 plans released
    WARNING: 1 wrong plan released, the first at command 5. Two replicas reached the same wrong state, which no vote can catch.
    """

  with_tool(() => { expect_brief("{faults} --plan-at 6 --plan-at 5", 3, report) })
}
