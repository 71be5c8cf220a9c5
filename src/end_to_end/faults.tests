// Tests that each option injects the fault that it names.
import server/scenarios { CommandResult, run_command }
import ../main { plan_4, plan_7, plan_8, plan_12, with_tool }

test "a stuck bit is listed before the flips, and traced like one" with scenarios {
  report = """
    Injected: bit 3 of B's fuel stuck at 1 from command 2
    Injected: bit 0 of A's last_burn after command 9 (149794 became 149795)

    Checkpoint at command 4: released, A and C match
      plan: {plan_4}
      first difference since the start: command 2 (load 950000), field fuel
        A=950000 B=950008 C=950000
      B was outvoted, and restored
    Checkpoint at command 8: released, A, B and C match
      plan: {plan_8}
    Checkpoint at command 12: released, A, B and C match
      plan: {plan_12}

    Network: 48 frames in 14 ticks; 0 lost, 0 duplicated, 0 damaged, 0 cut off
    Result: 3 of 3 plans released
    """

  with_tool(() => {
    expect run_command("log --flip A:9:last_burn:0 --stuck B:2:fuel:3:1")
      == CommandResult { stdout: "{report}\n" }
  })
}

test "stuck bits are listed in the order given, even if the run halts before them" with scenarios {
  with_tool(() => {
    faults = "--stuck C:12:fuel:3:0 --stuck B:2:fuel:3:1 --stuck B:1:fuel:0:0 --stuck C:1:clock:3:1"
    expect run_command("log {faults}").stdout.lines()[..6] == [
      "Injected: bit 3 of C's fuel stuck at 0 from command 12",
      "Injected: bit 3 of B's fuel stuck at 1 from command 2",
      "Injected: bit 0 of B's fuel stuck at 0 from command 1",
      "Injected: bit 3 of C's clock stuck at 1 from command 1",
      "",
      "Checkpoint at command 4: HALTED, all three replicas differ, so none is blamed",
    ]
  })
}

test "the seed decides the random faults" with scenarios {
  with_tool(() => {
    faults = "log --random-flips 2 --interval 12 --loss 30 --duplication 30 --damage 30 --delay 9"
    first = run_command("{faults} --seed 7")
    expect first.stdout.count("Injected") == 2
    expect run_command("{faults} --seed 7") == first
    expect run_command("{faults} --seed 8") != first
  })
}

test "each network option causes its own kind of fault, and no other" with scenarios {
  (option, kind) = each(
    ("--loss 50", "lost"),
    ("--duplication 50", "duplicated"),
    ("--damage 50", "damaged"),
    ("--outage C:0-9", "cut off"),
  )
  audit = each("", "--audit")
  with_tool(() => {
    stdout = run_command("log {option} {audit}").stdout
    for counted in ["lost", "duplicated", "damaged", "cut off"] {
      expect stdout.contains(" 0 {counted}") == (counted != kind)
    }
  })
}

test "outages that touch or overlap act as one" with scenarios {
  outages = each("--outage C:15-40 --outage C:0-10 --outage C:10-20", "--outage C:0-40")
  log = "mass 1000\nload 1000\nengine 1000\nburn 5\n"
  report = """
    Injected: bit 3 of B's fuel after command 2 (1000 became 992)

    Checkpoint at command 4: released, A and C match
      plan: clock=0 dry_mass=1000 fuel=990 exhaust_speed=1000 delta_v=5 last_burn=10
      first difference since the start: command 2 (load 1000), field fuel
        A=1000 B=992 C=1000
      B was outvoted, and restored

    Network: 49 frames in 51 ticks; 12 lost, 0 duplicated, 0 damaged, 10 cut off
    Result: 1 of 1 plan released
    """

  with_tool(() => {
    expect run_command("{outages} --flip B:2:fuel:3 --loss 30", input: log)
      == CommandResult { stdout: "{report}\n" }
  })
}

test "the network's line counts every frame, with the audit and an asked plan" with scenarios {
  options = "--audit --flip B:6:fuel:12 --plan-at 7"
  network = "--loss 20 --damage 20 --duplication 20 --delay 5 --seed 4"
  report = """
    Injected: bit 12 of B's fuel after command 6 (570588 became 566492)

    Checkpoint at command 4: released, A, B and C match
      plan: {plan_4}
    Checkpoint at command 8: released, A and C match
      plan: {plan_8}
      first difference since command 4: command 6 (coast 47000), field fuel
        A=570588 B=566492 C=570588
      B was outvoted, and restored
      B slipped at command 6 (coast 47000): fuel=566492, not 570588
    Checkpoint at command 12: released, A, B and C match
      plan: {plan_12}
    Plan after command 7: {plan_7}
      differs in fuel: A=282047 B=278619 C=282047
      differs in last_burn: A=288541 B=287873 C=288541

    Network: 83 frames in 45 ticks; 21 lost, 14 duplicated, 9 damaged, 0 cut off
    Intervals audited: 3 of 3
      A: slipped 0, outvoted 0
      B: slipped 1, outvoted 1
      C: slipped 0, outvoted 0
    Result: 3 of 3 plans released
    """

  with_tool(() => {
    expect run_command("log {options} {network}") == CommandResult { stdout: "{report}\n" }
  })
}

test "the network's line counts every frame, with random flips and a long outage" with scenarios {
  options = "--random-flips 3 --damage 20 --duplication 10 --outage C:0-100 --seed 1"
  report = """
    Injected: bit 13 of A's last_burn after command 2 (0 became 8192)
    Injected: bit 5 of A's last_burn after command 10 (149794 became 149762)
    Injected: bit 52 of B's clock after command 10 (129900 became 4503599627500396)

    Checkpoint at command 4: released, B and C match
      plan: {plan_4}
      first difference since the start: command 2 (load 950000), field last_burn
        A=8192 B=0 C=0
      A was outvoted, and restored
    Checkpoint at command 8: released, A, B and C match
      plan: {plan_8}
    Checkpoint at command 12: released, A and C match
      plan: {plan_12}
      first difference since command 8: command 10 (engine 2200000), field clock
        A=129900 B=4503599627500396 C=129900
      B was outvoted, and restored

    Network: 74 frames in 118 ticks; 0 lost, 8 duplicated, 8 damaged, 9 cut off
    Result: 3 of 3 plans released
    """

  with_tool(() => {
    expect run_command("log {options}") == CommandResult { stdout: "{report}\n" }
  })
}
