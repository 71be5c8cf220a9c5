// What the tests in end_to_end/ share. They run the real main on a simulated machine.
import server/scenarios { CommandResult, run_command }

pub const transfer: [u8] = embed "../examples/transfer.txt"

// The sample log's right plan after each of these commands.
pub const plan_4 =
  "clock=18900 dry_mass=1200000 fuel=950000 exhaust_speed=3100000 delta_v=0 last_burn=0"

pub const plan_5 =
  "clock=18900 dry_mass=1200000 fuel=570588 exhaust_speed=3100000 delta_v=600000 last_burn=379412"

pub const plan_6 =
  "clock=65900 dry_mass=1200000 fuel=570588 exhaust_speed=3100000 delta_v=600000 last_burn=379412"

pub const plan_7 =
  "clock=65900 dry_mass=1200000 fuel=282047 exhaust_speed=3100000 delta_v=1150000 last_burn=288541"

pub const plan_8 =
  "clock=129900 dry_mass=1200000 fuel=282047 exhaust_speed=3100000 delta_v=1150000 last_burn=288541"

pub const plan_9 =
  "clock=129900 dry_mass=1200000 fuel=132253 exhaust_speed=3100000 delta_v=1480000 last_burn=149794"

pub const plan_12 =
  "clock=172900 dry_mass=1200000 fuel=125005 exhaust_speed=2200000 delta_v=1492000 last_burn=7248"

// The sample log's report with `--flip B:6:fuel:12 --loss 20 --delay 5`.
pub const repaired_report = """
  Injected: bit 12 of B's fuel after command 6 (570588 became 566492)

  Checkpoint at command 4: released, A, B and C match
    plan: {plan_4}
  Checkpoint at command 8: released, A and C match
    plan: {plan_8}
    first difference since command 4: command 6 (coast 47000), field fuel
      A=570588 B=566492 C=570588
    B was outvoted, and restored
  Checkpoint at command 12: released, A, B and C match
    plan: {plan_12}

  Network: 30 frames in 33 ticks; 3 lost, 0 duplicated, 0 damaged, 0 cut off
  Result: 3 of 3 plans released
  """

// Runs a scene on a machine that has the sample log in the file "log".
pub fn with_tool(scene: fn()) {
  scenarios.run(main, autostart: false, files: [("log", transfer.utf8_lossy())], scene)
}

// Checks the exit code, and the whole of the sample log's brief report.
pub fn expect_brief(options: Str, exit_code: u8, lines: Str) {
  expect run_command("log --brief {options}") == CommandResult { exit_code, stdout: "{lines}\n" }
}

// Checks the exit code, and the lines that give each checkpoint's verdict and who was outvoted.
pub fn expect_verdicts(options: Str, exit_code: u8, verdicts: [Str]) {
  result = run_command("log {options}")
  expect result.exit_code == exit_code
  expect result.stdout.lines()
      .filter(line => line.starts_with("Checkpoint") or line.contains("outvoted"))
    == verdicts
}
