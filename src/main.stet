import cli
import io
import system
import ./command_log
import ./replica { Interval }
import ./report { Outcome }
import ./simulation { Scenario }

// Runs a log of planning commands on three simulated replicas, and reports which one drifted.
data Options {
  log: cli.File?,          // the command log, or else standard input
  interval: Interval = 4,  // hold a checkpoint after every N commands
}

Options is cli.Cli { log as "LOG" }

fn read_text(file: cli.File?) -> Text { io.reader_or_stdin(file?.path()).read_all().utf8_lossy() }

fn reject(message: Str) -> u8 { io.report(2, "drift: {system.unquoted_line(message)}") }

table exit_code(outcome: Outcome) -> u8 {
  :all_released       => 0
  :halted or :stalled => 1
  :wrong_plan         => 3
}

fn main() -> u8 {
  options = cli.read<Options>("drift") catch e { return cli.report(e) }
  text = read_text(options.log) catch e { return reject("{e}") }
  commands = command_log.parse(text) catch e { return reject(e.message()) }
  run = simulation.run(Scenario { log: commands, interval: options.interval })
  summary = report.of(run, commands)
  io.write_stdout(summary.text) catch e { return reject("the report is incomplete: {e}") }
  exit_code(summary.outcome)
}
