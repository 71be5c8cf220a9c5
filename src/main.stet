import cli
import io
import random
import system
import ./command_log
import ./memory { Flip, StuckBit }
import ./network { Conditions, Delay, Outage, Percent }
import ./planner { Command }
import ./replica { Interval }
import ./report
import ./simulation { Scenario }
import ./summary { Outcome }

// Runs a log of planning commands on three simulated replicas, and reports which one drifted.
data Options {
  log: cli.File?,  // the command log, or else standard input
  interval: Interval = 4,  // hold a checkpoint after every N commands
  asked: List<Int>,  // release the plan after this command too
  flips: List<Flip>,  // flip a bit of clock, dry_mass, fuel, exhaust_speed, delta_v or last_burn
  random_flips: u16 = 0,  // flip N more bits, chosen at random
  stuck_bits: List<StuckBit>,  // force a bit to 0 or 1, from a command on
  loss: Percent = 0,  // the chance that a frame is lost
  duplication: Percent = 0,  // the chance that a frame arrives twice
  damage: Percent = 0,  // the chance that a bit of a frame flips
  delay: Delay = 1,  // a frame takes from 1 to this many ticks
  outages: List<Outage>,  // cut a replica off between two ticks, or for good
  seed: Int = 1,  // decides every random fault
  audit: Bool,  // compare histories at every checkpoint, and tally each replica's errors
  brief: Bool,  // leave out the injected faults, the network and the uneventful checkpoints
}

Options is cli.Cli {
  log as "LOG",
  asked as "--plan-at COMMAND",
  flips as "--flip REPLICA:COMMAND:FIELD:BIT",
  stuck_bits as "--stuck REPLICA:COMMAND:FIELD:BIT:VALUE",
  loss as "--loss PERCENT",
  duplication as "--duplication PERCENT",
  damage as "--damage PERCENT",
  delay as "--delay TICKS",
  outages as "--outage REPLICA:START[-END]"
}

// Says what's wrong with the first memory error that can't be injected, or plan that can't be asked
// for, if there is one.
fn Options.bad_option(self, log_size: Size) -> Text? {
  numbering = "the log's commands are numbered 1 to {log_size}"
  for flip in @flips {
    if not (1 <= flip.position <= log_size) { return "--flip {flip}: {numbering}" }
  }

  for index, stuck in @stuck_bits {
    if not (1 <= stuck.position <= log_size) { return "--stuck {stuck}: {numbering}" }
    if @stuck_bits[..index].first_where(other => other.is_same_bit(stuck)) is some(earlier) {
      return "--stuck {stuck}: that bit is already stuck, by --stuck {earlier}"
    }
  }

  for position in @asked {
    if not (1 <= position <= log_size) { return "--plan-at {position}: {numbering}" }
  }

  none
}

fn Options.scenario(self, take log: List<Command>) -> Scenario {
  // This is its own stream, so that the flips aren't tied to the network's faults.
  var rng = random.stream(@seed, 1), flips = @flips
  for _ in 0..@random_flips { flips.push(Flip.random(edit rng, log.size)) }
  conditions = Conditions {
    loss: @loss,
    duplication: @duplication,
    damage: @damage,
    max_delay: @delay,
    outages: @outages,
  }

  Scenario {
    log,
    interval: @interval,
    flips,
    stuck_bits: @stuck_bits,
    conditions,
    seed: @seed,
    is_auditing: @audit,
    asked: Set.of(@asked.map(position => Size(position))),
  }
}

fn read_text(file: cli.File?) -> Text { io.reader_or_stdin(file?.path()).read_all().utf8_lossy() }

fn reject(message: Str) -> u8 { io.report(2, "drift: {system.unquoted_line(message)}") }

table exit_code(outcome: Outcome) -> u8 {
  :all_released                         => 0
  :halted or :stalled or :plan_withheld => 1
  :wrong_plan                           => 3
  :failing_replica                      => 4
}

fn main() -> u8 {
  options = cli.read<Options>("drift") catch e { return cli.report(e) }
  text = read_text(options.log) catch e { return reject("{e}") }
  commands = command_log.parse(text) catch e { return reject(e.message()) }
  if options.bad_option(commands.size) is some(message) { return reject(message) }

  scenario = options.scenario(commands)
  finished = report.of(simulation.run(scenario), scenario.log, is_brief: options.brief)
  io.write_stdout(finished.text) catch e { return reject("the report is incomplete: {e}") }
  exit_code(finished.outcome)
}
