import cli
import io
import system
import ./command_log
import ./planner { State }

// Runs a log of planning commands.
data Options {
  log: cli.File?,  // the command log, or else standard input
}

Options is cli.Cli { log as "LOG" }

fn read_text(file: cli.File?) -> Text { io.reader_or_stdin(file?.path()).read_all().utf8_lossy() }

fn reject(message: Str) -> u8 { io.report(2, "drift: {system.unquoted_line(message)}") }

fn main() -> u8 {
  options = cli.read<Options>("drift") catch e { return cli.report(e) }
  text = read_text(options.log) catch e { return reject("{e}") }
  commands = command_log.parse(text) catch e { return reject(e.message()) }
  var state = State {}
  for command in commands { state.apply(command) }
  Console.print("fuel={state.fuel}")
  0
}
