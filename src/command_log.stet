// Reads the agreed command log, which has a command such as `burn 30000` on each line.
import ./planner { Action, Amount, Command, Refusal, State }

pub type LogError = empty | unreadable(line: Int) | impossible(line: Int, Refusal)

pub fn LogError.message(self) -> Text {
  match self {
    :empty => "the log has no commands"
    :unreadable(line) => {
      actions = Action.all.map(action => action.name).join(", ")
      "line {line}: expected a command ({actions}) and a whole number from 0 to 10^15"
    }
    :impossible(line, refusal) => "line {line}: {refusal.message}"
  }
}

// Skips blank lines and # comments. A log that a healthy planner can't carry out is rejected, so
// that no plan leaves a maneuver out.
pub fn parse(text: Str) -> List<Command> {
  var commands = List<Command>(), state = State {}

  // A bare CR ends a line too, or a comment before it would swallow the commands that follow.
  unix_text = text.replace("\r\n", "\n").replace("\r", "\n")
  for index, line in unix_text.lines() {
    (content, _) = line.cut('#')
    if content.is_blank() { continue }
    command = parse_command(content) else fail LogError.unreadable(index + 1)
    state.apply(command) catch refusal { fail LogError.impossible(index + 1, refusal) }
    commands.push(command)
  }

  if commands.is_empty() { fail LogError.empty }
  commands
}

fn parse_command(text: Str) -> Command? {
  [name, digits] = text.words().list() else return none
  Command { action: try Action.from_name(name), amount: try Amount.of(try digits.parse_digits(10)) }
}
