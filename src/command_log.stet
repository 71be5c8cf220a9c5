// Reads the agreed command log, which has a command such as `burn 30000` on each line.
import ./planner { Action, Amount, Command, Refusal, State }

pub type LogError =
  | empty
  | unreadable(line: Int)
  | break_in_comment(line: Int, Char)
  | impossible(line: Int, Refusal)

pub fn LogError.message(self) -> Text {
  match self {
    :empty => "the log has no commands"
    :unreadable(line) => {
      actions = Action.all.map(action => action.name).join(", ")
      "line {line}: expected a command ({actions}) and a whole number from 0 to 10^15"
    }
    :break_in_comment(line, char) => {
      code = "U+{Int(char).hex(4).upper_ascii()}"
      "line {line}: the comment has {code}, which can look like a line break and hide a command"
    }
    :impossible(line, refusal) => "line {line}: {refusal.message}"
  }
}

// Skips blank lines and # comments. A log that a healthy planner can't carry out is rejected, so
// that no plan leaves a maneuver out.
pub fn parse(text: Str) -> List<Command> {
  var commands = List<Command>(), state = State {}

  // A bare CR ends a line too, or a comment before it would swallow the commands that follow.
  unix_text = text.replace("\r\n", "\n").replace("\r", "\n")
  for index, line in unix_text.lines() {
    (content, comment) = line.cut('#')
    if comment is some(words) and words.chars.first_where(looks_like_line_break) is some(char) {
      fail LogError.break_in_comment(index + 1, char)
    }

    if content.is_blank() { continue }
    command = parse_command(content) else fail LogError.unreadable(index + 1)
    state.apply(command) catch refusal { fail LogError.impossible(index + 1, refusal) }
    commands.push(command)
  }

  if commands.is_empty() { fail LogError.empty }
  commands
}

// An editor may start a new line at one of these, though a log's line doesn't end there.
fn looks_like_line_break(char: Char) -> Bool {
  char is '\u{b}' | '\u{c}' | '\u{85}' | '\u{2028}' | '\u{2029}'
}

fn parse_command(text: Str) -> Command? {
  [name, digits] = text.words().list() else return none
  Command { action: try Action.from_name(name), amount: try Amount.of(try digits.parse_digits(10)) }
}
