test "comments, blank lines and extra spaces are skipped" {
  expect parse("# Setup\n\n  load\t7  # grams\r\ncoast 0")
    == [Command { action: :load, amount: 7 }, Command { action: :coast, amount: 0 }]
}

test "a command reads back as it's printed" (amount: Amount) {
  command = Command { action: each(Action.mass, :engine, :load, :coast), amount }
  expect parse("{command}") == [command]
}

test "a line that isn't a command is reported by its number" {
  line = each("fly 1", "load", "load 1 2", "load -1", "load 1.5", "load 1000000000000001")
  expect parse("# Setup\n{line}") fails :unreadable(2)
}

test "a log that can't be flown is rejected" {
  expect parse("burn 1") fails :impossible(1, :no_spacecraft)
  expect parse("mass 10\nengine 10\n\nburn 1") fails :impossible(4, :too_little_fuel)
  expect parse("load 1000000000000000\n".repeat(9_224)) fails :impossible(9_224, :too_large)
  expect parse("# Nothing yet\n") fails :empty
}

test "a comment ends at a carriage return" {
  expect parse("mass 5  # dry\rload 3\r")
    == [Command { action: :mass, amount: 5 }, Command { action: :load, amount: 3 }]
}

type Ending = lf | cr_lf | cr
data Line { amount: Amount?, comment: Text?, ending: Ending }

test "no command is lost or misnumbered, however the lines end" (lines: List<Line>) {
  var text = "load 1\n", commands: List<Command> = [Command { action: :load, amount: 1 }]
  for index, line in lines {
    // The space keeps a blank line's LF apart from a CR before it.
    text.add(" ")
    if line.amount is some(amount) {
      text.add("mass {amount}")
      commands.push(Command { action: :mass, amount })
    }

    if line.comment is some(comment) {
      text.add("#" + comment.replace("\r", "").replace("\n", ""))
      if Break.all.any(kind => comment.contains(kind.text)) {
        _ = parse(text) catch problem {
          expect problem is :break_in_comment(number, _) and number == index + 2
          return
        }

        panic("the comment could hide a command")
      }
    }

    text.add(match line.ending {
      :lf => "\n"
      :cr_lf => "\r\n"
      :cr => "\r"
    })
  }

  expect parse(text) == commands
  _ = parse(text + "fly") catch problem {
    expect problem == :unreadable(lines.size + 2)
    return
  }

  panic("the last line isn't a command")
}

// The other characters at which Unicode says that a line has to break.
table Break           | text: Str {
  vertical_tab        | "\u{b}"
  form_feed           | "\u{c}"
  next_line           | "\u{85}"
  line_separator      | "\u{2028}"
  paragraph_separator | "\u{2029}"
}

// A line as an editor shows it. With no `ending`, it ends in LF.
data ShownLine { amount: Amount?, has_comment: Bool, ending: Break? }

test "a log that's accepted has every command that an editor shows" (lines: [ShownLine; 3]) {
  var text = "load 1\n", shown: List<Command> = [Command { action: :load, amount: 1 }]
  for line in lines {
    if line.amount is some(amount) {
      text.add("mass {amount}")
      shown.push(Command { action: :mass, amount })
    }

    if line.has_comment { text.add(" # note") }
    text.add(line.ending?.text else "\n")
  }

  commands = parse(text) catch _ {
    expect lines.any(line => line.ending is not none)
    return
  }

  expect commands == shown
}

test "a comment can have any character but those" {
  for code in 0..0x3000 {
    char = Char.of(u32(code)) else panic("the surrogates come later")
    log = "load 1\n# note{char}\nload 2"
    if Break.all.any(kind => kind.text == "{char}") {
      expect parse(log) fails _
    } else {
      expect parse(log).size == 2
    }
  }
}

test "a break is refused anywhere in a comment, by its line's number" {
  char = each(Break.all).text.char_list()[0]
  line = each("#{char}", "load 2 # x{char}load 3", "# x # y{char}")
  ending = each("\n", "\r\n", "\r")
  expect parse(["load 1", "", line, "fly"].join(ending)) fails :break_in_comment(3, _)
}

test "a form feed outside a comment is a space" {
  expect parse("\u{c}\nload\u{c}7\u{c}# grams") == [Command { action: :load, amount: 7 }]
}
