// Tests which logs and options are accepted.
import server/scenarios { CommandResult, run_command }
import ../main { transfer, with_tool }

test "the log comes from a file or from standard input" with scenarios {
  with_tool(() => {
    expect run_command("log").exit_code == 0
    expect run_command("", input: transfer.utf8_lossy()) == run_command("log")
  })
}

test "a log that's missing or wrong is rejected" with scenarios {
  with_tool(() => {
    expect run_command("x")
      == CommandResult { exit_code: 2, stderr: "drift: \"x\": no such file or folder\n" }
    expect run_command("", input: "").stderr == "drift: the log has no commands\n"
    expect run_command("", input: "fly 5").stderr
      == "drift: line 1: expected a command (mass, engine, load, burn, coast) "
        + "and a whole number from 0 to 10^15\n"
    expect run_command("", input: "load 5\nburn 1") == CommandResult {
      exit_code: 2,
      stderr: "drift: line 2: a burn needs a mass and an engine first\n",
    }
  })
}

test "a burn that the formula overstates is rejected, but its two halves aren't" with scenarios {
  with_tool(() => {
    craft = "mass 1000\nload 9000\nengine 1000\n"
    expect run_command("", input: "{craft}burn 1700\n") == CommandResult {
      exit_code: 2,
      stderr: "drift: line 4: the burn needs more fuel than is left\n",
    }

    expect run_command("", input: "{craft}burn 850\nburn 850\n").exit_code == 0
  })
}

test "a burn that only looks as if it follows a comment isn't left out" with scenarios {
  (log, number, code) = each(
    ("mass 1000\nload 1000\nengine 1000 # x\u{2028}burn 5\n", 3, "U+2028"),
    ("mass 1000\nload 1000\n\nengine 1000\n# trim\u{c}burn 5\n", 5, "U+000C"),
  )
  with_tool(() => {
    expect run_command("", input: log) == CommandResult {
      exit_code: 2,
      stderr: "drift: line {number}: the comment has {code}, "
        + "which can look like a line break and hide a command\n",
    }
  })
}

test "odd characters that can't hide a command are read" with scenarios {
  odd = "mass 1000 # Å, Δv…\n\u{c}\nload 1000 #\ta tab\nengine 1000\nburn 5\n"
  plain = "mass 1000\nload 1000\nengine 1000\nburn 5\n"
  with_tool(() => {
    result = run_command("", input: odd)
    expect result.exit_code == 0 and result == run_command("", input: plain)
  })
}

test "a fault that makes no sense is rejected" with scenarios {
  options = each(
    "--flip B:0:fuel:1",
    "--flip B:13:fuel:1",
    "--flip B:6:oil:1",
    "--stuck B:0:fuel:1:1",
    "--stuck B:13:fuel:1:1",
    "--stuck D:6:fuel:1:1",
    "--stuck B:6:oil:1:1",
    "--stuck B:6:fuel:64:1",
    "--stuck B:6:fuel:1:2",
    "--stuck B:6:fuel:1",
    "--stuck B:6:fuel:1:1:1",
    "--stuck B:2:fuel:3:1 --stuck B:6:fuel:3:0",
    "--stuck B:2:fuel:3:1 --stuck A:2:fuel:3:1 --stuck b:2:fuel:3:1",
    "--outage C:4-2",
    "--loss 101",
    "--delay 0",
    "--interval 0",
  )

  with_tool(() => {
    result = run_command("log {options}")
    expect result.exit_code == 2 and result.stdout == ""
    expect result.stderr.starts_with("drift: {options.cut(' ').0} ")
  })
}

test "anything but the number of a command is refused as --plan-at" with scenarios {
  value = each("13", "0", "-1", "five", "1.5", "5,6", "99999999999999999999", "")
  with_tool(() => {
    result = run_command("log --plan-at 5 --plan-at {value}")
    expect result.exit_code == 2 and result.stdout == ""
    expect result.stderr.starts_with("drift: --plan-at")
  })
}
