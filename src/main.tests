// These tests run the real main on a simulated machine.
import server/scenarios { CommandResult, run_command }

const transfer: [u8] = embed "../examples/transfer.txt"

fn with_tool(scene: fn()) {
  scenarios.run(main, autostart: false, files: [("log", transfer.utf8_lossy())], scene)
}

test "the log comes from a file or from standard input" with scenarios {
  with_tool(() => {
    expect run_command("log").exit_code == 0
    expect run_command("", input: transfer.utf8_lossy()) == run_command("log")
  })
}

test "a log that's missing or wrong is rejected" with scenarios {
  with_tool(() => {
    expect run_command("x")
      == CommandResult { exit_code: 2, stderr: "drift: \"x\": no such file or folder\n" }
    expect run_command("", input: "load 5\nburn 1") == CommandResult {
      exit_code: 2,
      stderr: "drift: line 2: a burn needs a mass and an engine first\n",
    }
  })
}
