// Tests which command and field are named after a mismatch.
import server/scenarios { CommandResult, run_command }
import ../main { repaired_report, with_tool }

test "a flipped bit is traced and repaired" with scenarios {
  with_tool(() => {
    expect run_command("log --flip B:6:fuel:12 --loss 20 --delay 5")
      == CommandResult { stdout: "{repaired_report}\n" }
  })
}

test "of two partial diagnoses of one command, the one with the first field is printed"
    with scenarios {
  with_tool(() => {
    faults = "--flip A:1:fuel:0 --flip C:1:clock:0 --loss 30 --outage A:5 --outage C:5 --seed 3"
    stdout = run_command(faults, input: "load 8").stdout
    expect stdout.contains("command 1 (load 8), field clock\n    A=0 C=1\n")
  })
}

test "the history of a replica that missed the mismatch is searched too" with scenarios {
  with_tool(() => {
    // B's vote and history reach only C before B is cut off. A and C stay in touch.
    faults = "--flip A:1:dry_mass:0 --flip B:2:fuel:0 --loss 30 --outage B:7 --seed 12"
    stdout = run_command(faults, input: "mass 8\nmass 16").stdout
    expect stdout.contains("command 1 (mass 8), field dry_mass\n    A=9 B=8 C=8\n")
  })
}

test "a mismatch is reported, though the replicas that released the plan missed it" with scenarios {
  with_tool(() => {
    faults = "--flip B:1:fuel:0 --loss 30 --outage B:3 --seed 6"
    expect run_command(faults, input: "load 8").stdout.contains(
      "  no replica heard all three votes, but another saw that A and B differ\n"
        + "  no diagnosis: the histories that differ never arrived\n"
    )
  })
}
