# drift

Three replicas, A, B and C, run the same spacecraft planning commands and compare their whole states at checkpoints. A plan is released when two match. After a mismatch they search their saved histories for the first command and field that differed, and the outvoted replica is restored. The command simulates all three, injects memory errors and network faults, and prints the diagnosis.

## Running it

    stet build
    tmp/main examples/transfer.txt --flip B:6:fuel:12 --loss 20 --delay 5

That flips bit 12 of B's fuel after command 6, on a slow network that loses a fifth of its frames. The report includes:

    Checkpoint at command 8: released, A and C match
      plan: clock=129900 dry_mass=1200000 fuel=282047 exhaust_speed=3100000 delta_v=1150000 last_burn=288541
      first difference since command 4: command 6 (coast 47000), field fuel
        A=570588 B=566492 C=570588
      B was outvoted, and restored

Some others to try (`--help` lists every option):

    # All three differ, so release halts.
    tmp/main examples/transfer.txt --flip A:5:fuel:3 --flip C:7:clock:0
    # A and B differ, and C is cut off for good, so release stalls.
    tmp/main examples/transfer.txt --flip A:9:fuel:3 --outage C:0
    # Random faults, which the seed repeats.
    tmp/main examples/transfer.txt --random-flips 3 --damage 20 --duplication 10 --outage C:0-100 --seed 1

| Exit code | Meaning |
|-|-|
| 0 | Every plan was released, with or without a repair |
| 1 | Release halted or stalled |
| 2 | A bad option or log, or the report couldn't be written |
| 3 | Two replicas had the same error, so a wrong plan was released |

## The log
Each line has one command, with a whole number from 0 to 10^15. `#` starts a comment. Commands are numbered from 1, leaving out comments and blank lines.

| Command | Effect |
|-|-|
| `mass GRAMS` | sets `dry_mass` |
| `engine MM_PER_SECOND` | sets `exhaust_speed` |
| `load GRAMS` | adds to `fuel` |
| `coast SECONDS` | adds to `clock` |
| `burn MM_PER_SECOND` | adds to `delta_v`, takes `fuel`, and sets `last_burn` to the fuel taken |

A burn's fuel comes from a whole-number approximation of the rocket equation that errs on the high side, by at most 0.1% and a gram for a burn of up to a tenth of the exhaust speed, and by more for larger ones.

## The code
The rules that a replica follows are in src/replica.stet, which has no clock or network, with the vote in ballot.stet and the search in history.stet. link.stet checksums and repeats messages. simulation.stet runs three replicas over network.stet and memory.stet, which inject the faults.

## What's proved
- A replica releases a plan only if it holds two replicas' votes for exactly that state at that checkpoint, and it never takes a plan back. A vote counts once, for its sender, at the checkpoint that it names.
- Once a replica has voted and holds two matching votes, it releases the plan, and its own state is then exactly that plan. That's how the outvoted one is restored.
- If two replicas voted for the right answer, then whichever votes get through, no other plan wins, neither of the two is blamed, and there's no halt. Missing votes can delay a verdict, but not change it.
- A replica that holds three different votes blames nobody, and releases nothing at or after that checkpoint.
- Among the histories that a replica has received for an interval, its diagnosis names the earliest command that differs, the first field that differs there, and the saved values.
- No damaged state crashes the planner, and a burn never makes fuel or overdraws the tank.

## What's only tested
- That votes and histories are recorded at the right log positions and cross the network unchanged, and that every replica reaches the full diagnosis once the network recovers. Whole runs with random faults are compared with an independent model.
- The planner's arithmetic, reading the log and the options, and the report.
- A log of a million commands. It takes a few seconds, and from 0.3 to 1.6 GB, since every history is kept.
