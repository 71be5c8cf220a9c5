# drift

drift is for flight dynamicists who run a fuel and maneuver planner on three machines, and need to know if one of them silently miscalculates. It simulates the machines and their network, injects the faults that you choose, and reports which machine drifted and where.

## How it works
The machines are called *replicas* A, B and C. Each runs the same *log*, which is a list of planning commands. A replica's *state* is six whole numbers, or *fields*, such as the fuel that's left.

After every fourth command, and at the end of the log, the replicas stop at a *checkpoint*, where each sends the others its whole state as its *vote*. If two votes match, that state is *released* as the *plan*. A replica whose vote differs from those two is *outvoted*, and is *restored* by carrying on from the plan. If all three votes differ, release *halts* for good. If a deciding vote never arrives, release *stalls*.

The commands from one checkpoint to the next are an *interval*, and a replica's *history* is its state after each of them. When votes differ, the replicas search their histories for the first command and field that differed. What they find is the *diagnosis*.

## Running it
These commands build the program and run the sample log. The options flip bit 12 of B's fuel after command 6, on a slow network that loses a fifth of what's sent.

    stet build
    tmp/main examples/transfer.txt --flip B:6:fuel:12 --loss 20 --delay 5

The report shows that the error was traced and repaired:

    Injected: bit 12 of B's fuel after command 6 (570588 became 566492)

    Checkpoint at command 4: released, A, B and C match
      plan: clock=18900 dry_mass=1200000 fuel=950000 exhaust_speed=3100000 delta_v=0 last_burn=0
    Checkpoint at command 8: released, A and C match
      plan: clock=129900 dry_mass=1200000 fuel=282047 exhaust_speed=3100000 delta_v=1150000 last_burn=288541
      first difference since command 4: command 6 (coast 47000), field fuel
        A=570588 B=566492 C=570588
      B was outvoted, and restored
    Checkpoint at command 12: released, A, B and C match
      plan: clock=172900 dry_mass=1200000 fuel=125005 exhaust_speed=2200000 delta_v=1492000 last_burn=7248

    Network: 30 frames in 33 ticks; 3 lost, 0 duplicated, 0 damaged, 0 cut off
    Result: 3 of 3 plans released

A *frame* is one transmission, and a *tick* is the time that one command takes. `tmp/main --help` lists every option, and NOTES.md has the finer rules. These are the main ones:

- `--stuck B:2:fuel:3:1` forces bit 3 of B's fuel to 1 from command 2 on, even after B is restored.
- `--outage C:0-100` cuts C off for the first 100 ticks, and `--outage C:7` cuts it off for good at tick 7.
- `--interval 100` holds a checkpoint after every 100 commands.
- `--plan-at 5` asks for the plan after command 5 as well. Such an *asked plan* is released once its checkpoint's plan is, and two replicas are known to have had the same state after that command.
- `--audit` compares the histories at every checkpoint, since a vote misses an error that a later command overwrote. An interval is *audited* if its plan was released and some replica holds all three histories. A replica's *slip* there is the first command and field in which the other two share a value and it has another. The report counts each replica's slips and lost votes, and calls it `FAILING` if one of its bits looks stuck.
- `--brief` leaves out the injected faults, the network and the uneventful checkpoints.

| Exit code | Meaning |
|-|-|
| 0 | Every plan was released, with or without a repair. |
| 1 | Release halted or stalled, or an asked plan wasn't released. |
| 2 | An option or the log was refused, or the report couldn't be written. |
| 3 | Two replicas reached the same wrong state, so a wrong plan was released. The simulator knows the right answer, and marks each wrong plan. |
| 4 | Every plan was released and is right, but the audit calls a replica failing. |

## Writing a log
Each line has one command, with a whole number from 0 to 10^15, and `#` starts a comment. Commands are numbered from 1, leaving out comments and blank lines.

| Command | Effect on the fields |
|-|-|
| `mass GRAMS` | It sets `dry_mass`. |
| `engine MM_PER_SECOND` | It sets `exhaust_speed`. |
| `load GRAMS` | It adds to `fuel`. |
| `coast SECONDS` | It adds to `clock`. |
| `burn MM_PER_SECOND` | It adds to `delta_v`, takes `fuel`, and sets `last_burn` to the fuel taken. |

A burn takes 2x / (2 + x) of the whole mass, rounded up to a gram, where x is the change in speed over the exhaust speed. That approximates the rocket equation from above.

## Limits
- A burn's fuel is at most 0.1% and a gram too high up to a tenth of the exhaust speed, but it's 1.7% high at half of that speed and 5.5% at all of it. So some large burns that could be flown are refused, and splitting one into a few smaller burns comes closer.
- Tiny burns are worse again, since each is rounded up to a gram. The sample's `burn 12000` takes 7,248 g, but 12,000 g as lines of `burn 1`.
- A replica whose damage makes it refuse a command still votes. So two replicas with different errors can both skip a burn and outvote the healthy one.
- Exit code 0 doesn't mean a clean audit. It may be that no interval was audited, and three different values are nobody's slip.
- `FAILING` is a guess. Flips can mimic a stuck bit, and a stuck bit may show too seldom to be caught. Two machines with the same error can get the healthy one called `FAILING`.
- A log that's cut short is taken as whole.
- The time goes with the number of frames, so `--loss 99 --damage 99` takes tens of seconds, even on the sample.
- Every history is kept. A million commands take a few seconds and 0.3 to 1.6 GB, or about 10 seconds and 2.2 GB with `--audit`, `--interval 1` and a stuck bit.

## What's proved
The proofs suppose that errors strike only a replica's state, just after a command. Nothing checks a log, history, vote or plan that a replica has saved. They also suppose that no message is altered or forged, though any may be lost, late, repeated or out of order.

**The planner**
- Each command does just what "Writing a log" says. It's refused only if it lacks a mass, an engine or fuel, or a total would overflow, and then it changes nothing. No damaged state crashes the planner.
- A burn never makes fuel or overdraws the tank. It takes at least what the rocket equation needs, given Taylor's theorem.

**The plans**
- Two different replicas computed each released plan, asked or not, after that very command. No two replicas release different plans at a checkpoint.
- If at most one machine has errors in each interval, every released plan is the fault-free one, no healthy machine is outvoted, and there's no halt.
- If all three votes differ, no replica releases that plan or a later one, or blames anyone there.
- A replica that has voted and holds two matching votes releases that plan and carries on from it. It doesn't wait for the third vote or for the audit, and it never takes a plan back.
- Once two replicas have received every vote that each sent the other, neither is stuck at a checkpoint that the other has passed.
- A replica that has passed a checkpoint withholds an asked plan of that interval only if the states that it holds for it all differ. The plan after a checkpoint's own command is that checkpoint's.

**The diagnosis and the audit**
- A diagnosis names the earliest command and field that differ among the histories that the replica has. If it lacks one, that one might differ earlier.
- If just one machine has errors in an audited interval, that machine slips, at its first error, and no other does.
- Only slips and lost votes count against a machine, so neither a halt nor being cut off does.

**What's collected for the report**
- Every checkpoint is collected, up to the first with no plan, and so is every asked command. Each comes with its plan if any one replica released it.
- A checkpoint comes with the diagnosis that rests on the most histories, and with its slips if it was audited. A stall comes with just the replicas that never reached it.
- Once its checkpoint is released, an asked command comes with differing states exactly when some replica holds them.

## What's only tested
- Each message that arrives is unchanged and under its sender's name, as the proofs suppose. A checksum catches damage, which is only ever one bit of a frame.
- Runs finish. Once the network recovers, every replica reaches the full diagnosis, and with one cut off for good, the other two get as far as their votes allow. Runs with random faults are compared with an independent model.
- The audit holds up no vote on the network, and asking for plans changes no other line of the report but its closing warning about wrong plans.
- Tests alone cover the figures under "Limits", which bits look stuck, injecting faults, reading the log and the options, the report's words and warnings, and the exit code.

Outside the planner, an index or a sum that the compiler can't prove safe is checked at run time, and would stop the program with exit code 101.

## The code
Run `stet prove --thorough` and then `stet test --thorough --scripts` to check a change. These files are in src/:

- replica.stet has the rules that a replica follows, with no clock or network, and is the place to start.
- simulation.stet runs three replicas over link.stet, which repeats lost messages, while network.stet and memory.stet inject the faults.
- findings.stet collects what the replicas concluded, summary.stet decides how the run ended, and report.stet words it.
- proofs/agreement.stet proves the rules about all three replicas together.
- model.tests is the model of a whole run, and end_to_end/ tests the command itself.
