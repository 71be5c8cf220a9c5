# drift

Three replicas, A, B and C, run the same spacecraft planning commands and compare their whole states at checkpoints. A plan is released when two match. After a mismatch they search their saved histories for the first command and field that differed, and the outvoted replica is restored. They also pass on each other's votes, so a replica that missed one isn't left behind. The command simulates all three, injects memory errors and network faults, and prints the diagnosis.

## Running it

    stet build
    tmp/main examples/transfer.txt --flip B:6:fuel:12 --loss 20 --delay 5

That flips bit 12 of B's fuel after command 6, on a slow network that loses a fifth of its frames. The report includes:

    Checkpoint at command 8: released, A and C match
      plan: clock=129900 dry_mass=1200000 fuel=282047 exhaust_speed=3100000 delta_v=1150000 last_burn=288541
      first difference since command 4: command 6 (coast 47000), field fuel
        A=570588 B=566492 C=570588
      B was outvoted, and restored

Some others to try (`--help` lists every option):

    # All three differ, so release halts.
    tmp/main examples/transfer.txt --flip A:5:fuel:3 --flip C:7:clock:0
    # A and B differ, and C is cut off for good, so release stalls.
    tmp/main examples/transfer.txt --flip A:9:fuel:3 --outage C:0
    # C is lost before A is back, so B passes C's vote on, and A is restored.
    tmp/main examples/transfer.txt --flip A:2:fuel:3 --outage A:0-20 --outage C:7
    # Bit 3 of B's fuel is forced to 1 after command 2 and every later one, even once B is restored.
    tmp/main examples/transfer.txt --stuck B:2:fuel:3:1
    # Random faults, which the seed repeats.
    tmp/main examples/transfer.txt --random-flips 3 --damage 20 --duplication 10 --outage C:0-100 --seed 1

`--stuck REPLICA:COMMAND:FIELD:BIT:VALUE` can be repeated, for different bits. `--brief` leaves out the `Injected:` and `Network:` lines, blank lines, and each checkpoint that has nothing but "A, B and C match" and its plan.

A plan counts as released once any replica has released it, so the others may never reach the checkpoint that stalls. A `STALLED` checkpoint's lines end with one for each of those, cut off or not, such as `A is still waiting at command 4`. A halt has no such lines.

| Exit code | Meaning |
|-|-|
| 0 | Every plan was released, with or without a repair |
| 1 | Release halted or stalled, or a plan that was asked for wasn't released |
| 2 | A bad option or log, or the report couldn't be written |
| 3 | Two replicas reached the same wrong state, so a wrong plan was released. The report marks each one |
| 4 | Every plan was released and is right, but the audit calls a replica failing |

## Asking for the plan after a command
`--plan-at COMMAND` releases the plan after that command too, and can be repeated. It moves no checkpoint, and changes none of their lines.

    tmp/main examples/transfer.txt --brief --plan-at 5 --plan-at 9

Each command gets one line, in rising order, after the last checkpoint's:

    Plan after command 5: clock=18900 dry_mass=1200000 fuel=570588 exhaust_speed=3100000 delta_v=600000 last_burn=379412
    Plan after command 9: clock=129900 dry_mass=1200000 fuel=132253 exhaust_speed=3100000 delta_v=1480000 last_burn=149794
    Result: 3 of 3 plans released

The plan is released once its interval's checkpoint is, and two replicas are known to have saved the same state after that command. Each vote encloses those states. Matching at the checkpoint isn't enough, since a later command can overwrite an error. Otherwise the line says `not released`, and the exit code is 1, or 3 if any plan is wrong. `Result:` and the audit's tally count only checkpoints.

If the checkpoint was released and some replica holds differing states for the command, each field that differs gets a line, in a plan's order and after any warning, whether or not that plan was released. With `--flip A:5:last_burn:0 --outage C:0 --plan-at 5`:

    Plan after command 5: not released
      differs in last_burn: A=379413 B=379412

Those are the states that one replica holds when the run ends. Of the replicas that hold differing states, it's the one that holds most, and on a tie the first by letter. The lines blame nobody, and change no plan, tally or exit code.

## The audit
A vote misses an error that's overwritten before the checkpoint. With `--audit`, the replicas compare their histories at every checkpoint, and the report adds up each machine's errors. No release waits for it.

    tmp/main examples/transfer.txt --audit --brief --stuck B:5:last_burn:0:1

That report ends:

      B slipped at command 9 (burn 330000): last_burn=149795, not 149794
    Intervals audited: 3 of 3
      A: slipped 0, outvoted 0
      B: slipped 2, outvoted 1
        FAILING: bit 0 of last_burn looks stuck at 1 since command 5
      C: slipped 0, outvoted 0
    Result: 3 of 3 plans released

- An interval is *audited* if its plan was released and some replica holds all three histories of it.
- In an audited interval, a replica's *slip* is the first command and field in which the other two share a value and it has another.
- A bit *looks stuck* if two of a replica's slips differ from the others' value in just that bit of that field, and from the earlier slip on, the bit keeps one value in all of that replica's audited history. Each such bit gets a `FAILING` line, by field and then by bit, which names the earliest slip that qualifies.

## The log
Each line has one command, with a whole number from 0 to 10^15. `#` starts a comment. A line ends in LF, CR LF or CR. A log is refused if a comment has U+2028, U+2029, U+0085, a form feed or a vertical tab, since an editor may show the rest of that comment as a command on a new line. Commands are numbered from 1, leaving out comments and blank lines.

| Command | Effect |
|-|-|
| `mass GRAMS` | sets `dry_mass` |
| `engine MM_PER_SECOND` | sets `exhaust_speed` |
| `load GRAMS` | adds to `fuel` |
| `coast SECONDS` | adds to `clock` |
| `burn MM_PER_SECOND` | adds to `delta_v`, takes `fuel`, and sets `last_burn` to the fuel taken |

A burn's fuel comes from a whole-number approximation of the rocket equation that errs on the high side, by at most 0.1% and a gram for a burn of up to a tenth of the exhaust speed, and by more for larger ones.

## Limits
- A replica that had to refuse a command still votes. So two damaged replicas can both skip a burn and outvote the healthy one, even if their errors were different. The report marks the wrong plans, and the exit code is 3.
- The burn formula is 1.7% high at half the exhaust speed and 5.5% at the whole of it, so it rejects some large burns that could be flown, such as `burn 1700` after `mass 1000`, `load 9000` and `engine 1000`. Smaller burns with the same total come closer.
- A plan that's asked for can be `not released` though its checkpoint's was, if the two that matched there differed after that command, and the third's state is missing or differs too. `--flip A:5:last_burn:0 --outage C:0 --plan-at 5` does that.
- Errors strike only the working state. Nothing checks a saved history or vote, including a vote that a replica passes on.
- `FAILING` is a guess. Flips can mimic a stuck bit, and a stuck bit may show too seldom: it has to be the replica's slip in two intervals, with no other bit of that field wrong.
- Two machines with the same error make the healthy one slip.

## The code
The rules that a replica follows are in src/replica.stet, which has no clock or network, with the vote in ballot.stet, the search in history.stet, and the plans that are asked for in asked_states.stet. link.stet checksums and repeats messages, and frame.stet lets the repeats share their bytes. simulation.stet runs three replicas over network.stet and memory.stet, which inject the faults. findings.stet collects what the replicas concluded, and tally.stet adds up the audit. The proofs about all three replicas together are in src/proofs/agreement.stet, and the tests' model of a whole run is src/model.tests.

## What's proved
An *interval* is the commands from one checkpoint to the next. A replica's *history* is its state after each of them, and its *vote* is the last of those states. A *plan* is a checkpoint's, except in the list for `--plan-at`.

These rules hold with or without `--audit` and `--plan-at`. They share three gaps:
- They cover memory errors only in a replica's working state, just after a command. They assume that nothing damages its log, its saved histories, or the votes and plans that it holds.
- They cover what the replicas decide and what's handed to the report. What the report prints, and the exit code, are only tested.
- They don't show that a run finishes, or that any message arrives.

**The planner**
- Each command changes just the fields in the table above, and is refused only if it lacks a mass, an engine or fuel, or a total would overflow. A refused command changes nothing, and no damaged state crashes the planner.
- A burn takes exactly 2x / (2 + x) of the whole mass, rounded up, where x is the change in speed over the exhaust speed. It never makes fuel or overdraws the tank.
- A burn of any size takes at least what the rocket equation needs. The proof compares it with five terms of the equation's series, and takes it from Taylor's theorem that those are an upper bound.

**Each replica,** whatever errors strike its working state and whatever messages it gets
- Its checkpoints cover the log from end to end, one after each interval and one at the end.
- It runs the log's commands in order, each on the state before it. It saves each result in its history, never rewrites one, and votes with the last.
- It sends each vote as it casts it, and with `--audit` its history too.
- Once it has voted, it sends its history if it sees two votes differ, or learns that a peer is searching for a difference.
- Once it has all three votes, it passes on both peers' if any two differ.
- It sends nothing but its own votes and histories, and peers' votes just as it heard them.
- A peer's vote counts once, for the replica that cast it and not for one that carried it, at the checkpoint that it names. A history counts once, for its sender. No message can stand in for its own vote.
- It releases a plan only if it holds two replicas' votes for exactly that state at that checkpoint, and it never takes a plan back.
- Once it has voted and holds two matching votes, it releases the plan, and runs the next command on exactly that plan. That's how the outvoted one is restored.
- No release waits for a history. One that arrives for the audit changes no vote, plan or working state.
- Among the histories that it has for an interval, its diagnosis names the earliest command that differs, the first field that differs there, and the saved values. With all three histories and votes, it also names the first command and field in which the outvoted replica was the odd one out.

**The three together,** if no message is altered or forged. Messages may be lost, late, repeated or out of order, and votes may be passed on.
- Two different replicas computed each released plan at its log position, and no two replicas release different plans there. Missing votes can hold a verdict up, even for good, but can't change it.
- If at most one machine has errors in each interval, every released plan is the fault-free one, no healthy machine is outvoted, and there's no halt. An error is any change that a machine's memory makes to a command's result.
- If all three differ at a checkpoint, no replica releases that plan or a later one, or blames anyone there. A three-way difference that's overwritten before the checkpoint halts nothing.
- Once two replicas have received every vote that each sent the other, neither is stuck at a checkpoint that the other has passed.
- A replica that has seen a mismatch and has all three histories names the first command in that interval after which the three really differed. With only two, the missing one might differ earlier.
- If just one machine has errors in an audited interval, that machine slips, at its first error, and no other does.

**What's handed to the report**
- Each checkpoint, in order, up to and including the first with no plan. A plan counts as released if any one replica released it, even one that was then cut off for good.
- For a stall, just the replicas that haven't passed the checkpoint before it, in order, each with the first checkpoint that it didn't pass.
- The votes of the replica that heard the most, of those that released the plan if any did. If another replica compared a vote that this one lacks, its votes are included too.
- The diagnosis that rests on the most histories, and of those the earliest.
- With `--audit`, an interval is audited exactly when its plan was released and one replica holds all three histories. Its slips are the ones in those histories.
- The tally counts only those slips, and the votes that were heard and lost to two that match. So neither a three-way halt nor a replica's silence adds to any machine's counts.

**A plan that `--plan-at` asks for,** if no message is altered or forged
- A replica releases it exactly when it has released that interval's checkpoint, and holds two replicas' matching states for that command. Those states come from the replicas' histories, and travel only with their votes.
- Two different replicas computed it, as their state after that very command.
- If at most one machine has errors in each interval, it's the fault-free one, even if the error was overwritten before the checkpoint.
- It doesn't wait for the third replica. Once the checkpoint is passed, the votes of two that computed the same state after that command are enough.
- The plan after a checkpoint's own command is that checkpoint's, and is released with it.
- The report is handed each command that was asked for, once and in rising order. It comes with its plan if any replica released one, and otherwise with none.
- A replica that has passed the checkpoint withholds the plan only if it holds differing states for that command. Each state that it holds is the one that its owner computed there.
- Once the checkpoint is released, the report is handed differing states exactly when some replica holds them. They're all from one replica, and no other that saw a difference holds more. The choice on a tie is only tested.

## What's only tested
- That the links and the simulator deliver each message unchanged and under its sender's name, which the proofs about the three suppose. Damage is caught by a CRC-32, and the simulated network flips only one bit of a frame.
- That runs make progress: every replica reaches the full diagnosis and, with `--audit`, audits every released interval once the network recovers, and with the third cut off for good, the other two release the same plans, stall only where they differ and neither has the third's vote, and get each other's history after a mismatch.
- For both of those, whole runs with random faults are compared with an independent model of every command and field, with no replica, one or two cut off for good.
- That no vote is passed on in a run where no two differ.
- That the audit holds up no vote on the network. Runs with random faults give each replica the same votes and plans with it as without, whoever is cut off and whenever.
- That asking for plans changes no other line of the report but the closing warning, in runs with random faults, whoever is cut off and whenever.
- Which bits look stuck, which is compared with the model too.
- That a small burn is at most 0.1% and a gram too high, and the figures for large burns under Limits.
- Injecting faults, reading the log and the options, the report's words and their order, `--brief`, the exit code, and the warning about a wrong plan.
- A log of a million commands. It takes a few seconds, and from 0.3 to 1.6 GB, since every history is kept. With `--audit` and a stuck bit that shows in every interval, it takes about 4 seconds and 1 GB, or 10 seconds and 2.2 GB with `--interval 1`. A thousand plans asked for add little, and so do a thousand outages that touch, or a mismatch in one long interval at 99% loss or damage. Beyond that, the time goes with the number of frames in the `Network:` line, which can be hundreds of millions if loss and damage are both near 100%.

Outside the planner, an index or a sum that the compiler can't prove safe is checked at run time, and would stop the program with exit code 101.
