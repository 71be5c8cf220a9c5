# Notes
README.md explains the terms. The proofs in src/proofs/ cite the numbered rules.

## Rules that must always hold
1. No plan is released unless two different replicas got it, field for field, at the same log position. That goes for an asked plan as for a checkpoint's.
2. One bad machine can't get a wrong plan of either kind released, or a healthy machine blamed.
3. The diagnosis names the earliest command at which the replicas differed since the last checkpoint where at least two matched, and the first field that differed there.
4. When all three votes at a checkpoint differ, neither that plan nor any later one is released, and nobody is blamed.
5. The outvoted machine carries on from exactly the state that the other two agreed on.
6. A bad network can hold a plan or a diagnosis up, but never changes it. Two matching replicas that can reach each other don't wait for the third.
7. Of two replicas that can reach each other, neither is left waiting for good at a checkpoint that the other has passed. It passes that checkpoint too, with exactly the same plan, once it has run the commands and cast its own vote.
8. In an audited interval where just one machine's memory changed a result, that machine slips, at the first such command, and no other machine does.
9. No release waits for the audit, and the audit changes no plan. Every rule here holds with it on.
10. Neither a three-way halt nor a replica's silence counts against any machine.
11. The plan after a checkpoint's own command is exactly that checkpoint's plan.
12. Asking for a plan moves no checkpoint, and changes none of a checkpoint's lines.
13. A plan that's withheld though its checkpoint was released always shows what differed, and each value shown is the one that its replica saved.
14. At a stall, exactly the replicas that never reached that checkpoint are shown as waiting, each at the first checkpoint that it didn't pass.

## Other rules
### Memory errors
- A stuck bit is forced after any flips at the same command, so a flip's line shows the value before it's forced. After a restore, the next command runs on the agreed plan, and the bit is forced in its result.
- Each `--stuck` gets its line, in the order given and before the flips' lines, even if it never changes a value or the run stops before its command. Two for one replica, field and bit are refused, even if they're the same.

### Votes
- A replica that has all three votes for a checkpoint, and sees two differ, passes each peer's vote on to the other, even at a halt. It passes on nothing else, and never a history, so a run in which no two votes differ sends only each replica's own votes, and with `--audit` its own histories. However often and by whichever way a vote arrives, it counts once, for the replica that cast it and at its checkpoint, and the report treats it like any other.
- Two replicas that differ wait for the third's vote, and release stalls only if neither ever gets it.
- A plan counts as released once any replica has released it, even one that's then cut off for good. So the others may never reach the checkpoint that stalls.
- A replica is restored as soon as it learns that it was outvoted, without waiting for the search.
- A replica that's back from an outage runs the commands that it missed, and is checked like the others. Replicas don't lie or crash.
- If the replicas heard different votes, the report shows those that one of them heard: one that released the plan if any did, and of those the one that heard most. If another compared a vote that this one lacks, the report says whether those two matched, but it never pools votes into a verdict.

### The diagnosis
- Once it has voted, a replica sends its history if it sees two votes differ, or learns that a peer is searching for a difference.
- Without `--audit`, there's a diagnosis only where two votes differ. With it, there's one wherever the histories that a replica holds differ.
- The earliest difference is named, whoever's it is, even if a later command overwrote it. So are the first command and field in which the outvoted replica was the odd one out. Fields are tried in a plan's printed order.
- The report shows the diagnosis that rests on the most histories, and of those the earliest by command and then by field. If it lacks a history, it says so.

### Asked plans
- A vote encloses the states that its replica saved after the interval's asked commands, even when it's passed on. Only those states count, so one that's known only from the audit decides no plan and makes no `differs in` line.
- If the two replicas that matched at the checkpoint saved the same state after an asked command, that plan is released at the same moment. If they didn't, it waits for the third's vote, and the third's state decides, even if it was outvoted. Three different states there withhold only that plan, and don't halt the run. Nobody is blamed or restored for a difference there.
- Each asked command gets one line, in rising order, after the last checkpoint's lines. It gives the plan or says `not released`. `Result:` and the audit's tally count only checkpoints.
- If the checkpoint was released and some replica holds differing states for the command, each field that differs gets a `differs in` line, in a plan's order and after any warning, whether or not the asked plan was released. Of the replicas that hold differing states when the run ends, the lines show the one that holds most, and on a tie the first by letter. It needn't have passed that checkpoint itself. The lines change no plan, tally or exit code.

### The audit
- With `--audit`, a replica sends its history to both peers as it votes. Those frames are apart from all others, and meet the same outages and chances of faults, drawn separately. So a seed gives the same votes and plans with the audit as without, a history can arrive though its vote doesn't, and after a mismatch a history is sent for the search as well. The `Network:` line includes the audit's frames and ticks.
- The audit goes by the histories, never by what was injected. A replica that it calls failing still votes and is restored.
- A bit looks stuck if two of a replica's slips differ from the others' value in just that bit of that field, and from the earlier slip on, the bit keeps one value in all of that replica's audited history. Each such bit gets a `FAILING` line, by field and then by bit, which names the earliest slip that qualifies.
- The tally's total is all of the log's intervals, even those after a halt or a stall. `outvoted` counts each checkpoint where the report says so, audited or not.

### The report
- A stall's `is still waiting` lines come last among its lines, whether or not those replicas are cut off. A halt has none.
- `--brief` leaves out blank lines, and leaves out a checkpoint only if it has nothing but "A, B and C match" and its plan.
- If any plan was wrong, the report closes with a warning. It counts asked plans as well as checkpoints', and each command once.
- The counts of plans, intervals, slips and lost votes have commas, and command numbers don't.
- If several exit codes apply, 3 comes before 1, and 1 before 4.

### The log
- A log is refused if it has no commands, or if a healthy planner can't carry it out.
- A line ends in LF, CR LF or CR. A log is refused if a comment has U+2028, U+2029, U+0085, a form feed or a vertical tab, since an editor may show the rest of that comment as a command on a new line.

### The network
- A frame that isn't acknowledged is repeated after the slowest round trip, or after a tick for each 256 bytes in it if that's longer. The states that votes enclose don't count, so `--plan-at` changes no frame's timing or fate.
- A replica runs one command a tick. A run ends when nothing more can happen, so it waits out every outage that has an end.
