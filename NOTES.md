# Notes

## Open questions
1. **Should a `differs in` line show a state that's known only from the audit?** Here it doesn't. The states that a replica holds for an asked command are those that came with votes, which are the ones that decide the plan. So the lines are the same with `--audit` as without. It matters only if a replica is lost for good after its history has arrived and before its vote has.

## Rules that must always hold
1. No plan is released unless two different replicas got it, field for field, at the same log position.
2. One bad machine can't get a wrong plan released, or a healthy machine blamed.
3. The diagnosis names the earliest command since the last matching checkpoint at which the replicas differed, and the first field that differed there.
4. When all three disagree, nothing more is released, and nobody is blamed.
5. The outvoted machine carries on from exactly the state that the other two agreed on.
6. A bad network can hold a plan or a diagnosis up, but never changes it. Two matching replicas that can reach each other don't wait for the third.
7. Of two replicas that can reach each other, neither is left waiting for good at a checkpoint that the other has passed. It passes that checkpoint too, with exactly the same plan, once it has run the commands and cast its own vote.
8. In an audited interval where just one machine's memory changed a result, that machine slips, at the first such command, and no other machine does.
9. No release waits for the audit, and the audit changes no plan. Every rule here holds with it on.
10. Neither a three-way halt nor a replica's silence counts against any machine.
11. The plan after a checkpoint's own command is exactly that checkpoint's plan.
12. Asking for a plan moves no checkpoint, and changes none of a checkpoint's lines.
13. A run without `--plan-at` prints exactly what it would if there were no such option.
14. A plan that's withheld though its checkpoint was released always shows what differed, and each value shown is the one that its replica saved.
15. At a stall, exactly the replicas that never reached that checkpoint are shown as waiting, each at the first checkpoint that it didn't pass.

## Other rules
- Memory errors strike only a replica's working state, just after a command. The log, saved histories and votes are taken to be safe, and nothing checks them. That includes a vote that's being passed on. Replicas don't lie or crash.
- A stuck bit is forced after its command and every later one, and after any flips there, so a flip's line shows the value before it's forced. A restore doesn't cure it: the next command runs on the agreed plan, and the bit is forced in its result.
- Each `--stuck` gets its line, in the order given and before the flips' lines, even if it never changes a value or the run stops before its command. Two for one replica, field and bit are refused, even if they're the same.
- Two replicas in the same wrong state win the vote, and outvote the healthy one. The command, which knows the fault-free answer, marks each wrong plan, warns at the end, and exits with 3.
- A three-way halt is final: no later plan is released either.
- The end of the log is always a checkpoint.
- A checkpoint where two replicas matched counts as a matching one, since the third is restored to it before it goes on.
- An error that's overwritten before the next checkpoint causes no mismatch, and so no diagnosis without `--audit`. With it, there's a diagnosis wherever the histories that a replica holds differ.
- The earliest difference is named, whoever's it is, even if a later command overwrote it. The first command and field in which the outvoted replica was the odd one out are named as well.
- Of several fields that differ at one command, the first in a plan's printed order is named.
- A replica is restored as soon as it learns that it was outvoted, without waiting for the search.
- A replica that's cut off is never blamed for its silence. When it's back, it runs the commands that it missed and is checked like the others.
- A replica that has all three votes for a checkpoint, and sees two differ, passes each peer's vote on to the other. It does so at a halt too. A run in which no two votes differ sends nothing but each replica's own votes, and with `--audit` its own histories.
- A vote that's passed on counts once, for the replica that cast it and at its checkpoint, however often and by whichever way it arrives. It never counts for the replica that carried it. The report treats it like any vote that was heard.
- Histories aren't passed on, and a diagnosis that lacks one says so.
- Two replicas that differ wait for the third. If neither ever gets its vote, release stalls, and the diagnosis covers just the two and says so.
- If the replicas heard different things, the report shows the votes that one of them heard: one that released the plan if any did, and of those the one that heard most. If another compared a vote that this one lacks, it says whether those two matched, but it never pools votes into a verdict. It shows the diagnosis that rests on the most histories, and of those the earliest by command and then by field.
- With `--audit`, a replica sends its history to both peers as it votes. Those frames are apart from all others, and meet the same outages and chances of faults, drawn separately. So a seed gives the same votes and plans with the audit as without, a history can arrive though its vote doesn't, and after a mismatch a history is sent for the search as well. The `Network:` line includes the audit's frames and ticks.
- An interval is audited if its plan was released and one replica holds all three histories of it. Once the network recovers, every released interval is. The audit goes by the histories, never by what was injected.
- The tally's total is all of the log's intervals, even those after a halt or a stall. `outvoted` counts each checkpoint where the report says so, audited or not. Counts have commas, and command numbers don't.
- A failing replica still votes and is restored. Exit codes 1 and 3 come before 4.
- `--brief` keeps a checkpoint where all three match if it has any other line, such as a wrong plan's warning.
- A vote encloses the states that its replica saved after the commands that `--plan-at` asks for in that interval, and so does a vote that's passed on. A replica releases the plan after such a command once it has released that checkpoint's plan and holds two matching states for the command. So rules 1 and 2 hold for these plans too.
- If the two replicas that matched at the checkpoint saved the same state, that plan is released at the same moment. If they didn't, it waits for the third's vote, and the third's state decides, even if it was outvoted. Three different states there withhold only that plan, and don't halt the run: rule 4 is about the votes at a checkpoint. Nobody is blamed or restored for a difference there, and the audit's histories play no part.
- The replica whose states a `differs in` line shows needn't have passed that checkpoint itself, so long as another has.
- The closing warning counts a wrong plan that was asked for like a checkpoint's, and each command once. `Result:` and the tally count only checkpoints.
- A log is rejected if it's empty, or if a healthy planner can't carry it out. A replica whose damaged state makes a command impossible keeps its state for that command, and still votes. So two damaged replicas can both skip a burn and outvote the healthy one.
- A burn takes 2x / (2 + x) of the whole mass, where x is the change in speed over the exhaust speed. That's 1.7% high at half the exhaust speed and 5.5% at the whole of it, so some large burns that could be flown are rejected. Smaller burns with the same total come closer.
- A frame that isn't acknowledged is repeated after the slowest round trip, or after a tick for each 256 bytes in it if that's longer. The states that votes enclose don't count, so `--plan-at` changes no frame's timing or fate.
- A replica runs one command a tick. A run ends when nothing more can happen, so it waits out every outage that has an end.
