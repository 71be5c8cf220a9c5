# Notes

## Open questions
- **Should a replica that had to refuse a command still vote?** It does, though the log was checked, so the refusal shows that it's damaged. Two replicas with different errors can both skip a burn, have the errors overwritten, and outvote the healthy one. Withholding their votes would stall release instead.
- **Is the burn formula close enough?** The spec gives none. This one errs high, by 5% when the change in speed equals the exhaust speed, and refuses any burn of twice that speed. So it rejects some logs that could be flown, such as `mass 1000`, `load 9000`, `engine 1000`, `burn 1700`. A longer series would be closer, and would change the plans.
- **Can errors strike anything but the working state?** They're taken not to. Nothing would catch a flipped bit in a saved history, which could make the diagnosis name the wrong command. Guarding against that would take a checksum on each saved state.
- **Two replicas in the same wrong state.** They match on every field, so the spec's rule releases their plan and outvotes the healthy one. No vote can tell. The replicas follow the rule, and the command, which knows the fault-free answer, marks each plan that's wrong.
- **The earliest difference may not be the outvoted replica's.** Another replica may have had an error that a later command overwrote. The spec asks for the earliest differing command, so that one is named. The first command and field in which the outvoted replica was the odd one out are named as well.
- **Is a halt final?** It's taken to be: after a three-way disagreement no later plan is released either, since there's no agreed state to go on from.

## Rules that must always hold
1. No plan is released unless two different replicas got it, field for field, at the same log position.
2. One bad machine can't get a wrong plan released, or a healthy machine blamed.
3. The diagnosis names the earliest command since the last matching checkpoint at which the replicas differed, and the first field that differed there.
4. When all three disagree, nothing more is released, and nobody is blamed.
5. The outvoted machine carries on from exactly the state that the other two agreed on.
6. A bad network can hold a plan or a diagnosis up, but never changes it. Two matching replicas that can reach each other don't wait for the third.
7. Of two replicas that can reach each other, neither is left waiting for good at a checkpoint that the other has passed. It passes that checkpoint too, with exactly the same plan, once it has run the commands and cast its own vote.

## Other rules
- Memory errors strike only a replica's working state, just after a command. The log, saved histories and votes are taken to be safe, and replicas don't lie or crash.
- The end of the log is always a checkpoint.
- A checkpoint where two replicas matched counts as a matching one, since the third is restored to it before it goes on.
- An error that's overwritten before the next checkpoint causes no mismatch, and so no diagnosis.
- Of several fields that differ at one command, the first in a plan's printed order is named.
- A replica is restored as soon as it learns that it was outvoted, without waiting for the search.
- A replica that's cut off is never blamed for its silence. When it's back, it runs the commands that it missed and is checked like the others.
- A replica that has all three votes for a checkpoint, and sees two differ, passes each peer's vote on to the other. It does so at a halt too. A run in which no two votes differ sends nothing but each replica's own votes.
- A vote that's passed on counts once, for the replica that cast it and at its checkpoint, however often and by whichever way it arrives. It never counts for the replica that carried it. The report treats it like any vote that was heard.
- Histories aren't passed on, and a diagnosis that lacks one says so.
- Two replicas that differ wait for the third. If neither ever gets its vote, release stalls, and the diagnosis covers just the two and says so.
- If the replicas heard different things, the report shows the votes that one of them heard: one that released the plan if any did, and of those the one that heard most. If another compared a vote that this one lacks, it says whether those two matched, but it never pools votes into a verdict. It shows the diagnosis that rests on the most histories, and of those the earliest by command and then by field.
- A log is rejected if it's empty, or if a healthy planner can't carry it out. A replica whose damaged state makes a command impossible keeps its state for that command.
- A frame that isn't acknowledged is repeated after the slowest round trip, or after a tick for each 256 bytes in it if that's longer.
- A replica runs one command a tick. A run ends when nothing more can happen, so it waits out every outage that has an end.
