# Notes

## Open questions
- **Two replicas with the same error.** They match on every field, so the spec's rule releases their plan and outvotes the healthy one. No vote can tell. The replicas follow the rule, and the command, which knows the fault-free answer, warns that the plan is wrong.
- **The earliest difference may not be the outvoted replica's.** Another replica may have had an error that a later command overwrote. The spec asks for the earliest differing command, so that one is named. The first command and field in which the outvoted replica was the odd one out are named as well.
- **Is a halt final?** It's taken to be: after a three-way disagreement no later plan is released either, since there's no agreed state to go on from.

## Rules that must always hold
1. No plan is released unless two different replicas got it, field for field, at the same log position.
2. One bad machine can't get a wrong plan released, or a healthy machine blamed.
3. The diagnosis names the earliest command since the last matching checkpoint at which the replicas differed, and the first field that differed there.
4. When all three disagree, nothing more is released, and nobody is blamed.
5. The outvoted machine carries on from exactly the state that the other two agreed on.
6. A bad network can hold a plan or a diagnosis up, but never changes it. Two matching replicas that can reach each other don't wait for the third.
