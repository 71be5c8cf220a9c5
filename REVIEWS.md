# Reviews

## 2027-01-07, of commit 8ec0be2
One bug, of speed. No wrong plan, diagnosis, tally or exit code was found.

### What was tried
- 40,000 runs of the built program against a separate model, mixing flips, stuck bits, bad networks, outages, `--interval`, `--audit` and `--plan-at`. Each was also compared with the same run without `--plan-at`, and a fifth with `--brief`.
- Odd values of `--plan-at`, and extreme intervals, seeds, delays and outages.
- Logs with a byte-order mark, CR LF, tabs, bad UTF-8, a NUL and the largest amounts. A log cut short, doubled, or reached through a link, the report piped back in, and a full disk.
- A million commands with up to 20,000 plans asked for, a thousand outages, a replica cut off, and up to 99% loss.

### Bug: a mismatch in a long interval takes minutes on a very lossy network
    awk 'BEGIN { print "mass 1000000\nload 900000000\nengine 3000000"
      for (n = 4; n <= 1000000; n++) print (n % 2 ? "burn 1" : "coast 60") }' > long
    tmp/main long --brief --interval 1000000 --flip B:7:fuel:3 --loss 99

**Right:** the report in seconds. The same run takes 0.4 s without the flip, and 0.5 s with `--interval 1000`. README.md says that a bad network adds to the time, but gives no hint of a factor of 2,000.

**Seen:** the right report after 16 minutes, with no output until then. It takes about a minute with `--loss 95`, 23 s with `--loss 90`, and 26 s with `--loss 70 --damage 70`. The first 100,000 commands, with `--interval 100000 --loss 99`, take 2 min 40 s. Other runs shared the machine, but these times were almost all CPU time. It needs both a long interval and extreme loss: at `--loss 80` it takes 2 s.

### For the owner to decide
README.md or NOTES.md allows each of these, but they could hurt a user. The options are for `tmp/main examples/transfer.txt --brief`.

1. **Three different answers for a burn don't halt release.** With `--flip A:5:last_burn:0 --flip B:5:last_burn:1 --plan-at 5 --plan-at 9`, plan 5 is `not released`, with no reason given, and plan 9 is released. The exit code is 1. SPEC.md says that a three-way disagreement halts release. This is NOTES.md's open question 2.
2. **A plan can be withheld with no diagnosis.** With `--flip A:5:last_burn:0 --outage C:0 --plan-at 5`, every checkpoint says that A and B match, and nothing says that they differed at command 5. Withholding it is safe, but departs from the ticket. This is open question 1.
3. **A miscalculation that the replicas saw goes unreported.** With `--flip A:5:last_burn:0 --plan-at 5`, A's figure for that very burn loses to B's and C's. The plan is right and the exit code is 0, but nothing names A without `--audit`.
4. **Two stuck bits can look healthier than one.** `--audit --stuck B:1:fuel:40:1` says `FAILING` and exits with 4. Add `--stuck B:1:fuel:41:1`, and B still slips in all three intervals, but there's no `FAILING` and the exit code is 0.
5. **An audit that checked nothing exits with 0.** `--audit --stuck B:5:last_burn:0:1 --outage B:0` prints `Intervals audited: 0 of 3`. A script that reads only the exit code takes that for a clean audit.
6. **A plan counts as released though only a lost replica knows it.** With `--flip B:2:fuel:3 --outage C:6 --loss 30 --seed 3`, command 4 is `released` and the stall is shown at command 8. But only C, which is cut off for good, passed command 4. A and B are both still waiting there.
7. **Two different errors can skip a burn and outvote the healthy machine.** `--flip A:6:fuel:63 --flip A:8:fuel:63 --flip B:6:exhaust_speed:63 --flip B:8:exhaust_speed:63` releases plans without command 7's burn. The warning and exit code 3 come from the simulator, which knows the right answer. Real replicas would give none. The owner has already accepted this limit.
8. **A log that's cut short is taken as whole.** If the last line `burn 12000` is cut to `burn 120`, with no line ending, that burn is planned and the exit code is 0.
