# Reviews

## 2027-01-07, of commit 8ec0be2
One bug, of speed. No wrong plan, diagnosis, tally or exit code was found.

### What was tried
- 40,000 runs of the built program against a separate model, mixing flips, stuck bits, bad networks, outages, `--interval`, `--audit` and `--plan-at`. Each was also compared with the same run without `--plan-at`, and a fifth with `--brief`.
- Odd values of `--plan-at`, and extreme intervals, seeds, delays and outages.
- Logs with a byte-order mark, CR LF, tabs, bad UTF-8, a NUL and the largest amounts. A log cut short, doubled, or reached through a link, the report piped back in, and a full disk.
- A million commands with up to 20,000 plans asked for, a thousand outages, a replica cut off, and up to 99% loss.

### Bug: a mismatch in a long interval takes minutes on a very lossy network
    awk 'BEGIN { print "mass 1000000\nload 900000000\nengine 3000000"
      for (n = 4; n <= 1000000; n++) print (n % 2 ? "burn 1" : "coast 60") }' > long
    tmp/main long --brief --interval 1000000 --flip B:7:fuel:3 --loss 99

**Right:** the report in seconds. The same run takes 0.4 s without the flip, and 0.5 s with `--interval 1000`. README.md says that a bad network adds to the time, but gives no hint of a factor of 2,000.

**Seen:** the right report after 16 minutes, with no output until then. It takes about a minute with `--loss 95`, 23 s with `--loss 90`, and 26 s with `--loss 70 --damage 70`. The first 100,000 commands, with `--interval 100000 --loss 99`, take 2 min 40 s. Other runs shared the machine, but these times were almost all CPU time. It needs both a long interval and extreme loss: at `--loss 80` it takes 2 s.

### For the owner to decide
README.md or NOTES.md allows each of these, but they could hurt a user. The options are for `tmp/main examples/transfer.txt --brief`.

1. **Three different answers for a burn don't halt release.** With `--flip A:5:last_burn:0 --flip B:5:last_burn:1 --plan-at 5 --plan-at 9`, plan 5 is `not released`, with no reason given, and plan 9 is released. The exit code is 1. SPEC.md says that a three-way disagreement halts release. This is NOTES.md's open question 2.
2. **A plan can be withheld with no diagnosis.** With `--flip A:5:last_burn:0 --outage C:0 --plan-at 5`, every checkpoint says that A and B match, and nothing says that they differed at command 5. Withholding it is safe, but departs from the ticket. This is open question 1.
3. **A miscalculation that the replicas saw goes unreported.** With `--flip A:5:last_burn:0 --plan-at 5`, A's figure for that very burn loses to B's and C's. The plan is right and the exit code is 0, but nothing names A without `--audit`.
4. **Two stuck bits can look healthier than one.** `--audit --stuck B:1:fuel:40:1` says `FAILING` and exits with 4. Add `--stuck B:1:fuel:41:1`, and B still slips in all three intervals, but there's no `FAILING` and the exit code is 0.
5. **An audit that checked nothing exits with 0.** `--audit --stuck B:5:last_burn:0:1 --outage B:0` prints `Intervals audited: 0 of 3`. A script that reads only the exit code takes that for a clean audit.
6. **A plan counts as released though only a lost replica knows it.** With `--flip B:2:fuel:3 --outage C:6 --loss 30 --seed 3`, command 4 is `released` and the stall is shown at command 8. But only C, which is cut off for good, passed command 4. A and B are both still waiting there.
7. **Two different errors can skip a burn and outvote the healthy machine.** `--flip A:6:fuel:63 --flip A:8:fuel:63 --flip B:6:exhaust_speed:63 --flip B:8:exhaust_speed:63` releases plans without command 7's burn. The warning and exit code 3 come from the simulator, which knows the right answer. Real replicas would give none. The owner has already accepted this limit.
8. **A log that's cut short is taken as whole.** If the last line `burn 12000` is cut to `burn 120`, with no line ending, that burn is planned and the exit code is 0.

## 2027-01-08, of commit c1475e5
A second look at the same code, where the review above didn't look. One more bug, of speed. No wrong plan, diagnosis, tally or exit code was found. The items above still stand.

### What was tried
- 6,000 logs of 40 to 1,200 commands against a new model, line for line. They had intervals long enough to put off a frame's retry, up to 31 flips and 4 stuck bits, the largest amounts, up to 20 outages, and often a plan asked for after every command.
- Each of those again with one or two replicas cut off for good, with and without `--audit` and `--plan-at`. Neither option changed a vote or a checkpoint's plan, and every plan, halt and slip that was printed was the model's.
- The given cases, and the wording of the two earlier tickets for the audit and for passing on votes.
- Repeated and malformed options, closed input and output, and logs with UTF-16, a form feed or a Unicode line separator.
- About 40 timed runs of a million commands: the audit on bad networks, the longest delay, full duplication, a stuck bit at `--interval 1`, up to 10,000 outages, and up to 50,000 plans asked for. Apart from the bug, the slowest took 23 s, for 10,000 separate outages.

### Bug: outages that touch or overlap take minutes, where the same outage in one piece takes seconds
With the log `long` from the review above:

    outages=$(awk 'BEGIN { for (t = 0; t < 1000000; t += 1000) print "--outage C:" t "-" t + 1000 }')
    tmp/main long $outages

**Right:** the report in seconds. These thousand outages cut C off for the very same ticks as `--outage C:0-1000000`, which prints the same report, byte for byte, in under 2 s. A schedule that lists each period of no contact separately could look like this. No frame is lost or damaged at random, so it isn't the bug above.

**Seen:** the right report after 4 minutes, nearly all of it CPU time, with no output until then. It's as slow if the outages overlap (`t + 1500`). With `--audit` it was stopped unfinished after 15 minutes, where the single outage takes 4 s. It needs a long log and hundreds of outages with no gap: a gap of one tick after each (`t + 999`) brings it down to 6 s, and a hundred outages that touch take 5 s.

### For the owner to decide
The numbers go on from the list above. The options are for `tmp/main examples/transfer.txt --brief`.

9. **The audit can tell you to replace the only healthy machine.** `--audit --stuck A:1:fuel:1:0 --stuck B:1:fuel:1:0` calls C `FAILING`, and gives A and B clean tallies. That run at least warns of wrong plans. But `--audit --flip A:5:last_burn:40 --flip B:5:last_burn:40 --flip A:9:last_burn:40 --flip B:9:last_burn:40` calls C `FAILING` with exit code 4 and no warning. README.md says only that the healthy one slips.
10. **Two machines can miscalculate one burn and both get a clean tally.** With `--audit --flip A:5:last_burn:0 --flip B:5:last_burn:1`, the checkpoint shows three different values. But no two share one, so the tally says `slipped 0` for all three, with 3 of 3 intervals audited, and the exit code is 0.
11. **A run with one interval can never call a machine failing.** With `--audit --interval 12 --stuck B:1:fuel:40:1`, B's fuel is wrong after every command. It slips once, there's no `FAILING`, and the exit code is 0. At the default interval the exit code is 4.
12. **Splitting a burn into very small ones makes the fuel figure worse.** Each burn is rounded up to a gram, and that adds up. The sample's last burn, `burn 12000`, takes 7,248 g, and the rocket equation gives 7,247.05. As 12,000 lines of `burn 1` it takes 12,000 g, which is 66% high. It errs on the safe side, but README.md says, with no lower limit, that smaller burns with the same total come closer.
13. **The worst network that still works takes a minute on the 12-command sample.** `--loss 99 --damage 99` takes 61 s, and 141 s with `--audit`, with no output until the end. It isn't counted as a bug, since only one frame in 10,000 gets through, and the run does simulate 383 million. With 98 for both it takes 7 s, and with 95, 0.2 s.
14. **A comment can hide a command that looks as if it's on the next line.** README.md's three line endings don't include the Unicode line separator, U+2028, which some editors show as a line break. In `engine 1000 # x`, U+2028, `burn 5`, the burn is part of the comment, so it's left out of the plan with exit code 0.
