#!/bin/sh
# Tests the output and exit codes of the built program, $PROGRAM. It runs in an empty folder.
set -eu

# Runs a command, saves what it prints in the files out and err, and checks its exit code.
expect_exit() {
  expected_code=$1
  shift
  code=0
  "$@" > out 2> err || code=$?
  if [ "$code" != "$expected_code" ]; then
    echo "$*: expected exit code $expected_code, but got $code: $(cat err)"
    exit 1
  fi
}

expect_text() {
  grep -qF -- "$2" "$1" || { echo "expected '$2' in $1, but got: $(cat "$1")"; exit 1; }
}

printf 'mass 900000\nload 100000\nengine 3000000\nburn 30000\n' > log
expect_exit 0 "$PROGRAM" log
expect_text out 'fuel=90049'

expect_exit 1 "$PROGRAM" log --flip A:2:fuel:0 --flip B:3:fuel:1
expect_text out 'HALTED'

# A million commands over a bad network, first as one long history and then in many short ones.
awk -f "$(dirname "$0")/long_log.awk" > long
faults='--flip B:777777:fuel:3 --loss 30 --duplication 10 --damage 10 --delay 20'

expect_exit 0 "$PROGRAM" long $faults --interval 1000000
expect_text out 'since the start: command 777777 (burn 1), field fuel'
expect_text out 'B was outvoted, and restored'

# B misses the whole run, and then catches up.
expect_exit 0 "$PROGRAM" long $faults --interval 10 --outage B:0-4000000000
expect_text out 'since command 777770: command 777777 (burn 1), field fuel'
expect_text out 'B was outvoted, and restored'
expect_text out '100,000 of 100,000 plans released'

# B is cut off just after it votes, so it never acknowledges the long histories of A and C.
expect_exit 0 timeout 60 "$PROGRAM" long --flip B:7:fuel:3 --interval 500000 --outage B:500002
expect_text out '2 of 2 plans released'

# C is lost just after it votes, and before A is back, so A gets that vote only from B.
expect_exit 0 timeout 60 "$PROGRAM" long --flip A:2:fuel:3 --interval 500000 \
  --outage A:0-600000 --outage C:500002
expect_text out 'A was outvoted, and restored'
expect_text out '2 of 2 plans released'

# B slips in every interval from its stuck bit on, and A has one upset that no vote shows.
expect_exit 4 timeout 60 "$PROGRAM" long --audit --brief --stuck B:1001:dry_mass:0:1 \
  --flip A:5:last_burn:0 --loss 30 --delay 20
tail -n 6 out > tally
cat > expected <<END
Intervals audited: 250,000 of 250,000
  A: slipped 1, outvoted 0
  B: slipped 249,750, outvoted 249,750
    FAILING: bit 0 of dry_mass looks stuck at 1 since command 1001
  C: slipped 0, outvoted 0
Result: 250,000 of 250,000 plans released
END
diff expected tally

# One long history is audited once C is back.
expect_exit 0 timeout 60 "$PROGRAM" long --audit --brief --interval 1000000 \
  --flip C:777777:last_burn:3 --outage C:0-2000000
expect_text out 'C slipped at command 777777 (burn 1): last_burn='

# A thousand plans are asked for. A's error in the first is overwritten before any checkpoint.
asked=$(awk 'BEGIN { for (n = 999005; n >= 5; n -= 1000) print "--plan-at", n }')
expect_exit 0 timeout 60 "$PROGRAM" long --brief $asked
grep '^Plan after' out > plans
[ "$(grep -c ': clock=' plans)" = 1000 ]
expect_exit 0 timeout 60 "$PROGRAM" long --brief $asked $faults --flip A:5:last_burn:0 \
  --interval 1000000
grep '^Plan after' out | diff plans -

# With C cut off, votes that enclose half of those states are repeated every few ticks.
expect_exit 0 timeout 60 "$PROGRAM" long --brief $asked --interval 500000 --outage C:0
grep '^Plan after' out | diff plans -

expect_exit 2 "$PROGRAM" missing
expect_text err 'no such file or folder'

expect_exit 0 "$PROGRAM" --help
expect_text out usage
