#!/bin/sh
# Tests that the built program, $PROGRAM, stays quick however often a large frame is repeated, and
# however many outages there are.
set -eu

awk -f "$(dirname "$0")/long_log.awk" > long

# Checks that a run with these options soon gives the report that's in the file expected.
expect_report() {
  timeout 60 "$PROGRAM" long "$@" > out || { printf 'exit code %s: %.200s\n' $? "$*"; exit 1; }
  diff expected out
}

# Checks that a run with the options $1 soon gives the same brief report on each of the bad networks
# that follow as on a perfect one.
expect_quick() {
  options=$1
  shift
  "$PROGRAM" long --brief $options > expected
  for faults in "$@"; do expect_report --brief $options $faults; done
}

mismatch='--interval 1000000 --flip B:7:fuel:3'
mixed='--loss 90 --damage 90 --duplication 100 --delay 1000'
expect_quick "$mismatch" '--damage 99' '--loss 99' "$mixed"
expect_quick "$mismatch --audit" '--loss 99'

# Here a frame is large because it holds many histories.
expect_quick '--interval 30000 --audit' '--loss 99' "$mixed"

# Prints outages over a million ticks. One starts every $1 ticks and lasts for $2, and they take
# turns among the replicas in $3. They're in no order, unless $4 is "sorted".
outages() {
  awk -v period="$1" -v ticks="$2" -v replicas="$3" -v order="${4-}" 'BEGIN {
    count = 1000000 / period
    for (n = 0; n < count; n++) {
      turn = order == "sorted" ? n : n * 7919 % count
      replica = substr(replicas, turn % length(replicas) + 1, 1)
      printf "--outage %s:%d-%d ", replica, turn * period, turn * period + ticks
    }
  }'
}

# They touch, leave gaps, or join up only across the two ends of a link. With the audit they overlap.
expect_quick '' "$(outages 100 100 C)" "$(outages 100 99 C)" "$(outages 100 100 AC)"
expect_quick --audit "$(outages 100 250 ABC)"

# Those that touch give the full report of one outage that covers the same ticks.
for audit in '' --audit; do
  "$PROGRAM" long $audit --outage C:0-1000000 > expected
  expect_report $audit $(outages 1000 1000 C sorted)
done
