#!/bin/sh
# Tests that the built program, $PROGRAM, stays quick however often a large frame is repeated, and
# however many outages there are.
set -eu

awk 'BEGIN {
  print "mass 1000000\nload 900000000\nengine 3000000"
  for (n = 4; n <= 1000000; n++) print (n % 2 ? "burn 1" : "coast 60")
}' > long

# Checks that a run with the options $1 soon gives the same brief report on each of the bad networks
# that follow as on a perfect one.
expect_quick() {
  options=$1
  shift
  "$PROGRAM" long --brief $options > expected
  for faults in "$@"; do
    timeout 60 "$PROGRAM" long --brief $options $faults > out ||
      { printf 'exit code %s: %.200s\n' $? "$options $faults"; exit 1; }
    diff expected out
  done
}

mismatch='--interval 1000000 --flip B:7:fuel:3'
mixed='--loss 90 --damage 90 --duplication 100 --delay 1000'
expect_quick "$mismatch" '--damage 99' '--loss 99' "$mixed"
expect_quick "$mismatch --audit" '--loss 99'

# Here a frame is large because it holds many histories.
expect_quick '--interval 30000 --audit' '--loss 99' "$mixed"

# Prints 10,000 outages in no order. One starts every 100 ticks and lasts for $1, and they take
# turns among the replicas in $2.
outages() {
  awk -v ticks="$1" -v replicas="$2" 'BEGIN {
    for (n = 0; n < 10000; n++) {
      turn = n * 7919 % 10000
      replica = substr(replicas, turn % length(replicas) + 1, 1)
      printf "--outage %s:%d-%d ", replica, turn * 100, turn * 100 + ticks
    }
  }'
}

# They touch, leave gaps, or join up only across the two ends of a link. With the audit they overlap.
expect_quick '' "$(outages 100 C)" "$(outages 99 C)" "$(outages 100 AC)"
expect_quick --audit "$(outages 250 ABC)"
