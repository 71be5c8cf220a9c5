#!/bin/sh
# Tests that the built program, $PROGRAM, stays quick when large frames are repeated many times.
set -eu

awk 'BEGIN {
  print "mass 1000000\nload 900000000\nengine 3000000"
  for (n = 4; n <= 1000000; n++) print (n % 2 ? "burn 1" : "coast 60")
}' > long

# Checks that a run with the options $1 soon gives the same brief report on each of the bad networks
# that follow as on a perfect one.
expect_quick() {
  options=$1
  shift
  "$PROGRAM" long --brief $options > expected
  for faults in "$@"; do
    timeout 60 "$PROGRAM" long --brief $options $faults > out ||
      { echo "$options $faults: exit code $?"; exit 1; }
    diff expected out
  done
}

mismatch='--interval 1000000 --flip B:7:fuel:3'
mixed='--loss 90 --damage 90 --duplication 100 --delay 1000'
expect_quick "$mismatch" '--damage 99' '--loss 99' "$mixed"
expect_quick "$mismatch --audit" '--loss 99'

# Here a frame is large because it holds many histories.
expect_quick '--interval 30000 --audit' '--loss 99' "$mixed"
