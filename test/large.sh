#!/bin/sh
# Runs the built program on a large export, with many metrics and with one very long formula.
set -eu
. "$(dirname "$0")/helpers.sh"

awk 'BEGIN {
  print "counter,canary,baseline"
  print "requests,1000000,9000000"
  for (i = 0; i < 100000; i++) print "errors_" i ",10,90"
}' > counters

awk 'BEGIN {
  for (i = 0; i < 2000; i++) print "m" i " = canary.errors_" i " / baseline.errors_" i " within 0 to 1"
}' > many
"$PROGRAM" many counters > out
grep -qx 'PASS: 2,000 of 2,000 metrics passed' out

# 400 counts of 10 have the limits of one count of 4,000.
awk 'BEGIN {
  printf "long = (0"
  for (i = 0; i < 400; i++) printf " + canary.errors_%d", i
  print ") * 1000000 / canary.requests within 0 to 5000"
}' > long
"$PROGRAM" long counters > out
grep -qF '3877.9468 to 4125.8947' out

# Every one of these sums of squares is broken, and each is named.
awk 'BEGIN { for (i = 0; i < 100000; i++) print "errors_" i "_squares,0," }' >> counters
awk 'BEGIN {
  for (i = 0; i < 50000; i++) print "m" i " = canary.errors_" i " / baseline.errors_" i " within 0 to 1"
}' > many
expect_exit 2 "$PROGRAM" many counters
test ! -s out
test "$(grep -c '_squares is' err)" = 100000

# A chain of 100,000 shares is followed to its end, where it may be sound or form a loop.
awk 'BEGIN {
  print "counter,canary,baseline"
  print "requests,1000000,9000000"
  for (i = 0; i < 100000; i++) print "stage_" i "," 100000 - i "," 100 + i
}' > counters
awk 'BEGIN { for (i = 99999; i > 0; i--) print "share stage_" i " of stage_" i - 1 }' > chain

# In the baseline, each one is larger than its base, and each is named.
{ cat chain; echo 'last = baseline.stage_99999 within 0 to 1'; } > deep
expect_exit 2 "$PROGRAM" deep counters
test "$(grep -c 'is larger than its base' err)" = 99999

echo 'share stage_0 of stage_99999' >> deep
expect_exit 2 "$PROGRAM" deep counters
grep -qF 'deep:1: the bases of stage_99999 form a loop' err

# The 100 bases below it cancel, and leave the Wilson interval of 99,899 in 99,900.
{ cat chain; echo 'kept = 100 * canary.stage_101 / canary.stage_100 within 0 to 100'; } > deep
"$PROGRAM" deep counters > out
grep -qF '99.9943 to 99.9999' out

# 2,000 regions have 100 counters each, and their tenths add up to the same report as one export.
awk 'BEGIN {
  for (region = 0; region < 2000; region++) {
    file = "region_" region
    print "counter,canary,baseline\nrequests,500,4500" > file
    for (i = 0; i < 100; i++) print "errors_" (i + region) % 100 ",0.1,0.9" > file
    close(file)
  }

  print "counter,canary,baseline\nrequests,1000000,9000000" > "counters"
  for (i = 0; i < 100; i++) {
    print "errors_" i ",200,1800" > "counters"
    print "m" i " = canary.errors_" i " / baseline.errors_" i " within 0 to 1"
  }
}' > many
"$PROGRAM" many counters > expected
"$PROGRAM" many region_* > out
cmp expected out
