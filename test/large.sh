#!/bin/sh
# Runs the built program on a large export, with many metrics and with one very wide formula.
set -eu

awk 'BEGIN {
  print "counter,canary,baseline"
  print "requests,1000000,9000000"
  for (i = 0; i < 100000; i++) print "errors_" i ",10,90"
}' > counters

awk 'BEGIN {
  for (i = 0; i < 2000; i++) print "m" i " = canary.errors_" i " / baseline.errors_" i " within 0 to 1"
}' > many
"$PROGRAM" many counters > out
grep -qx 'PASS: 2,000 of 2,000 metrics passed' out

# Each count of 10 reaches 4.568014 down and 8.409473 up. For 400 of them, that's 20 times as far.
awk 'BEGIN {
  printf "wide = (0"
  for (i = 0; i < 400; i++) printf " + canary.errors_%d", i
  print ") * 1000000 / canary.requests within 0 to 5000"
}' > wide
"$PROGRAM" wide counters > out
grep -qF '3908.6397 to 4168.1895' out

# Every one of these sums of squares is broken, and each is named.
awk 'BEGIN { for (i = 0; i < 100000; i++) print "errors_" i "_squares,0," }' >> counters
awk 'BEGIN {
  for (i = 0; i < 50000; i++) print "m" i " = canary.errors_" i " / baseline.errors_" i " within 0 to 1"
}' > many
code=0
"$PROGRAM" many counters > out 2> err || code=$?
test "$code" = 2
test ! -s out
test "$(grep -c '_squares is' err)" = 100000
