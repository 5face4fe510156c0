#!/bin/sh
# Times the built program on formulas with a term for each of many shards. The limits leave room
# for a machine that's several times slower.
set -eu

# Takes the number of shards and the size of each, and writes their counters.
write_counters() {
  awk -v shards="$1" -v size="$2" 'BEGIN {
    print "counter,canary,baseline\nrequests,100000,950000"
    for (i = 0; i < shards; i++) {
      print "failed_" i ",0,0\njobs_" i ",400,3800\nbytes_" i "," size "," size * 10
    }
  }' > counters
}

# Prints the sum of a term over this many shards. In the term, # stands for the shard's number.
sum_of() {
  awk -v shards="$1" -v term="$2" 'BEGIN {
    for (i = 0; i < shards; i++) {
      own = term
      gsub(/#/, i, own)
      printf "%s%s", i ? " + " : "", own
    }
  }'
}

expect_pass_within() {
  timeout "$1" "$PROGRAM" metrics counters > out || { echo "$2: exit code $?"; exit 1; }
}

lost='canary.failed_# * canary.bytes_# / canary.jobs_#'

write_counters 100 4e11
echo "kept = 1000000000000 / (1000000000000 + $(sum_of 100 "$lost")) within 0.9 to 1" > metrics
expect_pass_within 8 '100 shards in bytes'
cat > expected <<END
metric  estimate  95% interval      tolerance         result
kept      1.0000  0.9961 to 1.0000  0.9000 to 1.0000  pass

PASS: 1 of 1 metric passed
END
cmp expected out

# No unit is slow, even where floats can't tell what a bound is: beside a far larger constant, or
# where large terms cancel. Nor is a sum of squares, which a climb can take ever nearer to 0.
band='within -1 to 1000000000000000000000000000000000000000'
gap='(canary.failed_# - baseline.failed_#)'
for size in 4e-7 400 4e11 4e20; do
  write_counters 150 "$size"
  for formula in \
    "$(sum_of 150 "$lost")" \
    "1000000000000000000000000 + $(sum_of 150 "$lost")" \
    "$(sum_of 150 'canary.bytes_# - canary.bytes_# * (1 - canary.failed_# / canary.jobs_#)')" \
    "$(sum_of 150 "$gap * $gap * canary.bytes_#")"
  do
    echo "m = $formula $band" > metrics
    expect_pass_within 20 "shards of $size in $(cut -c 1-70 metrics)"
  done
done
