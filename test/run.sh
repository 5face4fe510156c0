#!/bin/sh
# Tests the output and exit codes of the built program, $PROGRAM. It runs in an empty folder.
set -eu

# Runs a command, saves what it prints in the files out and err, and checks its exit code.
expect_exit() {
  expected_code=$1
  shift
  code=0
  "$@" > out 2> err || code=$?
  if [ "$code" != "$expected_code" ]; then
    echo "$*: expected exit code $expected_code, but got $code: $(cat err)"
    exit 1
  fi
}

expect_text() {
  grep -qF -- "$2" "$1" || { echo "expected '$2' in $1, but got: $(cat "$1")"; exit 1; }
}

echo 'errors_per_1000 = 1000 * canary.errors / canary.requests within 0 to 2' > metrics

printf 'counter,canary,baseline\nrequests,50000,950000\nerrors,55,990\n' > healthy
expect_exit 0 "$PROGRAM" metrics healthy
expect_text out '0.8451 to 1.4317'
expect_exit 0 "$PROGRAM" metrics - < healthy

printf 'counter,canary,baseline\nrequests,0,950000\nerrors,0,990\n' > idle
expect_exit 1 "$PROGRAM" metrics idle
expect_text out 'no data: the canary has no requests'

printf 'counter,canary,baseline\nrequests,50000,950000\n' > lacking
expect_exit 2 "$PROGRAM" metrics lacking
expect_text err 'unknown counter canary.errors'

printf 'counter,canary,baseline\nrequests,50000,950000\nerrors,55,99' > partial
expect_exit 2 "$PROGRAM" metrics - < partial
expect_text err 'cut short'

expect_exit 0 "$PROGRAM" --help
expect_text out usage
