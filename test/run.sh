#!/bin/sh
# Tests the output and exit codes of the built program, $PROGRAM. It runs in an empty folder.
set -eu
. "$(dirname "$0")/helpers.sh"

echo 'errors_per_1000 = 1000 * canary.errors / canary.requests within 0 to 2' > metrics

printf 'counter,canary,baseline\nrequests,50000,950000\nerrors,55,990\n' > healthy
expect_exit 0 "$PROGRAM" metrics healthy
expect_text out '0.8451 to 1.4317'
expect_exit 0 "$PROGRAM" metrics - < healthy

printf 'counter,canary,baseline\nrequests,0,950000\nerrors,0,990\n' > idle
expect_exit 1 "$PROGRAM" metrics idle
expect_text out 'no data: the canary has no requests'

printf 'counter,canary,baseline\nrequests,50000,950000\n' > lacking
expect_exit 2 "$PROGRAM" metrics lacking
expect_text err 'unknown counter canary.errors'

printf 'counter,canary,baseline\nrequests,50000,950000\nerrors,55,99' > partial
expect_exit 2 "$PROGRAM" metrics - < partial
expect_text err 'cut short'

expect_exit 0 "$PROGRAM" --help
expect_text out usage
