#!/bin/sh
# The report can go to a file, as text or JSON.
set -eu
. "$(dirname "$0")/helpers.sh"

expect_exit 124 "$PROGRAM" --json --report report.json 200ms sleep 60
[ ! -s err ] || fail "it printed: $(cat err)"
expect_match report.json '"ending": "forced"'

# It can be a descriptor's empty file.
expect_exit 0 "$PROGRAM" --report /dev/fd/3 1m true 3> by-number
expect_match by-number '^escalate: natural'

# The user's own lock on it is no obstacle.
expect_exit 0 flock locked "$PROGRAM" --report locked 1m true
expect_match locked '^escalate: natural'

# The command's own options aren't the wrapper's.
expect_exit 0 "$PROGRAM" --quiet --report report.txt 1m echo --report other
expect_match report.txt '^escalate: natural'
[ ! -e other ] || fail "it took the command's option for its own"

# A report that can't be saved is printed, and the run isn't a success.
mkdir removed
expect_exit 125 "$PROGRAM" --report removed/report 1m rm -r removed
expect_match err '^escalate: natural'
expect_match err "couldn't write the report"
mkdir removed
expect_exit 3 "$PROGRAM" --report removed/report 1m sh -c 'rm -r removed; exit 3'

# Nor is it if the report was meant for standard error, and that's full.
expect_exit 125 sh -c '"$PROGRAM" 1m true 2> /dev/full'
expect_exit 3 sh -c '"$PROGRAM" 1m sh -c "exit 3" 2> /dev/full'
expect_exit 0 sh -c '"$PROGRAM" --quiet 1m true 2> /dev/full'

# Nor if it was to be added to standard output, and that can't be written.
touch read-only
expect_exit 125 sh -c '"$PROGRAM" --report read-only 1m true 1< read-only'
expect_match err "couldn't write the report"

# A closed standard output is no reason to fail if the report is to be discarded.
expect_exit 0 sh -c '"$PROGRAM" --report /dev/null 1m true >&-'
