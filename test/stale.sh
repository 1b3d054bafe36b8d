#!/bin/sh
# Once the wrapper tries to start the command, the report file holds this run's report or nothing.
set -eu
. "$(dirname "$0")/helpers.sh"

expect_exit 0 "$PROGRAM" --json -r r.json 5s true
expect_exit 127 "$PROGRAM" --json -r r.json 5s no-such-command
expect_match err found
[ -f r.json ] && [ ! -s r.json ] || fail "the last run's report is still there: $(cat r.json)"

expect_exit 0 "$PROGRAM" -r r.txt 5s true
expect_exit 0 "$PROGRAM" -r r.txt 5s sh -c 'wc -c < r.txt'
expect_match out '^0$'

expect_exit 125 "$PROGRAM" -r missing/r.txt 5s echo ran
expect_match err report
[ ! -s out ] || fail "it ran the command, though the report had nowhere to go"
