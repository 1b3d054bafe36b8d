#!/bin/sh
# With --linger, what a command leaves behind gets the ladder soon after it has ended.
set -eu
. "$(dirname "$0")/helpers.sh"

expect_exit 3 "$PROGRAM" --linger 300ms 60s sh -c '(sleep 5; echo late) & echo built; exit 3'
echo built | diff - out
expect_match err "the leftovers' time ran out"
if grep -q deadline err; then fail "it blamed the deadline: $(cat err)"; fi
[ "$took_ms" -ge 300 ] || fail "the leftovers' time was cut short: $took_ms ms"

# The time counts from the command's end.
expect_exit 0 "$PROGRAM" -q --linger 1500ms 60s sh -c '(sleep 2.6; echo flushed) & sleep 2; echo built'
printf 'built\nflushed\n' | diff - out
[ ! -s err ] || fail "--quiet printed: $(cat err)"

# It never puts off the deadline.
expect_exit 0 "$PROGRAM" --linger 1m 1s sh -c '(sleep 5; echo late) & echo built'
echo built | diff - out
expect_match err 'the deadline passed'

# A command that's only stopped hasn't ended.
expect_exit 124 "$PROGRAM" --linger 0s 1s sh -c 'kill -STOP $$'
expect_match err 'the deadline passed'

expect_exit 0 "$PROGRAM" --json --linger 0s 60s sh -c 'sleep 30 & echo $! > leftover'
expect_gone leftover
expect_match err '"event": "linger"'

expect_exit 125 "$PROGRAM" --linger -1s 5s touch started
expect_match err linger
[ ! -e started ] || fail "it ran the command with a negative time"
