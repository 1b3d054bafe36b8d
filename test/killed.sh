#!/usr/bin/env bash
# Once the wrapper is dead, its run leaves the report file alone, and prints its report instead.
set -eu
. "$(dirname "$0")/helpers.sh"

# Starts a wrapper whose command leaves a stubborn process behind, and kills it.
kill_a_run() {
  rm -f leftover
  "$PROGRAM" --ladder TERM:2s,KILL "$@" 60s \
    sh -c 'trap "" TERM; sleep 30 & echo $! > leftover' 2> printed &
  wait_for_file leftover
  sleep 0.3
  kill -KILL $!
  wait $! 2> /dev/null || true
}

expect_printed() {
  wait_for_file printed
  expect_match printed '^escalate: natural'
  expect_match printed 'was killed by step 2 \(KILL\)'
  expect_gone leftover
}

kill_a_run --report report
expect_exit 124 "$PROGRAM" --report report 300ms sleep 5
sleep 3
expect_match report '^escalate: forced: the command was killed by step 1 \(TERM\)$'
expect_printed

kill_a_run --report report --quiet
expect_printed
[ -f report ] && [ ! -s report ] || fail "the file isn't empty: $(cat report)"

# Nor does it go to a named pipe, whose next reader may be the retry's.
mkfifo pipe
exec 3<> pipe
kill_a_run --report pipe
expect_printed
if read -r -t 0 -u 3; then fail "it wrote to the pipe"; fi

# A log isn't only for the report, so it still gets it.
kill_a_run --report log > log
wait_for_file log
expect_match log '^escalate: natural'
[ ! -s printed ] || fail "it printed: $(cat printed)"
