#!/bin/sh
# The ladder works on a process that's being traced.
set -eu
. "$(dirname "$0")/helpers.sh"

# A stopped process is woken so that it can clean up, even if it's being traced.
wakes_a_traced_process() {
  need_strace

  # With -o, strace ignores TERM and goes on tracing.
  expect_exit 124 "$PROGRAM" --ladder TERM:10s,KILL 2s strace -o /dev/null sh -c '
    trap "echo cleaned; exit" TERM
    kill -STOP $$
    sleep 60'
  expect_match out cleaned
}

# The outer wrapper is there to end an inner one that hangs.
expect_killed() {
  own_code=$1
  shift
  expect_exit "$own_code" "$PROGRAM" -q -l KILL 15s \
    "$PROGRAM" --preserve-status --ladder TERM:300ms,KILL 1s "$@"
  expect_gone out
  expect_match err "sent TERM to [a-z]+\[$(cat out)\]"
  expect_match err "$(cat out) +[a-z]+ +forced +was killed by step 2 \(KILL\)"
  if grep warning err; then fail "that was for $*"; fi
}

# A process that asks to be traced gets every step, and is only reported as ended once it has.
stops_one_that_asks_to_be_traced() {
  build_c traceme
  if ./traceme main exit > /dev/null || [ $? = 77 ]; then skip ptrace; fi

  for thread in main other; do
    # After exec or a signal, it's stopped for its tracer long before the deadline.
    for next in sleep exec raise; do
      expect_killed 0 sh -c "./traceme $thread $next &"
      expect_killed 137 ./traceme "$thread" "$next"
    done

    expect_killed 137 sh -c "sleep 20 & exec ./traceme $thread sleep"
    expect_exit 3 "$PROGRAM" 1m ./traceme "$thread" exit
  done

  # Without KILL it's a survivor, and isn't left stopped, even if it was held with another process.
  for other in true 'sleep 20'; do
    expect_exit 0 "$PROGRAM" --ladder TERM:300ms 1s sh -c "$other & ./traceme main sleep &"
    expect_match err 'traceme +survived'
    expect_left_running out '[RS]'
  done
}

start_check wakes_a_traced_process
start_check stops_one_that_asks_to_be_traced
finish_checks
