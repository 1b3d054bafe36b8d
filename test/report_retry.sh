#!/usr/bin/env bash
# A killed run never replaces a later run's report.
set -eu
. "$(dirname "$0")/helpers.sh"

## Once the wrapper is dead, its run leaves the report file alone, and prints its report instead.
start_section killed

# Starts a wrapper whose command leaves a stubborn process behind, and kills it.
kill_a_run() {
  rm -f leftover
  "$PROGRAM" --ladder TERM:2s,KILL "$@" 60s \
    sh -c 'trap "" TERM; sleep 30 & echo $! > leftover' 2> printed &
  wait_for_file leftover
  sleep 0.3
  kill -KILL $!
  wait $! 2> /dev/null || true
}

expect_printed() {
  wait_for_file printed
  expect_match printed '^escalate: natural'
  expect_match printed 'was killed by step 2 \(KILL\)'
  expect_gone leftover
}

kill_a_run --report report
expect_exit 124 "$PROGRAM" --report report 300ms sleep 5
sleep 3
expect_match report '^escalate: forced: the command was killed by step 1 \(TERM\)$'
expect_printed

kill_a_run --report report --quiet
expect_printed
[ -f report ] && [ ! -s report ] || fail "the file isn't empty: $(cat report)"

# Nor does it go to a named pipe, whose next reader may be the retry's.
mkfifo pipe
exec 3<> pipe
kill_a_run --report pipe
expect_printed
if read -r -t 0 -u 3; then fail "it wrote to the pipe"; fi

# A log isn't only for the report, so it still gets it.
kill_a_run --report log > log
wait_for_file log
expect_match log '^escalate: natural'
[ ! -s printed ] || fail "it printed: $(cat printed)"

## Whenever a run is killed, and however late its supervisor is, the retry's report stays.
start_section races

retry() { "$PROGRAM" --report report 1m sh -c 'exit 7' || true; }

# Runs a function, waits until nothing holds its output open, and checks the file.
expect_retry_report() {
  "$@" 2>&1 | cat > printed
  grep -q 'the command exited with 7' report || fail "after $*, the file has: $(cat report)"
}

# A run takes about 150 ms, so this kills it as it starts, runs, climbs the ladder or saves. Under
# nohup and in the foreground, its supervisor isn't told.
kill_after() {
  $2 "$PROGRAM" $3 --ladder TERM:50ms,KILL --report report 70ms sh -c 'trap "" TERM; sleep 30' &
  sleep "$1"
  kill -KILL $! || true
  wait $! || true
  retry
}

for ms in 0 1 2 3 4 5 6 $(seq 10 10 160); do
  expect_retry_report kill_after "$(printf '0.%03d' "$ms")" '' ''
  expect_retry_report kill_after "$(printf '0.%03d' "$ms")" nohup --foreground
done

need_strace

# This holds the supervisor up at one of the system calls that save the report, and kills the
# wrapper meanwhile.
kill_during() {
  rm -f supervisor calls
  "$PROGRAM" --report report 1m sh -c 'echo $PPID > supervisor
    until [ -e calls ]; do sleep 0.05; done
    sleep 0.5; '"$2" &
  wrapper=$!
  wait_for_file supervisor
  strace -qq -f -o calls -e "trace=$1" -e "inject=$1:delay_enter=1s:when=1" -p "$(cat supervisor)" &
  for _ in $(seq 100); do
    if grep -qsE '(write64|sync|rename.*)\(' calls; then break; fi
    sleep 0.05
  done

  kill -KILL "$wrapper" || true
  wait "$wrapper" || true
  retry
}

for call in pwrite64 fsync /^rename; do expect_retry_report kill_during "$call" true; done
expect_retry_report kill_during /^rename 'rm report'
