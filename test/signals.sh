#!/usr/bin/env bash
# What happens when the wrapper itself gets a signal.
set -eu
. "$(dirname "$0")/helpers.sh"
ulimit -c 0

## A wrapper that's told to stop takes its command down the ladder first.
start_section interrupts

for pair in TERM:143 INT:130 USR1:138; do
  signal=${pair%:*}
  rm -f command
  "$PROGRAM" --ladder TERM:1s,KILL --report report 40s \
    sh -c 'trap "" TERM; echo $$ > command; exec sleep 40' &
  wrapper=$!
  wait_for_file command
  sent_ms=$(now_ms)

  # The second signal doesn't shorten the grace period.
  kill "-$signal" "$wrapper"
  sleep 0.3
  kill "-$signal" "$wrapper"
  expect_exit "${pair#*:}" wait "$wrapper"
  [ $(($(now_ms) - sent_ms)) -ge 1000 ] || fail "the grace period was cut short"
  expect_gone command
  expect_match report "the wrapper received $signal"
  expect_match report 'was killed by step 2 \(KILL\)'
done

# The command gets the ladder's signal and not the wrapper's, so it can clean up.
"$PROGRAM" 60s sh -c 'trap "echo cleaned; exit 0" TERM; sleep 30 & echo ready > ready; wait' \
  > cleanup 2> printed &
wrapper=$!
wait_for_file ready
kill -USR1 "$wrapper"
expect_exit 138 wait "$wrapper"
echo cleaned | diff - cleanup
expect_match printed 'received USR1'

# Ctrl-Z neither suspends the wrapper nor starts the ladder.
rm command
"$PROGRAM" --report report 2s sh -c 'echo $$ > command; exec sleep 40' &
wrapper=$!
wait_for_file command
kill -TSTP "$wrapper"
sleep 0.2
if grep -qs '^State:.T' "/proc/$wrapper/status"; then
  kill -CONT "$wrapper"
  fail "the wrapper was suspended"
fi
expect_exit 124 wait "$wrapper"
expect_match report 'the deadline passed'

## No signal to the wrapper, or to its whole process group, lets the command run on.
start_section every-signal

# Starts a wrapper with this deadline, and once its command is running, sends this signal to its
# pid or its group.
signal_wrapper() {
  set -m  # This gives it a process group of its own, as a shell or a job runner does.
  ${launcher-} "$PROGRAM" --report report "$1" sh -c 'echo $$ > command; exec sleep 40' 2> printed &
  wrapper=$!
  set +m
  wait_for_file command
  if [ "$3" = group ]; then kill "-$2" -- "-$wrapper"; else kill "-$2" "$wrapper"; fi
}

starts_the_ladder() {
  signal_wrapper 30s "$@"
  expect_exit $((128 + $1)) wait "$wrapper"
  expect_gone command
  expect_match report 'the wrapper received'
}

changes_nothing() {
  signal_wrapper 3s "$@"
  expect_exit 124 wait "$wrapper"
  expect_gone command
  expect_match report 'the deadline passed'
}

# The wrapper dies at once, and the supervisor takes the command down the ladder.
leaves_it_to_the_supervisor() {
  signal_wrapper 30s "$@"
  expect_exit $((128 + $1)) wait "$wrapper"
  wait_for_file printed
  expect_gone command
  expect_match printed 'was killed by step 1 \(TERM\)'
  [ ! -s report ] || fail "it saved a report after the wrapper's death"
}

# What becomes of the wrapper, and so where the report goes, depends on how this script was started.
# But the limit holds anyway.
keeps_the_limit() {
  signal_wrapper 3s "$@"
  wait_for_file report printed
  expect_gone command
  kill -CONT -- "-$wrapper" 2> /dev/null || true
  wait "$wrapper" || true
}

# Runs a check for each of these signals and both targets.
for_each_signal() {
  expectation=$1
  shift
  for number in "$@"; do
    for target in pid group; do start_check "$expectation" "$number" "$target"; done
  done

  finish_checks
}

# HUP, INT, QUIT, USR1, USR2, ALRM, TERM, XCPU, VTALRM, PROF, IO, PWR and the real-time signals.
for_each_signal starts_the_ladder 1 2 3 10 12 14 15 24 26 27 29 30 $(seq 34 64)

# PIPE, CHLD, CONT, TSTP, URG, XFSZ and WINCH.
for_each_signal changes_nothing 13 17 18 20 23 25 28

# ILL, TRAP, ABRT, BUS, FPE, KILL, SEGV, STKFLT and SYS can't be caught.
for_each_signal leaves_it_to_the_supervisor 4 5 6 7 8 9 11 16 31

# Nor can STOP, TTIN, TTOU and the two that the C library keeps for itself.
for_each_signal keeps_the_limit 19 21 22 32 33

# Under nohup a hangup changes nothing, but the supervisor still learns that the wrapper was killed.
launcher=nohup
for_each_signal changes_nothing 1
for_each_signal leaves_it_to_the_supervisor 9
