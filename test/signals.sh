#!/bin/sh
# No signal to the wrapper lets the command run on.
set -eu
. "$(dirname "$0")/helpers.sh"
ulimit -c 0

# Starts a wrapper with this deadline, and sends it this signal once its command is running.
signal_wrapper() {
  ${launcher-} "$PROGRAM" --report report "$1" sh -c 'echo $$ > command; exec sleep 40' &
  wrapper=$!
  wait_for_file command
  kill "-$2" "$wrapper"
}

starts_the_ladder() {
  signal_wrapper 30s "$1"
  expect_exit $((128 + $1)) wait "$wrapper"
  expect_gone command
  expect_match report 'the wrapper received'
}

changes_nothing() {
  signal_wrapper 3s "$1"
  expect_exit 124 wait "$wrapper"
  expect_gone command
  expect_match report 'the deadline passed'
}

# The wrapper dies at once, and its copy takes the command down the ladder.
leaves_it_to_the_copy() {
  signal_wrapper 30s "$1"
  expect_exit $((128 + $1)) wait "$wrapper"
  wait_for_file report
  expect_gone command
  expect_match report 'was killed by step 1 \(TERM\)'
}

# What becomes of the wrapper depends on how this script was started, but the limit holds anyway.
keeps_the_limit() {
  signal_wrapper 3s "$1"
  wait_for_file report
  expect_gone command
  kill -CONT "$wrapper" 2> /dev/null || true
  wait "$wrapper" || true
}

# Runs a check for each of these signals, side by side, and each in a folder of its own.
for_each_signal() {
  check=$1
  shift
  checks=
  for number in "$@"; do
    mkdir "$number"
    (cd "$number" && "$check" "$number") &
    checks="$checks $number:$!"
  done

  for each in $checks; do wait "${each#*:}" || fail "that was for signal ${each%:*}"; done
}

# HUP, INT, QUIT, USR1, USR2, ALRM, TERM, XCPU, VTALRM, PROF, IO, PWR and the real-time signals.
for_each_signal starts_the_ladder 1 2 3 10 12 14 15 24 26 27 29 30 $(seq 34 64)

# PIPE, CHLD, CONT, TSTP, URG, XFSZ and WINCH.
for_each_signal changes_nothing 13 17 18 20 23 25 28

# ILL, TRAP, ABRT, BUS, FPE, KILL, SEGV, STKFLT and SYS can't be caught.
for_each_signal leaves_it_to_the_copy 4 5 6 7 8 9 11 16 31

# Nor can STOP, TTIN, TTOU and the two that the C library keeps for itself.
for_each_signal keeps_the_limit 19 21 22 32 33

# Under nohup the copy ignores HUP too, so it keeps to the deadline if the wrapper is killed.
mkdir nohup
cd nohup
launcher=nohup
for_each_signal changes_nothing 1
for_each_signal keeps_the_limit 9
expect_match 9/report 'the deadline passed'
cd ..

# A job runner cancels a job by a KILL to its whole process group.
setsid "$PROGRAM" --report report 1s sh -c 'echo $$ > command; exec sleep 40' &
wait_for_file command
kill -KILL "-$!"
sleep 2
expect_gone command
