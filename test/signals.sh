#!/bin/sh
# No signal that the wrapper can catch lets the command run on.
set -eu
. "$(dirname "$0")/helpers.sh"
ulimit -c 0

# Starts a wrapper with this deadline, and sends it this signal once its command is running.
signal_wrapper() {
  "$PROGRAM" --report report "$1" sh -c 'echo $$ > command; exec sleep 40' &
  wrapper=$!
  wait_for_file command
  kill "-$2" "$wrapper"
}

starts_the_ladder() {
  signal_wrapper 30s "$1"
  expect_exit $((128 + $1)) wait "$wrapper"
  expect_gone command
  expect_match report 'the wrapper received'
}

changes_nothing() {
  signal_wrapper 3s "$1"
  expect_exit 124 wait "$wrapper"
  expect_gone command
  expect_match report 'the deadline passed'
}

# Runs a check for each of these signals, side by side, and each in a folder of its own.
for_each_signal() {
  check=$1
  shift
  checks=
  for number in "$@"; do
    mkdir "$number"
    (cd "$number" && "$check" "$number") &
    checks="$checks $number:$!"
  done

  for each in $checks; do wait "${each#*:}" || fail "that was for signal ${each%:*}"; done
}

# HUP, INT, QUIT, USR1, USR2, ALRM, TERM, XCPU, VTALRM, PROF, IO, PWR and the real-time signals.
for_each_signal starts_the_ladder 1 2 3 10 12 14 15 24 26 27 29 30 $(seq 34 64)

# PIPE, CHLD, CONT, TSTP, URG, XFSZ and WINCH.
for_each_signal changes_nothing 13 17 18 20 23 25 28
