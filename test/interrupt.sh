#!/bin/sh
# A wrapper that's told to stop takes its command down the ladder first.
set -eu
. "$(dirname "$0")/helpers.sh"

for pair in TERM:143 INT:130 USR1:138; do
  signal=${pair%:*}
  rm -f command
  "$PROGRAM" --ladder TERM:1s,KILL --report report 40s \
    sh -c 'trap "" TERM; echo $$ > command; exec sleep 40' &
  wrapper=$!
  wait_for_file command
  sent_ms=$(now_ms)

  # The second signal doesn't shorten the grace period.
  kill "-$signal" "$wrapper"
  sleep 0.3
  kill "-$signal" "$wrapper"
  expect_exit "${pair#*:}" wait "$wrapper"
  [ $(($(now_ms) - sent_ms)) -ge 1000 ] || fail "the grace period was cut short"
  expect_gone command
  expect_match report "the wrapper received $signal"
  expect_match report 'was killed by step 2 \(KILL\)'
done

# Ctrl-Z neither suspends the wrapper nor starts the ladder.
rm command
"$PROGRAM" --report report 2s sh -c 'echo $$ > command; exec sleep 40' &
wrapper=$!
wait_for_file command
kill -TSTP "$wrapper"
sleep 0.2
if grep -qs '^State:.T' "/proc/$wrapper/status"; then
  kill -CONT "$wrapper"
  fail "the wrapper was suspended"
fi
expect_exit 124 wait "$wrapper"
expect_match report 'the deadline passed'
