#!/bin/sh
# A large family is stopped and accounted for, and so is one that's still growing.
set -eu
. "$(dirname "$0")/helpers.sh"

"$PROGRAM" --ladder TERM:200ms,KILL:20s --report report 50s sh -c '
  trap "" TERM
  for _ in $(seq 1000); do setsid sleep 50 & done
  echo ready > ready
  wait' &
wrapper=$!
wait_for_file ready
kill -TERM "$wrapper"
expect_exit 143 wait "$wrapper"
killed=$(grep -c ' forced  *was killed by step 2 (KILL)' report)
[ "$killed" = 1001 ] || fail "$killed processes were reported as killed, and not 1001"

# The pipe stays open for as long as any of them lives.
"$PROGRAM" --ladder TERM:100ms,KILL:20s --report report 200ms sh -c '
  trap "" TERM
  for _ in 1 2 3 4; do
    for _ in $(seq 500); do (sleep 30; echo escaped) & done &
  done
  wait' | cat > out
[ ! -s out ] || fail "some got away: $(tail -n 3 report)"

# A large family can be spared, and so can one that's still growing.
expect_exit 0 "$PROGRAM" --spare sleep --linger 20s --report report 50s sh -c '
  for _ in $(seq 1000); do sleep 50 & echo $! >> daemons; done'
kill $(cat daemons) || fail "some weren't left running: $(tail -n 3 report)"
spared=$(grep -c ' spared  *was left running' report)
[ "$spared" = 1000 ] || fail "$spared processes were reported as spared, and not 1000"

expect_exit 0 "$PROGRAM" --spare busy --linger 0s --ladder TERM:500ms,KILL 50s sh -c '
  sh -c "for _ in \$(seq 20000); do /bin/true || echo harmed; done" busy & echo $! > daemon
  (trap "" TERM; exec sleep 50) & echo $! > stray
  sleep 0.3'
expect_left_running daemon '[RSD]'
expect_gone stray
[ ! -s out ] || fail "a spared process's child was signaled: $(tail -n 3 err)"
[ "$took_ms" -ge 800 ] || fail "the other's grace period was cut short: $took_ms ms"
