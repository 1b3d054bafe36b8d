#!/bin/sh
# KILL reaches processes that a scan of /proc would miss.
set -eu
. "$(dirname "$0")/helpers.sh"

build_c evasive

expect_exit 124 "$PROGRAM" --ladder TERM:100ms,KILL 1s ./evasive headless
expect_match err 'sent TERM to evasive'
expect_match err 'the command was killed by step 2 \(KILL\)'

# The pipe stays open for as long as any of them lives.
for _ in 1 2 3; do
  "$PROGRAM" --ladder TERM:100ms,KILL:15s --report report 200ms ./evasive hop | cat > out
  [ ! -s out ] || fail "it got away: $(tail -n 3 report)"
  expect_match report 'evasive +forced +was killed by step 2 \(KILL\)'
done

# Sparing another process neither lets it get away, nor cuts its grace period short.
for _ in 1 2 3; do
  began_ms=$(now_ms)
  "$PROGRAM" --spare sleep --linger 200ms --ladder TERM:500ms,KILL:15s --report report 60s sh -c '
    sleep 30 > /dev/null & echo $! > daemon
    sleep 0.2; ./evasive hop' | cat > out
  [ ! -s out ] || fail "it got away: $(tail -n 3 report)"
  [ $(($(now_ms) - began_ms)) -ge 900 ] || fail "its time was cut short: $(tail -n 3 report)"
  expect_match report 'evasive +forced +was killed by step 2 \(KILL\)'
  expect_left_running daemon
done

# One that looks like a zombie can be spared, by an argument too.
expect_exit 0 "$PROGRAM" --spare headless 15s sh -c './evasive headless & echo $! > daemon; sleep 0.5'
expect_match err 'evasive +spared'
[ "$took_ms" -lt 10000 ] || fail "it waited for a spared process"
expect_left_running daemon Z
