#!/bin/sh
# An overdue command and its descendants get the ladder.
set -eu
. "$(dirname "$0")/helpers.sh"

# The signals come in order, and each grace period is waited out.
expect_exit 124 "$PROGRAM" --ladder INT:500ms,HUP:500ms,TERM:500ms,KILL 1s sh -c '
  for name in INT HUP TERM; do trap "echo $name" $name; done
  while :; do sleep 0.05 & wait; done'
printf 'INT\nHUP\nTERM\n' | diff - out
[ "$took_ms" -ge 2500 ] || fail "a grace period was cut short: $took_ms ms"

# A ladder may mix the ways to write a signal.
expect_exit 124 "$PROGRAM" -l sigint:400ms,1:400ms,TERM:400ms,KILL 1s sh -c '
  for name in INT HUP TERM; do trap "echo $name" $name; done
  while :; do sleep 0.05 & wait; done'
printf 'INT\nHUP\nTERM\n' | diff - out
expect_match err KILL

# A helper that does the cleanup is left to finish, and a clean exit is still a timeout.
expect_exit 124 "$PROGRAM" --ladder TERM:1m,KILL 1s sh -c '
  trap "sleep 0.5 && echo cleaned; exit 0" TERM
  sleep 60 & wait'
expect_match out cleaned
[ "$took_ms" -lt 30000 ] || fail "it waited though nobody remained"

# A daemon, with no parent and a session of its own, has its grace after the command has died.
expect_exit 124 "$PROGRAM" --ladder TERM:1s,KILL 1s sh -c '
  (trap "" TERM; setsid sleep 60 & echo $! > daemon)
  sleep 60'
expect_gone daemon
expect_match err '^escalate: forced: the command was killed by step 1 \(TERM\)$'
expect_match err "sleep\[$(cat daemon)\] left the process group"
expect_match err "$(cat daemon) +sleep +forced +was killed by step 2 \(KILL\)"
[ "$took_ms" -ge 2000 ] || fail "the daemon's grace period was cut short: $took_ms ms"

# A ladder with no KILL leaves a stubborn command running.
expect_exit 124 "$PROGRAM" --ladder TERM:100ms 1s sh -c 'trap "" TERM; echo $$ > left; exec sleep 20'
sleep 0.2
grep -q '^State:.S' "/proc/$(cat left)/status" || fail "it was killed, though the ladder has no KILL"
kill -KILL "$(cat left)"
expect_match err '1 process outlasted the ladder'

# Such a command can go on to finish its work. The outer wrapper waits for that.
expect_exit 0 "$PROGRAM" -q -l KILL 30s sh -c '"$@"; echo $?; touch returned' sh \
  "$PROGRAM" -l TERM:200ms 500ms sh -c '
    trap "" TERM
    setsid sh -c "until [ -e returned ]; do sleep 0.05; done" & wait
    echo went on'
printf '124\nwent on\n' | diff - out
expect_match err outlasted

# A stopped command is woken so that it can clean up, even if it stops again.
expect_exit 124 "$PROGRAM" --ladder TERM:20s,KILL 1s sh -c '
  trap "kill -STOP $$; echo cleaned; exit" TERM
  kill -STOP $$
  sleep 60'
expect_match out cleaned
