#!/bin/sh
# Children that the wrapper inherits through exec aren't the command's, and nor are their orphans.
set -eu
. "$(dirname "$0")/helpers.sh"

cat > job.sh <<'END'
sleep 30 &
echo $! > inherited
(sleep 0.3; setsid sleep 30 & echo $! > orphan) &
exec "$PROGRAM" "$@"
END

expect_strangers_alive() {
  wait_for_file orphan
  kill "$(cat inherited)" "$(cat orphan)" || fail "a stranger was stopped: $(cat err)"
  rm inherited orphan
}

expect_exit 124 sh job.sh --report report 1s sh -c 'echo $$ > command; exec sleep 60'
expect_gone command
[ "$(grep -c 'sent TERM' report)" = 1 ] || fail "it signaled a stranger: $(cat report)"
expect_strangers_alive

expect_exit 3 sh job.sh 1m sh -c 'exit 3'
[ "$took_ms" -lt 20000 ] || fail "it waited for a stranger"
expect_strangers_alive

# Telling the wrapper to stop still works.
rm command
sh job.sh --report report 40s sh -c 'echo $$ > command; exec sleep 40' &
wrapper=$!
wait_for_file command
kill -TERM "$wrapper"
expect_exit 143 wait "$wrapper"
expect_gone command
expect_match report 'the wrapper received TERM'
expect_strangers_alive
