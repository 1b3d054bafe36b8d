#!/bin/sh
# A stopped job in another session gets to clean up, and the ladder brings no HUP on any job.
set -eu
. "$(dirname "$0")/helpers.sh"

cat > worker.sh <<'END'
trap 'echo cleaned; exit 0' TERM
kill -STOP $$
sleep 5
END

cat > jobs.sh <<'END'
set -m
sh worker.sh &
for i in $(seq 100); do sleep 30 & done
sh worker.sh &
sleep 30
:
END

expect_exit 124 "$PROGRAM" 2s setsid bash jobs.sh
printf 'cleaned\ncleaned\n' | diff - out
[ "$(grep -c woke err)" = 2 ] || fail "it didn't report waking just the workers: $(grep woke err)"
if grep HUP err; then fail "something got HUP"; fi

# This worker has lost its parent, so its group hangs on the rest of its job.
cat > orphan.sh <<'END'
set -m
(sh worker.sh >> out &) | sleep 30 &
for i in $(seq 100); do sleep 30 & done
wait
END

expect_exit 124 "$PROGRAM" 2s setsid bash orphan.sh
expect_match out '^cleaned$'
if grep HUP err; then fail "something got HUP"; fi

# Nor does KILL to the shell wake a job that hasn't had it yet.
echo "trap 'echo woken' HUP; kill -STOP \$\$; sleep 5" > worker.sh
expect_exit 124 "$PROGRAM" --ladder KILL 2s setsid bash jobs.sh
[ ! -s out ] || fail "it printed: $(cat out)"
if grep HUP err; then fail "something got HUP"; fi
