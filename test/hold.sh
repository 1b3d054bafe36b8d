#!/bin/sh
# The family is held as a step goes out, so that one process's end can't harm another.
set -eu
. "$(dirname "$0")/helpers.sh"

## No process gets to act on a step's ending another before it has had the signal itself.
start_section pipelines

# The reader replaces the saved copy once its input ends.
cat > backup.sh <<'END'
for i in $(seq 200); do sh -c 'sleep 30; :' & done
(echo half; exec sleep 30) | sh -c '(cat > new && echo replaced && mv new saved); :'
END

# The readers have sessions of their own. One starts before its writer, and one after.
cat > apart.sh <<'END'
rm -f pipe other
mkfifo pipe other
setsid sh -c 'cat pipe > /dev/null && echo early reader finished' &
for i in $(seq 100); do sh -c 'sleep 30; :' & done
(echo half; exec sleep 30) > pipe &
(echo half; exec sleep 30) > other &
for i in $(seq 200); do sh -c 'sleep 30; :' & done
setsid sh -c 'cat other > /dev/null && echo late reader finished' &
wait
END

echo whole > saved
for ladder in TERM:10s,KILL USR1:10s,KILL KILL; do
  for script in backup.sh apart.sh; do
    expect_exit 124 "$PROGRAM" --ladder "$ladder" 2s sh "$script"
    [ ! -s out ] || fail "under $ladder, $script printed: $(cat out)"
    [ "$(cat saved)" = whole ] || fail "under $ladder, the saved copy was replaced"
    expect_match err '^escalate: forced'
    if grep -E 'woke|STOP|CONT' err; then fail "the report shows the hold"; fi
  done
done

# KILL also holds the readers that were forked after the last look.
cat > forking.sh <<'END'
for i in $(seq 1000); do
  (echo half; exec sleep 30) | sh -c 'cat > /dev/null && echo finished' &
done
wait
END

for deadline in 100ms 150ms 200ms; do
  expect_exit 124 "$PROGRAM" --ladder KILL "$deadline" sh forking.sh
  [ ! -s out ] || fail "a new reader $(cat out)"
done

# A shell with job control doesn't take the hold for its job's being stopped.
for ladder in TERM:20s TERM:5s,KILL; do
  expect_exit 124 "$PROGRAM" --ladder "$ladder" 1s bash -c '
    set -m
    trap : TERM
    sh -c "trap \"sleep 0.3; exit 7\" TERM; sleep 30 & wait"
    echo $?'
  [ "$(cat out)" = 7 ] || fail "the shell saw a status of $(cat out)"
  expect_match err forced
done

# Nobody is left stopped by a step that they outlast.
expect_exit 124 "$PROGRAM" --ladder TERM:200ms 1s sh -c '
  trap "" TERM
  sleep 30 & echo $! > child; echo $$ > parent; wait'
expect_left_running parent '[RS]'
expect_left_running child '[RS]'

## A stopped job in another session gets to clean up, and the ladder brings no HUP on any job.
start_section jobs

cat > worker.sh <<'END'
trap 'echo cleaned; exit 0' TERM
kill -STOP $$
sleep 5
END

cat > jobs.sh <<'END'
set -m
sh worker.sh &
for i in $(seq 100); do sleep 30 & done
sh worker.sh &
sleep 30
:
END

expect_exit 124 "$PROGRAM" 2s setsid bash jobs.sh
printf 'cleaned\ncleaned\n' | diff - out
[ "$(grep -c woke err)" = 2 ] || fail "it didn't report waking just the workers: $(grep woke err)"
if grep HUP err; then fail "something got HUP"; fi

# This worker has lost its parent, so its group hangs on the rest of its job.
cat > orphan.sh <<'END'
set -m
(sh worker.sh >> out &) | sleep 30 &
for i in $(seq 100); do sleep 30 & done
wait
END

expect_exit 124 "$PROGRAM" 2s setsid bash orphan.sh
expect_match out '^cleaned$'
if grep HUP err; then fail "something got HUP"; fi

# Nor does KILL to the shell wake a job that hasn't had it yet.
echo "trap 'echo woken' HUP; kill -STOP \$\$; sleep 5" > worker.sh
expect_exit 124 "$PROGRAM" --ladder KILL 2s setsid bash jobs.sh
[ ! -s out ] || fail "it printed: $(cat out)"
if grep HUP err; then fail "something got HUP"; fi
