#!/bin/sh
# With --preserve-status, an overdue command's own status takes the place of 124.
set -eu
. "$(dirname "$0")/helpers.sh"

runner='trap "echo saved; exit 3" TERM; sleep 5 & wait'
expect_exit 3 "$PROGRAM" --preserve-status -q 500ms sh -c "$runner"
echo saved | diff - out
expect_match err '^escalate: forced'

expect_exit 124 "$PROGRAM" 500ms sh -c "$runner"
echo saved | diff - out
expect_match err '^escalate: forced'

expect_exit 143 "$PROGRAM" --preserve-status --json -r r.json 300ms sleep 5
expect_match r.json '"ending": "forced"'
expect_exit 0 "$PROGRAM" --preserve-status -q 5s grep -o '"exit_code": [0-9]*' r.json
echo '"exit_code": 143' | diff - out

# A descendant's status doesn't count, whether it ends before the command or after it.
expect_exit 137 "$PROGRAM" --preserve-status -l TERM:300ms,KILL 500ms \
  sh -c 'sleep 5 & trap "" TERM; exec sleep 5'
expect_match err KILL

expect_exit 4 "$PROGRAM" --preserve-status -l TERM:1s,KILL 500ms \
  sh -c '(trap "" TERM; exec sleep 5) & trap "exit 4" TERM; wait'
expect_match err KILL

# A command that outlasts the ladder has no status.
expect_exit 124 "$PROGRAM" --preserve-status -l TERM:200ms 500ms \
  sh -c 'trap "" TERM; echo $$ > command; exec sleep 30 > /dev/null 2>&1'
expect_left_running command
expect_match err outlasted

# One that had to be stopped never looks like a success.
expect_exit 124 "$PROGRAM" --preserve-status 500ms sh -c 'trap "exit 0" TERM; sleep 5 & wait'
expect_match err 'forced: the command exited with 0'

expect_exit 124 "$PROGRAM" --preserve-status 1s \
  sh -c 'trap "sleep 0.5 && echo cleaned; exit 0" TERM; sleep 30 & wait'
echo cleaned | diff - out
expect_match err forced

expect_exit 130 "$PROGRAM" --preserve-status -l INT:2s,KILL 300ms sleep 5
expect_match err '^escalate: forced'

# A shell can't tell an exit with 130 from death by INT, but an outer wrapper's report can.
expect_ending() {
  ending=$1
  shift
  "$PROGRAM" --report outer 50s "$PROGRAM" --preserve-status "$@" 2> err || true
  expect_match outer "^escalate: natural: the command $ending\$"
}

expect_ending 'exited with 130' -l INT:20s,KILL 300ms sleep 30
expect_ending 'exited with 130' 500ms sh -c 'trap "kill -INT $$" TERM; sleep 30 & wait'
expect_ending 'exited with 143' 300ms sleep 30
expect_ending 'exited with 143' --foreground 300ms sleep 30
expect_ending 'exited with 137' -l KILL 300ms sleep 30

# Nothing changes if the command ended in time, or the wrapper was told to stop.
expect_ending 'was killed by INT' 30s sh -c 'kill -INT $$'
expect_ending 'exited with 0' 1s sh -c 'sleep 30 &'
expect_ending 'was killed by USR1' 30s sh -c 'trap "exit 3" TERM; sleep 30 & kill -USR1 $PPID; wait'

# Once the deadline has started the ladder, it's too late to tell the wrapper to stop.
expect_ending 'exited with 3' 500ms \
  sh -c 'trap "kill -INT $PPID; sleep 0.2; exit 3" TERM; sleep 30 & wait'

# A lost report doesn't hide the status.
expect_ending 'exited with 3' --report /dev/full 500ms sh -c 'trap "exit 3" TERM; sleep 30 & wait'
expect_match err "couldn't write the report"

# The same signals go out with the option as without, and the command's status doesn't hurry them.
for pair in :124 --preserve-status:143; do
  expect_exit "${pair#*:}" "$PROGRAM" ${pair%:*} -l TERM:300ms,HUP:300ms,KILL 500ms \
    sh -c '(trap "" TERM HUP; exec sleep 30) & wait'
  grep -o 'sent [A-Z]* to [a-z]*' err > sent
  printf 'sent %s to %s\n' TERM sh TERM sleep HUP sleep KILL sleep | diff - sent
  [ "$took_ms" -ge 1100 ] || fail "a grace period was cut short: $took_ms ms"
done

expect_exit 0 "$PROGRAM" --help
expect_match out '^ +--preserve-status  '

expect_exit 125 "$PROGRAM" --preserve-status=true 5s touch started
[ ! -e started ] || fail "it ran the command though the option had a value"
