#!/usr/bin/env bash
# Whatever the command does with its process group, it's still the command, and the limit holds.
set -eu
. "$(dirname "$0")/helpers.sh"
ulimit -c 0

expect_exit 3 "$PROGRAM" -q 5s setsid sh -c 'echo built; exit 3'
[ "$(cat out)" = built ] || fail "it printed: $(cat out)"
expect_exit 124 "$PROGRAM" 500ms setsid sleep 5
expect_match err '^escalate: forced'

expect_exit 3 "$PROGRAM" -q 5s sh -c "trap '' TERM; kill 0; sleep 0.3; echo done; exit 3"
[ "$(cat out)" = done ] || fail "it printed: $(cat out)"
expect_exit 137 "$PROGRAM" 1s sh -c "setsid sh -c 'sleep 4; echo escaped' & sleep 0.3; kill -9 0"
[ ! -s out ] || fail "it printed: $(cat out)"
expect_match err forced

# The wrapper has no process of its own to list, count or wait for, in the group or outside it.
expect_exit 0 "$PROGRAM" --json 1m sh -c 'read -r _ _ _ _ group _ < /proc/$$/stat; echo $group'
expect_match err '"unlisted": 0'
[ "$(grep -c '"ending"' err)" = 1 ] || fail "it listed more than the command: $(cat err)"
[ "$took_ms" -lt 30000 ] || fail "it waited for the deadline"
expect_gone out

build_c regroup
regroup=$PWD/regroup

# The report is about the process that does the work, and its status is the run's.
keeps_its_status() {
  expect_exit "$1" "$PROGRAM" $mode "$2" $launcher sh -c "echo \$\$ > command; $3"
  expect_match err "started [a-z]+\[$(cat command)\]"
  expect_gone command
}

failures=
for mode in '' --foreground; do
  for launcher in "$regroup stay" "$regroup group" "$regroup session" setsid 'setsid -w'; do
    (
      keeps_its_status 0 1m 'exit 0'
      keeps_its_status 3 1m 'exit 3'
      keeps_its_status 137 1m 'kill -KILL $$'
      keeps_its_status 124 1s 'exec sleep 60'
    ) || failures="$failures [$mode ${launcher#"$PWD/"}]"
  done
done

[ -z "$failures" ] || fail "the status wasn't the command's:$failures"

# The command signals its group as soon as it can. What it left outside that group is stopped at the
# deadline, and no sooner.
keeps_the_limit() {
  "$PROGRAM" --json --report report 3s "$regroup" "$1" "$2" > outsider || true
  expect_match report '"event": "deadline"'
  expect_gone outsider
  [ "$(grep -c '"ending"' report)" = 2 ] || fail "it didn't list just those two: $(cat report)"
  expect_match report '"unlisted": 0'
}

for move in stay group session; do
  for number in $(seq 64); do start_check keeps_the_limit "$move" "$number"; done
  finish_checks
done
