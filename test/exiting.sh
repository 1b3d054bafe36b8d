#!/bin/sh
# A process that has exited keeps its status, even if the ladder starts while it's cleared away.
set -eu
. "$(dirname "$0")/helpers.sh"

build_c exiting

# A thread lets go of its memory once it has exited.
is_running() { grep -qs '^[1-9]' /proc/"$1"/task/*/statm; }

# Runs a command, and starts the ladder just after the process that prints its pid has exited.
expect_natural() {
  own_code=$1
  shift
  rm -f pid
  "$PROGRAM" --ladder INT:0s,TERM:30s,KILL --report report 50s "$@" > pid &
  wrapper=$!
  wait_for_file pid
  while is_running "$(cat pid)"; do :; done
  kill -HUP "$wrapper" 2> /dev/null || true  # On a busy machine it may all be over by now.
  code=0
  wait "$wrapper" || code=$?
  if [ "$code" != "$own_code" ] || grep -q 'exiting  *forced' report; then
    failures="$failures [$* gave $code]"
  fi
}

failures=
for thread in only main other headless; do
  # The last is a death by TERM that isn't the ladder's.
  for status in 0 3 143; do expect_natural "$status" ./exiting "$thread" "$status"; done
  expect_natural 0 sh -c "./exiting $thread 0 & exit"
done

[ -z "$failures" ] || fail "the ladder was blamed:$failures"
