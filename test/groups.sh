#!/bin/sh
# A command may start a session of its own, and the run's status is still the command's.
set -eu
. "$(dirname "$0")/helpers.sh"

expect_exit 3 "$PROGRAM" -q 5s setsid sh -c 'echo built; exit 3'
[ "$(cat out)" = built ] || fail "it printed: $(cat out)"
expect_exit 124 "$PROGRAM" 500ms setsid sleep 5
expect_match err '^escalate: forced'

if ! command -v python3 > /dev/null; then
  echo "it needs python3 to call setsid(2)" > "$SKIP_FILE"
  exit 0
fi

expect_exit 0 "$PROGRAM" 1m python3 -c 'import os; os.setsid()'
