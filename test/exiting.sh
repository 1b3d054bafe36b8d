#!/bin/sh
# A command that has exited keeps its status, even if the ladder starts while it's being cleared away.
set -eu
. "$(dirname "$0")/helpers.sh"

if ! command -v cc > /dev/null; then
  echo "it needs a C compiler" > "$SKIP_FILE"
  exit 0
fi

cc -O2 -pthread -o exiting "$(dirname "$0")/exiting.c"

# A thread lets go of its memory once it has exited.
is_running() { grep -qs '^[1-9]' /proc/"$1"/task/*/statm; }

"$PROGRAM" --report report 50s ./exiting > pid &
wrapper=$!
wait_for_file pid
while is_running "$(cat pid)"; do :; done
kill -TERM "$wrapper" 2> /dev/null || true  # On a busy machine it may all be over by now.
expect_exit 0 wait "$wrapper"
expect_match report '^escalate: natural'
