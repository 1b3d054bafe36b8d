#!/bin/sh
# A stopped process is woken so that it can clean up, even if it's being traced.
set -eu
. "$(dirname "$0")/helpers.sh"

need_strace

# With -o, strace ignores TERM and goes on tracing.
expect_exit 124 "$PROGRAM" --ladder TERM:10s,KILL 2s strace -o /dev/null sh -c '
  trap "echo cleaned; exit" TERM
  kill -STOP $$
  sleep 60'
expect_match out cleaned
