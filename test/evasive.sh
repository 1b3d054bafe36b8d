#!/bin/sh
# KILL reaches processes that a scan of /proc would miss.
set -eu
. "$(dirname "$0")/helpers.sh"

if ! command -v cc > /dev/null; then
  echo "it needs a C compiler" > "$SKIP_FILE"
  exit 0
fi

cc -O2 -pthread -o evasive "$(dirname "$0")/evasive.c"

expect_exit 124 "$PROGRAM" --ladder TERM:100ms,KILL 1s ./evasive headless
expect_match err 'sent TERM to evasive'
expect_match err 'the command was killed by step 2 \(KILL\)'

# The pipe stays open for as long as any of them lives.
for _ in 1 2 3; do
  "$PROGRAM" --ladder TERM:100ms,KILL:15s --report report 200ms ./evasive hop | cat > out
  [ ! -s out ] || fail "it got away: $(tail -n 3 report)"
  expect_match report 'evasive +forced +was killed by step 2 \(KILL\)'
done
