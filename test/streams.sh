#!/bin/sh
# A report never destroys the command's standard output or error.
set -eu
. "$(dirname "$0")/helpers.sh"

"$PROGRAM" -r log 1s echo hello > log
[ "$(head -n 1 log)" = hello ] || fail "the command's output is gone: $(cat log)"
expect_match log '^escalate: natural'
