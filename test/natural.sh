#!/bin/sh
# A command that ends by itself behaves as it would without the wrapper.
set -eu
. "$(dirname "$0")/helpers.sh"

expect_exit 0 "$PROGRAM" 1m true
expect_match err '^escalate: natural: the command exited with 0$'
expect_exit 0 "$PROGRAM" --quiet 1m true
[ ! -s err ] || fail "--quiet printed: $(cat err)"
expect_exit 3 "$PROGRAM" 1m -- sh -c 'exit 3'
expect_exit 137 "$PROGRAM" 1m sh -c 'kill -KILL $$'
[ "$took_ms" -lt 30000 ] || fail "it waited for the deadline"

# Its streams, other descriptors, variables and arguments pass through, even if they aren't UTF-8.
echo input | WORD=variable "$PROGRAM" 1m sh -c 'cat; echo "$WORD" >&3' > out 3> extra
expect_match out '^input$'
expect_match extra '^variable$'
expect_exit 0 env STET_WORD=kept "$PROGRAM" 1m env
expect_match out '^STET_WORD=kept$'
if grep ESCALATE out; then fail "it got a variable of the wrapper's"; fi
expect_exit 0 "$PROGRAM" 1m printf '[%s]' --ladder '' 'a b' "$(printf '\377')" -- --help
printf '[--ladder][][a b][\377][--][--help]' | cmp - out
printf 'one\ntwo\n' > input
expect_exit 4 "$PROGRAM" -q 5s -- sh -c 'cat; printf "[%s]" "$@"; exit 4' sh --ladder '' 'a b' < input
printf 'one\ntwo\n[--ladder][][a b]' | cmp - out

# It may use the wrapper itself.
expect_exit 3 "$PROGRAM" 1m "$PROGRAM" 1m sh -c 'exit 3'

# It keeps its status when what it left behind has to be stopped.
expect_exit 3 "$PROGRAM" --quiet 2s sh -c 'sleep 60 & echo $! > leftover; exit 3'
expect_gone leftover
expect_match err "$(cat leftover) +sleep +forced"

expect_exit 127 "$PROGRAM" 1m no-such-command
expect_match err 'no-such-command: command not found'
touch not-executable
expect_exit 126 "$PROGRAM" 1m ./not-executable
expect_exit 125 "$PROGRAM" 0s true
expect_exit 125 "$PROGRAM" 1m
expect_exit 125 "$PROGRAM" --ladder TERM 1m touch started
expect_match err 'TERM needs a grace period'
[ ! -e started ] || fail "it ran the command with a bad ladder"
expect_exit 125 "$PROGRAM" -l KILL,TERM:1s 5s echo ran
expect_match err KILL
[ ! -s out ] || fail "it ran the command with a step after KILL"
expect_exit 0 "$PROGRAM" --help
