#!/bin/sh
# With --foreground the command can read the terminal, and its descendants are still found.
set -eu
. "$(dirname "$0")/helpers.sh"

# This shell and its sleep share the command's group, and are left alone.
sleep 30 &
neighbor=$!
expect_exit 124 "$PROGRAM" --foreground 1s sh -c 'sleep 60 & echo $! > descendant; wait'
expect_gone descendant
if grep -q "\[$neighbor\]" err; then fail "it signaled its neighbor: $(cat err)"; fi
kill "$neighbor"

command -v script > /dev/null || skip "script(1) for a terminal"

echo 'read -r word; echo "got $word"' > ask.sh
echo hello | expect_exit 0 script -qec '"$PROGRAM" --foreground 20s sh ask.sh' /dev/null
expect_match out 'got hello'

# The report is printed even on a terminal that stops background processes when they print.
for mode in tostop -tostop; do
  expect_exit 124 script -qec "stty $mode"'; "$PROGRAM" 100ms sleep 60' /dev/null < /dev/null
  expect_match out 'killed by step 1'
done

# Ctrl-C stops the script that runs the wrapper, even if the command is the first to die of it.
cat > job.sh <<'END'
"$PROGRAM" --foreground 20s sh -c 'echo ready > ready; exec sleep 20'
touch went-on
END
(wait_for_file ready; printf '\003') | script -qec 'exec bash job.sh' /dev/null > out || true
[ ! -e went-on ] || fail "the script went on after Ctrl-C: $(cat out)"
expect_match out 'the command was killed by'
