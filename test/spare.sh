#!/bin/sh
# With --spare, a finished command's daemons run on, and nothing else does.
set -eu
. "$(dirname "$0")/helpers.sh"

# A daemon is spared by its name, and isn't waited for.
expect_exit 2 "$PROGRAM" --spare sleep 60s sh -c '
  /bin/sleep 12 >/dev/null 2>&1 & echo $! > daemon; echo built; exit 2'
echo built | diff - out
[ "$took_ms" -lt 10000 ] || fail "it waited for the daemon"
[ "$(grep -c "spared sleep\[$(cat daemon)\]" err)" = 1 ] || fail "it isn't spared once: $(cat err)"
expect_match err "$(cat daemon) +sleep +spared +was left running"
if grep -q warning err; then fail "it warned: $(cat err)"; fi
sleep 0.2
expect_left_running daemon

expect_exit 0 "$PROGRAM" --json --spare sleep 60s sh -c 'sleep 12 & echo $! > daemon; sleep 0.3'
expect_match err '"event": "spared"'
expect_match err '"ending": "spared"'
expect_left_running daemon

# Any argument will do, however late in a long command line, and whatever its bytes.
for name in -Dcache=on 'a, b' "$(printf '\377')"; do
  expect_exit 0 "$PROGRAM" --quiet --spare "$name" --linger 0s 60s sh -c '
    long=$(printf %0100000d 0)
    sh -c "sleep 12 & echo \$! > worker; wait" "$long" "$long" "$1" & sleep 0.5' sh "$name"
  [ ! -s err ] || fail "--quiet printed: $(cat err)"
  expect_left_running worker
done

# Its children are spared with it, and the run ends when the others have.
printf 'sleep 12 &\necho $! > worker.pid\nwait\n' > cache.sh
cat > stray.sh <<'END'
trap 'sleep 0.3; kill -0 $(cat worker.pid) && echo worker alive; exit' TERM
sleep 8 &
wait
END
expect_exit 0 "$PROGRAM" --spare cache.sh --spare stray --linger 0s -l TERM:30s,KILL 60s sh -c '
  sh cache.sh >/dev/null 2>&1 & sh stray.sh & sleep 0.7; echo built'
printf 'built\nworker alive\n' | diff - out
expect_match err spared
[ "$took_ms" -lt 10000 ] || fail "it waited out the grace period"
expect_left_running worker.pid

# A stopped one isn't woken.
expect_exit 0 "$PROGRAM" --spare daemon --linger 0s 60s sh -c '
  setsid sh -c "kill -STOP \$\$" daemon & echo $! > daemon; sleep 12 & sleep 0.5'
expect_match err 'sent TERM to sleep'
expect_left_running daemon T

# Nobody is spared if the command is overdue.
printf "trap 'echo cache stopped; exit' TERM\nsleep 8 &\nwait\n" > cache.sh
expect_exit 124 "$PROGRAM" --spare cache.sh --linger 0s 1s sh -c '
  sh cache.sh & sleep 0.4; echo working; sleep 8'
printf 'working\ncache stopped\n' | diff - out
expect_match err forced

# Coming to match after the ladder has started saves nobody.
printf 'echo renamed\nsleep 4\necho escaped\n' > cache.sh
printf "trap 'exec sh cache.sh' TERM\nsleep 8 &\nwait\n" > stray.sh
expect_exit 0 "$PROGRAM" --spare cache.sh --linger 0s -l TERM:1s,KILL 60s sh -c '
  sh stray.sh & sleep 0.7'
echo renamed | diff - out
expect_match err KILL

expect_exit 125 "$PROGRAM" --spare '' 5s echo ran
[ ! -s out ] || fail "it ran the command with an empty name"
expect_match err spare
