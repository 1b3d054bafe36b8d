#!/usr/bin/env bash
# No reader can hold up an overdue run for good, and a slow one still gets the whole report.
set -eu
. "$(dirname "$0")/helpers.sh"

# Makes a pipe that's full, and that this shell holds open but doesn't read.
fill_pipe() {
  mkfifo pipe
  exec 3<> pipe
  dd if=/dev/zero of=pipe bs=4096 oflag=nonblock 2> /dev/null || true
}

# Checks the exit code of a line of shell, and that it took from $2 to $3 seconds. The outer wrapper
# is there to end an inner one that hangs.
expect_end() {
  expect_exit "$1" "$PROGRAM" -q -l KILL 30s bash -c "$4" 3>&-
  [ "$took_ms" -ge $(($2 * 1000)) ] && [ "$took_ms" -le $(($3 * 1000)) ] ||
    fail "$4 took $took_ms ms"
}

gives_up_on_a_full_pipe() {
  fill_pipe
  expect_end "$1" 5 9 "\"\$PROGRAM\" $2"
}

gives_up_on_a_pipe_with_no_reader() {
  mkfifo pipe
  expect_end 125 5 9 '"$PROGRAM" -r pipe 300ms true'
  expect_match err '^escalate: natural'
  expect_match err "couldn't write the report"
}

# The signal may come as the command runs, during the ladder, or as the report waits.
gives_up_when_told_to_stop() {
  fill_pipe
  expect_end "$1" 5 12 "\"\$PROGRAM\" $2 2> pipe & sleep 1; kill \$!; wait \$!"
}

waits_until_the_deadline() {
  mkfifo pipe
  expect_end 0 7 12 '(sleep 7; cat pipe) & "$PROGRAM" -r pipe 1m true'
  expect_match out '^escalate: natural'
}

gives_up_at_the_deadline() {
  fill_pipe
  expect_end 125 7 11 '"$PROGRAM" 7s true 2> pipe'
}

# The report has about 25 KB, and this reader takes 4 KB of it every 2 s.
waits_for_a_slow_reader() {
  fill_pipe
  (for _ in $(seq 4); do sleep 2; head -c 4096; done; cat) < pipe > read 3>&- &
  expect_end 124 8 20 \
    "\"\$PROGRAM\" $1 2s sh -c 'for i in \$(seq 200); do sleep 30 & done; wait' $2"
  exec 3>&-
  wait
  [ "$(grep -ac 'sleep  *forced' read)" = 200 ] || fail "it only got: $(tail -n 3 read)"
}

# Python makes the socket, and the terminal, whose output it suspends as Ctrl-S does.
gives_up_on_a_socket_or_terminal() {
  command -v python3 > /dev/null || return 0
  cat > stall.py <<'END'
import os, socket, subprocess, sys, termios
ours, theirs = socket.socketpair()
master, terminal = os.openpty()
termios.tcflow(terminal, termios.TCOOFF)
options = {
  "socket": (["sh", "-c", "yes >&2"], [], theirs),
  "terminal": (["true"], [], terminal),
  "named": (["true"], ["-r", os.ttyname(terminal)], None),
}
command, report, error = options[sys.argv[1]]
sys.exit(subprocess.call([os.environ["PROGRAM"], *report, "300ms", *command], stderr=error))
END
  expect_end "$1" 5 12 "python3 stall.py $2"
}

start_check gives_up_on_a_full_pipe 124 "300ms sh -c 'yes >&2' 2> pipe"
start_check gives_up_on_a_full_pipe 125 '300ms true 2> pipe'
start_check gives_up_on_a_full_pipe 3 "300ms sh -c 'exit 3' 2> pipe"
start_check gives_up_on_a_full_pipe 125 '-r pipe 300ms true'
start_check gives_up_on_a_full_pipe 125 '-r /dev/stdout 300ms true > pipe'
start_check gives_up_on_a_full_pipe 125 '-r /dev/stdout 300ms true > pipe 2>&1'
start_check gives_up_on_a_full_pipe 125 '-r /dev/stderr 300ms true 2> pipe'
start_check gives_up_on_a_full_pipe 125 '-r /dev/fd/4 300ms true 4> pipe'
start_check gives_up_on_a_pipe_with_no_reader
start_check gives_up_on_a_socket_or_terminal 124 socket
start_check gives_up_on_a_socket_or_terminal 125 terminal
start_check gives_up_on_a_socket_or_terminal 125 named

# These are the wrapper's own messages.
start_check gives_up_on_a_full_pipe 127 '300ms no-such-command 2> pipe'
start_check gives_up_on_a_full_pipe 125 '-r /dev/full 300ms true 2> pipe'
start_check gives_up_on_a_full_pipe 125 '-r missing/report 300ms true 2> pipe'
start_check gives_up_on_a_full_pipe 125 '-l TERM 300ms true 2> pipe'
start_check gives_up_on_a_full_pipe 125 '--no-such-option 300ms true 2> pipe'

start_check gives_up_when_told_to_stop 143 '1m sleep 30'
start_check gives_up_when_told_to_stop 125 '1m true'
start_check gives_up_when_told_to_stop 125 \
  "--linger 0s -l TERM:2s,KILL 1m sh -c 'trap \"\" TERM; sleep 30 &'"
start_check gives_up_when_told_to_stop 127 '1m no-such-command'

start_check waits_until_the_deadline
start_check gives_up_at_the_deadline
start_check waits_for_a_slow_reader '' '2> pipe'
start_check waits_for_a_slow_reader '-r pipe' ''

finish_checks
