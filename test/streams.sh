#!/usr/bin/env bash
# A report never destroys the command's standard output or error.
set -eu
. "$(dirname "$0")/helpers.sh"

"$PROGRAM" -r log 1s echo hello > log
[ "$(head -n 1 log)" = hello ] || fail "the command's output is gone: $(cat log)"
expect_match log '^escalate: natural'

ln log hard-link
ln -s log link
ln -s . folder
failures=0

# Gives log an earlier line, and runs a line of shell with these redirections.
run_redirected() {
  ln -f hard-link log
  echo earlier > log
  eval "{ $1; } $2" > /dev/null 2>&1
}

# The log has to hold what it would without the wrapper, then one report, and then what the caller
# goes on to write to descriptor $1.
check() {
  descriptor=$1 redirections=$2 option=$3
  run_redirected 'sh -c "$script"' "$redirections"
  before=$(cat log)
  run_redirected '"$PROGRAM" --json $option 1m sh -c "$script" && echo later >&$descriptor' \
    "$redirections" || true
  if [ "$(sed '/^{$/,/^}$/c report' log)" != "$before"$'\nreport\nlater' ]; then
    echo "$option '$script' $redirections"
    failures=$((failures + 1))
  fi
}

# A command may write through its streams, or open the log again and so get ahead of them.
for script in \
  'echo out; echo errors >&2' \
  'echo out; echo errors >&2; echo more >> log' \
  'echo errors > /dev/stderr; echo output > /dev/stdout'; do
  for name in log ./log "$PWD/log" folder/log link hard-link; do
    for redirections in '> log' '>> log' '1<> log' '> log 2>&1' '>> log 2>&1' '> log 2> log'; do
      check 1 "$redirections" "-r $name"
    done

    for redirections in '2> log' '2>> log'; do check 2 "$redirections" "-r $name"; done
  done

  for name in /dev/stdout /dev/fd/1 /proc/self/fd/1 /dev/fd/3; do
    for redirections in '> log 3>&1' '>> log 3>&1'; do check 1 "$redirections" "-r $name"; done
  done

  for option in '' '-r /dev/stderr' '-r /dev/fd/2'; do
    for redirections in '2> log' '2>> log' '> log 2>&1' '> log 2> log'; do
      check 2 "$redirections" "$option"
    done
  done
done

[ "$failures" = 0 ] || fail "the log was damaged in those $failures cases"

# What counts is where the name leads when the report is written.
"$PROGRAM" -r moved 1m sh -c 'echo hello; mv output moved' > output
[ "$(head -n 1 moved)" = hello ] || fail "the command's output is gone: $(cat moved)"
expect_match moved '^escalate: natural'
"$PROGRAM" -r output 1m sh -c 'echo hello; mv output moved' > output
[ "$(cat moved)" = hello ] || fail "the log that was moved away has: $(cat moved)"
expect_match output '^escalate: natural'

# Nor does a report that couldn't be saved overwrite anything, when it goes to standard error.
expect_exit 125 "$PROGRAM" -r taken 1m sh -c 'echo errors > /dev/stderr; rm -f taken; mkdir taken'
[ "$(head -n 1 err)" = errors ] || fail "the command's errors are gone: $(cat err)"
expect_match err '^escalate: natural'
expect_match err "^escalate: couldn't write the report"
