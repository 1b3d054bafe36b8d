#!/usr/bin/env bash
# Where the report goes, and what becomes of the file that --report names.
set -eu
. "$(dirname "$0")/helpers.sh"

## The report can go to a file, as text or JSON.
start_section saving

expect_exit 124 "$PROGRAM" --json --report report.json 200ms sleep 60
[ ! -s err ] || fail "it printed: $(cat err)"
expect_match report.json '"ending": "forced"'

# It can be a descriptor's empty file.
expect_exit 0 "$PROGRAM" --report /dev/fd/3 1m true 3> by-number
expect_match by-number '^escalate: natural'

# The user's own lock on it is no obstacle.
expect_exit 0 flock locked "$PROGRAM" --report locked 1m true
expect_match locked '^escalate: natural'

# The command's own options aren't the wrapper's.
expect_exit 0 "$PROGRAM" --quiet --report report.txt 1m echo --report other
expect_match report.txt '^escalate: natural'
[ ! -e other ] || fail "it took the command's option for its own"

# A report that can't be saved is printed, and the run isn't a success.
mkdir removed
expect_exit 125 "$PROGRAM" --report removed/report 1m rm -r removed
expect_match err '^escalate: natural'
expect_match err "couldn't write the report"
mkdir removed
expect_exit 3 "$PROGRAM" --report removed/report 1m sh -c 'rm -r removed; exit 3'

# Nor is it if the report was meant for standard error, and that's full.
expect_exit 125 sh -c '"$PROGRAM" 1m true 2> /dev/full'
expect_exit 3 sh -c '"$PROGRAM" 1m sh -c "exit 3" 2> /dev/full'
expect_exit 0 sh -c '"$PROGRAM" --quiet 1m true 2> /dev/full'

# Nor if it was to be added to standard output, and that can't be written.
touch read-only
expect_exit 125 sh -c '"$PROGRAM" --report read-only 1m true 1< read-only'
expect_match err "couldn't write the report"

# A closed standard output is no reason to fail if the report is to be discarded.
expect_exit 0 sh -c '"$PROGRAM" --report /dev/null 1m true >&-'

## Once the wrapper tries to start the command, the report file holds this run's report or nothing.
start_section clearing

expect_exit 0 "$PROGRAM" --json -r r.json 5s true
expect_exit 127 "$PROGRAM" --json -r r.json 5s no-such-command
expect_match err found
[ -f r.json ] && [ ! -s r.json ] || fail "the last run's report is still there: $(cat r.json)"

expect_exit 0 "$PROGRAM" -r r.txt 5s true
expect_exit 0 "$PROGRAM" -r r.txt 5s sh -c 'wc -c < r.txt'
expect_match out '^0$'
expect_exit 127 "$PROGRAM" -r r.txt 5s no-such-command
expect_exit 0 "$PROGRAM" -q 5s sh -c 'wc -c < r.txt'
expect_match out '^0$'

expect_exit 125 "$PROGRAM" -r missing/r.txt 5s echo ran
expect_match err report
[ ! -s out ] || fail "it ran the command, though the report had nowhere to go"

# However the file is named, and however the run goes, nothing of the last report is left.
touch not-executable
echo true > no-interpreter
chmod +x no-interpreter
mkdir folder
ln -s ../report folder/link
for name in report "$PWD/report" folder/link; do
  for earlier in none stale; do
    for each in 127:no-such-command 126:./not-executable 126:./no-interpreter 126:./folder \
      '0:cat report' '0:rm report'; do
      rm -f report
      if [ "$earlier" = stale ]; then echo stale > report; fi
      expect_exit "${each%%:*}" "$PROGRAM" --quiet --report "$name" 1m ${each#*:}
      [ ! -s out ] || fail "the command saw: $(cat out)"
      if [ "$code" = 0 ]; then
        expect_match report '^escalate: natural'
      else
        [ -f report ] && [ ! -s report ] || fail "$name isn't an empty file after $each"
      fi
    done
  done
done

# It's empty if the run is cut off with no report, too.
echo stale > report
expect_exit 137 "$PROGRAM" --report report 1m sh -c 'kill -KILL $PPID'
[ ! -s report ] || fail "the last run's report is still there: $(cat report)"

# A place that can't take a report is refused before the command starts.
ln -s missing/report dangling
ln -s loop loop
for name in missing/report folder folder/ new/ . not-executable/report dangling loop /proc/version; do
  expect_exit 125 "$PROGRAM" --report "$name" 1m echo ran
  expect_match err "couldn't write the report"
  [ ! -s out ] || fail "it ran the command, though it can't write $name"
done

# A command line that's refused leaves the file alone.
for arguments in '0s true' '--ladder TERM 1m true' '1m --' '--no-such-option 1m true' --help; do
  echo stale > report
  "$PROGRAM" --report report $arguments > /dev/null 2>&1 || true
  expect_match report '^stale$'
done

# So does a command that can't be started, if the file is a log.
echo earlier > log
expect_exit 127 sh -c '"$PROGRAM" --report log 1m no-such-command >> log'
expect_exit 127 sh -c '"$PROGRAM" --report log 1m no-such-command 2>> log'
expect_match log '^earlier$'

# A pipe isn't opened early. This one only gets a reader once the command has run.
mkfifo pipe
timeout 40 "$PROGRAM" --report pipe 1m sh -c 'echo ran > ran' &
wrapper=$!
wait_for_file ran
cat pipe > piped
expect_exit 0 wait "$wrapper"
expect_match piped '^escalate: natural'

# Nor is a device, so these only fail at the end.
for name in /dev/full /dev/zero; do
  expect_exit 125 "$PROGRAM" --report "$name" 1m echo ran
  expect_match out '^ran$'
done

## A report never destroys the command's standard output or error.
start_section streams

"$PROGRAM" -r log 1s echo hello > log
[ "$(head -n 1 log)" = hello ] || fail "the command's output is gone: $(cat log)"
expect_match log '^escalate: natural'

echo earlier > log
"$PROGRAM" -r log 5s echo built >> log
head -n 3 log > first-lines
printf 'earlier\nbuilt\nescalate: natural: the command exited with 0\n' | diff - first-lines

ln log hard-link
ln -s log link
ln -s . folder
failures=0

# Gives log an earlier line, and runs a line of shell with these redirections.
run_redirected() {
  ln -f hard-link log
  echo earlier > log
  eval "{ $1; } $2" > /dev/null 2>&1
}

# The log has to hold what it would without the wrapper, then one report, and then what the caller
# goes on to write to descriptor $1.
check() {
  descriptor=$1 redirections=$2 option=$3
  run_redirected 'sh -c "$script"' "$redirections"
  before=$(cat log)
  run_redirected '"$PROGRAM" --json $option 1m sh -c "$script" && echo later >&$descriptor' \
    "$redirections" || true
  if [ "$(sed '/^{$/,/^}$/c report' log)" != "$before"$'\nreport\nlater' ]; then
    echo "$option '$script' $redirections"
    failures=$((failures + 1))
  fi
}

# A command may write through its streams, or open the log again and so get ahead of them.
for script in \
  'echo out; echo errors >&2' \
  'echo out; echo errors >&2; echo more >> log' \
  'echo errors > /dev/stderr; echo output > /dev/stdout'; do
  for name in log ./log "$PWD/log" folder/log link hard-link; do
    for redirections in '> log' '>> log' '1<> log' '> log 2>&1' '>> log 2>&1' '> log 2> log'; do
      check 1 "$redirections" "-r $name"
    done

    for redirections in '2> log' '2>> log'; do check 2 "$redirections" "-r $name"; done
  done

  for name in /dev/stdout /dev/fd/1 /proc/self/fd/1 /dev/fd/3; do
    for redirections in '> log 3>&1' '>> log 3>&1'; do check 1 "$redirections" "-r $name"; done
  done

  for option in '' '-r /dev/stderr' '-r /dev/fd/2'; do
    for redirections in '2> log' '2>> log' '> log 2>&1' '> log 2> log'; do
      check 2 "$redirections" "$option"
    done
  done
done

[ "$failures" = 0 ] || fail "the log was damaged in those $failures cases"

# What counts is where the name leads when the report is written.
"$PROGRAM" -r moved 1m sh -c 'echo hello; mv output moved' > output
[ "$(head -n 1 moved)" = hello ] || fail "the command's output is gone: $(cat moved)"
expect_match moved '^escalate: natural'
"$PROGRAM" -r output 1m sh -c 'echo hello; mv output moved' > output
[ "$(cat moved)" = hello ] || fail "the log that was moved away has: $(cat moved)"
expect_match output '^escalate: natural'

# Nor does a report that couldn't be saved overwrite anything, when it goes to standard error.
expect_exit 125 "$PROGRAM" -r taken 1m sh -c 'echo errors > /dev/stderr; rm -f taken; mkdir taken'
[ "$(head -n 1 err)" = errors ] || fail "the command's errors are gone: $(cat err)"
expect_match err '^escalate: natural'
expect_match err "^escalate: couldn't write the report"
