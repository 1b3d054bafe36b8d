#!/bin/sh
# Once the wrapper tries to start the command, the report file holds this run's report or nothing.
set -eu
. "$(dirname "$0")/helpers.sh"

expect_exit 0 "$PROGRAM" --json -r r.json 5s true
expect_exit 127 "$PROGRAM" --json -r r.json 5s no-such-command
expect_match err found
[ -f r.json ] && [ ! -s r.json ] || fail "the last run's report is still there: $(cat r.json)"

expect_exit 0 "$PROGRAM" -r r.txt 5s true
expect_exit 0 "$PROGRAM" -r r.txt 5s sh -c 'wc -c < r.txt'
expect_match out '^0$'
expect_exit 127 "$PROGRAM" -r r.txt 5s no-such-command
expect_exit 0 "$PROGRAM" -q 5s sh -c 'wc -c < r.txt'
expect_match out '^0$'

expect_exit 125 "$PROGRAM" -r missing/r.txt 5s echo ran
expect_match err report
[ ! -s out ] || fail "it ran the command, though the report had nowhere to go"

# However the file is named, and however the run goes, nothing of the last report is left.
touch not-executable
echo true > no-interpreter
chmod +x no-interpreter
mkdir folder
ln -s ../report folder/link
for name in report "$PWD/report" folder/link; do
  for earlier in none stale; do
    for each in 127:no-such-command 126:./not-executable 126:./no-interpreter 126:./folder \
      '0:cat report' '0:rm report'; do
      rm -f report
      if [ "$earlier" = stale ]; then echo stale > report; fi
      expect_exit "${each%%:*}" "$PROGRAM" --quiet --report "$name" 1m ${each#*:}
      [ ! -s out ] || fail "the command saw: $(cat out)"
      if [ "$code" = 0 ]; then
        expect_match report '^escalate: natural'
      else
        [ -f report ] && [ ! -s report ] || fail "$name isn't an empty file after $each"
      fi
    done
  done
done

# It's empty if the run is cut off with no report, too.
echo stale > report
expect_exit 137 "$PROGRAM" --report report 1m sh -c 'kill -KILL $PPID'
[ ! -s report ] || fail "the last run's report is still there: $(cat report)"

# A place that can't take a report is refused before the command starts.
ln -s missing/report dangling
ln -s loop loop
for name in missing/report folder folder/ new/ . not-executable/report dangling loop /proc/version; do
  expect_exit 125 "$PROGRAM" --report "$name" 1m echo ran
  expect_match err "couldn't write the report"
  [ ! -s out ] || fail "it ran the command, though it can't write $name"
done

# A command line that's refused leaves the file alone.
for arguments in '0s true' '--ladder TERM 1m true' '1m --' '--no-such-option 1m true' --help; do
  echo stale > report
  "$PROGRAM" --report report $arguments > /dev/null 2>&1 || true
  expect_match report '^stale$'
done

# So does a command that can't be started, if the file is a log.
echo earlier > log
expect_exit 127 sh -c '"$PROGRAM" --report log 1m no-such-command >> log'
expect_exit 127 sh -c '"$PROGRAM" --report log 1m no-such-command 2>> log'
expect_match log '^earlier$'

# A pipe isn't opened early. This one only gets a reader once the command has run.
mkfifo pipe
timeout 40 "$PROGRAM" --report pipe 1m sh -c 'echo ran > ran' &
wrapper=$!
wait_for_file ran
cat pipe > piped
expect_exit 0 wait "$wrapper"
expect_match piped '^escalate: natural'

# Nor is a device, so these only fail at the end.
for name in /dev/full /dev/zero; do
  expect_exit 125 "$PROGRAM" --report "$name" 1m echo ran
  expect_match out '^ran$'
done
