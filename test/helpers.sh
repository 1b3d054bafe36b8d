# Shared by the scripts here, which run the built program, $PROGRAM, in an empty folder.

fail() {
  echo "$*"
  exit 1
}

now_ms() { echo $(($(date +%s%N) / 1000000)); }

# Runs a command and checks its exit code. Leaves what it printed in the files out and err, and how
# long it took in $took_ms.
expect_exit() {
  expected_code=$1
  shift
  code=0
  began_ms=$(now_ms)
  "$@" > out 2> err || code=$?
  took_ms=$(($(now_ms) - began_ms))
  [ "$code" = "$expected_code" ] || fail "$*: expected $expected_code, but got $code: $(cat err)"
}

expect_match() {
  grep -qE -- "$2" "$1" || fail "expected '$2' in $1, but got: $(cat "$1")"
}

# Waits up to 20 s for something to be written to this file, or to either of two.
wait_for_file() {
  for _ in $(seq 400); do
    if [ -s "$1" ] || [ -s "${2-}" ]; then return; fi
    sleep 0.05
  done
  fail "nothing was written to $1"
}

# Checks that the process whose pid is in this file no longer exists.
expect_gone() {
  [ -s "$1" ] || fail "no pid was written to $1"
  if kill -0 "$(cat "$1")" 2> /dev/null; then fail "the process in $1 is still there"; fi
}

# Checks that the process whose pid is in this file is asleep, or in the given state, and kills it.
expect_left_running() {
  grep -qs "^State:.${2-S}" "/proc/$(cat "$1")/status" || fail "the process in $1 wasn't left alone"
  kill -KILL "$(cat "$1")"
}
