# Shared by the scripts here, which run the built program, $PROGRAM, in an empty folder.

fail() {
  echo "$*"
  exit 1
}

now_ms() { echo $(($(date +%s%N) / 1000000)); }

# Runs a command and checks its exit code. Leaves what it printed in the files out and err, and how
# long it took in $took_ms.
expect_exit() {
  expected_code=$1
  shift
  code=0
  began_ms=$(now_ms)
  "$@" > out 2> err || code=$?
  took_ms=$(($(now_ms) - began_ms))
  [ "$code" = "$expected_code" ] || fail "$*: expected $expected_code, but got $code: $(cat err)"
}

expect_match() {
  grep -qE -- "$2" "$1" || fail "expected '$2' in $1, but got: $(cat "$1")"
}

# Waits up to 20 s for something to be written to this file, or to either of two.
wait_for_file() {
  for _ in $(seq 400); do
    if [ -s "$1" ] || [ -s "${2-}" ]; then return; fi
    sleep 0.05
  done
  fail "nothing was written to $1"
}

# Checks that the process whose pid is in this file no longer exists.
expect_gone() {
  [ -s "$1" ] || fail "no pid was written to $1"
  if kill -0 "$(cat "$1")" 2> /dev/null; then fail "the process in $1 is still there"; fi
}

# Checks that the process whose pid is in this file is asleep, or in the given state, and kills it.
expect_left_running() {
  grep -qs "^State:.${2-S}" "/proc/$(cat "$1")/status" || fail "the process in $1 wasn't left alone"
  kill -KILL "$(cat "$1")"
}

# Ends the script, or just the check that it's called in, as skipped.
skip() {
  echo "it needs $*" > "$SKIP_FILE"
  exit 0
}

need_strace() { strace -o /dev/null true 2> /dev/null || skip a working strace; }

# Builds the C program of this name that's beside the scripts, or skips the rest.
build_c() {
  command -v cc > /dev/null || skip a C compiler
  cc -O2 -pthread -o "$1" "$(dirname "$0")/$1.c"
}

top_folder=$PWD

# Goes on in a new folder, so that what follows doesn't meet the files of what came before.
start_section() {
  mkdir "$top_folder/$1"
  cd "$top_folder/$1"
}

checks_started=0
running_checks=

# Runs a function beside the other checks, in a folder of its own.
start_check() {
  checks_started=$((checks_started + 1))
  mkdir "check-$checks_started"
  printf '%s\n' "$*" > "check-$checks_started.title"
  (cd "check-$checks_started" && "$@") &
  running_checks="$running_checks check-$checks_started:$!"
}

# Waits for the checks that have been started, and fails if any did.
finish_checks() {
  failed_checks=
  for check in $running_checks; do
    wait "${check#*:}" || failed_checks="$failed_checks [$(cat "${check%:*}.title")]"
  done

  running_checks=
  [ -z "$failed_checks" ] || fail "these checks failed:$failed_checks"
}
