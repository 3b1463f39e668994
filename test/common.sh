# Helpers for the scripts here, each of which starts in an empty folder.

# The scripts take turns, since a tester needs an idle CPU.
exec 9< "$PROGRAM"
flock 9

# A batch runs in a copy of the sample, and reaches the script's own folder by this.
export HERE="$PWD"

new_sample() {
  rm -rf sample
  mkdir sample
}

# Makes the standard input the script sample/pay.sh. With SECONDS, that stops at its first error, and
# has a command pause, which sleeps for so long. Usage: write_batch [SECONDS]
write_batch() {
  {
    echo '#!/bin/sh'
    [ $# = 0 ] || printf 'set -e\npause() { sleep %s; }\n' "$1"
    cat
  } > sample/pay.sh
  chmod +x sample/pay.sh
}

# Runs the tester, and sets $code to its exit code. Its report is then in the file out, and its other
# messages in err. Usage: run_tester SAMPLE REPORT [OPTIONS] -- COMMAND...
run_tester() {
  code=0
  "$PROGRAM" "$@" > out 2> err 9<&- || code=$?
}

# Runs it on the folder sample, with a new report folder. Usage: try_sample [OPTIONS] -- COMMAND...
try_sample() {
  rm -rf report
  run_tester sample report "$@"
}

# Checks the exit code of that. Usage: check CODE [OPTIONS] -- COMMAND...
check() {
  expected_code=$1
  shift
  try_sample "$@"
  exited_with "$expected_code" "$*"
}

# Usage: exited_with CODE WHAT_WAS_RUN
exited_with() { [ "$code" = "$1" ] || fail "$2: expected exit code $1, but got $code"; }

# Like try_sample, but leaves the tester running, and sets $tester to its process ID.
start_on_sample() {
  rm -rf report
  "$PROGRAM" sample report "$@" > out 2> err 9<&- &
  tester=$!
}

fail() {
  echo "$1"
  cat out err
  exit 1
}

# Usage: has FILE EXTENDED_REGEX
has() { grep -qE -- "$2" "$1" || fail "expected '$2' in $1"; }
lacks() { ! grep -qE -- "$2" "$1" || fail "didn't expect '$2' in $1"; }

# Checks that the report is exactly the standard input.
report_is() { diff - out || fail "expected another report"; }

# Prints the first folder that the report lists for a dangerous stage. Usage: preserved HEADING
preserved() {
  echo "report/$(sed -n "/^Dangerous: $1\$/,\$p" out | grep -o 'trial-[0-9]*' | head -n 1)"
}

# Skips a script whose kills have to be exact, if the tester finds that they can't be on this machine.
needs_idle_cpu() {
  mkdir empty
  "$PROGRAM" empty probe -- true 2> err || true
  if grep -q 'no idle CPU' err || ! chrt --idle 0 true; then
    echo "exact kills need an idle CPU and chrt" > "$SKIP_FILE"
    exit 0
  fi
}

# Waits up to 10 s for a shell condition.
wait_until() {
  for _ in $(seq 100); do
    if eval "$1"; then return; fi
    sleep 0.1
  done
  fail "never became true: $1"
}
