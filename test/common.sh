# Helpers for the scripts here, each of which starts in an empty folder.

# The scripts take turns, since a tester needs an idle CPU.
exec 9< "$PROGRAM"
flock 9

# Runs the tester with the sample folder, and checks its exit code. Its report is then in the file
# out, and its other messages in err. Usage: check CODE [OPTIONS] -- COMMAND...
check() {
  expected_code=$1
  shift
  rm -rf report
  code=0
  "$PROGRAM" sample report "$@" > out 2> err 9<&- || code=$?
  [ "$code" = "$expected_code" ] || fail "$*: expected exit code $expected_code, but got $code"
}

fail() {
  echo "$1"
  cat out err
  exit 1
}

# Usage: has FILE EXTENDED_REGEX
has() { grep -qE -- "$2" "$1" || fail "expected '$2' in $1"; }
lacks() { ! grep -qE -- "$2" "$1" || fail "didn't expect '$2' in $1"; }

# Checks that the report is exactly the standard input.
report_is() { diff - out || fail "expected another report"; }

# Prints the first folder that the report lists for a dangerous stage. Usage: preserved HEADING
preserved() {
  echo "report/$(sed -n "/^Dangerous: $1\$/,\$p" out | grep -o 'trial-[0-9]*' | head -n 1)"
}

# Skips a script whose kills have to be exact, if the tester finds that they can't be on this machine.
needs_idle_cpu() {
  mkdir empty
  "$PROGRAM" empty probe -- true 2> err || true
  if grep -q 'no idle CPU' err || ! chrt --idle 0 true; then
    echo "exact kills need an idle CPU and chrt" > "$SKIP_FILE"
    exit 0
  fi
}

# Waits up to 10 s for a shell condition.
wait_until() {
  for _ in $(seq 100); do
    if eval "$1"; then return; fi
    sleep 0.1
  done
  fail "never became true: $1"
}
