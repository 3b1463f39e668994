# Helpers for the scripts here, each of which starts in an empty folder.

# Runs the tester with the sample folder, and checks its exit code. Its report is then in the file
# out, and its other messages in err. Usage: check CODE [OPTIONS] -- COMMAND...
check() {
  expected_code=$1
  shift
  rm -rf report
  code=0
  "$PROGRAM" sample report "$@" > out 2> err || code=$?
  [ "$code" = "$expected_code" ] || fail "$*: expected exit code $expected_code, but got $code"
}

fail() {
  echo "$1"
  cat out err
  exit 1
}

# Usage: has FILE EXTENDED_REGEX
has() { grep -qE -- "$2" "$1" || fail "expected '$2' in $1"; }
lacks() { ! grep -qE -- "$2" "$1" || fail "didn't expect '$2' in $1"; }
