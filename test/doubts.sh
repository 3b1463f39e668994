#!/bin/sh
# Tests that a batch doesn't pass if a recovery went wrong in a way that the tester may have caused.
set -eu
. "$(dirname "$0")/common.sh"
new_sample
touch sample/ledger

# The first rerun works, but later ones go wrong, as they would with a bug that depends on timing.
# Those are the ones that the tester means to kill. Usage: with_flaky_recovery COMMANDS [OPTIONS]
with_flaky_recovery() {
  later_reruns=$1
  shift
  rm -f recovered
  check 3 --kills 1 --recovery-kills 1 "$@" -- sh -c '
    if [ -s ledger ]; then
      if [ -e "$HERE/recovered" ]; then eval "$1"; fi
      : > "$HERE/recovered"
    fi
    echo ann 1<> ledger; sleep 0.1' sh "$later_reruns"
  has out '^wrote to ledger +1 +1 +0 +in doubt'
}

# It pays again, and exits before its kill arrives.
with_flaky_recovery '
  tester=$(cut -d " " -f 4 /proc/$PPID/stat)
  kill -STOP $tester; (sleep 0.3; kill -CONT $tester; sleep 9) & echo ann >> ledger; exit'

# It hangs before it reaches its kill.
with_flaky_recovery 'sleep 9' --timeout 1s
