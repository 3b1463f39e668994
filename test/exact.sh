#!/bin/sh
# Tests that a kill can land between two writes that are only microseconds apart.
set -eu
. "$(dirname "$0")/common.sh"
needs_idle_cpu
new_sample
touch sample/ledger sample/done

check 1 --recovery-kills 0 -- sh -c '
  n=$(wc -l < done)
  while [ $n -lt 200 ]; do n=$((n + 1)); echo "pay $n" >> ledger; echo $n >> done; done'
has out '^wrote to ledger .* DANGEROUS'
has out '^wrote to done +[0-9]+ +[0-9]+ +0 +safe'

# The first and the last payment were both hit.
has_record() { cat report/trial-*/differences.txt | grep -q "duplicated .*: $1\$" || fail "$1 wasn't hit"; }
has_record 'pay 1'
has_record 'pay 200'

# Each of 100 payments is three writes to one ledger, and only the second is dangerous.
seq 100 > sample/staff
check 1 --recovery-kills 0 -- sh -c '
  for n in $(cat staff); do
    ! grep -qx "end $n" ledger || continue
    grep -qx "begin $n" ledger || echo "begin $n" >> ledger
    echo "pay $n" >> ledger; echo "end $n" >> ledger
  done'
has out 'ledger has a duplicated record \(found 2, expected 1\): pay '
