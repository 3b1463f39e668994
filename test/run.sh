#!/bin/sh
# Tests what the tester sees of a real batch, and what it refuses to test.
set -eu
. "$(dirname "$0")/common.sh"

mkdir sample
echo ann > sample/hours

check 0 -- sh -c 'echo paid 1; cat hours > a.tmp; mv a.tmp ledger; echo paid 2 >&2'
has out 'printed paid #: 2'
has out 'renamed a file to ledger: 1'
[ "$(ls sample)" = hours ]

# A run isn't over until its background workers are.
check 0 -- sh -c '(sleep 0.3; echo ann > late) &'
has out 'wrote to late'

check 2 -- ./no-such-batch
has err "can't run ./no-such-batch"
check 2 -- sh -c 'exit 4'
check 2 --timeout 200ms -- sleep 60

ln -s /etc/passwd sample/ledger
check 2 -- true
has err 'ledger is .* a link out of the sample'
