#!/bin/sh
# Tests what the tester sees of a real batch, and what it refuses to test.
set -eu
. "$(dirname "$0")/common.sh"

new_sample
echo ann > sample/hours

# These batches pause after each change, so that kills land in time even on a busy machine.
touch sample/ledger sample/run.log

check 0 --recovery-kills 0 -- sh -c '
  echo paid 1; : > a.tmp; sleep 0.1; cat hours >> a.tmp; sleep 0.1; mv a.tmp ledger
  echo paid 2 >&2; sleep 0.1'
has out '^printed "paid #" +2 '
has out '^renamed a file to ledger +1 '
cmp out report/report.txt
[ "$(ls sample | xargs)" = 'hours ledger run.log' ] && [ ! -s sample/ledger ] || fail "the sample changed"
[ "$(ls report | xargs)" = 'reference reference.log report.txt' ]

# The kill comes during the sleep, so the rerun pays again.
check 1 -- sh -c 'cat hours >> ledger; sleep 0.3'
has out '^wrote to ledger .* DANGEROUS'
has out 'ledger has a duplicated record \(found 2, expected 1\): ann'
kept=$(preserved 'after it wrote to ledger')
cmp sample/hours "$kept/after-kill-1/ledger"
[ "$(xargs < "$kept/after-rerun/ledger")" = 'ann ann' ]

# A run isn't over until its background workers are. But the command itself has completed by then,
# so no kill counts.
check 3 -- sh -c '(sleep 0.5; echo ann > late; sleep 0.1) &'
has out '^wrote to late +1 +0 +0 +not tested'

stamped='echo "ann at $(date +%s%N)" > ledger; sleep 0.1; echo $$ >> run.log; sleep 0.1'
check 2 -- sh -c "$stamped"
has err 'two uninterrupted runs left different files'
check 0 --kills 1 --recovery-kills 0 --mask 'at #' --ignore '*.log' -- sh -c "$stamped"

check 2 -- ./no-such-batch
has err "can't run ./no-such-batch"
check 2 -- sh -c 'echo no hours >&2; exit 4'
has err 'an uninterrupted run exited with 4'
has err '^  no hours$'
[ -z "$(ls report)" ]
check 2 --timeout 200ms -- sleep 60
has err "didn't finish within the time limit"
check 2 -- true
has err 'changed none of the compared files'
check 2 -- sh -c "touch new; echo bo >> '$PWD/sample/hours'"
has err 'the sample itself has changed'

# The same if only a recovery touches the sample. The trials have been made, so their report stays.
check 2 --kills 1 --recovery-kills 0 -- sh -c "
  if [ -s ledger ]; then echo cy >> '$PWD/sample/hours'; fi; echo ann 1<> ledger; sleep 0.2"
has err 'the sample itself has changed'
has report/report.txt '^wrote to ledger'

ln -sf /etc/passwd sample/ledger
check 2 -- true
has err 'ledger is .* a link out of the sample'
