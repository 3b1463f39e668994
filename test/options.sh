#!/bin/sh
# Tests --ordered, --mask, --ignore, --kills, --recovery-kills and --full-speed on real batches.
# report.sh has --timeout, read.sh has --read, and clear.sh has --clear.
set -eu
. "$(dirname "$0")/common.sh"
new_sample
touch sample/ledger sample/run.log

# A rerun pays the same people in another order.
reorders='
  if [ -s ledger ]; then printf "bo\nann\n"; else printf "ann\nbo\n"; fi > "$HERE/next"
  cat "$HERE/next" > ledger; sleep 0.2'
check 0 --recovery-kills 0 -- sh -c "$reorders"
has out '^Reruns that only changed the order of records'
check 1 --ordered -- sh -c "$reorders"
has out 'ledger has the same records in another order'

# Each option can be repeated, and leaves out no more than it names.
stamped='echo "ann 12 at $(date +%N) by $$" >> ledger; echo $$ > run.log; echo $$ > pid; sleep 0.2'
check 1 --kills 1 --recovery-kills 0 --mask 'at #' --mask 'by #' --ignore '*.log' --ignore pid \
  -- sh -c "$stamped"
has out 'ledger has a duplicated record \(found 2, expected 1\): ann 12 at # by #$'
lacks out '(run.log|pid) (has|is) '

# What's preserved is neither masked nor left out.
has report/reference/ledger '^ann 12 at [0-9]+ by [0-9]+$'
[ -s report/reference/run.log ]
kept=$(preserved 'after it wrote to .*')
has "$kept/after-kill-1/ledger" '^ann 12 at [0-9]+ by [0-9]+$'
[ -s "$kept/after-rerun/run.log" ]

# The batch has one stage of three points, which are far enough apart for any kill to land.
rewrites='for n in 1 2 3; do echo ann 1<> ledger; sleep 0.25; done'
check 0 --kills 2 --recovery-kills 1 -- sh -c "$rewrites"
has out '^wrote to ledger +3 +3 +0 +safe'
has out '^wrote to ledger +wrote to ledger +1 +0 +safe'
check 0 --kills 1 --recovery-kills 0 -- sh -c "$rewrites"
has out '^wrote to ledger +3 +1 +0 +safe'

# The batch has one CPU, unless it's told to run at full speed. Its arguments come through whole.
counts_cpus='echo "$(nproc) [$1] [$2]" > ledger; sleep 0.2'
check 0 --kills 1 --recovery-kills 0 -- sh -c "$counts_cpus" sh 'a b' --ordered
has report/reference/ledger '^1 \[a b\] \[--ordered\]$'
check 0 --kills 1 --recovery-kills 0 --full-speed -- sh -c "$counts_cpus"
has report/reference/ledger "^$(nproc) "
