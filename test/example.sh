#!/bin/sh
# Tests the batches in example/, which don't pause for the tester's sake.
set -eu
. "$(dirname "$0")/common.sh"
needs_idle_cpu
cp -R "$(dirname "$0")/../example/sample" sample

check 1 -- ./careless.sh
has out '^wrote to ledger.csv +6 .* DANGEROUS'
has out '^wrote to done.txt +6 +[0-9]+ +0 +safe'
has out 'ledger.csv has a duplicated record \(found 2, expected 1\)'

check 0 -- ./careful.sh
has out '^renamed a file to ledger.csv +1 +[0-9]+ +0 +safe'
has out '^NO DAMAGE'

check 0 --recovery-kills 0 -- ./journaled.sh
check 1 -- ./journaled.sh
has out 'journal.csv +removed journal.csv .* DANGEROUS'
has out 'ledger.csv is missing'

# The first kill left the journal, and the second left neither that nor a ledger.
kept=$(preserved 'in recovery, after it removed journal.csv')
cmp sample/hours.csv "$kept/after-kill-1/journal.csv"
[ -e "$kept/after-kill-2/journaled.sh" ] || fail "the recovery's folder wasn't preserved"
[ ! -e "$kept/after-kill-2/journal.csv" ] || fail "the recovery's folder has the journal"
[ ! -e "$kept/after-kill-2/ledger.csv" ] || fail "the recovery's folder has a ledger"
has "$kept/after-kill-2.log" '^recovering$'

# A lock file ahead of the bug doesn't hide it.
sed -i 's/^  echo "recovering"$/&; : > lock; rm lock/' sample/journaled.sh
check 1 -- ./journaled.sh
has out 'journal.csv +created lock .* safe'
has out 'journal.csv +removed journal.csv .* DANGEROUS'
