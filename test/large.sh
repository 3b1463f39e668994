#!/bin/sh
# Tests a payroll of 200,000 records, beside 2,000 other files.
set -eu
. "$(dirname "$0")/common.sh"
mkdir -p sample/staff
seq 200000 | sed 's/$/,employee,160/' > sample/hours
(cd sample/staff && seq 2000 | xargs touch)
touch sample/ledger

# The rerun pays one employee again, somewhere in the middle.
check 1 --kills 1 --recovery-kills 0 -- sh -c '
  if [ -s ledger ]; then echo 123456,employee,160; fi | cat - hours > "$HERE/next"
  mv "$HERE/next" ledger; sleep 0.3'
has out 'duplicated record \(found 2, expected 1\): 123456,employee,160'
lacks out 'more in'

# The same in an archive, whose reader prints 45 MB with the duplicate near the start.
check 1 --kills 1 --recovery-kills 0 \
  --read 'ledger=gzip -dc "$1" | sed "s/\$/,$(printf %0200d 0)/"' -- sh -c '
  if [ -s ledger ]; then echo 7,employee,160; fi | cat - hours | gzip -1 > "$HERE/next"
  mv "$HERE/next" ledger; sleep 0.3'
has out 'duplicated record \(found 2, expected 1\): 7,employee,160,0+$'
lacks out 'more in'
[ "$(wc -l < report/trial-001/records/ledger)" = 200001 ]

# A rerun floods its output with 60 MB, of which the end is kept.
check 1 --kills 1 --recovery-kills 0 -- sh -c '
  if [ -s ledger ]; then head -c 60000000 /dev/zero; echo the end; fi
  echo ann >> ledger; sleep 0.3'
[ "$(wc -c < report/trial-001/after-rerun.log)" -lt 34000000 ]
[ "$(tail -c 8 report/trial-001/after-rerun.log)" = 'the end' ]

# A recovery prints a line for each employee, and only then takes its dangerous step.
check 1 --kills 1 --recovery-kills 1 -- sh -c '
  if [ -e hours ]; then mv hours journal; sleep 0.3; mv journal ledger
  elif [ -e journal ]; then
    cat journal; sleep 0.3; mv journal "$HERE/pending"; sleep 0.3; mv "$HERE/pending" ledger
  fi; sleep 0.3'
has out 'journal +removed journal .* DANGEROUS'
