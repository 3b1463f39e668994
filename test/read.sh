#!/bin/sh
# Tests what --read reports of real batches. readers.sh tests how the readers are run.
set -eu
. "$(dirname "$0")/common.sh"
export LC_ALL=C

# Usage: check_pay CODE OPTIONS...
check_pay() { check "$@" --recovery-kills 0 -- sh pay.sh; }

# A double payment in an archive is named.
new_sample
write_batch 0.08 <<'EOF'
if [ ! -e done ]; then
  { pause; echo 1,Ann,4000; } | gzip >> ledger.gz; pause
  : > done; pause
fi
EOF
check_pay 1 --read '*.gz=gzip -dc "$1"'
report_is <<'EOF'
Killed after it     Points  Kills  Damaging  Verdict
created ledger.gz        1      1         0  safe
wrote to ledger.gz       1      1         1  DANGEROUS
created done             1      1         0  safe

Dangerous: after it wrote to ledger.gz
  The first run was killed after it wrote to ledger.gz (point 1).
  The rerun exited with 0.
  ledger.gz has a duplicated record (found 2, expected 1): 1,Ann,4000
  Preserved in trial-002

NOT SAFE to run again: damage in 1 of 3 trials.
EOF
[ "$(ls report | xargs)" = 'reference reference-records reference.log report.txt trial-002' ]
[ "$(xargs < report/reference-records/ledger.gz)" = '1,Ann,4000' ]
[ "$(xargs < report/trial-002/records/ledger.gz)" = '1,Ann,4000 1,Ann,4000' ]

# A reader that fails after a clean run is refused.
check_pay 2 --read 'ledger.gz=echo no such table: PAYMNETS | tr A-Z a-z >&2; exit 4'
report_is < /dev/null
has err "^safe-to-run-again: ledger.gz can't be read: its reader exited with 4\$"
has err '^  no such table: paymnets$'

# So is one that prints nothing.
check_pay 2 --read '*.gz=gzip -d "$1"'
report_is < /dev/null
has err '--read \*\.gz gave no records$'

# Masks and the order of records are treated as in any other file.
new_sample
write_batch 0.08 <<'EOF'
if [ -e started ]; then rows="2,Bo 1,Ann"; else rows="1,Ann 2,Bo"; : > started; pause; fi
{ pause; for row in $rows; do echo "$row,run $$"; done; } | gzip > ledger.gz; pause
EOF
check_pay 0 --read '*.gz=gzip -dc "$1"' --mask 'run #'
report_is <<'EOF'
Killed after it     Points  Kills  Damaging  Verdict
created started          1      1         0  safe
created ledger.gz        1      1         0  safe
wrote to ledger.gz       1      1         0  safe

Reruns that only changed the order of records (see --ordered): 3
NO DAMAGE in 3 trials.
EOF
check_pay 1 --read '*.gz=gzip -dc "$1"' --mask 'run #' --ordered
has out '^  ledger.gz has the same records in another order$'
has report/reference-records/ledger.gz '^1,Ann,run [0-9]+$'
has report/trial-001/records/ledger.gz '^1,Ann,run [0-9]+$'

# An archive that was cut short is damage, though its reader prints the right record.
new_sample
write_batch 0.08 <<'EOF'
if [ ! -s ledger.gz ]; then
  : >> ledger.gz; pause
  echo 1,Ann,4000 | gzip -n | head -c -8 >> ledger.gz; pause
  echo 1,Ann,4000 | gzip -n | tail -c 8 >> ledger.gz; pause
fi
EOF
check_pay 1 --read '*.gz=gzip -dc "$1"'
report_is <<'EOF'
Killed after it     Points  Kills  Damaging  Verdict
created ledger.gz        1      1         0  safe
wrote to ledger.gz       2      2         1  DANGEROUS

Dangerous: after it wrote to ledger.gz
  The first run was killed after it wrote to ledger.gz (point 1).
  The rerun exited with 0.
  ledger.gz can't be read: its reader exited with 1
  Preserved in trial-002

NOT SAFE to run again: damage in 1 of 3 trials.
EOF
has report/trial-002/readers.log 'unexpected end of file'

# The rows are in an ignored journal, and the reader changes its copy.
new_sample
write_batch 0.08 <<'EOF'
if [ ! -e done ]; then
  : >> pay.db-wal; pause
  echo 1,Ann,4000 >> pay.db-wal; pause
  : > done; pause
fi
EOF
echo 2,Bo,3800 > sample/pay.db
check_pay 1 --read 'pay.db*=log="$1-wal"; cat "$log" >> "$1" && rm "$log" && cat "$1" && mktemp -p . >&2' \
  --ignore '*-wal'
report_is <<'EOF'
Killed after it      Points  Kills  Damaging  Verdict
created pay.db-wal        1      1         0  safe
wrote to pay.db-wal       1      1         1  DANGEROUS
created done              1      1         0  safe

Dangerous: after it wrote to pay.db-wal
  The first run was killed after it wrote to pay.db-wal (point 1).
  The rerun exited with 0.
  pay.db has a duplicated record (found 2, expected 1): 1,Ann,4000
  Preserved in trial-002

NOT SAFE to run again: damage in 1 of 3 trials.
EOF
[ "$(ls report/trial-002/after-rerun | xargs)" = 'done pay.db pay.db-wal pay.sh' ]
cmp sample/pay.db report/reference/pay.db

# The first --read that matches wins, and a left-over file is only that, though its reader fails.
new_sample
write_batch 0.08 <<'EOF'
if [ ! -e done ]; then
  if [ -s "out/may pay.csv" ]; then : > retry.csv; fi
  echo "$$,Ann,4000" >> "out/may pay.csv"; pause
  : > done; pause
fi
EOF
echo 2,Bo > sample/staff.csv
mkdir sample/out
touch 'sample/out/may pay.csv'
check_pay 1 --read 'may*.csv=sed "s|^[0-9]*,|$1: |" "$1"' --read '*.csv=grep Bo "$1"'
report_is <<'EOF'
Killed after it           Points  Kills  Damaging  Verdict
wrote to out/may pay.csv       1      1         1  DANGEROUS
created done                   1      1         0  safe

Dangerous: after it wrote to out/may pay.csv
  The first run was killed after it wrote to out/may pay.csv (point 1).
  The rerun exited with 0.
  out/may pay.csv has a duplicated record (found 2, expected 1): ./out/may pay.csv: Ann,4000
  retry.csv is left over: an uninterrupted run doesn't leave it
  Preserved in trial-001

NOT SAFE to run again: damage in 1 of 2 trials.
EOF

# A batch that changes a file, but not its records, is refused.
new_sample
write_batch 0.08 <<'EOF'
echo checked >> ledger.csv; pause
EOF
echo 1,Ann,4000 > sample/ledger.csv
check_pay 2 --read 'ledger.csv=grep -v "^checked" "$1"'
report_is < /dev/null
has err 'changed none of the compared files'
