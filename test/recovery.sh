#!/bin/sh
# Tests that a recovery is killed after every step of its own.
set -eu
. "$(dirname "$0")/common.sh"
new_sample
echo 1,Ann,4000 > sample/hours.csv

# The recovery takes three harmless steps before the one that loses the payroll.
write_batch 0.06 <<'END'
if [ -e hours.csv ]; then
  mv hours.csv journal.csv; pause
  mv journal.csv ledger.csv; pause
elif [ -e journal.csv ]; then
  echo recovering; pause
  : > lock; pause
  rm lock; pause
  pending=$(cat journal.csv)
  rm journal.csv; pause
  : > ledger.csv; pause
  echo "$pending" >> ledger.csv; pause
fi
END
check 1 -- sh pay.sh
report_is <<'END'
Killed after it                Points  Kills  Damaging  Verdict
renamed a file to journal.csv       1      1         0  safe
renamed a file to ledger.csv        1      1         0  safe

Killed after it                and in recovery after it  Kills  Damaging  Verdict
renamed a file to journal.csv  printed "recovering"          1         0  safe
renamed a file to journal.csv  created lock                  1         0  safe
renamed a file to journal.csv  removed lock                  1         0  safe
renamed a file to journal.csv  removed journal.csv           1         1  DANGEROUS
renamed a file to journal.csv  created ledger.csv            1         1  DANGEROUS
renamed a file to journal.csv  wrote to ledger.csv           1         0  safe

Dangerous: in recovery, after it removed journal.csv
  The first run was killed after it renamed a file to journal.csv (point 1).
  The recovery was killed after it removed journal.csv (point 1). Its last message was "recovering".
  The rerun exited with 0.
  ledger.csv is missing
  Preserved in trial-006

Dangerous: in recovery, after it created ledger.csv
  The first run was killed after it renamed a file to journal.csv (point 1).
  The recovery was killed after it created ledger.csv (point 1). Its last message was "recovering".
  The rerun exited with 0.
  ledger.csv has a lost record (found 0, expected 1): 1,Ann,4000
  Preserved in trial-007

NOT SAFE to run again: damage in 2 of 8 trials.
END

check 0 --recovery-kills 0 -- sh pay.sh
report_is <<'END'
Killed after it                Points  Kills  Damaging  Verdict
renamed a file to journal.csv       1      1         0  safe
renamed a file to ledger.csv        1      1         0  safe

NO DAMAGE in 2 trials.
END

# A safe recovery gets all four of its kills, though only one was asked for.
write_batch 0.06 <<'END'
if [ -e hours.csv ]; then
  mv hours.csv journal.csv; pause
  mv journal.csv ledger.csv; pause
elif [ -e journal.csv ]; then
  echo recovering; pause
  : > lock; pause
  rm lock; pause
  mv journal.csv ledger.csv; pause
fi
END
check 0 --recovery-kills 1 -- sh pay.sh
report_is <<'END'
Killed after it                Points  Kills  Damaging  Verdict
renamed a file to journal.csv       1      1         0  safe
renamed a file to ledger.csv        1      1         0  safe

Killed after it                and in recovery after it      Kills  Damaging  Verdict
renamed a file to journal.csv  printed "recovering"              1         0  safe
renamed a file to journal.csv  created lock                      1         0  safe
renamed a file to journal.csv  removed lock                      1         0  safe
renamed a file to journal.csv  renamed a file to ledger.csv      1         0  safe

NO DAMAGE in 6 trials.
END

# The system merges more of a burst of writes in a rerun than in the slowed run that's killed.
# Only the write that follows the journal's removal is dangerous.
write_batch <<'END'
pause() { sleep 0.1; }
if [ -e hours.csv ]; then
  mv hours.csv journal; pause
  (seq 500; echo total) > "$HERE/next"; mv "$HERE/next" ledger; pause
elif [ ! -e ledger ]; then
  exec 3>> draft; pause
  if [ -e journal ]; then
    for n in $(seq $(($(wc -l < draft) + 1)) 500); do echo $n >&3; done; pause
    rm journal; pause
  fi
  echo total >&3; pause
  mv draft ledger; pause
fi
END
check 1 --ignore journal -- sh pay.sh
has out 'journal +wrote to draft .* DANGEROUS'
has out 'ledger has a duplicated record \(found 2, expected 1\): total'

# A ledger that ends in a half-done payment is repaired first. The middle trial's doesn't.
# Usage: pay.sh REPAIR
write_batch <<'END'
if tail -n 1 ledger | grep -q ^pay; then
  kept=$(sed '$d' ledger)
  eval "$1"
fi
for name in Ann Bo Cy; do
  if grep -qsx "done $name" ledger; then continue; fi
  echo "pay $name" >> ledger; sleep 0.04
  echo "done $name" >> ledger; sleep 0.04
done
END

rm sample/hours.csv
echo 'last month' > sample/ledger
check 1 -- sh pay.sh \
  'rm ledger; sleep 0.04; : > ledger; sleep 0.04; echo "$kept" >> ledger; sleep 0.04'
report_is <<'END'
Killed after it  Points  Kills  Damaging  Verdict
wrote to ledger       6      6         0  safe

Killed after it  and in recovery after it  Kills  Damaging  Verdict
wrote to ledger  wrote to ledger               3         0  safe
wrote to ledger  removed ledger                1         1  DANGEROUS
wrote to ledger  created ledger                1         1  DANGEROUS

Dangerous: in recovery, after it removed ledger
  The first run was killed after it wrote to ledger (point 1).
  The recovery was killed after it removed ledger (point 1).
  The rerun exited with 0.
  ledger has a lost record (found 0, expected 1): last month
  Preserved in trial-009

Dangerous: in recovery, after it created ledger
  The first run was killed after it wrote to ledger (point 1).
  The recovery was killed after it created ledger (point 1).
  The rerun exited with 0.
  ledger has a lost record (found 0, expected 1): last month
  Preserved in trial-010

NOT SAFE to run again: damage in 2 of 11 trials.
END

check 0 -- sh pay.sh \
  ': > mended; sleep 0.04; echo "$kept" >> mended; sleep 0.04; mv mended ledger; sleep 0.04'
report_is <<'END'
Killed after it  Points  Kills  Damaging  Verdict
wrote to ledger       6      6         0  safe

Killed after it  and in recovery after it  Kills  Damaging  Verdict
wrote to ledger  wrote to ledger               3         0  safe
wrote to ledger  created mended                1         0  safe
wrote to ledger  wrote to mended               1         0  safe
wrote to ledger  renamed a file to ledger      1         0  safe

NO DAMAGE in 12 trials.
END
