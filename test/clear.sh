#!/bin/sh
# Tests the reports on payrolls whose stale locks are deleted by --clear.
set -eu
. "$(dirname "$0")/common.sh"
needs_idle_cpu
new_sample
touch sample/ledger

write_batch <<'END'
if [ -e pay.lock ]; then exit 1; fi
: > pay.lock; sleep 0.06
for name in Ann Bo; do
  if grep -qx $name ledger; then continue; fi
  echo $name >> ledger; sleep 0.06
done
rm pay.lock; sleep 0.06
END
check 0 --recovery-kills 0 --clear pay.lock -- sh pay.sh
report_is <<'END'
Killed after it   Points  Kills  Damaging  Verdict
created pay.lock       1      1         0  safe
wrote to ledger        2      2         0  safe
removed pay.lock       1      1         0  safe

Cleared after each kill: pay.lock
NO DAMAGE in 4 trials.
END

# A pattern that matches nothing is no error, and is still named.
check 1 --recovery-kills 0 --clear other.lock -- sh pay.sh
report_is <<'END'
Killed after it   Points  Kills  Damaging  Verdict
created pay.lock       1      1         1  DANGEROUS
wrote to ledger        2      2         2  DANGEROUS
removed pay.lock       1      1         0  safe

Dangerous: after it created pay.lock
  The first run was killed after it created pay.lock (point 1).
  The rerun exited with 1.
  ledger has a lost record (found 0, expected 1): Ann
  ledger has a lost record (found 0, expected 1): Bo
  pay.lock is left over: an uninterrupted run doesn't leave it
  Preserved in trial-001

Dangerous: after it wrote to ledger
  The first run was killed after it wrote to ledger (point 1).
  The rerun exited with 1.
  ledger has a lost record (found 0, expected 1): Bo
  pay.lock is left over: an uninterrupted run doesn't leave it
  Preserved in trial-002, trial-003

Cleared after each kill: other.lock
NOT SAFE to run again: damage in 3 of 4 trials.
END

# Nothing is deleted for a clean run.
touch sample/pay.lock
check 2 --recovery-kills 0 --clear pay.lock -- sh pay.sh
has err 'exited with 1'
report_is < /dev/null
rm sample/pay.lock

# A killed recovery's lock is deleted too.
write_batch <<'END'
if [ -e pay.lock ]; then exit 1; fi
: > pay.lock; sleep 0.06
echo Ann 1<> ledger; sleep 0.06
rm pay.lock; sleep 0.06
END
check 0 --clear pay.lock -- sh pay.sh
report_is <<'END'
Killed after it   Points  Kills  Damaging  Verdict
created pay.lock       1      1         0  safe
wrote to ledger        1      1         0  safe
removed pay.lock       1      1         0  safe

Killed after it   and in recovery after it  Kills  Damaging  Verdict
created pay.lock  created pay.lock              1         0  safe
created pay.lock  wrote to ledger               1         0  safe
created pay.lock  removed pay.lock              1         0  safe
wrote to ledger   created pay.lock              1         0  safe
wrote to ledger   wrote to ledger               1         0  safe
wrote to ledger   removed pay.lock              1         0  safe
removed pay.lock  created pay.lock              1         0  safe
removed pay.lock  wrote to ledger               1         0  safe
removed pay.lock  removed pay.lock              1         0  safe

Cleared after each kill: pay.lock
NO DAMAGE in 12 trials.
END

# So are a folder and a link, though the link is ignored.
write_batch <<'END'
set -e
mkdir run; sleep 0.06
: > run/owner; sleep 0.06
ln -s nobody pay.lock; sleep 0.06
echo Ann 1<> ledger; sleep 0.06
END
check 0 --recovery-kills 0 --ignore '*.lock' --clear run/ --clear '*.lock' -- sh pay.sh
report_is <<'END'
Killed after it    Points  Kills  Damaging  Verdict
created run             1      1         0  safe
created run/owner       1      1         0  safe
created pay.lock        1      1         0  safe
wrote to ledger         1      1         0  safe

Cleared after each kill: run/
Cleared after each kill: *.lock
NO DAMAGE in 4 trials.
END

# A lock that the rerun leaves is left over.
write_batch <<'END'
if [ -s ledger ]; then : > retry.lock; fi
for name in Ann Bo; do
  if grep -qx $name ledger; then continue; fi
  echo $name >> ledger; sleep 0.06
done
END
check 1 --recovery-kills 0 --clear '*.lock' -- sh pay.sh
report_is <<'END'
Killed after it  Points  Kills  Damaging  Verdict
wrote to ledger       2      2         2  DANGEROUS

Dangerous: after it wrote to ledger
  The first run was killed after it wrote to ledger (point 1).
  The rerun exited with 0.
  retry.lock is left over: an uninterrupted run doesn't leave it
  Preserved in trial-001, trial-002

Cleared after each kill: *.lock
NOT SAFE to run again: damage in 2 of 2 trials.
END

# Real names are matched, before masking.
mkdir sample/old
echo kept | tee sample/old/pay7.lock > sample/pay8.lock
write_batch <<'END'
if [ -e pay7.lock ]; then exit 1; fi
: > pay7.lock; sleep 0.06
for name in Ann Bo; do
  if grep -qx $name ledger; then continue; fi
  echo $name >> ledger; sleep 0.06
done
rm pay7.lock; sleep 0.06
END
check 0 --recovery-kills 0 --mask 'pay#' --clear /pay7.lock -- sh pay.sh
report_is <<'END'
Killed after it    Points  Kills  Damaging  Verdict
created pay#.lock       1      1         0  safe
wrote to ledger         2      2         0  safe
removed pay#.lock       1      1         0  safe

Cleared after each kill: /pay7.lock
NO DAMAGE in 4 trials.
END
