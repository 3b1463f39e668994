#!/bin/sh
# Tests which points get a kill when a batch loops within one stage.
set -eu
. "$(dirname "$0")/common.sh"
needs_idle_cpu
new_sample
touch sample/log
payments='log=grep ^pay "$1"'

# This logs each step for each name, and skips a name once its last step is logged.
# Usage: pay.sh SECONDS NAMES STEPS
write_batch <<'END'
set -e
if [ -s log ]; then pause=:; else pause="sleep $1"; fi
for name in $2; do
  if grep -qx "${3##* } $name" log; then continue; fi
  for step in $3; do echo "$step $name" >> log; $pause; done
done
END

# In these two, evenly spaced points all miss the steps between paying and being done.
check 1 --recovery-kills 0 --read "$payments" \
  -- sh pay.sh 0.02 'Ann Bo Cy Di' 'begin rate pay post done'
report_is <<'END'
Killed after it  Points  Kills  Damaging  Verdict
wrote to log         20     18         7  DANGEROUS

Dangerous: after it wrote to log
  The first run was killed after it wrote to log (point 3).
  The rerun exited with 0.
  log has a duplicated record (found 2, expected 1): pay Ann
  Preserved in trial-002, trial-003, trial-007, trial-008, trial-012, trial-013, trial-017

NOT SAFE to run again: damage in 7 of 18 trials.
END

check 1 --kills 3 --recovery-kills 0 --read "$payments" \
  -- sh pay.sh 0.04 'Ann Bo' 'begin rate tax net slip post pay done'
report_is <<'END'
Killed after it  Points  Kills  Damaging  Verdict
wrote to log         16     10         1  DANGEROUS

Dangerous: after it wrote to log
  The first run was killed after it wrote to log (point 7).
  The rerun exited with 0.
  log has a duplicated record (found 2, expected 1): pay Ann
  Preserved in trial-004

NOT SAFE to run again: damage in 1 of 10 trials.
END

# The row can't be exactly in the middle here, so it begins at the earlier point.
check 1 --kills 2 --recovery-kills 0 --read "$payments" \
  -- sh pay.sh 0.06 Ann 'begin rate pay tax net slip post bank done'
report_is <<'END'
Killed after it  Points  Kills  Damaging  Verdict
wrote to log          9      6         4  DANGEROUS

Dangerous: after it wrote to log
  The first run was killed after it wrote to log (point 3).
  The rerun exited with 0.
  log has a duplicated record (found 2, expected 1): pay Ann
  Preserved in trial-002, trial-003, trial-004, trial-005

NOT SAFE to run again: damage in 4 of 6 trials.
END

# A stage that's shorter than the row has every point tried, once.
check 0 --recovery-kills 0 --read "$payments" \
  -- sh pay.sh 0.06 Ann 'begin rate tax net slip post pay'
report_is <<'END'
Killed after it  Points  Kills  Damaging  Verdict
wrote to log          7      7         0  safe

NO DAMAGE in 7 trials.
END

# There's no row with --kills 1, in a stage of messages, or in a recovery.
check 0 --kills 1 --recovery-kills 0 --read "$payments" \
  -- sh pay.sh 0.06 'Ann Bo Cy' 'begin rate pay'
report_is <<'END'
Killed after it  Points  Kills  Damaging  Verdict
wrote to log          9      1         0  safe

NO DAMAGE in 1 trial.
END

mv sample/log sample/ledger
write_batch <<'END'
set -e
if [ -s ledger ]; then pause=:; else pause='sleep 0.04'; fi
for id in 1 2 3 4 5 6 7; do
  if grep -qx "$id,4000" ledger; then continue; fi
  echo "$id,4000" >> ledger; $pause
  echo "paid $id"; $pause
done
END
check 0 --kills 2 --recovery-kills 0 -- sh pay.sh
report_is <<'END'
Killed after it   Points  Kills  Damaging  Verdict
wrote to ledger        7      6         0  safe
printed "paid #"       7      2         0  safe

NO DAMAGE in 8 trials.
END

echo old > sample/ledger
write_batch <<'END'
set -e
: > ledger; sleep 0.03
for id in 1 2 3 4 5 6 7; do echo "$id,4000" >> ledger; sleep 0.03; done
END
check 0 --kills 2 --recovery-kills 2 -- sh pay.sh
report_is <<'END'
Killed after it  Points  Kills  Damaging  Verdict
wrote to ledger       8      6         0  safe

Killed after it  and in recovery after it  Kills  Damaging  Verdict
wrote to ledger  wrote to ledger               2         0  safe

NO DAMAGE in 8 trials.
END
