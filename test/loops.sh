#!/bin/sh
# Tests which points get a kill when a batch loops within one stage.
set -eu
. "$(dirname "$0")/common.sh"
needs_idle_cpu
mkdir sample
touch sample/log
payments='log=grep ^pay "$1"'

# Writes a batch that logs each step for each name, and skips a name once its last step is logged.
# Usage: write_batch PAUSE NAMES STEPS
write_batch() {
  cat > sample/pay.sh <<END
set -e
if [ -s log ]; then pause=:; else pause='sleep $1'; fi
for name in $2; do
  if grep -qx "${3##* } \$name" log; then continue; fi
  for step in $3; do echo "\$step \$name" >> log; \$pause; done
done
END
}

# In these two, evenly spaced points all miss the steps between paying and being done.
write_batch 0.02 'Ann Bo Cy Di' 'begin rate pay post done'
check 1 --recovery-kills 0 --read "$payments" -- sh pay.sh
report_is <<'END'
Killed after it  Points  Kills  Damaging  Verdict
wrote to log         20     18         7  DANGEROUS

Dangerous: after it wrote to log
  The first run was killed after it wrote to log (point 3).
  The rerun exited with 0.
  log has a duplicated record (found 2, expected 1): pay Ann
  Preserved in trial-002, trial-003, trial-007, trial-008, trial-012, trial-013, trial-017

NOT SAFE to run again: damage in 7 of 18 trials.
END

write_batch 0.04 'Ann Bo' 'begin rate tax net slip post pay done'
check 1 --kills 3 --recovery-kills 0 --read "$payments" -- sh pay.sh
report_is <<'END'
Killed after it  Points  Kills  Damaging  Verdict
wrote to log         16     10         1  DANGEROUS

Dangerous: after it wrote to log
  The first run was killed after it wrote to log (point 7).
  The rerun exited with 0.
  log has a duplicated record (found 2, expected 1): pay Ann
  Preserved in trial-004

NOT SAFE to run again: damage in 1 of 10 trials.
END
