#!/bin/sh
# Tests the report's words for each kind of damage, and for a test that came to nothing.
set -eu
. "$(dirname "$0")/common.sh"
new_sample
touch sample/ledger

# The rerun pays the same people in another order.
write_batch <<'END'
if [ -s ledger ]; then rows='Bo\nAnn\n'; else rows='Ann\nBo\n'; fi
printf "$rows" 1<> ledger; sleep 0.1
END
check 1 --ordered --recovery-kills 0 -- sh pay.sh
report_is <<'END'
Killed after it  Points  Kills  Damaging  Verdict
wrote to ledger       1      1         1  DANGEROUS

Dangerous: after it wrote to ledger
  The first run was killed after it wrote to ledger (point 1).
  The rerun exited with 0.
  ledger has the same records in another order
  Preserved in trial-001

NOT SAFE to run again: damage in 1 of 1 trial.
END

# The rerun waits forever for the killed run's lock.
write_batch <<'END'
while [ -e lock ]; do sleep 0.1; done
: > lock; sleep 0.06
echo Ann 1<> ledger; sleep 0.06
rm lock; sleep 0.06
END
check 1 --timeout 1500ms --recovery-kills 0 -- sh pay.sh
report_is <<'END'
Killed after it  Points  Kills  Damaging  Verdict
created lock          1      1         1  DANGEROUS
wrote to ledger       1      1         1  DANGEROUS
removed lock          1      1         0  safe

Dangerous: after it created lock
  The first run was killed after it created lock (point 1).
  The rerun didn't finish within the time limit (see --timeout).
  ledger has a lost record (found 0, expected 1): Ann
  lock is left over: an uninterrupted run doesn't leave it
  Preserved in trial-001

Dangerous: after it wrote to ledger
  The first run was killed after it wrote to ledger (point 1).
  The rerun didn't finish within the time limit (see --timeout).
  lock is left over: an uninterrupted run doesn't leave it
  Preserved in trial-002

NOT SAFE to run again: damage in 2 of 3 trials.
END

# A long list of differences is cut short, and a rerun that fails isn't damage by itself.
write_batch <<'END'
if [ -s ledger ]; then exit 3; fi
echo paying; sleep 0.06
echo Ann >> ledger; sleep 0.06
printf 'Bo\nCy\nDi\nEd\nFlo\nGus\n' >> ledger; sleep 0.06
END
check 1 --recovery-kills 0 -- sh pay.sh
report_is <<'END'
Killed after it   Points  Kills  Damaging  Verdict
printed "paying"       1      1         0  safe
wrote to ledger        2      2         1  DANGEROUS

Dangerous: after it wrote to ledger
  The first run was killed after it wrote to ledger (point 1). Its last message was "paying".
  The rerun exited with 3.
  ledger has a lost record (found 0, expected 1): Bo
  ledger has a lost record (found 0, expected 1): Cy
  ledger has a lost record (found 0, expected 1): Di
  ledger has a lost record (found 0, expected 1): Ed
  ... and 2 more in trial-002/differences.txt
  Preserved in trial-002

Reruns that failed, but left the right files: 1
NOT SAFE to run again: damage in 1 of 3 trials.
END

# The command has completed before its worker writes, so no kill counts.
write_batch <<'END'
(sleep 0.3; echo Ann >> ledger; sleep 0.1) &
END
check 3 -- sh pay.sh
report_is <<'END'
Killed after it  Points  Kills  Damaging  Verdict
wrote to ledger       1      0         0  not tested

Kills that came after completion or never came, and don't count: 3
Stages in which no kill landed: 1
NOTHING WAS TESTED: no kill arrived before the batch completed.
END

# A time in the records makes the clean runs differ, and the refusal says what to do.
write_batch <<'END'
echo "Ann at $(date +%s%N)" >> ledger; sleep 0.06
END
check 2 -- sh pay.sh
report_is < /dev/null
has err '--mask'

# The rerun changes a file that isn't text, leaves half a line, and makes a folder of a file.
touch sample/index sample/out
write_batch <<'END'
if [ -s index ]; then
  printf '\000' >> index; printf Ann >> ledger; rm out; mkdir out
  exit 0
fi
printf '\000\001' >> index; sleep 0.1
END
check 1 --recovery-kills 0 -- sh pay.sh
report_is <<'END'
Killed after it  Points  Kills  Damaging  Verdict
wrote to index        1      1         1  DANGEROUS

Dangerous: after it wrote to index
  The first run was killed after it wrote to index (point 1).
  The rerun exited with 0.
  index isn't text, and differs (3 bytes, expected 2)
  ledger has an unexpected record (found 1, expected 0): Ann (no line end)
  out is another kind of file, or a link to another place
  Preserved in trial-001

NOT SAFE to run again: damage in 1 of 1 trial.
END
