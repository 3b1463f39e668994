#!/bin/sh
# Tests which files get a stage of their own.
set -eu
. "$(dirname "$0")/common.sh"
new_sample

# The sample's ledger isn't lost among nine new slips.
echo 'last month' > sample/ledger.csv
write_batch <<'END'
for name in ann bo cy di ed flo gus hal ida; do
  if [ -s $name.csv ]; then continue; fi
  : > $name.csv; sleep 0.02
  echo 100 >> $name.csv; sleep 0.02
done
if [ ! -e posted ]; then
  echo 900 >> ledger.csv; sleep 0.06
  : > posted; sleep 0.06
fi
END
check 1 --kills 1 --recovery-kills 0 -- sh pay.sh
report_is <<'END'
Killed after it      Points  Kills  Damaging  Verdict
created *.csv             9      1         0  safe
wrote to *.csv            9      1         0  safe
wrote to ledger.csv       1      1         1  DANGEROUS
created posted            1      1         0  safe

Dangerous: after it wrote to ledger.csv
  The first run was killed after it wrote to ledger.csv (point 1).
  The rerun exited with 0.
  ledger.csv has a duplicated record (found 2, expected 1): 900
  Preserved in trial-003

NOT SAFE to run again: damage in 1 of 4 trials.
END

# Nor is a new file lost among nine slips of the sample's.
new_sample
for name in ann bo cy di ed flo gus hal ida; do : > sample/$name.csv; done
write_batch <<'END'
for name in ann bo cy di ed flo gus hal ida; do
  if [ -s $name.csv ]; then continue; fi
  echo 100 >> $name.csv; sleep 0.04
done
: > total.csv; sleep 0.06
END
check 0 --kills 1 --recovery-kills 0 -- sh pay.sh
report_is <<'END'
Killed after it    Points  Kills  Damaging  Verdict
wrote to *.csv          9      1         0  safe
created total.csv       1      1         0  safe

NO DAMAGE in 2 trials.
END

# A random name that happens to have the same shape in both clean runs gets no stage of its own.
new_sample
write_batch <<'END'
for n in 1 2 3 4 5 6; do
  if [ $n = 3 ]; then form=u4; else form=x4; fi
  name=$(od -An -N4 -t$form /dev/urandom | tr -d ' ').tmp
  : > $name; sleep 0.03
  mv $name slip-$n.txt; sleep 0.03
done
: > total.tmp; sleep 0.06
END
check 0 --kills 1 --ignore '*.tmp' --recovery-kills 0 -- sh pay.sh
report_is <<'END'
Killed after it               Points  Kills  Damaging  Verdict
created *.tmp                      6      1         0  safe
renamed a file to slip-#.txt       6      1         0  safe
created total.tmp                  1      1         0  safe

NO DAMAGE in 3 trials.
END
