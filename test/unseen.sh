#!/bin/sh
# Tests that a batch doesn't pass on the strength of what the tester didn't see.
set -eu
. "$(dirname "$0")/common.sh"
new_sample
echo ann > sample/hours
touch sample/ledger

# A write through a name outside the folder isn't reported, like one through a memory mapping.
check 3 --recovery-kills 0 -- sh -c '
  [ ! -e done ] || exit 0
  ln -f ledger "$HERE/alias"; cat hours >> "$HERE/alias"; sleep 0.1; : > done; sleep 0.1'
has out '^wrote to ledger +1 +0 +0 +not tested'

# The batch fills a new folder before the tester can watch it, as one at full speed does by itself.
# A kill just before that would leave a lock with no owner, which stops every rerun.
check 3 --recovery-kills 0 -- sh -c '
  tester=$(cut -d " " -f 4 /proc/$PPID/stat)
  [ ! -e lock/pid ] || mv lock "$HERE/stale.$$"
  kill -STOP $tester; sleep 0.05; mkdir lock && echo $$ > lock/pid; kill -CONT $tester
  sleep 0.1; mv lock "$HERE/released.$$"; sleep 0.1; echo ann 1<> ledger; sleep 0.1'
has out '^created lock/pid +1 +0 +0 +not tested'

# A file that's moved out of the folder has gone from it, even if it's only just outside.
check 1 --recovery-kills 0 -- sh -c '
  if [ -e hours ]; then mv hours ../taken; sleep 0.1; mv ../taken ledger; fi; sleep 0.1'
has out '^removed hours .* DANGEROUS'

# What came with a folder that was moved in wasn't written here.
check 0 --recovery-kills 0 -- sh -c '
  [ ! -e out ] || exit 0
  mkdir -p "$HERE/next/slips"; cp hours "$HERE/next/slips"; mv "$HERE/next" out; sleep 0.1'

# The batch writes to two logs in turn until the system drops notifications, and only then pays.
# Its kill is credited to a log, so the report warns of both clean runs and all killed ones.
touch sample/a.log sample/b.log
check 1 --kills 1 --recovery-kills 0 --ignore '*.log' -- sh -c '
  tester=$(cut -d " " -f 4 /proc/$PPID/stat)
  exec 3>> a.log 4>> b.log; kill -STOP $tester
  for _ in $(seq "$(cat /proc/sys/fs/inotify/max_queued_events)"); do echo >&3; echo >&4; done
  cat hours >> ledger; kill -CONT $tester; sleep 0.5'
trials=$(sed -n 's/.* of \([0-9]*\) trials.*/\1/p' out)
tail -n 2 out | head -n 1 > above_verdict
has above_verdict "^Runs in which changes were missed, so a stage may be wrongly named: $((trials + 2))$"

# Renaming a folder doesn't hide an unseen write, which gets its row under the file's final name.
new_sample
mkdir -p sample/open/old
echo 0000 > sample/open/bal
echo Ann > sample/open/old/staff
cat > sample/pay.py <<'END'
import mmap, os, time
if os.path.exists("open"):
    with open("open/bal", "r+b") as f:
        m = mmap.mmap(f.fileno(), 0)
        m[:4] = b"%04d" % (int(m[:4]) + 100)
        m.close()
    time.sleep(0.06)
    os.rename("open", "closed")
    time.sleep(0.06)
END
if command -v python3 > /dev/null; then
  check 3 --recovery-kills 0 -- python3 pay.py
  report_is <<'END'
Killed after it           Points  Kills  Damaging  Verdict
renamed a file to closed       1      1         0  safe
wrote to closed/bal            1      0         0  not tested

Kills that came after completion or never came, and don't count: 3
Stages in which no kill landed: 1
INCOMPLETE: no damage in 1 trial, but some file changes weren't tested.
END
fi

# It adds no row for a file that's unchanged, or was seen to change.
check 0 --recovery-kills 0 -- sh -c '
  if [ -e open ]; then
    echo 0100 1<> open/bal; sleep 0.06
    mv open closing; sleep 0.06
  fi
  if [ -e closing ]; then mv closing closed; sleep 0.06; fi'
report_is <<'END'
Killed after it            Points  Kills  Damaging  Verdict
wrote to open/bal               1      1         0  safe
renamed a file to closing       1      1         0  safe
renamed a file to closed        1      1         0  safe

NO DAMAGE in 3 trials.
END

# If the file itself is renamed, its row is its own, though the file that it replaced was written to.
new_sample
echo 0000 > sample/open
echo none > sample/closed
cat > sample/pay.py <<'END'
import mmap, os, time
if os.path.exists("open"):
    with open("closed", "r+") as f: f.write("busy\n")
    time.sleep(0.1)
    with open("open", "r+b") as f:
        m = mmap.mmap(f.fileno(), 0)
        m[:4] = b"%04d" % (int(m[:4]) + 100)
        m.close()
    time.sleep(0.06)
    os.rename("open", "closed")
    time.sleep(0.06)
END
if command -v python3 > /dev/null; then
  check 3 --recovery-kills 0 -- python3 pay.py
  report_is <<'END'
Killed after it           Points  Kills  Damaging  Verdict
wrote to closed                1      1         0  safe
renamed a file to closed       1      1         0  safe
wrote to closed                1      0         0  not tested

Kills that came after completion or never came, and don't count: 3
Stages in which no kill landed: 1
INCOMPLETE: no damage in 2 trials, but some file changes weren't tested.
END
fi
