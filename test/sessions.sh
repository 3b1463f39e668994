#!/bin/sh
# Tests that a batch doesn't pass by doing its work in a session of its own, where kills come late.
set -eu
. "$(dirname "$0")/common.sh"
needs_idle_cpu
new_sample
touch sample/ledger

# With pauses, the damage is found, and reported as for any batch.
write_batch <<'END'
if grep -qx "done Ann" ledger; then exit 0; fi
echo "pay Ann" >> ledger; sleep 0.2
echo "done Ann" >> ledger; sleep 0.2
END
check 1 --recovery-kills 0 -- setsid -w sh pay.sh
report_is <<'END'
Killed after it  Points  Kills  Damaging  Verdict
wrote to ledger       2      2         1  DANGEROUS

Dangerous: after it wrote to ledger
  The first run was killed after it wrote to ledger (point 1).
  The rerun exited with 0.
  ledger has a duplicated record (found 2, expected 1): pay Ann
  Preserved in trial-001

NOT SAFE to run again: damage in 1 of 2 trials.
END

# Checks that damage is found, or else that the report says why it may not have been. Which of those
# it is depends on the scheduler. Usage: never_passes TIMES COMMAND...
never_passes() {
  times=$1
  shift
  for _ in $(seq "$times"); do
    try_sample -- "$@"
    case $code in
      1) has out 'duplicated record .*: pay' ;;
      3) has out 'session of its own'; has out '^INCOMPLETE' ;;
      *) fail "$*: a payroll that pays twice got exit code $code" ;;
    esac
  done
}

write_batch <<'END'
seen=$(cat ledger)
for e in 1 2 3 4 5 6; do
  case "$seen" in *"done $e"*) continue;; esac
  echo "pay $e" >> ledger; echo "done $e" >> ledger
done
END
never_passes 3 setsid -w ./pay.sh
never_passes 3 sh -c 'setsid -w ./pay.sh; exit $?'

# However the worker is started, and whoever waits for it. One that has lost its parent stays for a
# moment, since the tester can miss it otherwise, as README.md says.
for start in 'timeout 9' 'setsid -w' 'setsid -w timeout 9' 'timeout 9 setsid -w'; do
  never_passes 1 sh -c "$start ./pay.sh; :"
  never_passes 1 sh -c "$start ./pay.sh | cat & wait"
  never_passes 1 sh -c "($start sh -c './pay.sh; sleep 0.02' &); sleep 0.05"
  never_passes 1 sh -c "echo starting; : > began; exec $start ./pay.sh"
done

# A process can also move to a new session long after it began, and with no setsid program.
if command -v perl > /dev/null; then
  never_passes 2 perl -MPOSIX -e '
    if (fork) { wait; exit }
    open my $began, ">", "began"; select undef, undef, undef, 0.01;
    setsid; exec "./pay.sh"'
fi

# A safe batch gets no pass either.
check 3 --kills 1 -- setsid -w sh -c 'echo ann 1<> ledger; sleep 0.1'
report_is <<'END'
Killed after it  Points  Kills  Damaging  Verdict
wrote to ledger       1      1         0  safe

Killed after it  and in recovery after it  Kills  Damaging  Verdict
wrote to ledger  wrote to ledger               1         0  safe

Part of the batch ran in a session of its own (setsid), where kills can come late.
INCOMPLETE: no damage in 2 trials, but kills couldn't be kept exact.
END

# With recovery kills off, a session in the clean runs still counts.
write_batch <<'END'
echo Ann 1<> ledger; sleep 0.2
END
check 3 --recovery-kills 0 -- setsid -w sh pay.sh
report_is <<'END'
Killed after it  Points  Kills  Damaging  Verdict
wrote to ledger       1      1         0  safe

Part of the batch ran in a session of its own (setsid), where kills can come late.
INCOMPLETE: no damage in 1 trial, but kills couldn't be kept exact.
END

# A session that's only in a recovery counts unless that recovery isn't to be killed.
repairs='if [ -s ledger ]; then set -- setsid -w; fi; "$@" sh -c "echo ann 1<> ledger; sleep 0.1"'
check 3 -- sh -c "$repairs"
has out 'session of its own'
check 0 --recovery-kills 0 -- sh -c "$repairs"

# Other people's sessions, which come and go meanwhile, aren't the batch's.
(for _ in $(seq 20); do setsid -w sleep 0.05; done) 9<&- &
check 0 -- sh -c 'sleep 0.1; echo ann 1<> ledger; sleep 0.1'
wait
