#!/bin/sh
# Tests that no process or file of one run reaches the next, and that a hung rerun is ended.
set -eu
. "$(dirname "$0")/common.sh"
new_sample
touch sample/ledger

# Each run's worker has left the process group, ignores other signals, and has lost its parent.
# A run notes if the last run's worker still exists, even as a zombie.
cat > worker.sh <<'EOF2'
trap '' TERM HUP INT
echo $$ > "$HERE/pid"
echo ann > ledger
sleep 0.4
EOF2
check 3 -- sh -c '
  if [ -s "$HERE/pid" ] && [ -e "/proc/$(cat "$HERE/pid")" ]; then touch "$HERE/overlap"; fi
  (setsid sh "$HERE/worker.sh" &)
  sleep 0.3'
has out '^wrote to ledger .* safe'
has out "^INCOMPLETE: no damage .* kills couldn't be kept exact"
lacks out 'DANGEROUS|in doubt|not tested'
[ ! -e overlap ] || fail "a run began while an earlier run's worker was alive"

# Every run notes what it began with. A first run leaves junk, so each that finds none is a trial's
# start or a clean run, and has to have found the same files, modes and times.
mkdir sample/in
echo ann > sample/in/hours
touch -d 2001-02-03 sample/in/hours
check 1 --recovery-kills 0 -- sh -c '
  if [ ! -e junk ] && [ ! -e ../junk ]; then
    find . -mindepth 1 -printf "%p %m %s %T@\n" | sort | xargs >> "$HERE/starts"
    mkdir ../junk junk; sleep 0.1
  fi
  echo more >> in/hours; sleep 0.1'
trials=$(sed -n 's/.* of \([0-9]*\) trials.*/\1/p' out)
[ "$(wc -l < starts)" -ge $((trials + 2)) ] || fail "a trial began with an earlier one's junk"
[ "$(sort -u starts)" = "$(cd sample && find . -mindepth 1 -printf "%p %m %s %T@\n" | sort | xargs)" ]

check 1 --timeout 2s --recovery-kills 0 -- sh -c '
  while [ -e lock ]; do sleep 0.1; done
  mkdir lock; sleep 0.1; rmdir lock; sleep 0.1; echo ann > ledger; sleep 0.1'
has out '^created lock .* DANGEROUS'
has out "The rerun didn't finish within the time limit"

# If the process that tracks a run is killed, the run's other processes are still ended and reaped.
# The pause lets it report the start first, or the tester rightly gives up for a failed start.
rm pid
check 0 --recovery-kills 0 -- sh -c '
  if [ -s "$HERE/pid" ] && [ -e "/proc/$(cat "$HERE/pid")" ]; then touch "$HERE/overlap"; fi
  if [ -s ledger ]; then setsid sleep 20 & echo $! > "$HERE/pid"; sleep 0.3; kill -9 $PPID; exit; fi
  echo ann >> ledger; sleep 0.1; echo done; sleep 0.1'
has out '^Reruns that failed, but left the right files: [2-9]'
[ ! -e overlap ] || fail "a run began while an untracked process was alive"

# However the tester is stopped, the batch stops too. Given the chance, it also tidies up.
for signal in TERM KILL; do
  rm -f pid
  start_on_sample -- sh -c 'setsid sleep 20 & echo $! > "$HERE/pid"; wait'
  wait_until '[ -s pid ]'

  # Meanwhile, a second tester can't have the same report folder, and leaves the first one's alone.
  ! "$PROGRAM" sample report -- true 2> second_err || fail "two testers shared a folder"
  has second_err 'a report needs a folder of its own'
  [ -d report/running/work ]

  kill -s $signal $tester
  ! wait $tester 2> /dev/null || fail "a stopped test passed"
  wait_until '[ ! -e "/proc/$(cat pid)" ]'
  [ $signal = KILL ] || [ -z "$(ls report)" ] || fail "the work folder was left behind"
done
