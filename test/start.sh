#!/bin/sh
# Tests commands that can't be started, before a kill or because of one.
set -eu
. "$(dirname "$0")/common.sh"
new_sample
echo 1,Ann,4000 > sample/hours.csv
touch sample/ready

cat > sample/away.sh <<'END'
#!/bin/sh
mv away.sh away.busy; sleep 0.1
if [ -e hours.csv ]; then mv hours.csv ledger.csv; fi; sleep 0.1
mv away.busy away.sh; sleep 0.1
END
cat > sample/guard.sh <<'END'
#!/bin/sh
if [ -e hours.csv ]; then mv hours.csv ledger.csv; fi; sleep 0.1
chmod a-x guard.sh; sleep 0.1
chmod a+x guard.sh; sleep 0.1
END
chmod +x sample/*.sh

check 1 --recovery-kills 0 -- ./away.sh
report_is <<'END'
Killed after it               Points  Kills  Damaging  Verdict
renamed a file to away.busy        1      1         1  DANGEROUS
renamed a file to ledger.csv       1      1         1  DANGEROUS
renamed a file to away.sh          1      1         0  safe

Dangerous: after it renamed a file to away.busy
  The first run was killed after it renamed a file to away.busy (point 1).
  The rerun couldn't start: no such file or folder.
  away.sh is missing
  ledger.csv is missing
  away.busy is left over: an uninterrupted run doesn't leave it
  hours.csv is left over: an uninterrupted run doesn't leave it
  Preserved in trial-001

Dangerous: after it renamed a file to ledger.csv
  The first run was killed after it renamed a file to ledger.csv (point 1).
  The rerun couldn't start: no such file or folder.
  away.sh is missing
  away.busy is left over: an uninterrupted run doesn't leave it
  Preserved in trial-002

NOT SAFE to run again: damage in 2 of 3 trials.
END
cmp sample/away.sh report/trial-001/after-kill-1/away.busy
cmp sample/away.sh report/trial-001/after-rerun/away.busy
cmp /dev/null report/trial-001/after-rerun.log
has report/trial-001/differences.txt "^The rerun couldn't start: no such file or folder.$"

check 0 --recovery-kills 0 -- ./guard.sh
report_is <<'END'
Killed after it               Points  Kills  Damaging  Verdict
renamed a file to ledger.csv       1      1         0  safe
touched guard.sh                   2      2         0  safe

Reruns that failed, but left the right files: 1
NO DAMAGE in 3 trials.
END

# A script that's kept elsewhere isn't put back, so the next trial can't start it before any kill.
cat > outside.sh <<'END'
#!/bin/sh
mv "$0" "$0.busy"; mv hours.csv ledger.csv; sleep 0.1; rm ready; sleep 0.1; mv "$0.busy" "$0"
END
chmod +x outside.sh
check 2 -- "$HERE/outside.sh"
has err "can't run .*/outside.sh in a copy of the sample: no such file or folder$"
[ "$(ls report | xargs)" = 'reference reference.log trial-001' ] || fail "expected one trial"

# A script with no #! line is refused, and the corrected command can have the same report folder.
cat > sample/plain.sh <<'END'
if [ -e hours.csv ]; then mv hours.csv ledger.csv; fi; sleep 0.1
END
chmod +x sample/plain.sh
check 2 -- ./plain.sh
has err "can't run ./plain.sh in a copy of the sample: a script needs a #! line$"
report_is < /dev/null
run_tester sample report -- sh plain.sh
exited_with 0 "the corrected command"
report_is <<'END'
Killed after it               Points  Kills  Damaging  Verdict
renamed a file to ledger.csv       1      1         0  safe

NO DAMAGE in 1 trial.
END

# Whatever the system can't execute is refused at either speed before it has run, wherever it's kept.
mkdir bin
cp sample/plain.sh bin/interpreter
PATH=$HERE/bin:$PATH
for first_line in '' '# !/bin/sh' '#!' "#!$HERE/bin/interpreter" '#!/no/such/shell'; do
  printf '%s\n: > "$HERE/ran"; : > ledger\n' "$first_line" | tee sample/bad-batch > bin/bad-batch
  chmod +x sample/bad-batch bin/bad-batch
  reason='a script needs a #! line'
  [ "$first_line" != '#!/no/such/shell' ] || reason='no such file or folder'
  for command in ./bad-batch "$HERE/bin/bad-batch" bad-batch; do
    for speed in '' --full-speed; do
      check 2 $speed -- "$command"
      has err "can't run $command in a copy of the sample: $reason$"
      [ ! -e ran ] || fail "$command was run"
      [ -z "$(ls -A report)" ] || fail "$command left files in the report folder"
    done
  done
done

# Making sure of that doesn't run a good command an extra time.
check 0 --recovery-kills 0 -- sh -c 'echo run >> "$HERE/runs"; : > ledger; sleep 0.2'
has out '^NO DAMAGE in 1 trial'
[ "$(wc -l < runs)" = 4 ] || fail "expected two clean runs, a killed one and a rerun"
