#!/bin/sh
# Tests read-only and unreadable files and folders, which only get in an ordinary user's way.
set -eu
. "$(dirname "$0")/common.sh"

# Root is held to a file's mode like any other owner, once it has given up its capabilities.
held_to_modes=
[ "$(id -u)" != 0 ] || held_to_modes='setpriv --bounding-set=-all --inh-caps=-all'
touch probe
chmod 0 probe
if ! $held_to_modes true || $held_to_modes cat probe 2> /dev/null; then
  echo "modes can't be enforced here" > "$SKIP_FILE"
  exit 0
fi

printf '#!/bin/sh\nexec %s "%s" "$@"\n' "$held_to_modes" "$PROGRAM" > tester
chmod +x tester
PROGRAM=$PWD/tester
open_up() { chmod -R u+rwX "$@"; }
trap 'open_up .' EXIT
has_mode() { [ "$(stat -c %a "$1")" = "$2" ] || fail "expected mode $2 on $1"; }

# An existing report folder is private by the time of the first run, even if a link names it.
mkdir -m 700 sample
mkdir -m 755 open linked
ln -s linked link
for folder in open link; do
  run_tester sample $folder --kills 1 --recovery-kills 0 -- sh -c 'stat -c %a ../.. > mode; sleep 0.1'
  exited_with 0 "a test into $folder"
  has $folder/reference/mode '^700$'
  has_mode $folder/ 700
done

# One that's refused keeps its mode.
mkdir -m 755 sample/inside
chmod 755 open
for folder in open sample/inside; do
  run_tester sample $folder -- true
  exited_with 2 "a test into $folder"
  has_mode $folder 755
done
rm -r sample

# Another user's folder can't be made private, though anyone may write in it.
mkdir -m 777 sample theirs
if chown 12345 theirs 2> /dev/null; then
  run_tester sample theirs -- sh -c 'echo ann > ledger; sleep 0.1'
  exited_with 2 "a test into another user's folder"
  [ -z "$(ls theirs)" ] || fail "another user's folder was used"
  has err "theirs can't be made private"
fi
rmdir sample theirs

# A read-only sample is copied with its modes for every run, and is left as it was.
mkdir -p sample/in
echo ann > sample/in/hours
touch sample/ledger
chmod 444 sample/in/hours
chmod 555 sample/in sample
listing() { find sample -printf '%p %m %s %T@ %C@\n'; }
before=$(listing)
check 1 --recovery-kills 0 -- sh -c '
  if [ -w in ] || [ -w in/hours ]; then touch "$HERE/writable"; fi
  cat in/hours >> ledger; sleep 0.3'
has out 'ledger has a duplicated record \(found 2, expected 1\): ann'
[ ! -e writable ] || fail "a run could write to what's read-only in the sample"
[ "$(listing)" = "$before" ] || fail "the sample changed"
has_mode report/trial-001/after-kill-1/in 555
has_mode report/trial-001/after-kill-1/in/hours 444
[ ! -e report/running ]
open_up report sample

# A kill leaves the ledger read-only, so the rerun can't finish it.
check 1 --kills 1 --recovery-kills 0 -- sh -c '
  set -e; echo ann > ledger; chmod 444 ledger; sleep 0.2; chmod 644 ledger; echo bo >> ledger'
has out '^touched ledger .* DANGEROUS'
has out 'ledger has a lost record \(found 0, expected 1\): bo'
has_mode "$(preserved 'after it touched ledger')/after-kill-1/ledger" 444
open_up report

# The same with a ledger and a folder that can't even be read. The rerun finds them still closed.
check 1 --kills 1 --recovery-kills 0 -- sh -c '
  [ -w ledger ] || [ -x in ] || exit 7
  echo ann > ledger; chmod 0 ledger in; sleep 0.2; chmod 755 ledger in; echo bo >> ledger'
has out '^touched in .* DANGEROUS'
has out 'The rerun exited with 7'
[ ! -e report/running ]
kept=$(preserved 'after it touched in')/after-kill-1
has_mode "$kept/ledger" 0
has_mode "$kept/in" 0
open_up report
[ "$(cat "$kept/ledger" "$kept/in/hours" | xargs)" = 'ann ann' ]

# A reader's copy is removed however it's left.
check 1 --recovery-kills 0 --read 'ledger=cat "$1"; chmod 0 ledger in .' -- sh -c '
  cat in/hours >> ledger; sleep 0.2'
has out 'ledger has a duplicated record'
[ ! -e report/running ]
open_up report

# A folder that matches a --clear goes however it's left, and one that stays keeps its mode.
check 1 --kills 1 --recovery-kills 0 --clear run/ --clear '*.lock' -- sh -c '
  if [ -s ledger ]; then exit; fi
  mkdir -p box run/held; touch box/pay.lock run/held/owner; chmod 0 run/held run; chmod 300 box
  sleep 0.2; echo ann >> ledger; sleep 0.2; echo bo >> ledger'
kept=$(preserved 'after it wrote to ledger')
has_mode "$kept/after-kill-1/run" 0
has_mode "$kept/after-rerun/box" 300
open_up report
[ -e "$kept/after-kill-1/box/pay.lock" ] || fail "the lock wasn't preserved"
[ ! -e "$kept/after-rerun/box/pay.lock" ] && [ ! -e "$kept/after-rerun/run" ] || fail "not cleared"

# A match in a read-only folder can't be deleted.
chmod 555 sample/in
check 2 --kills 1 --recovery-kills 0 --clear hours -- sh -c 'echo ann > ledger; sleep 0.2'
has err "can't delete .*/in/hours: access is denied"
[ ! -s out ] && [ ! -e report/running ] || fail "the test didn't end cleanly"
open_up report

# The tester opens nothing in the sample.
chmod 200 sample/in/hours
check 2 -- true
has err 'hours: access is denied'
has_mode sample/in/hours 200
