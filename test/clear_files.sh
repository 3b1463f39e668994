#!/bin/sh
# Tests that --clear deletes whatever matches on a real disk, and nothing else.
set -eu
. "$(dirname "$0")/common.sh"
mkdir sample elsewhere
touch sample/ledger elsewhere/kept.lock

# The rerun does nothing, so its preserved folder is what it began with.
once='if [ -s ledger ]; then exit; fi'
pays='sleep 0.2; echo ann >> ledger; sleep 0.3; echo bo >> ledger'
left_in() { (cd "$(preserved 'after it wrote to ledger')/$1" && find . -mindepth 1 | sort | xargs); }

# Odd names and kinds of file, the sample's own lock, and links that lead out of the folder.
mkdir sample/old
touch sample/old/sample.lock
check 1 --kills 1 --recovery-kills 0 --clear '*.lock' --clear run/ -- sh -c "$once"'
  touch -- "$(printf "a\377.lock")" "$(printf "a\nb.lock")" -x.lock
  mkfifo pipe.lock; ln ledger hard.lock; ln -s loop.lock loop.lock
  mkdir run; for link in out out.lock run/out; do ln -s "$HERE/elsewhere" $link; done
  '"$pays"
[ "$(left_in after-rerun)" = './ledger ./old ./out' ] || fail "other files were left"
has out 'old/sample.lock is missing'
kept=$(preserved 'after it wrote to ledger')/after-kill-1
[ -e "$kept/old/sample.lock" ] && [ -L "$kept/run/out" ] || fail "what was cleared wasn't preserved"
[ -e elsewhere/kept.lock ] && [ -e sample/old/sample.lock ] || fail "a file outside was deleted"
rm -r sample/old

# 2,000 locks, and a folder whose deepest path is too long for the system to take whole.
mkdir sample/staff sample/run
(cd sample/staff && seq -f %g.lock 2000 | xargs touch)
mkdir -p "sample/run/$(seq -f %0200g 25 | tr '\n' /)"
check 1 --kills 1 --recovery-kills 0 --clear '*.lock' --clear run -- sh -c "$once; $pays"
[ "$(left_in after-rerun)" = './ledger ./staff' ] || fail "other files were left"
rm -r sample report
