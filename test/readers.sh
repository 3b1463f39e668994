#!/bin/sh
# Tests how real readers are run: what they get, how long they last, and what they can't reach.
set -eu
. "$(dirname "$0")/common.sh"
export LC_ALL=C
new_sample
touch sample/db

# Makes one trial, whose rerun pays again. Usage: check_twice CODE OPTIONS...
export PAYS='echo ann >> db; sleep 0.1'
check_twice() { check "$@" --recovery-kills 0 -- sh -c "$PAYS"; }
only_after_rerun='cat "$1"; [ "$(wc -l < "$1")" = 2 ] || exit 0'

# A reader has no input and no terminal, though the tester has both. It isn't slowed.
export READER='
  cat "$1" -; echo "$(nproc) $(nice) policy $(cut -d " " -f 41 /proc/self/stat)" > /dev/stdout
  if [ -t 0 ] || [ -t 1 ] || [ -t 2 ] || (: > /dev/tty); then echo terminal; fi'
echo typed | script -qc '"$PROGRAM" sample report --read "db=$READER" -- sh -c "$PAYS"' /dev/null \
  > out 2> err 9<&-
[ "$(xargs < report/reference-records/db)" = "ann $(nproc) $(nice) policy 0" ] ||
  fail "the reader printed $(cat report/reference-records/db)"

# Readers share a copy, and take turns in byte order. Each is waited for in full, even a worker that
# has left its session and closed its output. Any name will do.
mkdir sample/a
odd=$(printf '\377\n"$x')
long=$(printf 'z%.0s' $(seq 255))
touch sample/-n sample/a/b sample/a.b "sample/$odd" "sample/$long"
export WORKER='sleep 0.02; cat turns; exec >&- 2>&-; sleep 0.02; echo "$1" >> turns'
check_twice 1 --read '*=cat "$1" || exit; touch turns; setsid sh -c "$WORKER" sh "$1" &'
[ "$(xargs < "report/trial-001/records/$odd")" = "./-n ./a.b ./a/b ./db ./$long" ]
lacks out turns
[ -z "$(find report -name turns)" ] && [ ! -e report/running ] || fail "a copy was kept"

# A link leads from the copy back to the work folder, but by then that has been seen for good.
touch sample/ledger
check 0 --read 'db=cat "$1"; if [ -h latest ]; then echo $$ >> latest; fi' -- sh -c '
  echo ann 1<> db; sleep 0.1; echo ann 1<> ledger; sleep 0.1
  [ -h latest ] || ln -s "$PWD/ledger" latest; sleep 0.1'
[ "$(cat report/reference/ledger)" = ann ]

check_twice 1 --read "db=$only_after_rerun; kill -9 \$\$"
has out "^  db can't be read: its reader died of signal 9\$"
lacks out duplicated

# A worker that outlasts the time limit is killed, though its shell has exited with 0.
check_twice 1 --timeout 1s \
  --read "db=$only_after_rerun"'; setsid sleep 20 > /dev/null 2>&1 & echo $! > "$HERE/pid"'
has out "^  db can't be read: its reader didn't finish within the time limit \(see --timeout\)\$"
[ ! -e "/proc/$(cat pid)" ] || fail "a reader's worker was left running"

# So is a reader that floods both its streams, and only some of that is saved.
check_twice 1 --timeout 1s --read "db=$only_after_rerun; yes | head -c 60000000; yes >&2"
has out "its reader didn't finish"
for file in records/db readers.log; do [ "$(wc -c < report/trial-001/$file)" -lt 34000000 ]; done

# If the tester is stopped, so is the reader, and its copy is removed.
rm -f pid
start_on_sample --read 'db=setsid sleep 20 & echo $! > "$HERE/pid"' -- sh -c "$PAYS"
wait_until '[ -s pid ]'
[ -f report/running/scratch/db ]
kill $tester
! wait $tester 2> /dev/null || fail "a stopped test passed"
[ ! -e "/proc/$(cat pid)" ] && [ -z "$(ls report)" ] || fail "a stopped reading left something"
