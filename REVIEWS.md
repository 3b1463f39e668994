# Reviews

## 2027-01-08, after `--clear`

Tried with the built program, on an idle machine unless it says otherwise, and nothing wrong was found in:
- `--clear`: 150 random sets of patterns, which deleted just what `git check-ignore` names, and odd names.
- The three shell examples, SQLite in WAL mode, renamed folders, and a report inside the sample.
- Paths through links and `..`, arguments that aren't UTF-8, the batch's environment, and a SIGTERM.
- A worker under `timeout`, a busy machine, a million records, 5,000 files and 300,000 messages.

Not tried: a user other than root, unreadable folders, a full disk, and overflowing notifications.

### Bugs

**1. A payroll that pays twice passes if it's started through `setsid`.** The sample has an empty
`ledger`, and this `pay.sh`:

    #!/bin/sh
    seen=$(cat ledger)
    for e in 1 2 3 4 5 6; do
      case "$seen" in *"done $e"*) continue;; esac
      echo "pay $e" >> ledger; echo "done $e" >> ledger
    done

    tmp/main sample report -- setsid -w ./pay.sh

The right answer is NOT SAFE, or at least INCOMPLETE, since a crash after any `pay` line pays that
employee twice. Without `setsid -w`, it finds damage in 6 of 12 trials. With it, 8 of 10 tests gave
NO DAMAGE and exit code 0, with the stage marked safe. A wrapper script that calls `setsid -w` passed
too, and so did the same loop in Python with 200 employees, 3 times of 3. One of those showed its 400
writes as 2 points, and gave no warning at all. README.md only says that such a worker is killed
"a moment after the rest". The machine had `kernel.sched_autogroup_enabled` set to 1.

**2. A safe batch is INCOMPLETE at random if its temporary files have hex names.** The sample has this
`pay.py`:

    import os, secrets
    os.makedirs("slips", exist_ok=True)
    for i in range(30):
        tmp = "slips/" + secrets.token_hex(4) + ".tmp"
        with open(tmp, "w") as f: f.write(f"{i},100\n")
        os.replace(tmp, f"slips/{i}.txt")

    tmp/main sample report --ignore '*.tmp' --recovery-kills 0 -- python3 pay.py

The right answer is NO DAMAGE every time, since NOTES.md says that events share a stage if they differ
only in a name that changes from run to run. 2 of 6 tests gave INCOMPLETE and exit code 3, as did 1 of 3
with 20 slips and recovery kills on. Beside `created slips/*.tmp`, the map then has rows such as
`created slips/#d#e#.tmp`, marked "not tested".

### Known gaps that could hurt, for the owner to decide

README.md or NOTES.md allows each of these. The first five gave NO DAMAGE and exit code 0.

1. **Only one recovery from each stage is killed, so the verdict can depend on the number of staff.**
   This batch, with a `ledger` that holds last month's lines, loses them all if its repair is killed:

       import os, sys
       def add(s):
           with open("ledger", "a") as f: f.write(s + "\n")
       old = open("ledger").read().splitlines() if os.path.exists("ledger") else []
       if old and old[-1].startswith("pay"):
           os.remove("ledger")
           with open("ledger", "w") as f: f.write("".join(line + "\n" for line in old[:-1]))
       for e in range(int(sys.argv[1])):
           if f"done {e}" not in old: add(f"pay {e}"); add(f"done {e}")

   It's NOT SAFE with 6, 8 or 20 employees, and passes with 5, 7 or 21. With 5, it still passes under
   `--kills 20 --recovery-kills 20`.
2. **`--full-speed` can pass on one late kill.** Bug 1's loop in Python, with no `setsid`, gave 1 point
   and "NO DAMAGE in 1 trial", 3 times of 3. The report doesn't say that the option was used.
3. **A dangerous step outside the row gets no kill.** Of 100 employees with one safe write each, the
   11th also gets `bonus 500` and then `bonus done`. A crash between those pays the bonus twice.
4. **A mapped write isn't tested.** A batch sizes a file, maps it, adds to a balance there, and then
   creates `done`. A crash before `done` adds to it twice.
5. **A reader's pipeline hides a failure.** An archive that a kill cut short passes with
   `gzip -dc "$1" | sort`, and is caught without the `sort`.
6. **`--clear ./pay.lock` deletes nothing,** as in .gitignore, though the report says
   "Cleared after each kill: ./pay.lock". A safe batch is then NOT SAFE, with no hint of why.
7. **A record is printed whole.** A ledger that's one line of JSON, with 50,000 entries, put a report of
   7 MB on the terminal.

## 2027-01-08, a second look

The program is the same, so the bugs and gaps above stand. Nothing wrong was found in:
- Read-only, write-only and closed folders, as root with no capabilities, and a limit on file size.
- Three testers at once, two with one REPORT, the tester as its own batch, `nohup`, and 301 trials with
  only 64 open files allowed.
- A C loop that pays twice (caught 115 times of 115), and a repair inside a new folder (30 of 30).
- `cp -a`, `tar x`, `kill 0`, escape codes in messages and names, odd arguments, and times in 1950 and 2400.
- A file of 2.3 GB, 40,000 folders, and 100,000 writes. Folders nested 450 deep took 2 s, and 500 deep
  took 48 s, but no real sample is like that.

Not tried: a user other than root and a full disk, which this workplace rules out, and overflowing
notifications.

### Bugs

**1. A mapped write passes untested if its folder is then renamed.** The sample has `open/bal`, with
the line `0000`, and this `pay.py`:

    import os, mmap
    if os.path.exists("open"):
        with open("open/bal", "r+b") as f:
            m = mmap.mmap(f.fileno(), 0); m[:4] = b"%04d" % (int(m[:4]) + 100); m.close()
        os.rename("open", "closed")

    tmp/main sample report -- python3 pay.py

A crash before the rename adds to the balance twice. The right answer is INCOMPLETE, since README.md says
that a file that changed only through a mapping gets a "not tested" row, and the batch can't pass. Unlike
in gap 4 above, no change to `bal` or to any other file was seen. 3 of 3 tests gave "NO DAMAGE in 1
trial" and exit code 0, with no warning, and only the row `renamed a file to closed`. If the batch
creates `done` in place of the rename, it does get the row, and exit code 3.

**2. Pausing the tester with Ctrl-Z makes a safe batch NOT SAFE.** The sample has an empty `ledger`, and
this `pay.sh`:

    #!/bin/sh
    for e in 1 2 3; do grep -qx "pay $e" ledger || echo "pay $e" >> ledger; done
    sleep 0.5
    seq -f 'checked employee %g' 5000

    tmp/main sample report --kills 1 --recovery-kills 0 -- ./pay.sh 2> err & p=$!
    until grep -q Tried err; do sleep 0.02; done
    sleep 0.3; kill -STOP $p; sleep 30; kill -CONT $p; wait $p

The right answer is NO DAMAGE, as it is with no pause (4 of 4), or at worst a doubt, since the batch
neither hung nor left a wrong file. 3 of 3 tests gave exit code 1, with `wrote to ledger` DANGEROUS and
"The rerun didn't finish within the time limit". In the one that I compared, `after-rerun/` was the same
as `reference/`. Ctrl-Z in a terminal and `fg` 25 s later, with the default options, gave NOT SAFE 2
times of 2. A batch that prints nothing passed after a pause of 20 s.

### Known gaps that could hurt, for the owner to decide

README.md or NOTES.md allows each of these.

1. **The ledger loses its own stage to the slips, so a payroll that pays twice passes.** This is gap 3
   above, but for a file that's written just once:

       import os, sys
       def put(name, mode):
           with open(name, mode) as f: f.write("100\n")
       for n in "abcdefghijklmnopqrstuvwxyz"[:int(sys.argv[1])]: put(n + ".csv", "w")
       if not os.path.exists("posted"): put("ledger.csv", "a"); open("posted", "w").close()
       put("summary.csv", "w")

   With a `ledger.csv` in the sample, it's NOT SAFE with 5 employees. With 20 or 26 it gets NO DAMAGE
   and exit code 0, and `wrote to *.csv` is marked safe, though no kill followed the ledger's write.
2. **A time in the records is blamed on the kills, if both clean runs fall in one second.** This safe
   batch, with an empty `ledger`, was NOT SAFE 10 times of 10, with "lost" records. With 6 employees it
   was NOT SAFE 3 times of 12, and passed the rest. It was never refused with the advice to use `--mask`.

       for e in $(seq 20); do grep -q "^pay $e " ledger || echo "pay $e $(date +%T)" >> ledger; done

3. **A batch can change the original sample without the user being told.** If `pay.sh` begins with
   `cd "$(dirname "$0")"`, and COMMAND is its absolute path in the sample, it pays into the sample's own
   ledger. The exit code is 2, but the message only says that it "changed none of the compared files".
   The next test would start from a sample that's already paid.
4. **A safe script that logs with `exec > >(tee -a run.log)` didn't pass,** even with `--ignore '*.log'`,
   when its one message came at its end. 6 of 6 tests were INCOMPLETE, with `wrote to run.log` not tested.
   Piping the script into `tee` passed.
5. **A rerun that's stuck appending to the ledger can fill the memory and the disk.** Two such trials of
   a small Python batch, with an empty ledger for a sample, took 9 GB of memory and left 3.5 GB in REPORT.
