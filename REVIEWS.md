# Reviews

## 2027-01-08, after `--clear`

Tried with the built program, on an idle machine unless it says otherwise, and nothing wrong was found in:
- `--clear`: 150 random sets of patterns, which deleted just what `git check-ignore` names, and odd names.
- The three shell examples, SQLite in WAL mode, renamed folders, and a report inside the sample.
- Paths through links and `..`, arguments that aren't UTF-8, the batch's environment, and a SIGTERM.
- A worker under `timeout`, a busy machine, a million records, 5,000 files and 300,000 messages.

Not tried: a user other than root, unreadable folders, a full disk, and overflowing notifications.

### Bugs

**1. A payroll that pays twice passes if it's started through `setsid`.** The sample has an empty
`ledger`, and this `pay.sh`:

    #!/bin/sh
    seen=$(cat ledger)
    for e in 1 2 3 4 5 6; do
      case "$seen" in *"done $e"*) continue;; esac
      echo "pay $e" >> ledger; echo "done $e" >> ledger
    done

    tmp/main sample report -- setsid -w ./pay.sh

The right answer is NOT SAFE, or at least INCOMPLETE, since a crash after any `pay` line pays that
employee twice. Without `setsid -w`, it finds damage in 6 of 12 trials. With it, 8 of 10 tests gave
NO DAMAGE and exit code 0, with the stage marked safe. A wrapper script that calls `setsid -w` passed
too, and so did the same loop in Python with 200 employees, 3 times of 3. One of those showed its 400
writes as 2 points, and gave no warning at all. README.md only says that such a worker is killed
"a moment after the rest". The machine had `kernel.sched_autogroup_enabled` set to 1.

**2. A safe batch is INCOMPLETE at random if its temporary files have hex names.** The sample has this
`pay.py`:

    import os, secrets
    os.makedirs("slips", exist_ok=True)
    for i in range(30):
        tmp = "slips/" + secrets.token_hex(4) + ".tmp"
        with open(tmp, "w") as f: f.write(f"{i},100\n")
        os.replace(tmp, f"slips/{i}.txt")

    tmp/main sample report --ignore '*.tmp' --recovery-kills 0 -- python3 pay.py

The right answer is NO DAMAGE every time, since NOTES.md says that events share a stage if they differ
only in a name that changes from run to run. 2 of 6 tests gave INCOMPLETE and exit code 3, as did 1 of 3
with 20 slips and recovery kills on. Beside `created slips/*.tmp`, the map then has rows such as
`created slips/#d#e#.tmp`, marked "not tested".

### Known gaps that could hurt, for the owner to decide

README.md or NOTES.md allows each of these. The first five gave NO DAMAGE and exit code 0.

1. **Only one recovery from each stage is killed, so the verdict can depend on the number of staff.**
   This batch, with a `ledger` that holds last month's lines, loses them all if its repair is killed:

       import os, sys
       def add(s):
           with open("ledger", "a") as f: f.write(s + "\n")
       old = open("ledger").read().splitlines() if os.path.exists("ledger") else []
       if old and old[-1].startswith("pay"):
           os.remove("ledger")
           with open("ledger", "w") as f: f.write("".join(line + "\n" for line in old[:-1]))
       for e in range(int(sys.argv[1])):
           if f"done {e}" not in old: add(f"pay {e}"); add(f"done {e}")

   It's NOT SAFE with 6, 8 or 20 employees, and passes with 5, 7 or 21. With 5, it still passes under
   `--kills 20 --recovery-kills 20`.
2. **`--full-speed` can pass on one late kill.** Bug 1's loop in Python, with no `setsid`, gave 1 point
   and "NO DAMAGE in 1 trial", 3 times of 3. The report doesn't say that the option was used.
3. **A dangerous step outside the row gets no kill.** Of 100 employees with one safe write each, the
   11th also gets `bonus 500` and then `bonus done`. A crash between those pays the bonus twice.
4. **A mapped write isn't tested.** A batch sizes a file, maps it, adds to a balance there, and then
   creates `done`. A crash before `done` adds to it twice.
5. **A reader's pipeline hides a failure.** An archive that a kill cut short passes with
   `gzip -dc "$1" | sort`, and is caught without the `sort`.
6. **`--clear ./pay.lock` deletes nothing,** as in .gitignore, though the report says
   "Cleared after each kill: ./pay.lock". A safe batch is then NOT SAFE, with no hint of why.
7. **A record is printed whole.** A ledger that's one line of JSON, with 50,000 entries, put a report of
   7 MB on the terminal.
