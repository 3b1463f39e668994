# Notes

There are no open questions about the spec.

## Rules that must always hold
1. A duplicated or lost entry is never overlooked, in a file or in what its reader prints: records are
   compared with their counts, and a file that couldn't be read after a rerun never counts as right.
2. Every trial begins from the same sample files, and the tester never changes the sample.
3. Recovery starts only after the killed processes are gone.
4. A kill that arrives after completion doesn't count as a tested interruption.
5. Nothing is called safe unless a kill landed there, and no such kill did damage or left a doubt.
6. Each folder that led to damage is preserved as the kill left it, before anything is cleared.
7. A first kill is aimed at each of a stage's spaced points and at each point of its row. So if a loop
   fills the row, and repeats up to 4 × (N − 1) changes in that stage with `--kills N`, a kill is aimed
   after each of its steps, however many employees there are.
8. Unless recovery kills are off, each kind of step of its own that any rerun from a safe stage took
   has a kill aimed after it.
9. A COMMAND that couldn't start even before any kill is refused, and never reported as damage.
10. REPORT is private whenever it holds anything.
11. Nothing that a reader does in its copy reaches a run of the batch, a preserved folder or a file
    that's compared without a reader.
12. No rerun or recovery begins with anything in its folder that a `--clear` matches. Nothing else is
    deleted, and nothing at all for a clean run or after a run that ends by itself.
13. A report names every `--clear` that its verdict depends on.
14. However many new files a batch makes, they never cost a file of the sample its own stage, unless
    their names differ from its only in numbers. A file that the batch itself renames no longer counts
    as the sample's for this.
15. A batch that's seen to run in another session never passes, unless that's only in a recovery and
    recovery kills are off.
16. Renaming a folder never hides a file that changed unseen.

## Other rules that a user would notice

### Refusals
- The test is refused if a clean run changes the original sample, or changes no compared file.
- A sample is refused if it has a socket, a device or a link that may lead out of it, or if its user
  can't read all of it.
- A REPORT that's refused for its place or its contents keeps its mode. One that can't be made private,
  such as another user's folder or one on a disk that keeps no modes, gives exit code 2.
- A COMMAND that the system can't execute is refused before it has run, and REPORT is left empty. To
  find that out before a slowed run, the tester starts it with too little memory to load, so an audit
  log may show it dying of SIGSEGV.
- A failure of the tester's own, such as no room for a process, gives exit code 2. So does a COMMAND
  outside the sample that an earlier trial's kill has left unable to start.
- A test that's stopped or breaks off gives no report, and the trials that were preserved so far stay.
  But if the original sample changes during the trials, report.txt is saved, though it isn't printed.
  So the tester's own output mustn't be redirected into the sample.

### Runs and copies
- The batch gets no input. Its output is a terminal, with TERM=dumb and PAGER=cat.
- A batch has completed when its own process exits. But a run lasts until its background processes have
  ended too, so a batch that starts a daemon never finishes.
- Any process of the batch's in another session counts, even one that changes no file, and at any pace.
  Another process group, as under `timeout`, doesn't.
- Copies keep modification times, links and modes, but not owners, set-ID bits on files or the top
  folder's own mode. So a batch can write in its copy of a read-only sample.
- Copies are held in memory, so the sample and its results have to fit there a few times over.
- What a run leaves unreadable is still compared and preserved, and keeps its mode for the rerun. A
  socket or a device that it leaves is compared, but can't be preserved.
- A log of over 32 MB keeps only its end, and a message counts only to its 500th byte.

### Comparing
- A record includes its line end. A file isn't text if its reference has a zero byte, and the same goes
  for what a reader prints.
- A missing or left-over file or folder is damage even if it's empty, or was missing because of
  `--clear`. Modes and times aren't compared.
- A rerun's error exit, and another order of records without `--ordered`, are reported though they
  aren't damage. A rerun that can't start counts as one that failed, and its log is empty.
- Files or folders whose names differ only in masked numbers are paired by their contents, and shown
  as `slip-#`, `slip-# (2)` and so on. If one is lost or changed, others may be listed as changed too.

### Stages
- A name came with the sample only if the sample has that very path, digits and all, or a folder's
  renaming took a file of the sample's there. Those that the clean runs leave alone aren't counted. If
  both kinds of name are over their limit, they share the wildcard.
- Random names are those directly under one wildcard, which may be a folder's or an extension. A number
  anywhere in a path counts, and one path that both clean runs used keeps the stage for all that differ
  from it only in numbers. This is judged apart for the sample's names, and not at all for messages.
- Renaming a file of the sample's doesn't count as seeing it change, and it's still followed if it's
  moved to REPORT's folder beside the copy and back. Once it has moved, its "not tested" row is a row
  of its own, even if another has the same words.
- Swapping two files or folders in one step (renameat2) shows as several changes that no kill can land
  between, so such a batch is INCOMPLETE at best, and what was swapped may get "not tested" rows.

### Kills
- A stage's spaced points are only about even. Five or more reach every step of a loop that has up to
  4 events and runs all through that stage, even one of messages.
- In a stage of P points, a row of R begins at point (P − R) / 2 + 1, rounded down.
- A kill is credited to the last event before it, and not to its aim. A missed aim gets 3 tries.
- A stage's middle trial is the middle one of those that landed in it, counting the row's.
- Recoveries are killed a stage at a time. If a first kill strays into another stage meanwhile, that
  trial's recovery waits until the end. A stage that's in doubt still has its other recoveries killed.
- A rerun's steps are taken from the trials with one kill, and not from runs that were to be killed.
  The points that only make up `--recovery-kills` are among its first 100,000 events.
- If a recovery ends before its kill is due, any damage counts against the first kill. One whose kill
  came late isn't cleared or run again. If it left files that differ or can't be read, or if it hung
  before its kill, the first kill's stage is in doubt, and no folder is preserved.
- The warning about missed changes counts the clean runs and each run that a kill interrupted, even if
  its attempt was then given up. It leaves out reruns that were left to finish, and runs whose kill
  came late or never.

### `--read`
- PATTERN is matched before masking, and one that names a folder takes the files below it. A reader's
  `$1`, its saved records and a refusal after a clean run have the file's unmasked path.
- Readers run on the sample, after each clean run and after an attempt's last run. What a kill left
  isn't read. Their copy keeps modes, so a file that's left unreadable fails its reader.
- The slowest reading, which sets a reader's time limit in a trial, is one reader's on one file, after
  either clean run.
- If several readers fail after a clean run, or several `--read`s give no records, the first is named.
- `readers.log` has the readers' standard error in the order that they ran, with nothing added. Of a
  reader that ran out of time, only the first 32 MB that it printed are saved.

### `--clear`
- The patterns are read together, as those of `--ignore` are, so a later `!PATTERN` spares what an
  earlier one matched, unless it's in a folder that matches.
- A folder that matches is deleted whatever its modes. To a PATTERN that ends in a slash, a link to a
  folder isn't a folder.
