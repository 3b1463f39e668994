# Notes

## Open questions about the spec
- Is a file that the batch itself renames, as from ledger.csv to work.csv, still "a file of the sample"
  in rule 18? For now it isn't, since nine files renamed to *.csv would then cost the ledger its stage.
  One whose folder is renamed still is.

## Rules that must always hold
1. A duplicated or lost entry is never overlooked: records are compared with their counts.
2. Every trial begins from the same sample files, and the tester never changes my sample.
3. Recovery starts only after the killed processes are gone.
4. A kill that arrives after completion doesn't count as a tested interruption.
5. Nothing is called safe unless a kill landed there, and no such kill did damage or left a doubt.
6. Each folder that led to damage is preserved as the kill left it, before anything is cleared.
7. Unless I turn recovery kills off, each kind of step of its own that any rerun from a safe stage took
   has a kill aimed after it.
8. A COMMAND that couldn't start even before any kill is refused, and never reported as damage.
9. REPORT is private whenever it holds anything.
10. Nothing that a reader does in its copy reaches a run of the batch, a preserved folder or a file
    that's compared without a reader.
11. A file that couldn't be read after a rerun never counts as right.
12. A record that's duplicated or lost in what a reader prints is never overlooked.
13. If a loop repeats up to 4 × (N − 1) changes in one stage, with `--kills N`, and fills that stage's
    row, a kill is aimed after each step of that loop, however many employees there are.
14. A first kill is aimed at each of a stage's spaced points, whether or not the stage has a row.
15. No rerun or recovery begins with anything in its folder that a `--clear` matches.
16. Nothing else is deleted, and nothing at all for a clean run or after a run that ends by itself.
17. A report names every `--clear` that its verdict depends on.
18. However many new files a batch makes, they never cost a file of the sample its own stage, unless
    their names differ from its only in numbers.
19. A batch that's seen to run in another session never passes, unless that's only in a recovery and I
    turn recovery kills off.
20. Renaming a folder never hides a file that changed unseen.

## Other rules that a user would notice
- A record is a line, with its line end. A file whose reference has a zero byte isn't text, and has
  to match byte for byte. The same goes for what a reader prints.
- Another order of records is reported, but isn't damage without `--ordered`.
- A batch has completed when its own process exits. A kill that finds it alive counts, even after its
  last write.
- A rerun's error exit alone isn't damage, though it's reported. A rerun that never ends is damage.
- If COMMAND is missing or can't be executed after a kill, that's a rerun that failed, and its log is
  empty. A failure of the tester's own, such as no room for a process, gives exit code 2. So does a
  COMMAND outside the sample that an earlier trial's kill has left unable to start.
- A mapped write to a file that was also seen to change isn't tested, and doesn't keep a batch from
  passing. README.md gives that limit. Renaming a file of the sample's isn't a change to it.
- The "not tested" row of a file of the sample's that has moved is always a row of its own, even if
  another has the same words. One that's only moved to REPORT's folder beside the copy and back is
  still followed.
- There are two clean runs. Both have to exit with 0, agree with each other, change a compared file
  and leave the original sample alone, or the test is refused.
- If the original sample changes during the trials, report.txt is saved but not printed, and the exit
  code is 2. So the tester's own output mustn't be redirected into the sample.
- A COMMAND that the system can't execute, such as a script with no #! line, is refused before it has
  run, and REPORT is left empty. To find that out before a slowed run, the tester starts it with too
  little memory to load, so an audit log may show it dying of SIGSEGV.
- A sample with a socket, a device, or a link that may lead out of it is refused.
- REPORT has to be new or empty, in a folder that exists, and outside the sample. One that's refused
  for that keeps its mode. Any other gets the mode 0700, or the exit code is 2, as it is for another
  user's folder or a disk that keeps no modes.
- Copies keep modes (apart from set-ID bits on files), modification times and links, but not owners.
  They're held in memory, so the sample and its results have to fit there a few times over.
- A socket or a device that a run leaves is compared, but can't be preserved.
- The top folder's own mode isn't copied, so a batch can write in its copy of a read-only sample.
- A sample that its user can't read in full is refused. What a run leaves unreadable is still
  compared and preserved, and keeps its mode for the rerun.
- A missing or left-over file or folder is damage, even an empty one. Modes and times aren't compared.
- Files or folders whose names differ only in masked numbers are paired by their contents, and shown
  as `slip-#`, `slip-# (2)` and so on. If one is lost or changed, others may be listed as changed too.
- A run lasts until its background processes have ended too, so a batch that starts a daemon never
  finishes. Clean runs have no time limit without `--timeout`.
- Any process of the batch's in another session counts, even one that changes no file, and at any pace.
  Another process group, as under `timeout`, doesn't.
- The batch gets no input. Its output is a terminal, with TERM=dumb and PAGER=cat.
- Events share a stage if they differ only in their numbers, in a name that changes from run to run,
  or in one of more than 8 similar names (40 unrelated ones). The report shows those as # and *.
- A name came with the sample only if the sample has that very path, digits and all, or a folder's
  renaming took a file of the sample's there. Those that the clean runs leave alone aren't counted. If
  both kinds are over their limit, they share the wildcard.
- Random names are those directly under one wildcard, which may be a folder's or an extension. A number
  anywhere in a path counts, and one path that both clean runs used keeps the stage for all that differ
  from it only in numbers. This too is judged apart for the sample's names, and not at all for messages.
- A stage's spaced points are only about even. Five or more reach every step of a loop that has up to
  4 events and runs all through that stage, even one of messages.
- In a stage of P points, a row of R begins at point (P − R) / 2 + 1, rounded down. A point that's both
  spaced and in the row is chosen once, and a stage's points are tried in rising order.
- A stage's middle trial is the middle one of those that landed in it, counting the row's. A recovery
  gets no row of its own.
- Recoveries are killed a stage at a time. If a first kill strays into another stage meanwhile, that
  trial's recovery waits until the end. A stage that's in doubt still has its other recoveries killed.
- A rerun's steps are taken from the trials with one kill, and not from runs that were to be killed.
- Swapping two files or folders in one step (renameat2) shows as several changes that no kill can land
  between, so such a batch is INCOMPLETE at best, and what was swapped may get "not tested" rows.
- The points that only make up `--recovery-kills` are among a recovery's first 100,000 events.
- A kill is credited to the last event before it, and not to its aim. A missed aim gets 3 tries.
- If a recovery ends before its kill is due, any damage counts against the first kill. One that hangs
  before its kill, or gets it late and leaves other files, puts the first kill's stage in doubt, since
  the tester may have cut its work short. The batch then can't pass, but no folder is preserved.
- The warning about missed changes counts the clean runs and each run that a kill interrupted, even if
  its attempt was then given up. It leaves out reruns that were left to finish, and runs whose kill
  came late or never.
- A log of over 32 MB keeps only its end, and a message counts only to its 500th byte.
- A test that's stopped, or breaks off for another cause, gives no report. The trials that were
  preserved so far stay.
- A `--read` PATTERN is matched before masking, and one that names a folder takes the files below it.
  A reader's `$1`, its saved records and a refusal after a clean run have the file's unmasked path.
- Readers run on the sample, after each clean run and after an attempt's last run. What a kill left
  isn't read. Their copy keeps modes like any other, so a file that's left unreadable fails its reader.
- The "slowest reading" that sets a trial's limit is one reader's, on one file, after either clean run.
- If several readers fail after a clean run, or several `--read`s give no records, the first is named.
- A file that can't be read after a recovery whose kill came late leaves a doubt, as other files do.
- `readers.log` has the readers' standard error in the order that they ran, with nothing added. Of a
  reader that ran out of time, only the first 32 MB that it printed are saved.
- The `--clear` patterns are read together, as those of `--ignore` are, so a later `!PATTERN` spares what
  an earlier one matched, unless it's in a folder that matches.
- A folder that `--clear` matches is deleted whatever its modes. It doesn't force its way into a read-only
  one that doesn't match, and the exit code is then 2.
- `--clear` follows no link, and to a PATTERN that ends in a slash, a link to a folder isn't a folder.
- A recovery whose kill came late isn't run again, so nothing is cleared before it's compared.
- A file of the sample's that's cleared, and that the rerun doesn't make again, is missing like any other.
