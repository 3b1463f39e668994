# Notes

## Open questions about the spec
- **What is a record?** The spec doesn't say. Here it's a line of a file, with its line end. A file
  whose reference has a zero byte isn't text, and has to match byte for byte.
- **Does the order of records matter?** The spec compares "records with their counts", so another
  order is reported but isn't damage. That would miss two amounts that swapped places in records of
  several lines, so `--ordered` makes it damage.
- **When has a batch completed?** Here, when the command's own process has exited. A kill that finds
  it alive counts even after its last write, since an operator would see a crash and run it again.
- **Is a rerun that exits with an error a danger?** Only if the files differ, since a batch may
  rightly refuse to pay a month twice. The exit is reported. One that never ends is a danger.

## Rules that must always hold
1. A duplicated or lost entry is never overlooked: records are compared with their counts.
2. Every trial begins from the same sample files, and the tester never changes my sample.
3. Recovery starts only after the killed processes are gone.
4. A kill that arrives after completion doesn't count as a tested interruption.
5. Nothing is called safe unless a kill landed there, and no such kill did damage.
6. Each folder that led to damage is preserved as the kill left it.
