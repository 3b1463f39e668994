// Chooses which files are compared through a reader, as --read asks.
import glob
import system
import ./filter { Filter }
import ./reader { Job, Readings }
import ./snapshot { Snapshot }

// PATTERN=READER, split at the first =.
pub type ReadOption = Text where has_both_sides(it), "has to be PATTERN=READER"

fn has_both_sides(option: Str) -> Bool {
  option.cut('=') is (pattern, some(reader)) and not pattern.is_empty() and not reader.is_empty()
}

data ReadRule { pattern: Text, files: glob.Gitignore, reader: Text }

fn ReadRule.new(option: ReadOption) -> ReadRule {
  (pattern, some(reader)) = option.cut('=') else panic("the option has both sides")
  ReadRule { pattern, files: glob.parse_gitignore(pattern), reader }
}

pub type ReadRules { rules: List<ReadRule> }

pub fn ReadRules.new(options: [ReadOption]) -> ReadRules {
  ReadRules { rules: options.map(option => ReadRule(option)) }
}

// The position of the first rule that matches a file.
fn ReadRules.rule_for(self, path: Str) -> Size? {
  @rules.find_where(rule => rule.files.ignores(path, is_folder: false))
}

pub spec fn ReadRules.is_to_be_read(self, filter: Filter, entries: Snapshot, path: Text) -> Bool {
  entries.get(path)?.content is some(:file(_))
    and not filter.ignores(path, is_folder: false)
    and @rule_for(path) is not none
}

// The files that have readers, in byte order of path.
pub fn ReadRules.jobs(self, filter: Filter, entries: Snapshot) -> List<Job> {
  // Each regular file that isn't ignored gets its first rule's reader, and nothing else is read.
  claim every path, _ in entries {
    if @is_to_be_read(filter, entries, path) {
      any job in result { job.path == path }
    }
  }

  claim every job in result {
    @is_to_be_read(filter, entries, job.path)
      and @rule_for(job.path) is some(first)
      and job.reader == @rules[first].reader
  }

  var jobs = List<Job>()
  for path, entry in entries {
    rule = @rule_for(path) else continue
    if entry.content is :file(_) and not filter.ignores(path, is_folder: false) {
      jobs.push(Job { path, reader: @rules[rule].reader })
    }
  }

  jobs.sort_by(job => system.raw_name_bytes(job.path))
  jobs
}

// The first pattern whose reader printed nothing, perhaps because it had no file to read.
pub fn ReadRules.pattern_without_records(self, readings: Readings) -> Text? {
  for at, rule in @rules {
    if not readings.any(
      (path, reading) => not reading.printed.is_empty() and @rule_for(path) == at
    ) {
      return rule.pattern
    }
  }

  none
}
