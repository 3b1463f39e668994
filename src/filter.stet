// Takes out of a snapshot what rightly varies from run to run, such as logs and timestamps, and
// says which files are compared through a reader, and which are deleted after a kill.
import glob
import system
import ./compare { Content, Files }
import ./masks { Mask }
import ./pairing { Masked }
import ./reader { Job, Readings }
import ./snapshot { Entry, Snapshot }

// PATTERN=READER, split at the first =.
pub type ReadOption = Text where has_both_sides(it), "has to be PATTERN=READER"

fn has_both_sides(option: Str) -> Bool {
  option.cut('=') is (pattern, some(reader)) and not pattern.is_empty() and not reader.is_empty()
}

data ReadRule { pattern: Text, files: glob.Gitignore, reader: Text }

fn ReadRule.new(option: ReadOption) -> ReadRule {
  (pattern, some(reader)) = option.cut('=') else panic("the option has both sides")
  ReadRule { pattern, files: glob.parse_gitignore(pattern), reader }
}

pub type Filter {
  ignored: glob.Gitignore,
  masks: List<Mask>,
  read_rules: List<ReadRule>,
  cleared: glob.Gitignore,
}

// `ignored` and `cleared` hold patterns as in a .gitignore file.
pub fn Filter.new(
  ignored: [Text],
  masks: [Mask],
  reads: [ReadOption] = [],
  cleared: [Text] = [],
) -> Filter {
  Filter {
    ignored: glob.parse_gitignore(ignored.join("\n")),
    masks: copy masks,
    read_rules: reads.map(option => ReadRule(option)),
    cleared: glob.parse_gitignore(cleared.join("\n")),
  }
}

// What to delete of the files that a kill left.
pub fn Filter.paths_to_clear(self, entries: Snapshot) -> List<Text> {
  // That's all that matches by its real name, even if it's ignored, and nothing else.
  claim every path, entry in entries {
    if @cleared.ignores(path, entry.content is :folder) { result.has(path) }
  }

  claim every path in result {
    entries.get(path) is some(entry) and @cleared.ignores(path, entry.content is :folder)
  }

  entries.filter_map((path, entry) => {
    if @cleared.ignores(path, entry.content is :folder) { copy path } else { none }
  })
}

// The position of the first rule that matches a file.
fn Filter.rule_for(self, path: Str) -> Size? {
  @read_rules.find_where(rule => rule.files.ignores(path, is_folder: false))
}

pub spec fn Filter.is_to_be_read(self, entries: Snapshot, path: Text) -> Bool {
  entries.get(path)?.content is some(:file(_))
    and not @ignored.ignores(path, is_folder: false)
    and @rule_for(path) is not none
}

// The files that have readers, in byte order of path.
pub fn Filter.jobs(self, entries: Snapshot) -> List<Job> {
  // Each regular file that isn't ignored gets its first rule's reader, and nothing else is read.
  claim every path, _ in entries {
    if @is_to_be_read(entries, path) {
      any job in result { job.path == path }
    }
  }

  claim every job in result {
    @is_to_be_read(entries, job.path)
      and @rule_for(job.path) is some(first)
      and job.reader == @read_rules[first].reader
  }

  var jobs = List<Job>()
  for path, entry in entries {
    rule = @rule_for(path) else continue
    if entry.content is :file(_) and not @ignored.ignores(path, is_folder: false) {
      jobs.push(Job { path, reader: @read_rules[rule].reader })
    }
  }

  jobs.sort_by(job => system.raw_name_bytes(job.path))
  jobs
}

// The first pattern whose reader printed nothing, perhaps because it had no file to read.
pub fn Filter.pattern_without_records(self, readings: Readings) -> Text? {
  for at, rule in @read_rules {
    if not readings.any(
      (path, reading) => not reading.printed.is_empty() and @rule_for(path) == at
    ) {
      return rule.pattern
    }
  }

  none
}

// What a reader printed takes the place of its file's bytes.
pub fn Filter.apply(self, entries: Snapshot, readings: Readings = Map()) -> Files {
  // Only an ignored file is left out, and masks never make two files into one.
  claim result.size
    == entries.count((name, entry) => { not @ignored.ignores(name, entry.content is :folder) })

  // Each of the others reaches the comparison, under some path.
  claim every name, entry in entries {
    @ignored.ignores(name, entry.content is :folder)
      or result.values().has(@content_of(name, entry, readings))
  }

  var kept = List<Masked>()
  for name, entry in entries {
    if @ignored.ignores(name, entry.content is :folder) { continue }
    kept.push(Masked {
      true_name: name,
      name: system.decode_file_name(@masked(system.raw_name_bytes(name))),
      content: @content_of(name, entry, readings),
    })
  }

  prove every name, entry in entries {
    @ignored.ignores(name, entry.content is :folder)
      or any file in kept { file.content == @content_of(name, entry, readings) }
  }

  pairing.files_of(kept)
}

fn Filter.content_of(self, name: Str, entry: Entry, readings: Readings) -> Content {
  // What a reader printed is used exactly if it exited with 0. With no masks, that's every byte.
  claim if readings.get(name) is some(reading) {
    if reading.ending is :exited(0) {
      result is :file(bytes) and (bytes == reading.printed or not @masks.is_empty())
    } else {
      result == :unreadable(reading.ending)
    }
  }

  if readings.get(name) is some(reading) {
    return if reading.has_failed() {
      :unreadable(reading.ending)
    } else {
      @file_of(reading.printed)
    }
  }

  match entry.content {
    :file(bytes) => @file_of(bytes)
    :folder => :folder
    :link(target) => :link(@masked(target))
    :pipe => :pipe
    :socket_or_device => :socket_or_device
  }
}

fn Filter.file_of(self, bytes: [u8]) -> Content {
  :file(if bytes.has(0) { copy bytes } else { @masked(bytes) })
}

fn Filter.masked(self, text: [u8]) -> List<u8> {
  var result = copy text
  for mask in @masks { result = masks.apply(mask, result) }
  result
}
