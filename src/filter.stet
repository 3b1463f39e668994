// Takes out of a snapshot what rightly varies from run to run, such as logs and timestamps, and
// says which files are compared through a reader, and which are deleted after a kill.
import glob
import siphash
import system
import ./compare { Content, Files }
import ./reader { Job, Readings }
import ./records { Record }
import ./snapshot { Entry, Snapshot }

// Text in which each # stands for a run of digits.
pub type Mask = Text where it.contains("#"), "needs a # to stand for a number"

// PATTERN=READER, split at the first =.
pub type ReadOption = Text where has_both_sides(it), "has to be PATTERN=READER"

fn has_both_sides(option: Str) -> Bool {
  option.cut('=') is (pattern, some(reader)) and not pattern.is_empty() and not reader.is_empty()
}

data ReadRule { pattern: Text, files: glob.Gitignore, reader: Text }

fn ReadRule.new(option: ReadOption) -> ReadRule {
  (pattern, some(reader)) = option.cut('=') else panic("the option has both sides")
  ReadRule { pattern, files: glob.parse_gitignore(pattern), reader }
}

pub type Filter {
  ignored: glob.Gitignore,
  masks: List<Mask>,
  read_rules: List<ReadRule>,
  cleared: glob.Gitignore,
}

// `ignored` and `cleared` hold patterns as in a .gitignore file.
pub fn Filter.new(
  ignored: [Text],
  masks: [Mask],
  reads: [ReadOption] = [],
  cleared: [Text] = [],
) -> Filter {
  Filter {
    ignored: glob.parse_gitignore(ignored.join("\n")),
    masks: copy masks,
    read_rules: reads.map(option => ReadRule(option)),
    cleared: glob.parse_gitignore(cleared.join("\n")),
  }
}

// What to delete of the files that a kill left.
pub fn Filter.paths_to_clear(self, entries: Snapshot) -> List<Text> {
  // That's all that matches by its real name, even if it's ignored, and nothing else.
  claim every path, entry in entries {
    if @cleared.ignores(path, entry.content is :folder) { result.has(path) }
  }

  claim every path in result {
    entries.get(path) is some(entry) and @cleared.ignores(path, entry.content is :folder)
  }

  entries.filter_map((path, entry) => {
    if @cleared.ignores(path, entry.content is :folder) { copy path } else { none }
  })
}

// The position of the first rule that matches a file.
fn Filter.rule_for(self, path: Str) -> Size? {
  @read_rules.find_where(rule => rule.files.ignores(path, is_folder: false))
}

pub spec fn Filter.is_to_be_read(self, entries: Snapshot, path: Text) -> Bool {
  entries.get(path)?.content is some(:file(_))
    and not @ignored.ignores(path, is_folder: false)
    and @rule_for(path) is not none
}

// The files that have readers, in byte order of path.
pub fn Filter.jobs(self, entries: Snapshot) -> List<Job> {
  // Each regular file that isn't ignored gets its first rule's reader, and nothing else is read.
  claim every path, _ in entries {
    if @is_to_be_read(entries, path) {
      any job in result { job.path == path }
    }
  }

  claim every job in result {
    @is_to_be_read(entries, job.path)
      and @rule_for(job.path) is some(first)
      and job.reader == @read_rules[first].reader
  }

  var jobs = List<Job>()
  for path, entry in entries {
    rule = @rule_for(path) else continue
    if entry.content is :file(_) and not @ignored.ignores(path, is_folder: false) {
      jobs.push(Job { path, reader: @read_rules[rule].reader })
    }
  }

  jobs.sort_by(job => system.raw_name_bytes(job.path))
  jobs
}

// The first pattern whose reader printed nothing, perhaps because it had no file to read.
pub fn Filter.pattern_without_records(self, readings: Readings) -> Text? {
  for at, rule in @read_rules {
    if not readings.any(
      (path, reading) => not reading.printed.is_empty() and @rule_for(path) == at
    ) {
      return rule.pattern
    }
  }

  none
}

// What a reader printed takes the place of its file's bytes.
pub fn Filter.apply(self, entries: Snapshot, readings: Readings = Map()) -> Files {
  // Only an ignored file is left out, and masks never make two files into one.
  claim result.size
    == entries.count((name, entry) => { not @ignored.ignores(name, entry.content is :folder) })

  // Each of the others reaches the comparison, under some path.
  claim every name, entry in entries {
    @ignored.ignores(name, entry.content is :folder)
      or result.values().has(@content_of(name, entry, readings))
  }

  var kept = List<Masked>()
  for name, entry in entries {
    if @ignored.ignores(name, entry.content is :folder) { continue }
    kept.push(Masked {
      true_name: name,
      name: system.decode_file_name(@masked(system.raw_name_bytes(name))),
      content: @content_of(name, entry, readings),
    })
  }

  spec unsorted = kept
  prove every name, entry in entries {
    @ignored.ignores(name, entry.content is :folder)
      or any file in kept { file.content == @content_of(name, entry, readings) }
  }

  // Names that have become the same are put in order by their contents, so that the masked numbers
  // have no say in which file is compared with which.
  if Set.of(kept.map(file => file.name)).size < kept.size {
    hashes = content_hashes(kept)
    kept.sort_by(file => (file.name[..], hashes[file.true_name]))
  }

  prove every file in unsorted { kept.has(file) }
  with_distinct_paths(kept)
}

fn Filter.content_of(self, name: Str, entry: Entry, readings: Readings) -> Content {
  // What a reader printed is used exactly if it exited with 0. With no masks, that's every byte.
  claim if readings.get(name) is some(reading) {
    if reading.ending is :exited(0) {
      result is :file(bytes) and (bytes == reading.printed or not @masks.is_empty())
    } else {
      result == :unreadable(reading.ending)
    }
  }

  if readings.get(name) is some(reading) {
    return if reading.has_failed() {
      :unreadable(reading.ending)
    } else {
      @file_of(reading.printed)
    }
  }

  match entry.content {
    :file(bytes) => @file_of(bytes)
    :folder => :folder
    :link(target) => :link(@masked(target))
    :pipe => :pipe
    :socket_or_device => :socket_or_device
  }
}

fn Filter.file_of(self, bytes: [u8]) -> Content {
  :file(if bytes.has(0) { copy bytes } else { @masked(bytes) })
}

data Masked { true_name: Text, name: Text, content: Content }

// If two names differ only in masked numbers, both stay, since one may be a duplicate. The second
// gets " (2)", and if it's a folder, it keeps its own files.
fn with_distinct_paths(take kept: List<Masked>) -> Files {
  claim result.size == (old kept).size
  claim every file in old kept { result.values().has(file.content) }

  var files = Files(), folders = Map<Text, Text>(), uses = Map<Text, Int>()
  for file in take kept {
    wanted = if folders.get(parent_of(file.true_name)) is some(folder) {
      "{folder}/{last_part(file.name)}"
    } else {
      file.name
    }

    var path = copy wanted
    while files.has(path) {
      uses.increment(wanted)
      path = "{wanted} ({uses[wanted] + 1})"
    }

    if file.content is :folder { folders[file.true_name] = path }
    files[path] = take file.content
  }

  files
}

// Two hashes for each true name, which for a folder cover all that's in it. The first leaves out
// the order of records. They only pair files up, so a collision can't hide a difference.
fn content_hashes(kept: [Masked]) -> Map<Text, (u64, u64)> {
  var hashes = Map<Text, (u64, u64)>()
  for file in reverse kept {
    own = match file.content {
      :file(bytes) => (sum_of_hashes(records.split(bytes)), hash(0, bytes))
      // This sorts last, so that it doesn't take the place of a file that's right.
      :unreadable(_) => (u64.max_value(), u64(0))
      :link(target) => (hash(1, target), u64(0))
      :pipe => (u64(1), u64(0))
      :socket_or_device => (u64(2), u64(0))
      :folder => hashes.get(file.true_name) else (u64(0), u64(0))
    }

    hashes[file.true_name] = own
    edit folder = hashes.get_or_insert(parent_of(file.true_name), (0, 0))
    folder = (folder.0 +% hash(own.0, file.name), folder.1 +% hash(own.1, file.name))
  }

  hashes
}

fn sum_of_hashes(lines: [Record]) -> u64 {
  var sum = hash(0, [])
  for line in lines { sum = sum +% hash(0, line) }
  sum
}

fn hash(first: u64, bytes: [u8]) -> u64 { siphash.siphash13([0; 16], first, bytes) }

fn parent_of(path: Str) -> Str { path[..path.find_last('/') else 0] }
fn last_part(path: Str) -> Str { path.cut_last('/').1 else path }

fn Filter.masked(self, text: [u8]) -> List<u8> {
  var result = copy text
  for mask in @masks { result = apply_mask(mask, result) }
  result
}

// Replaces each match of `mask` with the mask itself.
pub fn apply_mask(mask: Mask, text: [u8]) -> List<u8> {
  var masked = List<u8>(), at = 0
  while at < text.size {
    if match_end(mask, text, at) is some(end) {
      masked.extend(mask)
      at = end
    } else {
      masked.push(text[at])
      at += 1
    }
  }

  masked
}

const digits = ascii_set("0123456789")

fn match_end(mask: Mask, text: [u8], start: Size) -> Size? {
  var at = start
  for index, wanted in mask.bytes {
    byte = try text.get(at)
    if wanted != '#' {
      if byte != wanted { return none }
      at += 1
      continue
    }

    // A number is taken whole, and `####` means the same as `#`.
    if not byte.is_digit() or (index == 0 and at > 0 and text[at - 1].is_digit()) { return none }
    if mask.get(index + 1) != '#' { at = text.skip(at, digits) }
  }

  at
}
