// Takes out of a snapshot what rightly varies from run to run, such as logs and timestamps.
import glob
import system
import ./compare { Content, Files }
import ./masks { Mask }
import ./pairing { Masked }
import ./reader { Readings }
import ./snapshot { Entry, Snapshot }

pub type Filter { ignored: glob.Gitignore, masks: List<Mask> }

// `ignored` holds patterns as in a .gitignore file.
pub fn Filter.new(ignored: [Text], masks: [Mask]) -> Filter {
  Filter { ignored: glob.parse_gitignore(ignored.join("\n")), masks: copy masks }
}

pub fn Filter.ignores(self, path: Str, is_folder: Bool) -> Bool {
  @ignored.ignores(path, is_folder)
}

// What a reader printed takes the place of its file's bytes.
pub fn Filter.apply(self, entries: Snapshot, readings: Readings) -> Files {
  // Only an ignored file is left out, and masks never make two files into one.
  claim result.size
    == entries.count((name, entry) => { not @ignored.ignores(name, entry.content is :folder) })

  // Each of the others reaches the comparison, under some path.
  claim every name, entry in entries {
    @ignored.ignores(name, entry.content is :folder)
      or result.values().has(@content_of(name, entry, readings))
  }

  var kept = List<Masked>()
  for name, entry in entries {
    if @ignored.ignores(name, entry.content is :folder) { continue }
    kept.push(Masked {
      true_name: name,
      name: system.decode_file_name(@masked(system.raw_name_bytes(name))),
      content: @content_of(name, entry, readings),
    })
  }

  prove every name, entry in entries {
    @ignored.ignores(name, entry.content is :folder)
      or any file in kept { file.content == @content_of(name, entry, readings) }
  }

  pairing.files_of(kept)
}

fn Filter.content_of(self, name: Str, entry: Entry, readings: Readings) -> Content {
  // What a reader printed is used exactly if it exited with 0. With no masks, that's every byte.
  claim if readings.get(name) is some(reading) {
    if reading.ending is :exited(0) {
      result is :file(bytes) and (bytes == reading.printed or not @masks.is_empty())
    } else {
      result == :unreadable(reading.ending)
    }
  }

  if readings.get(name) is some(reading) {
    return if reading.has_failed() {
      :unreadable(reading.ending)
    } else {
      @file_of(reading.printed)
    }
  }

  match entry.content {
    :file(bytes) => @file_of(bytes)
    :folder => :folder
    :link(target) => :link(@masked(target))
    :pipe => :pipe
    :socket_or_device => :socket_or_device
  }
}

fn Filter.file_of(self, bytes: [u8]) -> Content {
  :file(if bytes.has(0) { copy bytes } else { @masked(bytes) })
}

fn Filter.masked(self, text: [u8]) -> List<u8> {
  var result = copy text
  for mask in @masks { result = masks.apply(mask, result) }
  result
}
