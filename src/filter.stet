// Takes out of a snapshot what rightly varies from run to run, such as logs and timestamps.
import glob
import system
import ./compare { Files }
import ./snapshot { Content, Snapshot }

// Text in which each # stands for a run of digits.
pub type Mask = Text where it.contains("#"), "needs a # to stand for a number"

pub type Filter { ignored: glob.Gitignore, masks: List<Mask> }

// `ignored` holds patterns as in a .gitignore file.
pub fn Filter.new(ignored: [Text], masks: [Mask]) -> Filter {
  Filter { ignored: glob.parse_gitignore(ignored.join("\n")), masks: copy masks }
}

pub fn Filter.apply(self, entries: Snapshot) -> Files {
  // Only an ignored file is left out, and masks never make two files into one.
  claim result.size
    == entries.count((name, entry) => { not @ignored.ignores(name, entry.content is :folder) })

  var files = Files()
  for name, entry in entries {
    if @ignored.ignores(name, entry.content is :folder) { continue }

    // If two names differ only in masked numbers, both stay, since one may be a duplicate.
    masked_name = system.decode_file_name(@masked(system.raw_name_bytes(name)))
    var path = copy masked_name, number = 1
    while files.has(path) {
      number += 1
      path = "{masked_name} ({number})"
    }

    files[path] = match entry.content {
      :file(bytes) if not bytes.has(0) => :file(@masked(bytes))
      :link(target) => :link(@masked(target))
      else => entry.content
    }
  }

  files
}

fn Filter.masked(self, text: [u8]) -> List<u8> {
  var result = copy text
  for mask in @masks { result = apply_mask(mask, result) }
  result
}

// Replaces each match of `mask` with the mask itself.
pub fn apply_mask(mask: Mask, text: [u8]) -> List<u8> {
  var masked = List<u8>(), at = 0
  while at < text.size {
    if match_end(mask, text, at) is some(end) {
      masked.extend(mask)
      at = end
    } else {
      masked.push(text[at])
      at += 1
    }
  }

  masked
}

const digits = ascii_set("0123456789")

fn match_end(mask: Mask, text: [u8], start: Size) -> Size? {
  var at = start
  for index, wanted in mask.bytes {
    byte = try text.get(at)
    if wanted != '#' {
      if byte != wanted { return none }
      at += 1
      continue
    }

    // A number is taken whole, and `####` means the same as `#`.
    if not byte.is_digit() or (index == 0 and at > 0 and text[at - 1].is_digit()) { return none }
    if mask.get(index + 1) != '#' { at = text.skip(at, digits) }
  }

  at
}
