import io
import system { FakeDisk, FileTime }

with Fs, Disk, FileInfo, FileControl = FakeDisk.new()

fn every_kind() -> Snapshot {
  modified = FileTime.from_seconds(1_700_000_000, 5)
  Map.of_pairs([
    ("in", Entry { content: :folder, mode: 0o555, modified }),
    ("in/hours.csv", Entry { content: :file("ann,40\n"), mode: 0o400, modified }),
    ("in/none", Entry { content: :folder, mode: 0o700, modified }),
    ("latest", Entry { content: :link("in/hours.csv"), mode: 0o777, modified }),
    ("pay.sh", Entry { content: :file(""), mode: 0o755, modified }),
    ("queue", Entry { content: :pipe, mode: 0o640, modified }),
    ("same.sh", Entry { content: :file(""), mode: 0o755, modified, hard_link_to: "pay.sh" }),
  ])
}

test "a copy has the same contents, modes, times and links" {
  write_folder("copy", every_kind())
  expect read_folder("copy") == every_kind()
}

test "a copy is never written over older files" {
  write_folder("copy", every_kind())
  expect write_folder("copy", Snapshot()) fails io.Error { reason: :exists, .. }

  remove_path("copy")
  write_folder("copy", Snapshot())
  expect read_folder("copy").is_empty()
}

// The fake disk holds a file's owner to its mode, as a real one does an ordinary user.
fn nested(outer: Mode, inner: Mode, file: Mode) -> Snapshot {
  Map.of_pairs([
    ("a", Entry { content: :folder, mode: outer }),
    ("a/b", Entry { content: :folder, mode: inner }),
    ("a/b/ledger", Entry { content: :file("ann\n"), mode: file }),
    ("same", Entry { content: :file("ann\n"), mode: file, hard_link_to: "a/b/ledger" }),
  ])
}

test "whatever its modes, a folder can be copied, read without changing them, and removed" {
  entries = nested(
    outer: each(0, 0o300, 0o600, 0o555),
    inner: each(0, 0o555, 0o755),
    file: each(0, 0o200, 0o444),
  )
  top_mode = each(0, 0o555)
  write_folder("copy", entries)
  file_details.chmod("copy", top_mode)
  expect read_own_folder("copy") == entries
  expect file_details.metadata("copy", follow: false)?.mode == top_mode

  // This is what root would find there now.
  Fs.ignores_modes = true
  expect read_folder("copy") == entries
  Fs.ignores_modes = false

  remove_path("copy")
  expect not io.exists("copy")
}

// Removing an entry changes its folder's time.
fn without_times(entries: Snapshot) -> List<(Text, Content, Mode)> {
  entries.map((name, entry) => (name, entry.content, entry.mode))
}

test "whatever its modes, a folder is removed with all that's in it, and a file's other name stays" {
  file = each(0, 0o444)
  write_folder("copy", nested(outer: each(0, 0o300, 0o555, 0o755), inner: each(0, 0o555), file))
  remove_entries("copy", ["a", "a/b", "a/b/ledger"])
  expect without_times(read_own_folder("copy")) == [("same", :file("ann\n"), file)]
}

test "an entry of any kind is removed alone, and a link isn't followed" {
  var entries = every_kind()
  entries["in"].mode = 0o755
  entries["to folder"] = Entry { content: :link("in"), mode: 0o777 }
  entries["to nothing"] = Entry { content: :link("nobody"), mode: 0o777 }
  name: Text = each("in/hours.csv", "in/none", "latest", "queue", "to folder", "to nothing")
  write_folder("copy", entries)
  remove_entries("copy", [name])
  entries.retain((other, _) => other != name)
  expect without_times(read_folder("copy")) == without_times(entries)
}

test "a folder that stays isn't opened to remove what's in it" {
  entries = nested(outer: 0o755, inner: each(0, 0o555), file: 0o644)
  write_folder("copy", entries)
  expect remove_entries("copy", ["a/b/ledger"]) fails io.Error { reason: :denied, .. }
  expect read_own_folder("copy") == entries
}

test "a closed folder is no obstacle if there's nothing to remove" {
  write_folder("copy", every_kind())
  file_details.chmod("copy", 0)
  remove_entries("copy", [])
}

test "an entry is removed from a folder that can be written but not listed" {
  write_folder("copy", nested(outer: 0o100, inner: 0o300, file: 0o644))
  remove_entries("copy", ["a/b/ledger"])
  expect read_own_folder("copy").map((name, entry) => (name, entry.mode))
    == [("a", 0o100), ("a/b", 0o300), ("same", 0o644)]
}

test "a sample with an unreadable part is refused, and not opened or read in part" {
  write_folder("sample", each(nested(0o755, 0o300, 0o644), nested(0o755, 0o755, 0o200)))
  expect read_folder("sample") fails io.Error { reason: :denied, .. }
}

test "a link that leaves the folder can't be copied" {
  var entries = every_kind()
  expect first_uncopyable(entries) is none
  entries["ledger"] = Entry { content: :link("/srv/ledger") }
  expect first_uncopyable(entries) == "ledger"
}

test may_lead_outside {
  "a", "b/c"           => false
  "a/b/c", "./../../d" => false
  "a/b", "../../d"     => true
  "a", ".."            => true
  "a/b", "c/../d"      => true
  "a", "/etc"          => true
}
