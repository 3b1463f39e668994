import io
import system { FakeDisk, FileTime }

with Fs, Disk, FileInfo, FileControl = FakeDisk.new()

fn every_kind() -> Snapshot {
  modified = FileTime.from_seconds(1_700_000_000, 5)
  Map.of_pairs([
    ("in", Entry { content: :folder, mode: 0o555, modified }),
    ("in/hours.csv", Entry { content: :file("ann,40\n"), mode: 0o400, modified }),
    ("in/none", Entry { content: :folder, mode: 0o700, modified }),
    ("latest", Entry { content: :link("in/hours.csv"), mode: 0o777, modified }),
    ("pay.sh", Entry { content: :file(""), mode: 0o755, modified }),
    ("queue", Entry { content: :pipe, mode: 0o640, modified }),
    ("same.sh", Entry { content: :file(""), mode: 0o755, modified, hard_link_to: "pay.sh" }),
  ])
}

test "a copy has the same contents, modes, times and links" {
  write_folder("copy", every_kind())
  expect read_folder("copy") == every_kind()
}

test "a copy is never written over older files" {
  write_folder("copy", every_kind())
  expect write_folder("copy", Snapshot()) fails io.Error { reason: :exists, .. }

  remove_folder("copy")
  write_folder("copy", Snapshot())
  expect read_folder("copy").is_empty()
}

test "a link that leaves the folder can't be copied" {
  var entries = every_kind()
  expect first_uncopyable(entries) is none
  entries["ledger"] = Entry { content: :link("/srv/ledger") }
  expect first_uncopyable(entries) == "ledger"
}

test may_lead_outside {
  "a", "b/c"           => false
  "a/b/c", "./../../d" => false
  "a/b", "../../d"     => true
  "a", ".."            => true
  "a/b", "c/../d"      => true
  "a", "/etc"          => true
}
