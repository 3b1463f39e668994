import ./helpers { printing, text_files }
import ./snapshot { Entry }

test has_both_sides {
  "a=b"  => true
  "a=="  => true
  "a"    => false
  "a="   => false
  "=a=b" => false
}

test "only regular files are read, --ignore wins, and then the first --read that matches" {
  var entries = text_files([("a.db", ""), ("a.db-wal", ""), ("b.db", ""), ("c", ""), ("out/d", "")])
  entries["folder.db"] = Entry { content: :folder }
  entries["link.db"] = Entry { content: :link("a.db") }
  entries["pipe.db"] = Entry { content: :pipe }
  rules = ReadRules(["a.*=x=1 first", "*.db=second", "out/=third"])
  expect rules.jobs(Filter(["*-wal"], []), entries) == [
    Job { path: "a.db", reader: "x=1 first" },
    Job { path: "b.db", reader: "second" },
    Job { path: "out/d", reader: "third" },
  ]
}

test "files are read in byte order of path, which isn't a listing's" {
  names: List<Text> = ["B", "a.db", "a/db", system.decode_file_name([0x80]), "é"]
  entries = Map.of(names.reversed(), name => (name, Entry { content: :file([]) }))
  expect ReadRules(["*=cat"]).jobs(Filter([], []), entries).map(job => job.path) == names
}

fn without_records(reads: [ReadOption]) -> Text? {
  readings: Readings = Map.of_pairs([("a.db", printing("")), ("b.db", printing("\n"))])
  ReadRules(reads).pattern_without_records(readings)
}

test without_records {
  ["*.db=cat"]             => none
  ["*.db=cat", "*.gz=cat"] => "*.gz"
  ["*.db=cat", "b.db=cat"] => "b.db"
  ["*.db=cat", "*.db=cat"] => "*.db"
  ["a.db=cat", "*.db=cat"] => "a.db"
}
