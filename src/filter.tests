import ./snapshot { Entry }

fn masked(mask: Mask, text: Str) -> Text { apply_mask(mask, text).utf8_lossy() }

test masked {
  "#:#:#", "ann,1200,09:15:02\n"        => "ann,1200,#:#:#\n"
  "##:##", "9:15 and 10:20"             => "##:## and ##:##"
  "pid #", "pid 7, pid x, paid 7, pid " => "pid #, pid x, paid 7, pid "
  "#:#", "12:"                          => "12:"
}

test "a mask never adds or removes a record" (text: List<u8>) {
  expect apply_mask("#", text).count(byte => byte == '\n') == text.count(byte => byte == '\n')
}

fn text_files(pairs: [(Str, Str)]) -> Snapshot {
  Map.of(pairs, ((name, text)) => (copy name, Entry { content: :file(copy text.bytes) }))
}

test "ignored files are left out" {
  entries = text_files([("a.csv", ""), ("a.log", ""), ("old/b.log", ""), ("tmp/c", "")])
  expect Filter(["*.log", "tmp/"], []).apply(entries).keys() == ["a.csv"]
}

test "a second file whose name differs only in a masked number isn't hidden" {
  entries = text_files([("bank-0915", "ann,12 at 0915"), ("bank-0916", "")])
  expect Filter([], ["bank-#", "at #"]).apply(entries)
    == Map.of_pairs([("bank-#", :file("ann,12 at #")), ("bank-# (2)", :file(""))])
}
