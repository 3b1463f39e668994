fn split_text(text: Str) -> List<Text> { split(text).map(record => record.utf8_lossy()) }

test split_text {
  ""           => []
  "a\n\nb\r\n" => ["a\n", "\n", "b\r\n"]
  "a\nb"       => ["a\n", "b"]
}

fn counts(reference: Str, actual: Str) -> List<(Text, Int, Int)> {
  mismatches(split(reference), split(actual))
    .map(mismatch => (mismatch.record.utf8_lossy(), Int(mismatch.expected), Int(mismatch.found)))
}

test counts {
  "ann\nbo\n", "bo\nann\n"          => []
  "ann\nbo\n", "ann\nann\nbo\n"     => [("ann\n", 1, 2)]
  "ann\nann\nbo\n", "ann\nbo\nbo\n" => [("ann\n", 2, 1), ("bo\n", 1, 2)]
  "ann\nbo\n", "anann\nbo\n"        => [("ann\n", 1, 0), ("anann\n", 0, 1)]
  "ann\n", "ann"                    => [("ann\n", 1, 0), ("ann", 0, 1)]
}

type Name = ann | bo | cy

test "two files match exactly when their sorted lines do" (left: List<Name>, right: List<Name>) {
  left_lines = left.map(name => "{name}\n")
  right_lines = right.map(name => "{name}\n")
  found = counts(left_lines.join(""), right_lines.join(""))
  expect found.is_empty() == (left_lines.sorted() == right_lines.sorted())
  expect Set.of(found.map(row => row.0)).size == found.size
}
