// Finds how the files that a rerun left differ from those of an uninterrupted run.
import ./ending { Ending }
import ./records { Mismatch, Record, copies }

pub type Content =
  | file(List<u8>)      // its bytes, or what its reader printed
  | unreadable(Ending)  // a file whose reader failed
  | folder
  | link(List<u8>)
  | pipe
  | socket_or_device

// What is compared: each path's content, without modes and times.
pub type Files = Map<Text, Content>

pub type Change =
  | missing
  | extra
  | replaced  // It's another kind of thing, or a link that leads elsewhere.
  | unreadable(Ending)
  | other_bytes(expected_size: Size, found_size: Size)
  | other_records(List<Mismatch>)
  | reordered

pub data Difference { path: Text, change: Change }

pub fn Difference.is_damage(self, order_matters: Bool) -> Bool {
  order_matters or @change is not :reordered
}

// A file that couldn't be read isn't known to be the same as anything.
spec fn same_bytes(expected: Content, found: Content) -> Bool {
  expected == found and found is not :unreadable(_)
}

// Whether two contents are the same, or are text files that have each record equally often.
pub spec fn same_records(expected: Content, found: Content) -> Bool {
  if expected is :file(left) and found is :file(right) {
    left == right
      or (not left.has(0) and every record: Record {
        copies(records.split(left), record) == copies(records.split(right), record)
      })
  } else {
    same_bytes(expected, found)
  }
}

fn change_between(expected: Content, found: Content) -> Change? {
  claim (result is none) == same_bytes(expected, found)
  claim if found is :unreadable(ending) { result == :unreadable(ending) }
  claim (result is none | some(:reordered)) == same_records(expected, found)

  if found is :unreadable(ending) { return :unreadable(ending) }
  if expected == found { return none }
  (:file(left), :file(right)) = (expected, found) else return :replaced

  // A file with a zero byte isn't text, so its lines mean nothing.
  if left.has(0) { return :other_bytes(left.size, right.size) }

  mismatches = records.mismatches(records.split(left), records.split(right))
  if mismatches.is_empty() { :reordered } else { :other_records(mismatches) }
}

// No file was lost or left over, and each has the reference's records.
pub spec fn has_same_records(reference: Files, actual: Files) -> Bool {
  (every path, expected in reference {
    actual.get(path) is some(found) and same_records(expected, found)
  }) and every path, _ in actual { reference.has(path) }
}

// No file was lost or left over, and each has the reference's bytes.
pub spec fn has_same_bytes(reference: Files, actual: Files) -> Bool {
  (every path, expected in reference {
    actual.get(path) is some(found) and same_bytes(expected, found)
  }) and every path, _ in actual { reference.has(path) }
}

// What a rerun has to leave.
pub spec fn is_intact(reference: Files, actual: Files, order_matters: Bool) -> Bool {
  if order_matters {
    has_same_bytes(reference, actual)
  } else {
    has_same_records(reference, actual)
  }
}

pub fn differences(reference: Files, actual: Files) -> List<Difference> {
  // Any difference other than the order is listed as more than that.
  claim if result.all(difference => difference.change is :reordered) {
    has_same_records(reference, actual)
  }

  claim result.is_empty() == has_same_bytes(reference, actual)

  // There are no false alarms.
  claim if has_same_records(reference, actual) {
    result.all(difference => difference.change is :reordered)
  }

  claim every difference in result {
    reference.get(difference.path) != actual.get(difference.path)
      or actual.get(difference.path) is some(:unreadable(_))
  }

  // A file that couldn't be read is listed as that, or else as left over.
  claim every path, _ in reference {
    if actual.get(path) is some(:unreadable(ending)) {
      result.has(Difference { path, change: :unreadable(ending) })
    }
  }

  claim every path, _ in actual {
    reference.has(path) or result.has(Difference { path, change: :extra })
  }

  var listed = List<Difference>()
  for path, expected in reference {
    found = actual.get(path) else {
      listed.push(Difference { path, change: :missing })
      continue
    }

    if change_between(expected, found) is some(change) { listed.push(Difference { path, change }) }
  }

  for path, _ in actual {
    if not reference.has(path) { listed.push(Difference { path, change: :extra }) }
  }

  listed
}
