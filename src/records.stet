// Splits a file into records, and compares two lists of records with their counts.

// A line with its line end, so that a last line that was cut short differs from a whole one.
pub type Record = List<u8>

// A record that two files hold a different number of times.
pub data Mismatch { record: Record, expected: Size, found: Size }

pub fn split(contents: [u8]) -> List<Record> {
  // No byte is dropped or added, and a record never goes on past a line end.
  claim result.flat_map(record => record) == contents
  claim every record in result {
    record.size > 0 and every at in 0..record.size - 1 { record[at] != '\n' }
  }

  // Nor does one stop short of a line end, unless it's the last.
  claim every at in 0..result.size - 1 { result[at].last() == '\n' }

  var records = List<Record>(), record = List<u8>()
  for at, byte in contents {
    invariant records.flat_map(each => each) + record == contents[..at]
    invariant not record.has('\n')
    invariant every whole in records { whole.last() == '\n' }

    record.push(byte)
    if byte == '\n' { records.push(replace(edit record, [])) }
  }

  if not record.is_empty() { records.push(record) }
  records
}

pub spec fn copies(records: [Record], record: Record) -> Int {
  records.count(each => each == record)
}

spec fn mentions(listed: [Mismatch], record: Record) -> Bool {
  any mismatch in listed { mismatch.record == record }
}

fn count_each(records: [Record]) -> Map<Record, Size> {
  claim every record: Record { (result.get(record) else 0) == copies(records, record) }

  var counts = Map<Record, Size>()
  for at, record in records {
    invariant every other: Record { (counts.get(other) else 0) == copies(records[..at], other) }

    counts.get_or_insert(record, 0) += 1
  }

  counts
}

// Lists the reference's records first, in its order, and then those that it doesn't have.
pub fn mismatches(reference: [Record], actual: [Record]) -> List<Mismatch> {
  // Every record that was duplicated, lost or made up is listed.
  claim every record: Record {
    if copies(reference, record) != copies(actual, record) { mentions(result, record) }
  }

  // Nothing else is listed, and the counts are the true ones.
  claim every mismatch in result {
    mismatch.expected != mismatch.found
      and mismatch.expected == copies(reference, mismatch.record)
      and mismatch.found == copies(actual, mismatch.record)
  }

  expected_counts = count_each(reference)
  found_counts = count_each(actual)
  var listed = List<Mismatch>()
  for record, expected in expected_counts {
    invariant every done, count in expected_counts {
      _rest.has(done) or count == copies(actual, done) or mentions(listed, done)
    }

    found = found_counts.get(record) else 0
    if found != expected { listed.push(Mismatch { record, expected, found }) }
  }

  for record, found in found_counts {
    invariant every done, count in expected_counts {
      count == copies(actual, done) or mentions(listed, done)
    }

    invariant every done, count in found_counts {
      _rest.has(done) or count == 0 or expected_counts.has(done) or mentions(listed, done)
    }

    if found > 0 and not expected_counts.has(record) {
      listed.push(Mismatch { record, expected: 0, found })
    }
  }

  listed
}
