import ./ending { Ending }
import ./helpers { printing, text_files }
import ./reader { Reading }
import ./report

test "ignored files are left out" {
  entries = text_files([("a.csv", ""), ("a.log", ""), ("old/b.log", ""), ("tmp/c", "")])
  expect Filter(["*.log", "tmp/"], []).apply(entries, Map()).keys() == ["a.csv"]
}

test "a second file whose name differs only in a masked number isn't hidden" {
  entries = text_files([("bank-0915", "ann,12 at 0915"), ("bank-0916", "")])
  expect Filter([], ["bank-#", "at #"]).apply(entries, Map())
    == Map.of_pairs([("bank-#", :file("")), ("bank-# (2)", :file("ann,12 at #"))])
}

test "with no options, every name and content is compared as it is" (
  entries: List<snapshot.Content>,
) {
  names: List<Text> = [".hidden", "a.log", "tmp", "tmp/12", system.decode_file_name([0xff, '7'])]
  var files = Files(), listed = Snapshot()
  for at, content in entries.first_items(names.size) {
    files[names[at]] = match content {
      :file(bytes) => :file(bytes)
      :folder => :folder
      :link(target) => :link(target)
      :pipe => :pipe
      :socket_or_device => :socket_or_device
    }

    listed[names[at]] = Entry { content }
  }

  expect Filter([], []).apply(listed, Map()) == files
}

test "a mask applies to a link's target, but not to a file that isn't text" {
  entries: Snapshot = Map.of_pairs([
    ("db", Entry { content: :file("\0 12") }),
    ("latest", Entry { content: :link("bank-12") }),
  ])
  expect Filter([], ["#"]).apply(entries, Map())
    == Map.of_pairs([("db", :file("\0 12")), ("latest", :link("bank-#"))])
}

data Payment { employee: Employee, cents: Cents, time: u16 }
type Employee = ann | bo
type Cents = Int where 9 <= it <= 10

fn masked_ledger(payments: [Payment]) -> Files {
  lines = payments.map(paid => "{paid.employee} {paid.cents} at {paid.time}\n")
  Filter(["*.log"], ["at #"]).apply(text_files([("ledger", lines.join(""))]), Map())
}

fn amounts(payments: [Payment]) -> List<(Text, Int)> {
  payments.map(paid => ("{paid.employee}", Int(paid.cents))).sorted()
}

test "masking the time hides no payment that was doubled, lost or changed" (
  due: List<Payment>,
  others: List<Payment>,
) {
  later = due.reversed().map(paid => Payment { ..paid, time: paid.time +% 1 })
  paid = each(others, later, later + later.first_items(1), later.first_items(1))
  is_damaged = compare.differences(masked_ledger(due), masked_ledger(paid))
    .any(difference => difference.is_damage(order_matters: false))
  expect is_damaged == (amounts(due) != amounts(paid))
}

test "the same slips under other masked numbers are no difference" {
  filter = Filter([], ["slip-#"])
  reference = text_files([("slip-8", "ann\n"), ("slip-9", "bo\n")])
  later = text_files([("slip-10", "bo\n"), ("slip-9", "ann\n")])
  expect compare.differences(filter.apply(reference, Map()), filter.apply(later, Map())).is_empty()
}

test "a masked name for each of 60,000 employees takes no longer than other names" {
  var slips = Snapshot()
  for number in 0..60_000 { slips["slip-{number}"] = Entry { content: :file([]) } }
  expect Filter([], ["slip-#"]).apply(slips, Map()).size == slips.size
}

// A folder of slips, each of which has a line for each of its employees.
type SlipFolder = List<List<Employee>>

fn masked_tree(folders: [SlipFolder]) -> Files {
  var entries = Snapshot()
  for run, slips in folders {
    entries["run-{run}"] = Entry { content: :folder }
    for number, slip in slips {
      text = slip.map(employee => "{employee}\n").join("")
      entries["run-{run}/slip-{number}"] = Entry { content: :file(copy text.bytes) }
    }
  }

  Filter([], ["-#"]).apply(entries, Map())
}

fn without_numbers(folders: [SlipFolder], order_matters: Bool) -> List<List<List<Text>>> {
  folders
    .map(
      slips => slips
        .map(slip => {
          lines = slip.map(employee => "{employee}")
          if order_matters { lines } else { lines.sorted() }
        })
        .sorted()
    )
    .sorted()
}

test "trees with masked names match exactly if they'd be the same with other numbers" (
  due: List<SlipFolder>,
  others: List<SlipFolder>,
) {
  order_matters = each(false, true)
  renumbered = due.reversed().map(slips => slips.reversed())
  reordered = renumbered.map(slips => slips.map(slip => slip.reversed()))

  // The first folder's last slip goes in the second folder.
  var moved = copy due
  if moved.size > 1 and moved[0].pop() is some(slip) { moved[1].push(slip) }

  found = each(others, renumbered, reordered, moved)
  is_damaged = compare.differences(masked_tree(due), masked_tree(found))
    .any(difference => difference.is_damage(order_matters))
  expect is_damaged
    == (without_numbers(due, order_matters) != without_numbers(found, order_matters))
}

// Every file has the same bytes, which aren't text.
fn as_read(filter: Filter, files: [(Str, Reading)]) -> Files {
  readings: Readings = Map.of(files, ((name, reading)) => (copy name, copy reading))
  filter.apply(text_files(files.map(file => (file.0, "\0"[..]))), readings)
}

fn findings(filter: Filter, due: [(Str, Reading)], found: [(Str, Reading)]) -> List<Text> {
  compare.differences(as_read(filter, due), as_read(filter, found))
    .flat_map(difference => report.difference_lines(difference))
}

test "what a reader prints is compared just as a file with those bytes is" (printed: List<u8>) {
  filter = Filter([], ["#"])
  expect as_read(filter, [("db-7", Reading { ending: :exited(0), printed })])
    == filter.apply(Map.of_pairs([("db-7", Entry { content: :file(printed) })]), Map())
}

fn after_reader(ending: Ending) -> List<Text> {
  findings(
    Filter([], []),
    [("db", printing("ann\n"))],
    [("db", Reading { ending, printed: "ann\n" })],
  )
}

test after_reader {
  :exited(0)   => []
  :exited(4)   => ["db can't be read: its reader exited with 4"]
  :crashed(11) => ["db can't be read: its reader died of signal 11"]
  :timed_out   => ["db can't be read: its reader didn't finish within the time limit (see --timeout)"]
}

test "a left-over file whose reader fails is only left over, even beside one with the same masked name" {
  torn = Reading { ending: :exited(1), printed: "" }
  found: List<(Str, Reading)> = [("db-1", torn), ("db-2", printing("ann\n"))]
  expect findings(Filter([], ["#"]), [("db-9", printing("ann\n"))], found)
    == ["db-# (2) is left over: an uninterrupted run doesn't leave it"]
}
