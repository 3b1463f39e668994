// These try the bench's files on a fake disk. The scripts in test/ run real batches on it.
import file_details
import system { FakeDisk }
import ./compare { Difference }
import ./helpers { point, wrote }
import ./reader { Reading }
import ./snapshot { Entry }
import ./trial { Kill }

with Fs, Disk, FileInfo, FileControl = FakeDisk.new()

fn with_ledger(text: Str) -> Snapshot {
  Map.of_pairs([
    ("out", Entry { content: :folder, mode: 0o555 }),
    ("out/ledger", Entry { content: :file(copy text.bytes), mode: 0o400 }),
  ])
}

fn new_bench(has_readers: Bool = false) -> DiskBench {
  io.make_folders("report/running")
  batch = Batch { program: "pay", arguments: [], area: "report/running", pace: :usual }
  desk = Desk { area: "report/running", cpus: [0] }
  DiskBench { batch, desk, sample: with_ledger(""), report_folder: "report", has_readers }
}

fn trial_with(kills: Size) -> Trial {
  kill = Kill {
    landed: point(:wrote, "out/ledger", 1),
    is_on_aim: true,
    last_event: wrote("out/ledger"),
    last_message: none,
  }

  Trial {
    number: 7,
    kills: List.filled(kills, kill),
    rerun_ending: :exited(0),
    differences: [Difference { path: "slip", change: :missing }],
    is_damaging: true,
  }
}

// Each run leaves its own name in the ledger, and prints it.
fn remains_of(names: [Text]) -> List<Remains> {
  names.map(name => Remains { files: with_ledger(name), output: concat([name, "\r\n"]) })
}

fn expect_preserved(names: [Text]) {
  folder: Path = "report/trial-007"
  logs = names.map(name => "{name}.log")
  expect io.list_names(folder) == (names + logs + ["differences.txt"]).sorted()
  for name in names {
    log = "{name}.log"
    expect snapshot.read_folder("{folder}/{name}") == with_ledger(name)
    expect io.read_text("{folder}/{log}") == "{name}\n"
  }

  expect io.read_text("{folder}/differences.txt").ends_with("slip is missing\n")
}

test "each run's own files and output are preserved under its name" {
  names: List<Text> =
    each(["after-kill-1", "after-rerun"], ["after-kill-1", "after-kill-2", "after-rerun"])
  expect new_bench().preserve(trial_with(kills: names.size - 1), remains_of(names)) is :done
  expect_preserved(names)
}

test "wherever the disk fails, a trial is either preserved whole or not called preserved" {
  bench = new_bench()
  names: List<Text> = ["after-kill-1", "after-rerun"]
  Fs.failing_changes = [each(0..40)]
  answer = bench.preserve(trial_with(kills: 1), remains_of(names))
  Fs.failing_changes = []
  if answer is :done { expect_preserved(names) } else { expect answer is :failed(_) }
}

test "wherever the disk fails, a trial that's called preserved has all that its readers printed" {
  bench = new_bench(has_readers: true)
  var remains = remains_of(["after-kill-1", "after-rerun"])
  remains[1].readings = Map.of_pairs([
    ("db", Reading { ending: :exited(1), printed: "ann\r\n", errors: "torn\n" }),
    ("out/may/db", Reading { ending: :exited(0), printed: "bo\n", errors: "slow\n" }),
  ])

  failing_change = each(0..=80)
  Fs.failing_changes = [failing_change]
  answer = bench.preserve(trial_with(kills: 1), remains)
  Fs.failing_changes = []
  if failing_change == 80 { expect answer is :done }
  if answer is :done {
    expect io.read_text("report/trial-007/records/db") == "ann\r\n"
    expect io.read_text("report/trial-007/records/out/may/db") == "bo\n"
    expect io.read_text("report/trial-007/readers.log") == "torn\nslow\n"
  }
}

// Does what a killed batch might, in its folder and beside it.
fn make_a_mess() {
  file_details.chmod("report/running/work/out/ledger", 0o600)
  file_details.append("report/running/work/out/ledger", "ann\n", 0o600)
  file_details.chmod("report/running/work/out", 0)
  io.save("report/running/work/lock", "")
  file_details.chmod("report/running/work", 0o555)
  snapshot.write_folder("report/running/beside", with_ledger("bo\n"))
}

test "a reset leaves the sample's files and nothing else" {
  bench = new_bench()
  expect bench.reset() is :done
  make_a_mess()
  expect bench.look() is :found(mess) and mess.keys() == ["lock", "out", "out/ledger"]

  expect bench.reset() is :done
  expect bench.look() == :found(with_ledger(""))
  expect io.list_names("report/running") == ["work"]
}

test "wherever the disk fails, a reset either leaves the sample's files or says that it failed" {
  bench = new_bench()
  expect bench.reset() is :done
  make_a_mess()
  Fs.failing_changes = [each(0..30)]
  answer = bench.reset()
  Fs.failing_changes = []
  if answer is :done {
    expect bench.look() == :found(with_ledger(""))
  } else {
    expect answer is :failed(_)
  }
}

test "wherever the disk fails, a clearing either deletes all that it's given or says that it failed" {
  bench = new_bench()
  expect bench.reset() is :done
  io.save("report/running/work/lock", "")
  io.save("report/running/work/slip", "")
  failing_change = each(0..=10)
  Fs.failing_changes = [failing_change]
  answer = bench.clear(["lock", "out", "out/ledger"])
  Fs.failing_changes = []
  expect (answer is :done) == (io.list_names("report/running/work") == ["slip"])
  if failing_change == 0 { expect answer is :failed(_) }
  if failing_change == 10 { expect answer is :done }
}

test "a link that a run leaves is removed, and not what it leads to" {
  bench = new_bench()
  snapshot.write_folder("elsewhere", with_ledger("ann\n"))
  expect bench.reset() is :done
  file_details.make_symlink("/here/elsewhere", "report/running/link")
  file_details.make_symlink("/here/elsewhere/out", "report/running/work/link")
  expect bench.reset() is :done
  expect snapshot.read_folder("elsewhere") == with_ledger("ann\n")
}
