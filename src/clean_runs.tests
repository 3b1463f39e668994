import ./campaign
import ./ending { Ending }
import ./fake_bench { Design, FakeBench }
import ./helpers { request, run_with, text_files, wrote }
import ./read_rules { ReadOption }
import ./reader { Reading }
import ./stages { Event }

with Bench = FakeBench { design: :checks_ledger }

// The first line of the refusal, or none if the clean runs are accepted.
fn refusal(asked: Request, sample: Snapshot = Map()) -> Text? {
  _ = establish(sample, asked) catch e { return e.message.lines()[0] }
  none
}

test "a trial gets ten times a clean run and 10s, unless the user has set a limit" {
  expect establish(Snapshot(), request()).0.time_limit == 20s
  expect establish(Snapshot(), request(timeout: 3s)).0.time_limit == 3s
}

test "clean runs that differ only in their order are refused exactly if order matters" {
  order_matters = each(false, true)
  Bench.look.answer_next(:found(text_files([("ledger", "pay 3\npay 2\npay 1\n")])))
  expect (refusal(request(order_matters)) is not none) == order_matters
}

test "clean runs that differ in a record's count are refused" {
  Bench.look.answer_next(:found(text_files([("ledger", "pay 1\npay 2\npay 3\npay 3\n")])))
  expect refusal(request()) is some(line) and line.starts_with("two uninterrupted runs left")
}

test "a batch that changes only ignored files is refused" {
  Bench.look.answer_next(:found(text_files([("run.log", "began\n")])))
  expect refusal(request()) is some(line) and line.starts_with("the batch changed none")
}

test "the stages come from the clean run in which more was seen" {
  events = List.filled(7, wrote("ledger"))
  seen = each(1, 7)
  Bench.run.answer_next(:ran(run_with(events[..seen])))
  Bench.look.answer_next(:found(text_files([("ledger", "pay 1\npay 2\npay 3\n")])))

  // The fake's own run, which is the second, has 3 writes and 3 messages.
  expect establish(Snapshot(), request()).0.event_counts.values() == [max(seen, 3), 3]
}

test "a file change that only the shorter clean run made has its stage too" {
  Bench.run.answer_next(:ran(run_with([wrote("ledger"), Event { action: :removed, subject: "a" }])))
  Bench.look.answer_next(:found(text_files([("ledger", "pay 1\npay 2\npay 3\n")])))
  expect establish(Snapshot(), request()).0.event_counts.any((stage, _) => stage.action is :removed)
}

type BatchFile = ledger | done | lock | batch

test "whichever files can't be watched, a pass takes a kill after a change to each that's left" (
  design: Design,
  hidden: List<BatchFile>,
) with Bench = FakeBench { design, unwatched: hidden.map(file => "{file}") } {
  baseline = establish(Snapshot(), request()).0
  results = campaign.run(baseline, campaign.Effort { kills: 3, recovery_kills: 0 })
  hit = results.trials.map(tested => tested.kills[0].last_event.subject)
  if results.verdict() is :safe { expect baseline.reference.all((path, _) => hit.has(path)) }
  if design is :checks_ledger {
    expect (results.verdict() is :safe) == not hidden.has(:ledger)
  }
}

fn reading(reads: [ReadOption] = ["ledger=pay"], timeout: Duration? = none) -> Request {
  Request { ..request(timeout: timeout), read_rules: ReadRules(reads) }
}

const paid = Reading { ending: :exited(0), printed: "pay 1\n" }
const unpaid = Reading { ending: :exited(0), printed: "" }

fn ledger_reads_as(first: Reading, sample: Reading, second: Reading) {
  for answer in [first, sample, second] {
    Bench.read.answer_next(:got(Map.of_pairs([("ledger", answer)])))
  }
}

test "a trial's reader gets ten times the slowest after a clean run and 10s, or the user's limit" {
  (first, second) = each((3s, 5s), (5s, 3s))
  timeout: Duration? = each(none, 7s)
  ledger_reads_as(
    first: Reading { ..paid, took: first },
    sample: Reading { ..unpaid, took: 6s },
    second: Reading { ..paid, took: second },
  )

  baseline = establish(Snapshot(), reading(timeout: timeout)).0
  expect baseline.reading_time_limit == (timeout else 60s)
  expect baseline.time_limit == (timeout else 20s)
}

test "a reader that fails after either clean run is refused, with its last ten lines of errors" {
  errors = List.filled_by(12, at => "{at + 1}\n").join("")
  broken = Reading { ending: :exited(4), printed: "", errors: errors.bytes }
  (first, second) = each((broken, paid), (paid, broken))
  ledger_reads_as(first, sample: unpaid, second: second)
  expect establish(Snapshot(), reading()) fails Trouble {
    message: "ledger can't be read: its reader exited with 4\n  3\n  4\n  5\n  6\n  7\n  8\n  9\n  10\n  11\n  12",
  }
}

test "a file of the sample with the reference's records is unchanged, unless its reader failed" {
  ending: Ending = each(:exited(0), :exited(1), :crashed(11), :timed_out)
  ledger_reads_as(first: paid, sample: Reading { ..paid, ending }, second: paid)
  refused = refusal(reading(), text_files([("ledger", "other bytes")]))
  if ending is :exited(0) {
    expect refused is some(line) and line.starts_with("the batch changed none")
  } else {
    expect refused is none
  }
}

test "clean runs with the same bytes are refused if their readers print other records" {
  ledger_reads_as(first: paid, sample: unpaid, second: Reading {
    ..paid,
    printed: "pay 1\npay 1\n",
  })

  expect refusal(reading()) is some(line) and line.starts_with("two uninterrupted runs left")
}

test "a --read with no file or no records is refused for that, even if nothing changed" {
  expect refusal(reading(["ledger=pay", "*.db=pay"])) == "--read *.db gave no records"
  Bench.read.answer_next(:got(Map.of_pairs([("ledger", unpaid)])))
  expect refusal(reading()) == "--read ledger gave no records"
}
