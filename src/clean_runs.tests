import ./batch { Ending }
import ./campaign
import ./fake_bench { Design, FakeBench }
import ./filter { ReadOption }
import ./helpers { run_with, said, text_files, writes, wrote }
import ./observer { Move }
import ./reader { Reading }
import ./snapshot { Entry }
import ./stages { Event }

with Bench = FakeBench { design: :checks_ledger }

fn request(order_matters: Bool = false, timeout: Duration? = none) -> Request {
  Request { filter: Filter(["*.log"], []), order_matters, timeout }
}

// The first line of the refusal, or none if the clean runs are accepted.
fn refusal(asked: Request, sample: Snapshot = Map()) -> Text? {
  _ = establish(sample, asked) catch e { return e.message.lines()[0] }
  none
}

test "a trial gets ten times a clean run and 10s, unless the user has set a limit" {
  expect establish(Snapshot(), request()).0.time_limit == 20s
  expect establish(Snapshot(), request(timeout: 3s)).0.time_limit == 3s
}

test "clean runs that differ only in their order are refused exactly if order matters" {
  order_matters = each(false, true)
  Bench.look.answer_next(:found(text_files([("ledger", "pay 3\npay 2\npay 1\n")])))
  expect (refusal(request(order_matters)) is not none) == order_matters
}

test "clean runs that differ in a record's count are refused" {
  Bench.look.answer_next(:found(text_files([("ledger", "pay 1\npay 2\npay 3\npay 3\n")])))
  expect refusal(request()) is some(line) and line.starts_with("two uninterrupted runs left")
}

test "a batch that changes only ignored files is refused" {
  Bench.look.answer_next(:found(text_files([("run.log", "began\n")])))
  expect refusal(request()) is some(line) and line.starts_with("the batch changed none")
}

test "the stages come from the clean run in which more was seen" {
  events = List.filled(7, wrote("ledger"))
  seen = each(1, 7)
  Bench.run.answer_next(:ran(run_with(events[..seen])))
  Bench.look.answer_next(:found(text_files([("ledger", "pay 1\npay 2\npay 3\n")])))

  // The fake's own run, which is the second, has 3 writes and 3 messages.
  baseline = establish(Snapshot(), request()).0
  expect baseline.vocabulary.count(baseline.events).values() == [max(seen, 3), 3]
}

test "a file change that only the shorter clean run made has its stage too" {
  Bench.run.answer_next(:ran(run_with([wrote("ledger"), Event { action: :removed, subject: "a" }])))
  Bench.look.answer_next(:found(text_files([("ledger", "pay 1\npay 2\npay 3\n")])))
  expect establish(Snapshot(), request()).0.events.any(event => event.action is :removed)
}

type BatchFile = ledger | done | lock | batch

test "whichever files can't be watched, a pass takes a kill after a change to each that's left" (
  design: Design,
  hidden: List<BatchFile>,
) with Bench = FakeBench { design, unwatched: hidden.map(file => "{file}") } {
  baseline = establish(Snapshot(), request()).0
  results = campaign.run(baseline, campaign.Effort { kills: 3, recovery_kills: 0 })
  hit = results.trials.map(tested => tested.kills[0].last_event.subject)
  if results.verdict() is :safe { expect baseline.reference.all((path, _) => hit.has(path)) }
  if design is :checks_ledger {
    expect (results.verdict() is :safe) == not hidden.has(:ledger)
  }
}

fn reading(reads: [ReadOption] = ["ledger=pay"], timeout: Duration? = none) -> Request {
  Request { filter: Filter([], [], reads), order_matters: false, timeout }
}

const paid = Reading { ending: :exited(0), printed: "pay 1\n" }
const unpaid = Reading { ending: :exited(0), printed: "" }

fn ledger_reads_as(first: Reading, sample: Reading, second: Reading) {
  for answer in [first, sample, second] {
    Bench.read.answer_next(:got(Map.of_pairs([("ledger", answer)])))
  }
}

test "a trial's reader gets ten times the slowest after a clean run and 10s, or the user's limit" {
  (first, second) = each((3s, 5s), (5s, 3s))
  timeout: Duration? = each(none, 7s)
  ledger_reads_as(
    first: Reading { ..paid, took: first },
    sample: Reading { ..unpaid, took: 6s },
    second: Reading { ..paid, took: second },
  )

  baseline = establish(Snapshot(), reading(timeout: timeout)).0
  expect baseline.reading_time_limit == (timeout else 60s)
  expect baseline.time_limit == (timeout else 20s)
}

test "a reader that fails after either clean run is refused, with its last ten lines of errors" {
  errors = List.filled_by(12, at => "{at + 1}\n").join("")
  broken = Reading { ending: :exited(4), printed: "", errors: errors.bytes }
  (first, second) = each((broken, paid), (paid, broken))
  ledger_reads_as(first, sample: unpaid, second: second)
  expect establish(Snapshot(), reading()) fails Trouble {
    message: "ledger can't be read: its reader exited with 4\n  3\n  4\n  5\n  6\n  7\n  8\n  9\n  10\n  11\n  12",
  }
}

test "a file of the sample with the reference's records is unchanged, unless its reader failed" {
  ending: Ending = each(:exited(0), :exited(1), :crashed(11), :timed_out)
  ledger_reads_as(first: paid, sample: Reading { ..paid, ending }, second: paid)
  refused = refusal(reading(), text_files([("ledger", "other bytes")]))
  if ending is :exited(0) {
    expect refused is some(line) and line.starts_with("the batch changed none")
  } else {
    expect refused is none
  }
}

test "clean runs with the same bytes are refused if their readers print other records" {
  ledger_reads_as(first: paid, sample: unpaid, second: Reading {
    ..paid,
    printed: "pay 1\npay 1\n",
  })

  expect refusal(reading()) is some(line) and line.starts_with("two uninterrupted runs left")
}

test "a --read with no file or no records is refused for that, even if nothing changed" {
  expect refusal(reading(["ledger=pay", "*.db=pay"])) == "--read *.db gave no records"
  Bench.read.answer_next(:got(Map.of_pairs([("ledger", unpaid)])))
  expect refusal(reading()) == "--read ledger gave no records"
}

// The stages that come of two clean runs with these events, from a sample that has these names.
fn vocabulary_of(sample: [Text], first: [Event], second: [Event]) -> Vocabulary {
  files: Snapshot = Map.of(sample, name => (copy name, Entry { content: :file([]) }))
  for events in [first, second] {
    Bench.run.answer_next(:ran(run_with(events + [Event { action: :created, subject: "done" }])))
    Bench.look.answer_next(:found(text_files([("done", "")])))
  }

  establish(files, request()).0.vocabulary
}

// Names that crowd each kind of wildcard.
type Layout = slips | in_folder | extensions | bare | folders | dated
type Staff = Size where it <= 45
data Crowd { layout: Layout, size: Staff }
type Crowds = List<Crowd> where it.size <= 3

fn names_in(crowds: [Crowd], prefix: Str) -> List<Text> {
  crowds.flat_map(crowd => List.filled_by(crowd.size, at => {
    name = "{prefix}{"x".repeat(at)}"
    match crowd.layout {
      :slips => "{name}.csv"
      :in_folder => "out/{name}.csv"
      :extensions => "slip.{name}"
      :bare => name
      :folders => "{name}/slip.csv"
      :dated => "{name}-2026.csv"
    }
  }))
}

test "neither new files nor the sample's cost the other kind a stage of its own" (
  old_crowds: Crowds,
  new_crowds: Crowds,
) {
  old_names = names_in(old_crowds, "old") + ["ledger.csv", "out/ledger.csv"]
  new_names = names_in(new_crowds, "new") + ["total.csv", "out/total.csv"]

  // Last year's slips are in the sample too, but the batch leaves them alone.
  last_year = new_names.filter(name => name.contains("2026")).map(name => name.replace("26", "25"))
  sample = old_names + last_year
  both = writes(old_names + new_names)
  together = vocabulary_of(sample, both, both)
  for events in [writes(old_names), writes(new_names)] {
    alone = vocabulary_of(sample, events, events)
    for event in events {
      stage = alone.stage_of(event)
      if not stage.name.contains("*") { expect together.stage_of(event) == stage }
    }
  }
}

test "names that differ only in numbers share a stage, whichever of them came with the sample" {
  events = writes(
    ["slip-1.csv", "slip-2.csv"] + names_in([Crowd { layout: :slips, size: each(0, 9) }], "a")
  )
  vocabulary = vocabulary_of([each("slip-1.csv", "slip-2.csv")], events, events)
  expect vocabulary.stage_of(events[0]) == vocabulary.stage_of(events[1])
}

// The stages of a batch that makes the changes `before`, renames open to closed, and then makes
// those `after`. Its sample has the file open/bal.csv, which ends up changed.
fn stages_around_rename(before: [Event], after: [Event]) -> List<(Text, Int)> {
  run = Run {
    ..run_with(before + [Event { action: :renamed, subject: "closed" }] + after),
    moves: [Move { from: "open", to: "closed", events_before: before.size }],
  }

  for _ in 0..2 {
    Bench.run.answer_next(:ran(run))
    Bench.look.answer_next(:found(text_files([("closed/bal.csv", "100")])))
  }

  baseline = establish(text_files([("open/bal.csv", "0")]), request()).0
  baseline.vocabulary.count(baseline.events).map((stage, count) => (stage.name, count))
}

test "a file of the sample's keeps its stage in a renamed folder, whether or not its write is seen" {
  slips = names_in([Crowd { layout: :slips, size: 9 }], "closed/slip")
  expect stages_around_rename([], writes(slips) + each(writes([]), writes(["closed/bal.csv"])))
    == [("closed", 1), ("closed/*.csv", 9), ("closed/bal.csv", 1)]
}

test "a write to the file that had its final name before doesn't stand in for an unseen one" {
  expect stages_around_rename(writes(["closed/bal.csv"]), [])
    == [("closed/bal.csv", 1), ("closed", 1), ("closed/bal.csv", 1)]
}

// Where a random part can be in a temporary file's path.
table Pattern | before: Str | after: Str {
  stem        | ""          | ".tmp"
  nested      | "slips/"    | ".tmp"
  extension   | "slip."     | ""
  folder      | "slips/"    | "/part"
}

// The random part, with true for a digit and false for a letter.
type Shape = [Bool; 3]
type Shapes = List<Shape> where it.size <= 30

// No two runs have the same name, since they don't have the same digit.
fn temporaries(pattern: Pattern, shapes: [Shape], digit: Str) -> List<Event> {
  writes(shapes.map(shape => {
    part = shape.map(is_digit => if is_digit { copy digit } else { "e" }).join("")
    "{pattern.before}{part}{digit}{pattern.after}"
  }))
}

test "names that are seen to be random share one stage, and cost no steady name its own" (
  pattern: Pattern,
  common: Shapes,
  more: Shapes,
) {
  steady = writes(["total.tmp", "week-7.tmp", "slips/total.tmp", "slips/week-7.tmp"])
  odd = writes(["{pattern.before}fee{pattern.after}"])
  (first_odd, second_odd) = each((odd, writes([])), (writes([]), odd))
  first = temporaries(pattern, common + more, "1") + first_odd
  second = temporaries(pattern, common, "2") + second_odd
  vocabulary = vocabulary_of([], first + steady, second + steady)

  later = temporaries(pattern, common + more, "3")
  expect vocabulary.count(first + second + later).size == 1
  expect vocabulary.count(steady).keys().map(stage => stage.name)
    == ["total.tmp", "week-#.tmp", "slips/total.tmp", "slips/week-#.tmp"]
}

test "a number may change from run to run, in a name that has no random ones beside it" {
  first = [said("run 1"), said("run x")] + writes(["run-1.log", "3fa.tmp", "day-1.tmp"])
  second = [said("run 2")] + writes(["run-2.log", "b.tmp", "day-2.tmp"])
  expect vocabulary_of([], first, second).count(first).keys().map(stage => stage.name)
    == ["run #", "run *", "run-#.log", "*.tmp"]
}

test "random new names don't cost a file of the sample its stage, though each run picks another" {
  first = writes(["book-1.csv", "3fa.csv"])
  vocabulary = vocabulary_of(["book-1.csv", "book-2.csv"], first, writes(["book-2.csv", "b.csv"]))
  expect vocabulary.stage_of(first[0]).name == "book-#.csv"
}
