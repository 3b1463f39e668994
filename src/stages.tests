import ./batch { Run }
import ./clean_runs { establish }
import ./fake_bench { FakeBench }
import ./helpers { request, run_with, said, text_files, writes, wrote }
import ./observer { Move }
import ./snapshot { Entry, Snapshot }
import ./trial { Bench }

with Bench = FakeBench { design: :checks_ledger }

fn names(subject: Str, action: Action) -> List<Text> {
  names_of(Event { action, subject }).map(name => name.text)
}

test names {
  "paid ann 1200", :printed  => ["*", "paid *", "paid ann #"]
  "done", :printed           => ["*", "done"]
  "out/2027/a.b.csv", :wrote => ["*", "out/*", "out/#/*", "out/#/*.csv", "out/#/a.b.csv"]
  "out.d/lock", :created     => ["*", "out.d/*", "out.d/lock"]
}

fn Vocabulary.count(self, events: [Event]) -> Map<Stage, Int> { count(@stages_of(events)) }

fn stage_counts(first_run: [Event], second_run: [Event]) -> List<(Text, Int)> {
  Vocabulary.learn(first_run, second_run).count(first_run).map((stage, size) => (stage.name, size))
}

test "events that differ only in their numbers share a stage" {
  first_run = [said("began at 09:15"), wrote("ledger"), said("paid 1"), said("paid 2")]
  second_run = [said("began at 09:16"), wrote("ledger"), said("paid 1"), said("paid 2")]
  expect stage_counts(first_run, second_run) == [("began at #:#", 1), ("ledger", 1), ("paid #", 2)]
}

test "a temporary file is known by what stays the same in its name" {
  first_run = [wrote("out/xKq.tmp"), wrote("tmp.aaa/part"), wrote("out/a.csv")]
  second_run = [wrote("out/Pzz.tmp"), wrote("tmp.bbb/part"), wrote("out/a.csv")]
  expect stage_counts(first_run, second_run) == [("out/*.tmp", 1), ("*", 1), ("out/a.csv", 1)]
}

test "a file or a message for each employee makes one stage" {
  employees: List<Text> = ["ann", "bo", "cy", "di", "ed", "flo", "gus", "hal", "ida"]
  run = employees.flat_map(name => [wrote("slips/{name}.txt"), wrote("a.csv"), said("paid {name}")])
  expect stage_counts(run, run) == [("slips/*.txt", 9), ("a.csv", 9), ("paid *", 9)]
}

test "any run's events each fall in one stage" (first_run: List<Event>, later_run: List<Event>) {
  expect Vocabulary.learn(first_run, first_run).count(later_run).values().sum() == later_run.size
}

// The stages that come of two clean runs with these events, from a sample that has these names.
fn vocabulary_of(sample: [Text], first: [Event], second: [Event]) -> Vocabulary {
  files: Snapshot = Map.of(sample, name => (copy name, Entry { content: :file([]) }))
  for events in [first, second] {
    Bench.run.answer_next(:ran(run_with(events + [Event { action: :created, subject: "done" }])))
    Bench.look.answer_next(:found(text_files([("done", "")])))
  }

  establish(files, request()).0.vocabulary
}

// Names that crowd each kind of wildcard.
type Layout = slips | in_folder | extensions | bare | folders | dated
type Staff = Size where it <= 45
data Crowd { layout: Layout, size: Staff }
type Crowds = List<Crowd> where it.size <= 3

fn names_in(crowds: [Crowd], prefix: Str) -> List<Text> {
  crowds.flat_map(crowd => List.filled_by(crowd.size, at => {
    name = "{prefix}{"x".repeat(at)}"
    match crowd.layout {
      :slips => "{name}.csv"
      :in_folder => "out/{name}.csv"
      :extensions => "slip.{name}"
      :bare => name
      :folders => "{name}/slip.csv"
      :dated => "{name}-2026.csv"
    }
  }))
}

test "neither new files nor the sample's cost the other kind a stage of its own" (
  old_crowds: Crowds,
  new_crowds: Crowds,
) {
  old_names = names_in(old_crowds, "old") + ["ledger.csv", "out/ledger.csv"]
  new_names = names_in(new_crowds, "new") + ["total.csv", "out/total.csv"]

  // Last year's slips are in the sample too, but the batch leaves them alone.
  last_year = new_names.filter(name => name.contains("2026")).map(name => name.replace("26", "25"))
  sample = old_names + last_year
  both = writes(old_names + new_names)
  together = vocabulary_of(sample, both, both)
  for events in [writes(old_names), writes(new_names)] {
    alone = vocabulary_of(sample, events, events)
    for event in events {
      stage = alone.stage_of(event)
      if not stage.name.contains("*") { expect together.stage_of(event) == stage }
    }
  }
}

test "names that differ only in numbers share a stage, whichever of them came with the sample" {
  events = writes(
    ["slip-1.csv", "slip-2.csv"] + names_in([Crowd { layout: :slips, size: each(0, 9) }], "a")
  )
  vocabulary = vocabulary_of([each("slip-1.csv", "slip-2.csv")], events, events)
  expect vocabulary.stage_of(events[0]) == vocabulary.stage_of(events[1])
}

// The stages of a batch that makes the changes `before`, renames open to closed, and then makes
// those `after`. Its sample has the file open/bal.csv, which ends up changed.
fn stages_around_rename(before: [Event], after: [Event]) -> List<(Text, Int)> {
  run = Run {
    ..run_with(before + [Event { action: :renamed, subject: "closed" }] + after),
    moves: [Move { from: "open", to: "closed", events_before: before.size }],
  }

  for _ in 0..2 {
    Bench.run.answer_next(:ran(run))
    Bench.look.answer_next(:found(text_files([("closed/bal.csv", "100")])))
  }

  baseline = establish(text_files([("open/bal.csv", "0")]), request()).0
  baseline.event_counts.map((stage, size) => (stage.name, size))
}

test "a file of the sample's keeps its stage in a renamed folder, whether or not its write is seen" {
  slips = names_in([Crowd { layout: :slips, size: 9 }], "closed/slip")
  expect stages_around_rename([], writes(slips) + each(writes([]), writes(["closed/bal.csv"])))
    == [("closed", 1), ("closed/*.csv", 9), ("closed/bal.csv", 1)]
}

test "a write to the file that had its final name before doesn't stand in for an unseen one" {
  expect stages_around_rename(writes(["closed/bal.csv"]), [])
    == [("closed/bal.csv", 1), ("closed", 1), ("closed/bal.csv", 1)]
}

// Where a random part can be in a temporary file's path.
table Pattern | before: Str | after: Str {
  stem        | ""          | ".tmp"
  nested      | "slips/"    | ".tmp"
  extension   | "slip."     | ""
  folder      | "slips/"    | "/part"
}

// The random part, with true for a digit and false for a letter.
type Shape = [Bool; 3]
type Shapes = List<Shape> where it.size <= 30

// No two runs have the same name, since they don't have the same digit.
fn temporaries(pattern: Pattern, shapes: [Shape], digit: Str) -> List<Event> {
  writes(shapes.map(shape => {
    part = shape.map(is_digit => if is_digit { copy digit } else { "e" }).join("")
    "{pattern.before}{part}{digit}{pattern.after}"
  }))
}

test "names that are seen to be random share one stage, and cost no steady name its own" (
  pattern: Pattern,
  common: Shapes,
  more: Shapes,
) {
  steady = writes(["total.tmp", "week-7.tmp", "slips/total.tmp", "slips/week-7.tmp"])
  odd = writes(["{pattern.before}fee{pattern.after}"])
  (first_odd, second_odd) = each((odd, writes([])), (writes([]), odd))
  first = temporaries(pattern, common + more, "1") + first_odd
  second = temporaries(pattern, common, "2") + second_odd
  vocabulary = vocabulary_of([], first + steady, second + steady)

  later = temporaries(pattern, common + more, "3")
  expect vocabulary.count(first + second + later).size == 1
  expect vocabulary.count(steady).keys().map(stage => stage.name)
    == ["total.tmp", "week-#.tmp", "slips/total.tmp", "slips/week-#.tmp"]
}

test "a number may change from run to run, in a name that has no random ones beside it" {
  first = [said("run 1"), said("run x")] + writes(["run-1.log", "3fa.tmp", "day-1.tmp"])
  second = [said("run 2")] + writes(["run-2.log", "b.tmp", "day-2.tmp"])
  expect vocabulary_of([], first, second).count(first).keys().map(stage => stage.name)
    == ["run #", "run *", "run-#.log", "*.tmp"]
}

test "random new names don't cost a file of the sample its stage, though each run picks another" {
  first = writes(["book-1.csv", "3fa.csv"])
  vocabulary = vocabulary_of(["book-1.csv", "book-2.csv"], first, writes(["book-2.csv", "b.csv"]))
  expect vocabulary.stage_of(first[0]).name == "book-#.csv"
}
