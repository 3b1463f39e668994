import ./helpers { point, said, wrote }

fn names(subject: Str, action: Action) -> List<Text> {
  names_of(Event { action, subject }).map(name => name.text)
}

test names {
  "paid ann 1200", :printed  => ["*", "paid *", "paid ann #"]
  "done", :printed           => ["*", "done"]
  "out/2027/a.b.csv", :wrote => ["*", "out/*", "out/#/*", "out/#/*.csv", "out/#/a.b.csv"]
  "out.d/lock", :created     => ["*", "out.d/*", "out.d/lock"]
}

fn stage_counts(first_run: [Event], second_run: [Event]) -> List<(Text, Int)> {
  Vocabulary.learn(first_run, second_run)
    .count(first_run)
    .map((stage, count) => (stage.name, count))
}

test "events that differ only in their numbers share a stage" {
  first_run = [said("began at 09:15"), wrote("ledger"), said("paid 1"), said("paid 2")]
  second_run = [said("began at 09:16"), wrote("ledger"), said("paid 1"), said("paid 2")]
  expect stage_counts(first_run, second_run) == [("began at #:#", 1), ("ledger", 1), ("paid #", 2)]
}

test "a temporary file is known by what stays the same in its name" {
  first_run = [wrote("out/xKq.tmp"), wrote("tmp.aaa/part"), wrote("out/a.csv")]
  second_run = [wrote("out/Pzz.tmp"), wrote("tmp.bbb/part"), wrote("out/a.csv")]
  expect stage_counts(first_run, second_run) == [("out/*.tmp", 1), ("*", 1), ("out/a.csv", 1)]
}

test "a file or a message for each employee makes one stage" {
  employees: List<Text> = ["ann", "bo", "cy", "di", "ed", "flo", "gus", "hal", "ida"]
  run = employees.flat_map(name => [wrote("slips/{name}.txt"), wrote("a.csv"), said("paid {name}")])
  expect stage_counts(run, run) == [("slips/*.txt", 9), ("a.csv", 9), ("paid *", 9)]
}

test "the last point counts only its own stage's events" {
  run = [wrote("a"), wrote("b"), wrote("a")]
  vocabulary = Vocabulary.learn(run, run)
  expect vocabulary.points(run).last() == point(:wrote, "a", 2)
  expect vocabulary.points([]).is_empty()
}

test "any run's events each fall in one stage" (first_run: List<Event>, later_run: List<Event>) {
  expect Vocabulary.learn(first_run, first_run).count(later_run).values().sum() == later_run.size
}

test "a trigger is due from its point on" {
  run = [wrote("a"), wrote("b"), wrote("a"), wrote("b")]
  var trigger = Trigger(Vocabulary.learn(run, run), point(:wrote, "a", 2))
  expect not trigger.is_due(run[..1])
  expect not trigger.is_due(run[..2])
  expect trigger.is_due(run)
}

type Act = pay | note | say

test "a kill that comes at once lands on its aim, whichever point that is" (acts: List<Act>) {
  run = acts.map(act => if act is :say { said("pay") } else { wrote("{act}") })
  vocabulary = Vocabulary.learn(run, run)
  points = vocabulary.points(run)
  for at, aim in if each(false, true) { vocabulary.aims(run) } else { points } {
    var trigger = Trigger(vocabulary, aim)
    expect not trigger.is_due(run[..at])
    expect trigger.is_due(run[..at + 1])
    expect vocabulary.points(run[..at + 1]).last() == points[at]
  }
}
