import ./helpers { aim_at, point, points_of, said, wrote }

test "the last point counts only its own stage's events" {
  run = [wrote("a"), wrote("b"), wrote("a")]
  vocabulary = Vocabulary.learn(run, run)
  expect last_point(vocabulary.stages_of(run)) == point(:wrote, "a", 2)
  expect last_point([]) is none
}

test "a trigger is due from its point on" {
  run = [wrote("a"), wrote("b"), wrote("a"), wrote("b")]
  var trigger = Trigger(Vocabulary.learn(run, run), aim_at(:wrote, "a", 2))
  expect not trigger.is_due(run[..1])
  expect not trigger.is_due(run[..2])
  expect trigger.is_due(run)
}

type Act = pay | note | say

test "a kill that comes at once lands on its aim, whichever point that is" (acts: List<Act>) {
  run = acts.map(act => if act is :say { said("pay") } else { wrote("{act}") })
  vocabulary = Vocabulary.learn(run, run)
  passed = vocabulary.stages_of(run)
  points = points_of(vocabulary, run)
  for at, aim in if each(false, true) { aims(passed) } else { points.map(place => place.aim()) } {
    var trigger = Trigger(vocabulary, aim)
    expect not trigger.is_due(run[..at])
    expect trigger.is_due(run[..at + 1])
    expect last_point(passed[..at + 1]) == points[at]
  }
}
