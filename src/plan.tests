import ./helpers { writes }
import ./progress { Trail }
import ./stages { Vocabulary }

test spread {
  100, 5 => [1, 26, 51, 75, 100]
  3, 5   => [1, 2, 3]
  9, 1   => [1]
  0, 5   => []
}

test "no point is chosen twice, and the last is never left out" (count: u8, wanted: u8) {
  chosen = spread(count, wanted)
  expect Set.of(chosen).size == min(count, wanted)
  expect chosen.all(number => 1 <= number <= count)
  if chosen.size > 1 { expect chosen.last() == Int(count) }
}

test "a rare stage gets its kill beside a busy one" {
  busy = Stage { action: :wrote, name: "ledger" }
  rare = Stage { action: :renamed, name: "bank" }
  expect kill_points(Map.of_pairs([(busy, 5000), (rare, 1)]), 2)
      .map(point => (point.stage, Int(point.occurrence)))
    == [(busy, 1), (busy, 2499), (busy, 2500), (busy, 2501), (busy, 2502), (busy, 5000), (rare, 1)]
}

fn chosen_in(action: stages.Action, count: Int, kills: KillCount) -> List<Int> {
  kill_points(Map.of_pairs([(Stage { action, name: "log" }, count)]), kills)
    .map(point => Int(point.occurrence))
}

test chosen_in {
  :wrote, 20, 5                => [1, 3, 4, 5, 6, 7, 8, 9, 10, 11, 12, 13, 14, 15, 16, 17, 18, 20]
  :wrote, 16, 3                => [1, 5, 6, 7, 8, 9, 10, 11, 12, 16]
  :wrote, 9, 2                 => [1, 3, 4, 5, 6, 9]
  :wrote, 7, 5                 => [1, 2, 3, 4, 5, 6, 7]
  :wrote, 9, 1                 => [1]
  :removed, 7, 2               => [1, 2, 3, 4, 5, 7]
  :printed, 7, 2               => [1, 7]
  :printed, 100, 5             => [1, 26, 51, 75, 100]
  :created, 3, Int.max_value() => [1, 2, 3]
}

fn after_write(name: Str, occurrence: Int) -> Aim {
  Aim { stage: Stage { action: :wrote, name }, among: :non_repeats, occurrence }
}

test "a recovery is killed first where it departs from the routine" {
  clean = writes(["log", "log", "journal", "ledger", "journal"])
  recovery = writes(["log", "log", "ledger", "journal", "ledger"])
  vocabulary = Vocabulary.learn(clean, clean)
  routine = Trail(vocabulary.stages_of(clean)).steps
  steps = Trail(vocabulary.stages_of(recovery)).steps
  passed = progress.aims(vocabulary.stages_of(recovery))
  expect recovery_aims(routine, steps, passed, 0).is_empty()
  expect recovery_aims(routine, steps, passed, 1) == [after_write("ledger", 1)]
  expect recovery_aims(routine, steps, passed, 3)
    == [after_write("ledger", 1), after_write("log", 1), after_write("ledger", 2)]
  expect recovery_aims(routine, steps, passed, 99).size == recovery.size
}

test "five kills or more reach every step of a short loop, however often it goes round" {
  steps = each(2..=4)
  wanted = each(5, 6, 7, 10, 50)
  for rounds in 1..=300 {
    // The stage may have other events too, such as the write of a heading.
    for others in 0..steps {
      chosen = spread(rounds * steps + others, wanted)
      expect Set.of(chosen.map(number => number % steps)).size == steps
    }
  }
}
