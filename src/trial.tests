import ./ending { Unstartable }
import ./fake_bench { Design, FakeBench, baseline_for, text_of }
import ./helpers { aim_at, point, run_with, wrote }
import ./reader { Reading }
import ./records { Mismatch }

fn tested(outcome: Outcome) -> Trial {
  :tested(trial, _) = outcome else panic("the kill missed")
  trial
}

test "a double payment is found, and its folders are preserved"
    with Bench = FakeBench { design: :pays_then_notes } {
  trial = tested(attempt(baseline_for(:pays_then_notes), 1, [aim_at(:wrote, "ledger", 2)]))
  expect trial.is_damaging
  expect trial.kills[0].last_message == "pay 1"
  expect trial.differences.map(difference => difference.change)
    == [:other_records([Mismatch { record: "pay 2\n", expected: 1, found: 2 }])]
  expect Bench.preserved[0].1.map(remains => text_of(remains.files, "ledger"))
    == ["pay 1\npay 2\n", "pay 1\npay 2\npay 2\npay 3\n"]
}

test "a trial isn't affected by the damage of the one before"
    with Bench = FakeBench { design: :notes_then_pays } {
  baseline = baseline_for(:notes_then_pays)
  expect tested(attempt(baseline, 1, [aim_at(:wrote, "done", 1)])).is_damaging
  expect not tested(attempt(baseline, 2, [aim_at(:wrote, "ledger", 1)])).is_damaging
  expect Bench.preserved.size == 1
}

test "a slow kill is credited to where it landed"
    with Bench = FakeBench { design: :pays_then_notes, delay: 1 } {
  trial = tested(attempt(baseline_for(:pays_then_notes), 1, [aim_at(:wrote, "ledger", 2)]))
  expect trial.kills.map(kill => kill.landed) == [point(:wrote, "done", 2)]
  expect not trial.is_damaging
}

test "a kill after completion, or at a point that never comes, isn't a trial"
    with Bench = FakeBench { design: :pays_then_notes, delay: 1 } {
  aim = each(aim_at(:printed, "pay #", 3), aim_at(:printed, "pay #", 4))
  expect attempt(baseline_for(:pays_then_notes), 1, [aim]) is :missed(_)
  expect Bench.run.calls.size == 1
}

test "a rerun that never ends is damage, even if the files match"
    with Bench = FakeBench { design: :hangs_on_lock } {
  baseline = Baseline { ..baseline_for(:hangs_on_lock), filter: Filter(["lock"], []) }
  trial = tested(attempt(baseline, 1, [aim_at(:wrote, "ledger", 3)]))
  expect trial.differences.is_empty() and trial.is_damaging
}

test "nothing runs if the sample couldn't be laid out"
    with Bench = FakeBench { design: :checks_ledger } {
  Bench.reset.answer_next(each(:failed(Trouble { message: "full" }), :canceled))
  expect attempt(baseline_for(:checks_ledger), 1, [aim_at(:wrote, "ledger", 1)]) fails Trouble {
    ..,
  }

  expect Bench.run never called
}

test "a recovery can be killed too, and both folders are preserved"
    with Bench = FakeBench { design: :pays_then_notes } {
  aims = [aim_at(:wrote, "done", 1), aim_at(:wrote, "ledger", 1)]
  trial = tested(attempt(baseline_for(:pays_then_notes), 1, aims))
  expect trial.kills.map(kill => kill.landed.aim()) == aims
  expect Bench.preserved[0].1.map(remains => text_of(remains.files, "ledger"))
    == ["pay 1\n", "pay 1\npay 2\n", "pay 1\npay 2\npay 2\npay 3\n"]
}

test "a recovery that completes doesn't count as interrupted"
    with Bench = FakeBench { design: :checks_ledger } {
  aims = [aim_at(:wrote, "ledger", 3), aim_at(:wrote, "ledger", 1)]
  expect attempt(baseline_for(:checks_ledger), 1, aims) is :missed(_)
}

test "a recovery isn't killed if the first kill landed in another stage"
    with Bench = FakeBench { design: :pays_then_notes, delay: 1 } {
  aims = [aim_at(:printed, "pay #", 1), aim_at(:wrote, "ledger", 1)]
  expect tested(attempt(baseline_for(:pays_then_notes), 1, aims)).kills.size == 1
}

test "damage isn't overlooked because the recovery ended before its own kill was due"
    with Bench = FakeBench { design: :pays_then_notes } {
  aims = [aim_at(:wrote, "ledger", 2), aim_at(:wrote, "ledger", 3)]
  trial = tested(attempt(baseline_for(:pays_then_notes), 1, aims))
  expect trial.is_damaging and trial.kills.map(kill => kill.landed.aim()) == aims[..1]
  expect Bench.preserved[0].1.map(remains => text_of(remains.files, "ledger"))
    == ["pay 1\npay 2\n", "pay 1\npay 2\npay 2\npay 3\n"]
}

test "the same payments in another order are damage exactly if order matters"
    with Bench = FakeBench { design: :checks_ledger } {
  order_matters = each(false, true)
  var baseline = Baseline { ..baseline_for(:checks_ledger), order_matters }
  baseline.reference["ledger"] = :file("pay 3\npay 2\npay 1\n")
  trial = tested(attempt(baseline, 1, [aim_at(:wrote, "ledger", 1)]))
  expect trial.differences == [Difference { path: "ledger", change: :reordered }]
  expect trial.is_damaging == order_matters
}

test "a double payment isn't dropped because the recovery's kill came late"
    with Bench = FakeBench { design: :pays_then_notes, jitter: [0, 99] } {
  aims = [aim_at(:wrote, "ledger", 2), aim_at(:wrote, "ledger", 1)]
  expect attempt(baseline_for(:pays_then_notes), 1, aims) is :in_doubt(stage, [_])
    and stage == aims[0].stage
}

test "a late kill leaves no doubt about a recovery that left the right files"
    with Bench = FakeBench { design: :checks_ledger, jitter: [0, 99] } {
  aims = [aim_at(:wrote, "ledger", 2), aim_at(:wrote, "ledger", 1)]
  expect attempt(baseline_for(:checks_ledger), 1, aims) is :missed(_)
}

fn unstartable() -> Bench.run {
  cause = Unstartable { program: "./pay", reason: "it's gone" }
  :ran(Run { ..run_with([]), ending: :not_started(cause) })
}

test "a command that can't start before any kill is refused, and isn't damage"
    with Bench = FakeBench { design: :checks_ledger } {
  Bench.run.answer_next(unstartable())
  expect attempt(baseline_for(:checks_ledger), 1, [aim_at(:wrote, "ledger", 1)]) fails Trouble {
    message: "can't run ./pay in a copy of the sample: it's gone",
  }

  expect Bench.preserved.is_empty()
}

test "a rerun that can't start is judged by the files, even if it was to be killed"
    with Bench = FakeBench { design: :checks_ledger } {
  aim = aim_at(:wrote, "ledger", 1)
  Bench.run.answer_next(:ran(Run { ..run_with([wrote("ledger")]), ending: :interrupted }))
  Bench.run.answer_next(unstartable())
  trial = tested(attempt(baseline_for(:checks_ledger), 1, List.filled(each(1, 2), aim)))
  expect trial.rerun_ending is :not_started(_) and trial.kills.size == 1
  expect trial.differences == [Difference { path: "ledger", change: :missing }]
  expect Bench.preserved.size == 1
}

// Compares only what the fake's reader for `wanted` prints of the ledger.
fn reading_for(wanted: Str, design: Design) -> Baseline {
  Baseline {
    ..baseline_for(design),
    filter: Filter(["done"], []),
    read_rules: ReadRules(["ledger={wanted}"]),
    reference: Map.of_pairs([("ledger", :file(concat([wanted, "\n"])))]),
  }
}

test "a double payment is damage exactly if the reader shows it, and the true files are preserved"
    with Bench = FakeBench { design: :pays_then_notes } {
  wanted = each("pay 1", "pay 2")
  trial = tested(attempt(reading_for(wanted, :pays_then_notes), 1, [aim_at(:wrote, "ledger", 2)]))
  expect trial.is_damaging == (wanted == "pay 2")
  for (_, remains) in Bench.preserved {
    expect text_of(remains[1].files, "ledger") == "pay 1\npay 2\npay 2\npay 3\n"
    expect remains[1].readings["ledger"].printed == "pay 2\npay 2\n".bytes
  }
}

test "a reader that prints the right records but fails is damage, or a doubt after a late kill"
    with Bench = FakeBench { design: :checks_ledger, jitter: [0, 99] } {
  ending: Ending = each(:exited(1), :crashed(11), :timed_out)
  Bench.read.answer_next(:got(Map.of_pairs([("ledger", Reading { ending, printed: "pay 2\n" })])))
  aims = List.filled(each(1, 2), aim_at(:wrote, "ledger", 1))
  outcome = attempt(reading_for("pay 2", :checks_ledger), 1, aims)
  if aims.size == 2 {
    expect outcome is :in_doubt(_, _)
  } else {
    expect tested(outcome).is_damaging
    expect tested(outcome).differences
      == [Difference { path: "ledger", change: :unreadable(ending) }]
  }
}

test "the tester's own failure to read ends the test, and isn't damage"
    with Bench = FakeBench { design: :checks_ledger } {
  Bench.read.answer_next(each(:failed(Trouble { message: "full" }), :canceled))
  expect attempt(reading_for("pay 2", :checks_ledger), 1, [
    aim_at(:wrote, "ledger", 1),
  ]) fails Trouble { .. }
  expect Bench.preserved.is_empty()
}

fn clearing(pattern: Text, design: Design) -> Baseline {
  Baseline { ..baseline_for(design), clearing: Clearing([pattern]) }
}

test "a stale lock does no damage if it's cleared, after a recovery's kill too"
    with Bench = FakeBench { design: :hangs_on_lock } {
  aims = List.filled(each(1, 2), aim_at(:wrote, "ledger", 1))
  trial = tested(attempt(clearing("lock", :hangs_on_lock), 1, aims))
  expect not trial.is_damaging and trial.kills.size == aims.size
}

test "a lock is cleared even if the kill landed in another stage"
    with Bench = FakeBench { design: :hangs_on_lock, delay: 1 } {
  aims = List.filled(2, aim_at(:wrote, "ledger", 1))
  trial = tested(attempt(clearing("lock", :hangs_on_lock), 1, aims))
  expect not trial.is_damaging and trial.kills.size == 1
}

test "a preserved folder still has what was cleared, and the rerun's files aren't cleared"
    with Bench = FakeBench { design: :pays_then_notes } {
  aims = [aim_at(:wrote, "done", 1), aim_at(:wrote, "done", 2)]
  expect tested(attempt(clearing("done", :pays_then_notes), 1, aims)).is_damaging
  expect Bench.preserved[0].1.map(remains => text_of(remains.files, "done"))
    == ["pay 1\n", "pay 1\npay 2\n", "pay 1\npay 2\npay 3\n"]
}

test "nothing is cleared after a recovery that ended before its kill"
    with Bench = FakeBench { design: :checks_ledger, jitter: [0, 99] } {
  aims = [aim_at(:wrote, "ledger", 1), aim_at(:wrote, "ledger", each(1, 9))]
  expect attempt(clearing("ledger", :checks_ledger), 1, aims) is :missed([_])
  expect Bench.clear.calls.size == 1
}

test "a lock that can't be cleared ends the test before any rerun"
    with Bench = FakeBench { design: :hangs_on_lock } {
  Bench.clear.answer_next(each(:failed(Trouble { message: "denied" }), :canceled))
  aims = [aim_at(:wrote, "ledger", 1)]
  expect attempt(clearing("lock", :hangs_on_lock), 1, aims) fails Trouble { .. }
  expect Bench.run.calls.size == 1 and Bench.preserved.is_empty()
}
