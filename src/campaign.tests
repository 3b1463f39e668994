import ./fake_bench { Delay, Design, FakeBench, baseline_for }
import ./helpers { aim_at, baseline_of, points_of }
import ./script_bench { ScriptBench }
import ./stages { Event, Vocabulary }
import ./trial { Bench }

fn run_on(design: Design, recovery_kills: Size = 0) -> Results {
  run(baseline_for(design), Effort { kills: 5, recovery_kills })
}

fn verdicts(results: Results) -> List<(Text, RowVerdict)> {
  results.event_counts.map((stage, _) => (stage.name, results.verdict_in([stage])))
}

test "a safe batch is safe in every stage" with Bench = FakeBench { design: :checks_ledger } {
  results = run_on(:checks_ledger)
  expect verdicts(results) == [("ledger", :safe), ("pay #", :safe)]
  expect results.trials.size == 6 and results.missed_kills == 0
}

test "only the stage between paying and noting is dangerous, however slow the kills"
    with Bench = FakeBench { design: :pays_then_notes, delay: each(0..3) } {
  expect verdicts(run_on(:pays_then_notes))
    == [("ledger", :dangerous), ("done", :safe), ("pay #", :safe)]
}

test "if every kill comes too late, nothing is called safe"
    with Bench = FakeBench { design: :checks_ledger, delay: 99 } {
  results = run_on(:checks_ledger)
  expect results.trials.is_empty() and results.verdict() is :untested
  expect results.missed_kills == 6 * max_attempts
}

test "a batch that only a second kill can damage is found"
    with Bench = FakeBench { design: :forgets_in_recovery } {
  expect run_on(:forgets_in_recovery).verdict() is :safe
  damaging =
    run_on(:forgets_in_recovery, recovery_kills: 3).trials.filter(tested => tested.is_damaging)
  expect not damaging.is_empty() and damaging.all(tested => tested.kills.size == 2)
}

test "killing a safe batch's recoveries raises no false alarm"
    with Bench = FakeBench { design: :checks_ledger, delay: each(0..3) } {
  expect run_on(:checks_ledger, recovery_kills: 3).verdict() is :safe
}

test "a batch doesn't pass if no kill landed after one of its file changes"
    with Bench = FakeBench { design: :checks_ledger } {
  var results = run_on(:checks_ledger)
  results.event_counts[Stage { action: :printed, name: "goodbye" }] = 1
  expect results.verdict() is :safe
  results.event_counts[Stage { action: :removed, name: "lock" }] = 1
  expect results.verdict() is :untested
}

test "a batch with a session of its own never passes, and any damage is still found" (
  design: Design,
  delay: Delay,
) with Bench = FakeBench { design, delay } {
  usual = run_on(design, recovery_kills: 3)
  baseline = Baseline { ..baseline_for(design), has_other_session: true }
  results = run(baseline, Effort { kills: 5, recovery_kills: 3 })
  expect results.trials == usual.trials
  expect results.verdict() == if usual.verdict() is :dangerous { :dangerous } else { :inexact }
}

test "however late each kill is, every trial that the bench saw reaches the results" (
  design: Design,
  jitter: List<Delay>,
) with Bench = FakeBench { design, jitter: jitter.map(delay => Size(delay)) } {
  results = run_on(design, recovery_kills: 3)
  expect results.trials.size + results.missed_kills == Bench.reset.calls.size
  expect results.trials.filter(tested => tested.is_damaging) == Bench.preserved.map(kept => kept.0)
  expect (results.verdict() is :dangerous) == not Bench.preserved.is_empty()
  if design is :checks_ledger { expect Bench.preserved.is_empty() }
}

test "a trial that was meant to have two kills still counts if it had one"
    with Bench = FakeBench { design: :pays_then_notes, delay: 1 } {
  var results = Results { event_counts: Map() }
  aims = [aim_at(:printed, "pay #", 1), aim_at(:wrote, "ledger", 1)]
  results.try_aims(baseline_for(:pays_then_notes), aims, (_, _) => {})
  expect results.trials_in([Stage { action: :wrote, name: "ledger" }]).size == max_attempts
  expect results.verdict() is :dangerous
}

// One thing that a scripted batch does.
table Act | action: stages.Action | subject: Str {
  pay     | :wrote                | "ledger"
  note    | :wrote                | "done"
  lock    | :created              | "lock"
  unlock  | :removed              | "lock"
  say     | :printed              | "paid"
}

type Acts = List<Act> where it.size <= 12
type FewKills = Size where it <= 8

fn events_of(acts: [Act]) -> List<Event> {
  acts.map(act => Event { action: act.action, subject: act.subject })
}

type SomeKills = Size where 2 <= it <= 6
type LoopSize = Size where 1 <= it <= 20
type Staff = Size where 1 <= it <= 25
type FewWrites = Size where it <= 5

test "a kill lands after each step of a loop that fills the row, whatever the number of staff" (
  kills: SomeKills,
  loop_size: LoopSize,
  staff: Staff,
  heading: FewWrites,
  footer: FewWrites,
) {
  row_size = 4 * (kills - 1)
  steps = min(loop_size, row_size)
  loop_end = heading + steps * staff
  count = loop_end + footer
  first = (count - row_size) / 2 + 1
  if count > row_size and (first <= heading or first + row_size - 1 > loop_end) { return }

  clean = events_of(List.filled(count, Act.pay))
  with Bench = ScriptBench { clean, recovery: [] } {
    results = run(baseline_of(clean), Effort { kills, recovery_kills: 0 })
    in_loop = results.trials
      .map(tested => tested.kills[0].landed.occurrence)
      .filter(number => heading < number <= loop_end)
    expect Set.of(in_loop.map(number => number % steps)).size == steps
  }
}

// Whether the run has this message, or this file change straight after the file change `before`.
fn takes(run: [Point], before: Stage?, stage: Stage) -> Bool {
  if stage.action is :printed { return run.any(other => other.stage == stage) }
  changes = run.map(other => other.stage).filter(other => other.action is not :printed)
  List.filled_by(changes.size, at => (changes.get(at - 1), changes[at])).has((before, stage))
}

// Each point at which the recovery first takes a step of its own, and the file change before it.
fn own_steps(clean: [Act], recovery: [Event]) -> List<(Point, Stage?)> {
  vocabulary = Vocabulary.learn(events_of(clean), events_of(clean))
  points = points_of(vocabulary, recovery)
  routine = points_of(vocabulary, events_of(clean))
  var own = List<(Point, Stage?)>()
  for at, step in points {
    before = points[..at].last_where(other => other.stage.action is not :printed)?.stage
    if not takes(routine, before, step.stage) and not takes(points[..at], before, step.stage) {
      own.push((step, before))
    }
  }

  own
}

fn recovery_kills_from(stage: Stage, results: Results) -> List<Point> {
  results.trials
    .filter(tested => tested.kills.size == 2 and tested.kills[0].landed.stage == stage)
    .map(tested => tested.kills[1].landed)
}

test "a recovery is killed after each kind of step of its own, and at the least number of points" (
  clean: Acts,
  recovery: Acts,
  least: FewKills,
) with Bench = ScriptBench { clean: events_of(clean), recovery: events_of(recovery) } {
  baseline = baseline_of(events_of(clean))
  own = own_steps(clean, events_of(recovery)).map(step => step.0)
  results = run(baseline, Effort { kills: 1, recovery_kills: least })
  for stage, _ in results.event_counts {
    killed = recovery_kills_from(stage, results)
    if least == 0 {
      expect killed.is_empty()
    } else {
      expect Set.of(killed).has_all(Set.of(own))
      expect Set.of(killed).size == killed.size
      expect killed.size == max(own.size, min(least, recovery.size))
    }
  }
}

test "whatever a rerun merges, each step that it still shows gets its kill in the right place" (
  clean: Acts,
  recovery: Acts,
)
    with Bench = ScriptBench {
      clean: events_of(clean),
      recovery: events_of(recovery),
      merges: true,
    } {
  baseline = baseline_of(events_of(clean))
  shown = own_steps(clean, events_of(recovery)).filter(((step, before)) => before != step.stage)
  results = run(baseline, Effort { kills: 1, recovery_kills: 1 })
  for stage, _ in results.event_counts {
    killed = recovery_kills_from(stage, results)
    expect shown.all(step => killed.has(step.0))
  }
}

type FewActs = List<Act> where it.size <= 4
type Repairs = List<FewActs> where it.size <= 12
type Period = Size where 2 <= it <= 5

fn repairing(clean: [Act], repairs: [FewActs], late_every: Size = 0) -> ScriptBench {
  ScriptBench {
    clean: events_of(clean),
    recovery: events_of([:pay, :note]),
    repairs: repairs.map(repair => events_of(repair)),
    late_every,
  }
}

// What the batch does when it's run again after a trial's first kill.
fn ScriptBench.recovery_in(self, tested: Trial, baseline: Baseline) -> List<Event> {
  index =
    points_of(baseline.vocabulary, @clean).find(tested.kills[0].landed) else panic("it landed")
  @recovery_after(index)
}

test "each kind of step of its own that any rerun from a safe stage took gets a kill" (
  clean: Acts,
  repairs: Repairs,
  late_every: Period,
) {
  bench = repairing(clean, repairs, each(0, late_every))
  baseline = baseline_of(bench.clean)
  results = {
    with Bench = copy bench { run(baseline, Effort { kills: 2, recovery_kills: 1 }) }
  }

  var taken = Set<(Stage, Stage?, Stage)>(), killed = Set<(Stage, Stage?, Stage)>()
  for tested in results.trials {
    for (step, before) in own_steps(clean, bench.recovery_in(tested, baseline)) {
      change_before = if step.stage.action is :printed { none } else { before }
      kind = (tested.kills[0].landed.stage, change_before, step.stage)
      if tested.kills.size == 1 { taken.add(kind) }
      if tested.kills.get(1)?.landed == step { killed.add(kind) }
    }
  }

  expect taken.difference(killed).is_empty()
}

test "after the middle trial's recovery, the others are killed in order, at just their new steps" (
  clean: Acts,
  repairs: Repairs,
  least: FewKills,
) {
  bench = repairing(clean, repairs)
  baseline = baseline_of(bench.clean)
  results = {
    with Bench = copy bench { run(baseline, Effort { kills: 2, recovery_kills: least }) }
  }

  var rest = results.trials
    .filter(tested => tested.kills.size == 2)
    .map(tested => (tested.kills[0].landed, tested.kills[1].landed))
  for stage, _ in results.event_counts {
    if least == 0 { break }
    trials = results.trials_in([stage])
    middle = trials[trials.size / 2]
    chosen = bench.recovery_in(middle, baseline)
    count = max(own_steps(clean, chosen).size, min(least, chosen.size))
    expect rest.first_items(count).count(kills => kills.0 == middle.kills[0].landed) == count
    rest.remove_range(0, count)

    var recoveries = List<List<Point>>()
    recoveries.push(points_of(baseline.vocabulary, chosen))
    for other in trials {
      recovery = bench.recovery_in(other, baseline)
      for (step, before) in own_steps(clean, recovery) {
        if recoveries.any(earlier => takes(earlier, before, step.stage)) { continue }
        expect rest.first() == (other.kills[0].landed, step)
        _ = rest.remove(0)
      }

      recoveries.push(points_of(baseline.vocabulary, recovery))
    }
  }

  expect rest.is_empty()
}
