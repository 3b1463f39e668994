// The whole test: a trial for each chosen point, and what the trials say about each stage.
import ./batch { Run }
import ./plan
import ./progress { Aim, Point, Steps }
import ./stages { Stage }
import ./trial { Baseline, Bench, Kill, Trial }

// A kill races with the batch, so one that misses its point is tried again.
const max_attempts = 3

pub data Results {
  event_counts: Map<Stage, Int>,  // of the uninterrupted run
  trials: List<Trial> = [],
  missed_kills: Int = 0,
  doubts: List<Stage> = [],           // the first kill's stage, for each attempt that's in doubt
  runs_with_missed_changes: Int = 0,  // of the clean runs and those that were killed
  has_other_session: Bool = false,    // Part of the batch ran where kills can't be kept exact.
}

// How many evenly spaced points to try in each stage, which also sets the size of its row, and the
// fewest to try in the recovery from each safe stage.
pub data Effort { kills: plan.KillCount, recovery_kills: plan.Count }

// A rerun that was left to finish after a single kill.
data Recovery { after: Point, steps: Steps, has_other_session: Bool }

fn Recovery.new(kill: Kill, rerun: Run) -> Recovery {
  Recovery { after: kill.landed, steps: rerun.steps, has_other_session: rerun.has_other_session }
}

// A recovery that may turn out to be its stage's middle one. That isn't known until every first
// kill has been made, and a rerun's events are too many to keep, so its aims are chosen at once.
data Candidate { recovery: Recovery, aims_if_middle: List<Aim> }

// A recovery that's waiting to be killed, and where.
data Turn { recovery: Recovery, scope: Scope }
type Scope = planned(List<Aim>) | new_steps_only

// Every attempt so far is among the trials or counted as missed, and no trial is made up.
spec fn accounts_for_attempts(results: Results) -> Bool {
  results.trials.size + results.missed_kills == trial.attempt.calls.size
    and (every trial.attempt(_, _, _) returned outcome {
      if outcome is :tested(tested, _) { results.trials.has(tested) }
    })
    and every tested in results.trials {
      any trial.attempt(_, _, _) returned outcome { outcome is :tested(made, _) and made == tested }
    }
}

spec fn has_every_doubt(doubts: [Stage]) -> Bool {
  every trial.attempt(_, _, _) returned outcome {
    if outcome is :in_doubt(stage, _) { doubts.has(stage) }
  }
}

spec fn was_nothing_in_doubt() -> Bool {
  every trial.attempt(_, _, _) returned outcome { outcome is not :in_doubt(_, _) }
}

// `after` is `before` with the outcome of every attempt since added to it, and nothing lost.
spec fn has_added_attempts(before: Results, after: Results) -> Bool {
  after.trials.size + after.missed_kills
      == before.trials.size + before.missed_kills + trial.attempt.calls.size
    and trial.attempt never failed
    and (every tested in before.trials { after.trials.has(tested) })
    and (every trial.attempt(_, _, _) returned outcome {
      if outcome is :tested(tested, _) { after.trials.has(tested) }
    })
    and (every tested in after.trials {
      before.trials.has(tested) or any trial.attempt(_, _, _) returned outcome {
        outcome is :tested(made, _) and made == tested
      }
    })
    and (every stage in before.doubts { after.doubts.has(stage) })
    and has_every_doubt(after.doubts)
    and identical(after.event_counts, before.event_counts)
    and (after.has_other_session or not before.has_other_session)
}

spec fn is_numbered(trials: [Trial]) -> Bool {
  every at in 0..trials.size { trials[at].number == at + 1 }
}

spec fn was_aimed_at(point: Point) -> Bool {
  any trial.attempt(_, _, aims) returned _ {
    aims.size == 1
      and aims[0].stage == point.stage
      and aims[0].among is :all
      and aims[0].occurrence == point.occurrence
  }
}

pub fn run(baseline: Baseline, effort: Effort) -> Results {
  claim if succeeds { accounts_for_attempts(result) and trial.attempt never failed }
  claim if succeeds { has_every_doubt(result.doubts) }
  claim if succeeds and result.doubts.is_empty() { was_nothing_in_doubt() }

  // A trial's number names its folder, so no two may share one.
  claim if succeeds { is_numbered(result.trials) }

  // The user's counts are those by which points are chosen.
  claim before plan.kill_points(_, kills) { kills == effort.kills }
  claim before plan.recovery_aims(_, _, _, wanted) { wanted == effort.recovery_kills }
  claim if effort.recovery_kills == 0 {
    every trial.attempt(_, _, aims) returned _ { aims.size == 1 }
  }

  // A first kill is aimed at each point that's chosen from the clean run's stages.
  claim if succeeds {
    last plan.kill_points(counts, _) returned chosen
      and identical(counts, result.event_counts)
      and every point in chosen { was_aimed_at(point) }
  }

  // Every trial is held to the clean runs, and every stage of theirs is in the results.
  claim before trial.attempt(used, _, _) { identical(used, baseline) }
  claim if succeeds { result.event_counts == baseline.event_counts }
  claim if succeeds and baseline.has_other_session { result.has_other_session }

  claim never uses Bench except [trial.attempt]

  var results = Results {
    event_counts: baseline.event_counts,
    runs_with_missed_changes: baseline.runs_with_missed_changes,
    has_other_session: baseline.has_other_session,
  }

  candidates = results.kill_first_runs(baseline, effort)
  if effort.recovery_kills > 0 { results.kill_recoveries(baseline, candidates) }
  results
}

// Returns the trials' recoveries, by the stage in which the kill landed.
fn Results.kill_first_runs(
  edit self,
  baseline: Baseline,
  effort: Effort,
) -> Map<Stage, List<Candidate>> {
  proved require is_numbered(@trials)
  claim is_numbered(@trials)
  claim if succeeds { has_added_attempts(old self, self) }

  var candidates = Map<Stage, List<Candidate>>()
  points = plan.kill_points(@event_counts, effort.kills)
  for index, point in points {
    invariant has_added_attempts(old self, self)
    invariant every done in points[..index] { was_aimed_at(done) }

    if point.occurrence == 1 { Log.line("Tried {index} of {points.size} points.") }
    @try_aims(baseline, [point.aim()], (tested, rerun) => {
      passed = progress.aims(baseline.vocabulary.stages_of(rerun.events))
      candidates.get_or_insert(tested.kills[0].landed.stage, []).push(Candidate {
        recovery: Recovery(tested.kills[0], rerun),
        aims_if_middle: plan.recovery_aims(
          baseline.routine, rerun.steps, passed, effort.recovery_kills,
        ),
      })
    })
  }

  candidates
}

fn Results.kill_recoveries(edit self, baseline: Baseline, candidates: Map<Stage, List<Candidate>>) {
  proved require is_numbered(@trials)
  claim is_numbered(@trials)
  claim if succeeds { has_added_attempts(old self, self) }

  Log.line("Now killing recoveries.")
  var waiting = Deque.of(candidates.values().flat_map(of_stage => in_killing_order(of_stage)))
  var known_steps = Map<Stage, Steps>()  // the routine's, and those of the recoveries killed so far
  while waiting.pop_front() is some(turn) {
    recovery = turn.recovery
    if recovery.has_other_session { @has_other_session = true }

    edit known = known_steps.get_or_insert_by(recovery.after.stage, () => baseline.routine)
    aims = match turn.scope {
      :planned(planned) => copy planned
      :new_steps_only => plan.new_steps(known, recovery.steps)
    }

    for step, aim in recovery.steps { known[step] = aim }

    // Where one kill does damage already, a second would show nothing new.
    if aims.is_empty() or @verdict_in([recovery.after.stage]) is :dangerous { continue }

    for aim in aims {
      invariant has_added_attempts(old self, self)

      @try_aims(baseline, [recovery.after.aim(), aim], (tested, rerun) => {
        // A first kill that strays into another stage makes one more trial of that stage.
        if tested.kills is [kill] {
          waiting.push_back(Turn { recovery: Recovery(kill, rerun), scope: :new_steps_only })
        }
      })
    }
  }
}

// Halfway through a stage, a recovery has both work to skip and work to do. So that one comes
// first, and the rest are killed only after the steps that it didn't take.
fn in_killing_order(candidates: [Candidate]) -> List<Turn> {
  var others = copy candidates
  middle = others.remove(others.size / 2)
  [Turn { recovery: middle.recovery, scope: :planned(middle.aims_if_middle) }]
    + others.map(other => Turn { recovery: other.recovery, scope: :new_steps_only })
}

fn Results.try_aims(edit self, baseline: Baseline, aims: [Aim], on_trial: fn(Trial, Run)) {
  proved require is_numbered(@trials)
  claim is_numbered(@trials)
  claim if succeeds { has_added_attempts(old self, self) }

  for _ in 0..max_attempts {
    invariant is_numbered(@trials)
    invariant has_added_attempts(old self, self)

    outcome = trial.attempt(baseline, @trials.size + 1, aims)
    @runs_with_missed_changes += outcome.kills().count(kill => kill.has_missed_changes)
    if outcome is :in_doubt(stage, _) { @doubts.push(stage) }
    :tested(tested, rerun) = outcome else {
      @missed_kills += 1
      continue
    }

    on_trial(tested, rerun)
    @trials.push(tested)
    if tested.kills.count(kill => kill.is_on_aim) == aims.size { return }
  }
}

// The stages in which a trial's kills landed.
pub fn stages_of(tested: Trial) -> List<Stage> {
  claim result.size == tested.kills.size
  claim every at, kill in tested.kills { result[at] == kill.landed.stage }

  tested.kills.map(kill => kill.landed.stage)
}

pub fn Results.trials_in(self, place: [Stage]) -> List<Trial> {
  @trials.filter(tested => stages_of(tested) == place)
}

// What a row of the map says of the kills that landed there.
pub type RowVerdict = safe | dangerous | untested | in_doubt

pub fn Results.verdict_in(self, place: [Stage]) -> RowVerdict {
  // It's safe only if a kill landed there, and no such kill did damage.
  claim (result is :untested) == every tested in @trials { stages_of(tested) != place }
  claim (result is :dangerous)
    == any tested in @trials { stages_of(tested) == place and tested.is_damaging }

  claim if result is :safe | :in_doubt {
    (result is :in_doubt) == (place.size == 1 and @doubts.has(place[0]))
  }

  trials = @trials_in(place)
  if trials.any(tested => tested.is_damaging) { return :dangerous }
  if trials.is_empty() { return :untested }
  if place is [stage] and @doubts.has(stage) { :in_doubt } else { :safe }
}

// What the whole test says of the batch.
pub table Verdict | exit_code: u8 {
  safe            | 0
  dangerous       | 1
  untested        | 3
  in_doubt        | 3
  inexact         | 3
}

// Messages needn't all have been hit, because the files after a message are those after the last
// change before it.
pub fn Results.verdict(self) -> Verdict {
  // One damaging trial condemns the batch, and passing takes a kill after every kind of file
  // change, with no recovery in doubt and no process out of a kill's reach.
  claim (result is :dangerous) == any tested in @trials { tested.is_damaging }
  claim if result is not :dangerous {
    (result is :safe)
      == (@trials.size > 0
        and @doubts.is_empty()
        and not @has_other_session
        and every stage, _ in @event_counts {
          stage.action is :printed or any tested in @trials { stages_of(tested) == [stage] }
        })
  }

  if @trials.any(tested => tested.is_damaging) { return :dangerous }
  if @has_other_session { return :inexact }

  has_gap = @event_counts.any((stage, _) => {
    stage.action is not :printed and not @trials.any(tested => stages_of(tested) == [stage])
  })

  if @trials.is_empty() or has_gap { return :untested }
  if @doubts.is_empty() { :safe } else { :in_doubt }
}
