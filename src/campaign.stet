// The whole test: a trial for each chosen point, and what the trials say about each stage.
import ./plan
import ./stages { Point, Stage }
import ./trial { Baseline, Trial }

// A kill races with the batch, so one that misses its point is tried again.
const max_attempts = 3

pub data Results {
  event_counts: Map<Stage, Int>,  // of the uninterrupted run
  trials: List<Trial> = [],
  missed_kills: Int = 0,
}

pub fn run(baseline: Baseline, kills_per_stage: Size) -> Results {
  var results = Results { event_counts: baseline.vocabulary.count(baseline.events) }
  for point in plan.kill_points(results.event_counts, kills_per_stage) {
    results.try_point(baseline, point)
  }

  results
}

fn Results.try_point(edit self, baseline: Baseline, aim: Point) {
  for _ in 0..max_attempts {
    :tested(tested, _) = trial.attempt(baseline, @trials.size + 1, [aim]) else {
      @missed_kills += 1
      continue
    }

    @trials.push(tested)
    if tested.kills[0].landed == aim { return }
  }
}

// The stages in which a trial's kills landed.
pub fn stages_of(tested: Trial) -> List<Stage> { tested.kills.map(kill => kill.landed.stage) }

pub fn Results.trials_in(self, place: [Stage]) -> List<Trial> {
  @trials.filter(tested => stages_of(tested) == place)
}

pub table Verdict | exit_code: u8 {
  safe            | 0
  dangerous       | 1
  untested        | 3
}

pub fn verdict_of(trials: [Trial]) -> Verdict {
  // A lack of evidence is never taken for safety, and no damage is outvoted.
  claim if result is :safe {
    trials.size > 0 and every tested in trials { not tested.is_damaging }
  }

  claim if trials.size > 0 { result is not :untested }
  claim if result is :dangerous {
    any tested in trials { tested.is_damaging }
  }

  if trials.any(tested => tested.is_damaging) { return :dangerous }
  if trials.is_empty() { :untested } else { :safe }
}
