// One trial: lay out the sample, kill the batch, clear its locks, run it again, and compare the
// files.
import ./batch { Purpose, Run }
import ./clearing { Clearing }
import ./compare { Difference, Files }
import ./ending { Ending }
import ./filter { Filter }
import ./progress { Aim, Point, Steps, Trail, Trigger }
import ./read_rules { ReadRules }
import ./reader { Job, Readings }
import ./snapshot { Snapshot }
import ./stages { Event, Stage, Vocabulary }
import ./trouble { Trouble }

// The work folder, and the batch that runs in it.
pub port Bench {
  // Makes the work folder a new copy of the sample.
  reset() keeps within forever -> done | failed(Trouble)

  run(take purpose: Purpose, time_limit: Duration) keeps within forever
    -> ran(Run) | failed(Trouble)

  // Leaves the folder as it found it, though it may have to open what a run has closed.
  look() within forever -> found(Snapshot) | failed(Trouble)

  // Deletes these from the work folder, each with all that's in it.
  clear(paths: [Text]) keeps within forever -> done | failed(Trouble)

  // Runs the jobs' readers on a copy of `files`, apart from the work folder.
  read(files: Snapshot, jobs: [Job], time_limit: Duration) within forever
    -> got(Readings) | failed(Trouble)

  // Saves what each of a trial's runs left.
  preserve(trial: Trial, remains: [Remains]) keeps within forever -> done | failed(Trouble)
}

// What the clean runs established, and what the user asked of each trial.
pub data Baseline {
  reference: Files,
  filter: Filter,
  read_rules: ReadRules,
  clearing: Clearing,
  order_matters: Bool,
  vocabulary: Vocabulary,
  event_counts: Map<Stage, Int>,
  routine: Steps,  // the steps that a clean run takes
  time_limit: Duration,
  reading_time_limit: Duration,
  runs_with_missed_changes: Int,
  has_other_session: Bool,
}

// A kill that interrupted a run. It's credited to where it landed, which may be past its aim.
pub data Kill {
  landed: Point,
  is_on_aim: Bool,
  last_event: Event,
  last_message: Text?,
  has_missed_changes: Bool = false,  // If so, it may have landed later.
}

pub data Trial {
  number: Int,
  kills: List<Kill>,  // the first run's, and then that of its recovery, if that was killed too
  rerun_ending: Ending,
  differences: List<Difference>,
  is_damaging: Bool,
}

pub data Remains { files: Snapshot, output: List<u8>, readings: Readings = Map() }

pub type Outcome =
  | missed(earlier_kills: List<Kill>)
  | tested(Trial, rerun: Run)

  // The recovery from a kill in this stage hung or left other files, but the tester may be to
  // blame. A late kill still ends background workers, and a run that's to be killed has a low
  // priority.
  | in_doubt(Stage, earlier_kills: List<Kill>)

// The kills that landed, whether or not they made a trial.
pub fn Outcome.kills(self) -> [Kill] {
  match self {
    :tested(tested, _) => tested.kills
    :missed(kills) | :in_doubt(_, kills) => kills
  }
}

spec fn has_last_run_timed_out() -> Bool {
  last Bench.run returned answer and answer is :ran(ran) and ran.ending is :timed_out
}

pub spec fn was_last_seen_intact(baseline: Baseline) -> Bool {
  last Bench.look returned seen
    and seen is :found(files)
    and last Bench.read returned answer
    and answer is :got(readings)
    and compare.is_intact(
      baseline.reference,
      baseline.filter.apply(files, readings),
      baseline.order_matters,
    )
}

spec fn has_unreadable_file(baseline: Baseline, files: Snapshot, readings: Readings) -> Bool {
  any path, reading in readings {
    baseline.read_rules.is_to_be_read(baseline.filter, files, path)
      and reading.ending is not :exited(0)
  }
}

spec fn has_reader_failed(baseline: Baseline) -> Bool {
  last Bench.read(files, _, _) returned answer
    and answer is :got(readings)
    and has_unreadable_file(baseline, files, readings)
}

spec fn has_bench_failed() -> Bool {
  (any Bench.run returned answer { answer is not :ran(_) })
    or (any Bench.look returned seen { seen is not :found(_) })
    or (any Bench.clear returned answer { answer is not :done })
    or (any Bench.read returned answer { answer is not :got(_) })
    or any Bench.preserve returned kept { kept is not :done }
}

spec fn are_all_that_was_seen(folders: [Remains]) -> Bool {
  folders.size == Bench.look.calls.size and every at in 0..folders.size {
    Bench.look.calls[at].result is some(:found(files)) and identical(files, folders[at].files)
  }
}

// Kills the first run at the first aim, its recovery at the second, and so on. The last run is left
// to finish.
pub fn attempt(baseline: Baseline, number: Int, aims: [Aim]) -> Outcome {
  require aims.size > 0

  // Nothing runs until the sample has been laid out afresh, and it isn't laid out again.
  claim before Bench.run(_, _) { Bench.reset returned :done }
  claim before Bench.reset() { Bench.run never called }

  // No run follows a kill until what it left has been cleared.
  claim before Bench.run(_, _) {
    Bench.clear.calls.size == Bench.run.calls.size
      and every Bench.clear(_) returned answer { answer is :done }
  }

  // Only a kill is followed by a clearing, which takes just what matches of the files that it left.
  claim before Bench.clear(paths) {
    last Bench.run returned answer
      and answer is :ran(killed)
      and killed.ending is :interrupted
      and Bench.look.calls.size == Bench.run.calls.size
      and last Bench.look returned seen
      and seen is :found(files)
      and paths == baseline.clearing.paths_in(files)
  }

  // A trial counts only if a kill interrupted it, and it lists as many kills as did.
  claim if succeeds and result is :tested(tested, _) {
    tested.kills.size > 0 and tested.kills.size + 1 == Bench.run.calls.size
  }

  claim before Bench.run(_, _) {
    every Bench.run(_, _) returned earlier {
      earlier is :ran(killed) and killed.ending is :interrupted
    }
  }

  // A command that can't start before any kill is refused. After one, only the bench can end the
  // test.
  claim if succeeds and Bench.run.calls.size == 1 {
    last Bench.run returned answer and answer is :ran(ran) and ran.ending is not :not_started(_)
  }

  claim if fails and Bench.run.calls.size > 1 { has_bench_failed() }

  // A trial is harmless only if the files that were last seen have the reference's records.
  claim if succeeds and result is :tested(tested, _) and not tested.is_damaging {
    last Bench.look returned seen
      and seen is :found(last_files)
      and last Bench.read returned answer
      and answer is :got(readings)
      and compare.has_same_records(baseline.reference, baseline.filter.apply(last_files, readings))
  }

  // Nor is it harmless, or forgotten, if one of those files couldn't be read.
  claim if succeeds and has_reader_failed(baseline) {
    result is :in_doubt(_, _) or (result is :tested(tested, _) and tested.is_damaging)
  }

  // Readers get all of those files, and only once the attempt is done with the work folder.
  claim before Bench.read(files, jobs, time_limit) {
    last Bench.look returned seen
      and seen is :found(last_files)
      and identical(files, last_files)
      and jobs == baseline.read_rules.jobs(baseline.filter, files)
      and time_limit == baseline.reading_time_limit
  }

  claim before Bench.run(_, _) { Bench.read never called }
  claim before Bench.look() { Bench.read never called }

  // It's damaging exactly if its rerun hung, or those files aren't what a rerun has to leave.
  claim if succeeds and result is :tested(tested, _) {
    tested.number == number
      and tested.is_damaging == (has_last_run_timed_out() or not was_last_seen_intact(baseline))
  }

  claim after Bench.run(_, _) returned _ { fails or result is :missed(_) or Bench.look called }

  // An attempt is forgotten only if its first kill missed, or its recovery ended and did no damage.
  claim if succeeds and result is :missed(_) {
    last Bench.run returned answer and answer is :ran(ran) and match ran.ending {
      :interrupted => false
      :timed_out => Bench.run.calls.size == 1
      else => Bench.run.calls.size == 1 or was_last_seen_intact(baseline)
    }
  }

  claim if succeeds and result is :missed(_) {
    last Bench.run(purpose, _) returned _ and purpose is :kill(_)
  }

  // It's in doubt only if the tester ended its recovery, which had hung or left other files.
  claim if succeeds and result is :in_doubt(_, _) {
    Bench.run.calls.size > 1
      and last Bench.run returned answer
      and answer is :ran(ran)
      and (ran.ending is :timed_out
        or (ran.ending is :kill_too_late and not was_last_seen_intact(baseline)))
  }

  // A damaging trial is preserved, with a folder for each kill and one for the rerun.
  claim if succeeds and result is :tested(tested, _) and tested.is_damaging {
    Bench.preserve returned :done
  }

  claim before Bench.preserve(kept, folders) {
    kept.number == number and folders.size == kept.kills.size + 1
  }

  // Those are the folders as each run left them, in order, and before they were cleared.
  claim before Bench.look() { Bench.look.calls.size + 1 == Bench.run.calls.size }
  claim before Bench.look() { Bench.clear.calls.size + 1 == Bench.run.calls.size }
  claim before Bench.run(_, _) { Bench.look.calls.size == Bench.run.calls.size }
  claim before Bench.preserve(_, folders) { are_all_that_was_seen(folders) }

  reset()
  var kills = List<Kill>(), remains = List<Remains>()
  for aim in aims {
    invariant are_all_that_was_seen(remains)

    killed = run(:kill(Trigger(baseline.vocabulary, aim)), baseline.time_limit)
    if killed.ending is not :interrupted {
      if kills.is_empty() {
        if killed.ending is :not_started(cause) { fail cause.refusal() }
        return :missed([])
      }

      if killed.ending is :kill_too_late | :timed_out {
        left = remains_of(killed, baseline.read_rules, baseline.filter, baseline.reading_time_limit)
        is_harmless = not baseline.is_damage(killed.ending, baseline.differences(left))
        return if is_harmless { :missed(kills) } else { :in_doubt(kills[0].landed.stage, kills) }
      }

      // A recovery that never reached its aim was a rerun like any other, and its damage counts.
      trial = judge(baseline, number, kills, remains, killed)
      return if trial.is_damaging { :tested(trial, killed) } else { :missed(trial.kills) }
    }

    kill = kill_of(killed, aim, baseline.vocabulary)
    kills.push(kill)
    files = look()
    clear(baseline.clearing.paths_in(files))
    remains.push(Remains { files, output: killed.output })

    // The next aim was chosen for another state, and would take the blame for this one's damage.
    if kill.landed.stage != aim.stage { break }
  }

  rerun = run(:finish(baseline.vocabulary), baseline.time_limit)
  :tested(judge(baseline, number, kills, remains, rerun), rerun)
}

// Compares the files that the rerun has just left, and preserves the trial if it did damage.
fn judge(
  baseline: Baseline,
  number: Int,
  take kills: List<Kill>,
  take remains: List<Remains>,
  rerun: Run,
) -> Trial {
  left = remains_of(rerun, baseline.read_rules, baseline.filter, baseline.reading_time_limit)
  differences = baseline.differences(left)
  is_damaging = baseline.is_damage(rerun.ending, differences)
  trial = Trial { number, kills, rerun_ending: rerun.ending, differences, is_damaging }
  if is_damaging {
    remains.push(left)
    preserve(trial, remains)
  }

  trial
}

// What a run has just left, and what the readers make of it.
pub fn remains_of(
  finished: Run,
  rules: ReadRules,
  filter: Filter,
  reading_time_limit: Duration,
) -> Remains {
  files = look()
  readings = read(files, rules.jobs(filter, files), reading_time_limit)
  Remains { files, output: finished.output, readings }
}

fn Baseline.differences(self, left: Remains) -> List<Difference> {
  claim if has_unreadable_file(self, left.files, left.readings) {
    result.any(difference => difference.change is not :reordered)
  }

  compare.differences(@reference, @filter.apply(left.files, left.readings))
}

fn Baseline.is_damage(self, ending: Ending, differences: [Difference]) -> Bool {
  ending is :timed_out or differences.any(difference => difference.is_damage(@order_matters))
}

fn kill_of(killed: Run, aim: Aim, vocabulary: Vocabulary) -> Kill {
  passed = vocabulary.stages_of(killed.events)
  Kill {
    landed: progress.last_point(passed) else panic("an event set off the kill"),
    is_on_aim: not Trail(passed[..passed.size - 1]).has_reached(aim),
    last_event: killed.events[killed.events.size - 1],
    last_message: killed.events.last_where(event => event.action is :printed)?.subject,
    has_missed_changes: killed.has_missed_changes,
  }
}

pub fn reset() {
  answer = Bench.reset()
  if answer is :failed(trouble) { fail trouble }
  if answer is not :done { fail Trouble.stopped() }
}

pub fn run(take purpose: Purpose, time_limit: Duration) -> Run {
  match Bench.run(purpose, time_limit) {
    :ran(ran) => ran
    :failed(trouble) => fail trouble
    else => fail Trouble.stopped()
  }
}

pub fn look() -> Snapshot {
  match Bench.look() {
    :found(files) => files
    :failed(trouble) => fail trouble
    else => fail Trouble.stopped()
  }
}

fn clear(paths: [Text]) {
  answer = Bench.clear(paths)
  if answer is :failed(trouble) { fail trouble }
  if answer is not :done { fail Trouble.stopped() }
}

pub fn read(files: Snapshot, jobs: [Job], time_limit: Duration) -> Readings {
  match Bench.read(files, jobs, time_limit) {
    :got(readings) => readings
    :failed(trouble) => fail trouble
    else => fail Trouble.stopped()
  }
}

fn preserve(trial: Trial, remains: [Remains]) {
  answer = Bench.preserve(trial, remains)
  if answer is :failed(trouble) { fail trouble }
  if answer is not :done { fail Trouble.stopped() }
}
