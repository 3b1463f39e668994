// A harmless batch that's seen to do whatever a test wants, on a bench whose kills land on time
// unless `late_every` holds some back.
import ./batch { Purpose, Run }
import ./helpers { run_with }
import ./progress { Trail }
import ./reader { Job }
import ./snapshot { Snapshot }
import ./stages { Event }
import ./trial { Bench, Remains, Trial }

pub data ScriptBench {
  clean: List<Event>,
  recovery: List<Event>,
  // What a recovery does first, if the first run was killed after its first event, its second, and
  // so on.
  repairs: List<List<Event>> = [],
  merges: Bool = false,  // A run that's left to finish shows changes in a row to one file as one.
  late_every: Size = 0,  // If it's 3, every third attempt's first kill comes one event late.
  attempts: Size = 0,
  killed_after: Int? = none,  // the index of the first run's last event
}

pub fn ScriptBench.recovery_after(self, index: Int) -> List<Event> {
  (@repairs.get(index) else []) + @recovery
}

pub ScriptBench is Bench {
  fn reset(edit self) -> Bench.reset {
    @attempts += 1
    @killed_after = none
    :done
  }

  fn run(edit self, take purpose: Purpose, _time_limit: Duration) -> Bench.run {
    script = if @killed_after is some(index) { @recovery_after(index) } else { copy @clean }
    var is_late = @killed_after is none and @late_every > 0 and @attempts % @late_every == 0
    var run = run_with([])
    for event in script {
      is_repeat = run.events.last_where(seen => seen.action is not :printed) == event
      if @merges and is_repeat and purpose is :finish(_) { continue }
      run.events.push(event)
      if edit purpose is :kill(trigger) and trigger.is_due(run.events) {
        if replace(edit is_late, false) { continue }
        if @killed_after is none { @killed_after = run.events.size - 1 }
        return :ran(Run { ..run, ending: :interrupted })
      }
    }

    if purpose is :finish(vocabulary) { run.steps = Trail(vocabulary.stages_of(run.events)).steps }

    :ran(run)
  }

  fn look(self) -> Bench.look { :found(Map()) }

  fn clear(self, _paths: [Text]) -> Bench.clear { :done }

  fn read(self, _files: Snapshot, _jobs: [Job], _time_limit: Duration) -> Bench.read { :got(Map()) }

  fn preserve(self, _trial: Trial, _remains: [Remains]) -> Bench.preserve { :done }
}
