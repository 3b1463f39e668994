// A payroll batch that runs in memory, on a bench whose kills land exactly where a test wants.
import ./batch { Purpose, Run }
import ./helpers { baseline_of, run_with }
import ./progress { Trail }
import ./reader { Job, Reading }
import ./snapshot { Entry, Snapshot }
import ./stages { Event }
import ./trial { Baseline, Bench, Remains, Trial }

// Each design pays three employees into the file ledger.
pub type Design =
  | checks_ledger        // It's safe, as it skips whoever the ledger has.
  | pays_then_notes      // A kill between the two pays someone twice.
  | notes_then_pays      // A kill between the two loses a payment.
  | hangs_on_lock        // A rerun waits forever for the killed run's lock.
  | forgets_in_recovery  // A recovery removes the pending batch before it has paid it.

type Instruction = add(path: Text, line: Text) | remove(path: Text) | say(Text) | take_batch

// The delays that tests generate.
pub type Delay = Size where it <= 4

pub data FakeBench {
  design: Design,
  delay: Size = 0,             // how many more steps the batch takes before a kill arrives
  jitter: List<Size> = [],     // Each run in turn adds one of these to the delay.
  unwatched: List<Text> = [],  // Changes to these files give no event.
  overflows: List<Bool> = [],  // whether each run in turn says that notifications were dropped
  runs: Size = 0,
  files: Snapshot = Map(),
  preserved: List<(Trial, List<Remains>)> = [],
}

pub fn text_of(files: Snapshot, path: Str) -> Text {
  if files.get(path)?.content is some(:file(bytes)) { bytes.utf8_lossy() } else { "" }
}

fn FakeBench.program(self) -> List<Instruction> {
  if @design is :forgets_in_recovery { return @program_with_pending_batch() }

  var program = List<Instruction>()
  if @design is :hangs_on_lock { program.push(:add("lock", "")) }
  for line in ["pay 1\n", "pay 2\n", "pay 3\n"] {
    record = if @design is :pays_then_notes | :notes_then_pays { "done" } else { "ledger" }
    if text_of(@files, record).contains(line) { continue }
    match @design {
      :checks_ledger | :hangs_on_lock | :forgets_in_recovery => program.push(:add("ledger", line))
      :pays_then_notes => program.extend([:add("ledger", line), :add("done", line)])
      :notes_then_pays => program.extend([:add("done", line), :add("ledger", line)])
    }

    program.push(:say(line.trim()))
  }

  if @design is :hangs_on_lock { program.push(:remove("lock")) }
  program
}

// Writing the batch takes it from the inbox for good, which here is noted in the same step.
fn FakeBench.program_with_pending_batch(self) -> List<Instruction> {
  pay = Instruction.add("ledger", "pay 1\npay 2\npay 3\n")
  if not @files.has("batch") {
    return if @files.has("taken") { [] } else { [:take_batch, pay, :remove("batch")] }
  }

  if @files.has("ledger") { [:remove("batch")] } else { [:remove("batch"), pay] }
}

fn FakeBench.carry_out(edit self, instruction: Instruction) -> Event {
  match instruction {
    :add(path, line) => {
      @files[path] = Entry { content: :file(concat([text_of(@files, path), line])) }
      Event { action: :wrote, subject: path }
    }
    :remove(path) => {
      _ = @files.swap_remove(path)
      Event { action: :removed, subject: path }
    }
    :take_batch => {
      for path in ["batch", "taken"] { @files[path] = Entry { content: :file([]) } }
      Event { action: :wrote, subject: "batch" }
    }
    :say(message) => Event { action: :printed, subject: message }
  }
}

fn FakeBench.play(edit self, take purpose: Purpose) -> Run {
  var run = run_with([]), steps_overdue = 0
  if @files.has("lock") { return Run { ..run, ending: :timed_out } }

  delay = @delay + if @jitter.is_empty() { 0 } else { @jitter[@runs % @jitter.size] }
  run.has_missed_changes = not @overflows.is_empty() and @overflows[@runs % @overflows.size]
  @runs += 1
  for instruction in @program() {
    event = @carry_out(instruction)
    if not @unwatched.has(event.subject) { run.events.push(event) }
    if edit purpose is :kill(trigger) and trigger.is_due(run.events) {
      if steps_overdue == delay { return Run { ..run, ending: :interrupted } }
      steps_overdue += 1
      run.ending = :kill_too_late
    }
  }

  if purpose is :finish(vocabulary) { run.steps = Trail(vocabulary.stages_of(run.events)).steps }
  run
}

// A reader here is a text to look for. It prints the lines that have it, and fails if none does.
fn grep(wanted: Str, text: Str) -> Reading {
  printed = text.lines().filter(line => line.contains(wanted)).map(line => "{line}\n").join("")
  Reading {
    ending: :exited(if printed.is_empty() { 1 } else { 0 }),
    printed: printed.bytes,
    took: 2s,
  }
}

pub FakeBench is Bench {
  fn reset(edit self) -> Bench.reset {
    @files = Map()
    :done
  }

  fn run(edit self, take purpose: Purpose, _time_limit: Duration) -> Bench.run {
    :ran(@play(purpose))
  }

  fn look(self) -> Bench.look { :found(@files) }

  fn clear(edit self, paths: [Text]) -> Bench.clear {
    @files.retain((path, _) => not paths.has(path))
    :done
  }

  fn read(self, files: Snapshot, jobs: [Job], _time_limit: Duration) -> Bench.read {
    :got(Map.of(jobs, job => (job.path, grep(job.reader, text_of(files, job.path)))))
  }

  fn preserve(edit self, trial: Trial, remains: [Remains]) -> Bench.preserve {
    @preserved.push((trial, copy remains))
    :done
  }
}

pub fn baseline_for(design: Design) -> Baseline {
  var bench = FakeBench { design }
  events = bench.play(:observe).events
  baseline_of(events, bench.files)
}
