// Runs the batch command once, watches what it does, and sees that all its processes are gone.
import exec
import file_watch { TreeWatch }
import io
import net
import system
import tasks
import unix
import ./ending { Ending, Unstartable }
import ./observer { Move, Observer }
import ./orphans { Survival }
import ./pace { Pace }
import ./progress { Steps, Trigger }
import ./sessions { Lookout }
import ./stages { Event, Vocabulary }
import ./trouble { Trouble }

// The batch runs in `area`/work. The whole area is watched, and the tester alone uses the rest of
// it.
pub data Batch { program: Text, arguments: List<Text>, area: Path, pace: Pace }

pub type Purpose =
  | observe  // Count every event of an uninterrupted run.
  | kill(Trigger)

  // This has the usual priority, so that a busy machine can't make it seem to hang.
  | finish(Vocabulary)

pub data Run {
  ending: Ending,
  events: List<Event>,
  found_late: List<Event> = [],  // what went into a new folder before it could be watched
  moves: List<Move> = [],
  steps: Steps = Map(),  // of a run that was left to finish, however many events it had
  has_missed_changes: Bool = false,  // The system dropped some notifications.
  has_other_session: Bool = false,  // A process was seen in one, in a run that wasn't to be killed.
  output: List<u8>,
  took: Duration,
}

const work_prefix = "work/"
const end_marker = "ended"
const read_size = 65536

// A rerun may be stuck in a loop. Its steps are all kept, and its events only make up the number of
// points at which to kill it next time.
const max_rerun_events = 100_000

pub fn Batch.work_folder(self) -> Path { "{@area}/work" }

// A run lasts until the command and everything that it started have ended, or until they're
// killed.
pub fn Batch.run(self, take purpose: Purpose, time_limit: Duration) -> Run {
  // An interruption is a kill that was sent, and that the system says the command died of.
  claim if succeeds and result.ending is :interrupted {
    Exec.signal(_, :kill, _) called and last exec.wait_for_end returned :killed(9)
  }

  // A run that's said to have ended by itself was sent no kill, and has its true exit code.
  claim if succeeds and result.ending is :exited(_) | :crashed(_) { kill never called }
  claim if succeeds and result.ending is :exited(code) {
    last exec.wait_for_end returned status and status is :exited(true_code) and true_code == code
  }

  // Nothing that comes after a run, such as its recovery, can overlap a process of that run.
  claim if succeeds {
    last Exec.adopted returned :ok(survivors) and survivors.is_empty()
  }

  claim after exec.start(_, _) returned :started(_) { fails or wait_until_gone returned _ }

  // If the process that tracks the batch's descendants dies, they become this program's children.
  if Exec.adopt_orphans() is :failed(reason) { fail trouble("can't track processes", reason) }

  // Programs hold their messages back when they write to a pipe, but not on a terminal.
  :ok(terminal, batch_side) = Exec.open_terminal(24, 200)
    else fail Trouble { message: "can't open a terminal for the batch's messages" }

  var watch = file_watch.watch_tree(@area, [])
  var observer = match purpose {
    :finish(vocabulary) => Observer(max_rerun_events, vocabulary)
    :observe | :kill(_) => Observer()
  }

  var lookout = Lookout(Process.pid())
  started_at = Clock.monotonic()
  pace = if purpose is :finish(_) { Pace.usual } else { @pace }
  child = @start(take batch_side, pace) catch Unstartable(cause) {
    orphans.check_all_gone() catch e { fail survival_trouble(e) }
    return Run { ending: :not_started(cause), events: [], output: [], took: 0s }
  }

  stop = tasks.limit_waits(time_limit, () => {
    follow(child.id(), terminal.id(), edit watch, edit observer, edit lookout, edit purpose)
  })

  if stop is not :ended { kill(child.id()) }
  status = as_cleanup(() => wait_until_gone(child.id()))

  // Ctrl-C ends the wait just as the time limit does, and mustn't be taken for a hang.
  if tasks.is_canceled() { fail Trouble.stopped() }
  took = Clock.monotonic() - started_at
  @catch_up(terminal.id(), edit watch, edit observer)

  Run {
    ending: ending_of(stop, status),
    events: observer.events,
    found_late: observer.found_late,
    moves: observer.moves,
    steps: observer.trail.steps,
    has_missed_changes: observer.has_missed_changes,
    has_other_session: lookout.has_seen_other_session,
    output: observer.output,
    took,
  }
}

// Why the tester stopped following a run.
type Stop = ended | triggered | out_of_time

// How the system says that the command ended.
type Status = exited(Int) | killed(Int)

const sigkill = 9

fn ending_of(stop: Stop, status: Status) -> Ending {
  match (stop, status) {
    (:ended, :exited(code)) => :exited(code)
    (:ended, :killed(signal)) => :crashed(signal)
    (:triggered, :killed(signal)) if signal == sigkill => :interrupted
    (:triggered, _) => :kill_too_late
    (:out_of_time, _) => :timed_out
  }
}

fn trouble(what: Str, reason: system.FsError) -> Trouble { Trouble { message: "{what}: {reason}" } }

fn Batch.start(self, take terminal: net.Conn, pace: Pace) -> exec.Child {
  options = exec.Start {
    output: :conn(terminal.id()),
    error: :same_as_output,
    input_permit: exec.any_input(),
    folder: @work_folder(),
    group: :tree(forever),
    priority: if pace is :nice(niceness) { niceness } else { none },
    settings: [
      exec.EnvVar { name: "TERM", value: "dumb" },
      exec.EnvVar { name: "PAGER", value: "cat" },
    ],
  }

  if pace is not :idle {
    return @child_of(exec.start(exec.any_program(@program, @arguments), options))
  }

  @check_executable()

  // A failure to start chrt is never the command's.
  through_chrt = exec.any_program("chrt", ["--idle", "0", @program] + @arguments)
  @child_of(exec.start(through_chrt, options)) catch Unstartable(cause) { fail cause.refusal() }
}

// This holds a PATH, but not the 128 KB of stack that Linux maps before it loads a program.
const too_little_memory = 64 << 10

// chrt would hand a file that isn't a program to sh. So the system is first asked to execute the
// command directly, with so little memory that one that it accepts dies before its first
// instruction.
fn Batch.check_executable(self) {
  options = exec.Start {
    folder: @work_folder(),
    settings: [exec.unset("*")],
    limits: [
      exec.ResourceLimit { resource: :memory, soft: too_little_memory, hard: too_little_memory },
    ],
  }

  child = @child_of(exec.start(exec.any_program(@program), options))
  if as_cleanup(() => wait_until_gone(child.id())) is :exited(_) {
    fail Trouble { message: "can't check {@program} without running it. Try --full-speed" }
  }
}

// Fails with Unstartable if the command is at fault, and with Trouble if it's the tester.
fn Batch.child_of(self, take started: exec.StartResult) -> exec.Child {
  match take started {
    :started(child) => child
    :not_runnable => fail Unstartable { program: @program, reason: "a script needs a #! line" }
    :failed(reason) => {
      cause = Unstartable { program: @program, reason: "{reason}" }

      // :invalid is a loop of links.
      if reason is :missing | :denied | :not_folder | :is_folder | :invalid { fail cause }
      fail cause.refusal()
    }
  }
}

// A batch that gives way at each step is soon heard from again. It takes longer than this to start
// a process, or to end one.
const long_wait = 100us

// Records events as they happen.
fn follow(
  child: exec.ChildId,
  terminal: net.ConnId,
  edit watch: TreeWatch,
  edit observer: Observer,
  edit lookout: Lookout,
  edit purpose: Purpose,
) -> Stop {
  while not tasks.is_canceled() {
    waiting_since = Clock.monotonic()
    var watch_failure: io.Error? = none
    (changes, output, waited) = tasks.race(
      () => watch.next() catch e {
        watch_failure = e
        none
      },
      () => next_output(terminal),
      () => Exec.wait_without_reaping(child),
    )

    if watch_failure is some(e) { fail e }

    // Looking would delay a kill, and a run that's to be killed only repeats one that wasn't.
    has_waited = Clock.monotonic() - waiting_since >= long_wait
    if purpose is not :kill(_) and changes is not none and has_waited {
      lookout.look() catch e {
        if not tasks.is_canceled() { fail e }
      }
    }

    // Messages go first, so that no file has changed since a run's last event.
    observer.hear(output)
    _ = hear_waiting_output(terminal, edit observer)
    if changes is some(some_changes) { observer.see(some_changes, work_prefix) }
    if waited is :exited { return :ended }
    if edit purpose is :kill(trigger) and trigger.is_due(observer.events) { return :triggered }
  }

  :out_of_time
}

fn next_output(terminal: net.ConnId) -> List<u8> {
  var bytes = List<u8>()

  // Once the batch has closed its output, this mustn't win every race.
  if Net.read(terminal, edit bytes, read_size) is :closed | :malformed { _ = tasks.sleep(forever) }
  bytes
}

// Returns whether there was any.
fn hear_waiting_output(terminal: net.ConnId, edit observer: Observer) -> Bool {
  var bytes = List<u8>()
  _ = Net.read_some(terminal, edit bytes, read_size)
  observer.hear(bytes)
  not bytes.is_empty()
}

// Records the events that were still queued when the batch ended. Notifications come in order, so
// once the marker's has come, there are no more of the batch's.
fn Batch.catch_up(self, terminal: net.ConnId, edit watch: TreeWatch, edit observer: Observer) {
  while hear_waiting_output(terminal, edit observer) {}

  marker: Path = "{@area}/{end_marker}"
  _ = io.create_new(marker, none)
  loop {
    changes = watch.next() else fail Trouble.stopped()
    observer.see(changes, work_prefix)
    if changes.any(change => change.name == end_marker.bytes or change.kind is :events_lost) {
      break
    }
  }

  io.remove(marker, durable: false)
}

// Sends SIGKILL to the command and its descendants, even those that have left its group.
fn kill(child: exec.ChildId) {
  sent = Exec.signal(child, :kill, true)

  // :missing means that it has just ended, which its status will show.
  if sent is :failed(reason) and reason is not :missing {
    fail trouble("can't kill the batch", reason)
  }
}

fn wait_until_gone(child: exec.ChildId) -> Status {
  // It returns only once the command has ended, and the system lists no process left over.
  claim if succeeds { exec.wait_for_end returned :exited(_) | :killed(_) }
  claim if succeeds {
    last Exec.adopted returned :ok(survivors) and survivors.is_empty()
  }

  claim before Exec.adopted() { exec.wait_for_end returned _ }

  status: Status = match exec.wait_for_end(child) {
    :exited(code) => :exited(code)
    :killed(signal) => :killed(signal)
    :gone | :timed_out => fail Trouble.stopped()
  }

  orphans.end_all() catch e { fail survival_trouble(e) }
  status
}

fn survival_trouble(survival: Survival) -> Trouble {
  match survival {
    :kill_failed(reason) => trouble("can't kill all of the batch's processes", reason)
    :still_listed => Trouble { message: "some of the batch's processes may still be running" }
  }
}
