// Runs readers on a scratch copy of a folder. A reader is a shell line of the user's that prints
// the records of one file.
import exec
import io
import net
import tasks
import ./ending { Ending }
import ./logs
import ./orphans
import ./snapshot { Snapshot }
import ./trouble { Trouble }

pub data Job { path: Text, reader: Text }

pub data Reading { ending: Ending, printed: List<u8>, errors: List<u8> = [], took: Duration = 0s }

pub fn Reading.has_failed(self) -> Bool { @ending is not :exited(0) }

// The keys are the files' paths, in the order that they were read.
pub type Readings = Map<Text, Reading>

// Where readers run. `cpus` are those that the tester had before it moved to the batch's.
pub data Desk { area: Path, cpus: List<Int> }

const read_size = 65536

// A reader that runs out of time may have printed gigabytes, none of which are compared.
const kept_unfinished_bytes = 32 << 20

// Every copy has the same path, since a reader may print it.
fn Desk.scratch_folder(self) -> Path { "{@area}/scratch" }

// Does the jobs in turn, in one copy of `files`. Each has `time_limit` to itself.
pub fn Desk.read(self, files: Snapshot, jobs: [Job], time_limit: Duration) -> Readings {
  // No file is skipped, and each has what its own reader gave.
  claim if succeeds {
    every job in jobs { result.has(job.path) }
  }

  claim if succeeds {
    every path, reading in result {
      any Desk.run(_, job, _) returned made { job.path == path and made == reading }
    }
  }

  // No reader runs until all the files have been written out.
  claim before snapshot.write_folder(_, entries) { identical(entries, files) }
  claim before Desk.run(_, _, limit) { limit == time_limit and snapshot.write_folder returned _ }

  var readings = Readings()
  if jobs.is_empty() { return readings }

  // The batch may have left something of that name beside its work folder.
  snapshot.remove_path(@scratch_folder())
  snapshot.write_folder(@scratch_folder(), files)
  for job in jobs { readings[job.path] = @run(job, time_limit) }
  snapshot.remove_path(@scratch_folder())
  readings
}

// A reading lasts until the reader and everything that it started have ended, or are killed.
fn Desk.run(self, job: Job, time_limit: Duration) -> Reading {
  // Nothing that comes after a reading can overlap one of its processes.
  claim if succeeds {
    last Exec.adopted returned :ok(survivors) and survivors.is_empty()
  }

  // A reader that's said to have exited has its true exit code.
  claim if succeeds and result.ending is :exited(code) {
    any exec.wait_for_end(_) returned status { status is :exited(true_code) and true_code == code }
  }

  if Exec.adopt_orphans() is :failed(reason) { fail job.trouble("track", "{reason}") }

  // What's printed waits on disk, so that a reader that's stuck in a loop can't use up the memory.
  // It comes through a pipe, since `> /dev/stdout` would empty a file.
  spool_path: Path = "{@area}/printed"
  snapshot.remove_path(spool_path)
  spool = io.create_new(spool_path, none)
  printed = io.open(spool_path)
  io.remove(spool_path, durable: false)

  started_at = Clock.monotonic()
  child = @start(job)
  var errors = List<u8>()
  ending = tasks.limit_waits(time_limit, () => follow(child.id(), spool, edit errors)) catch e {
    as_cleanup(() => kill_what_is_left(job, child.id()))
    fail e
  }

  as_cleanup(() => kill_what_is_left(job, child.id()))

  // Ctrl-C ends the wait just as the time limit does, and mustn't be taken for a hang.
  if tasks.is_canceled() { fail Trouble.stopped() }
  took = Clock.monotonic() - started_at
  size = if ending is :timed_out {
    min(printed.size(), kept_unfinished_bytes)
  } else {
    printed.size()
  }

  Reading {
    ending,
    printed: printed.read_exact(0, size) else fail printed.error(:changed),
    errors,
    took,
  }
}

fn Job.trouble(self, verb: Str, reason: Str) -> Trouble {
  Trouble { message: "can't {verb} the reader of {@path}: {reason}" }
}

fn Desk.start(self, job: Job) -> exec.Child {
  options = exec.Start {
    output: :pipe,
    error: :pipe,
    folder: @scratch_folder(),
    // Unlike :tree, this starts a new session, in which /dev/tty isn't the tester's terminal.
    group: :tree_until_exit,
    cpus: @cpus,
  }

  match exec.start(exec.any_program("sh", ["-c", job.reader, "sh", "./{job.path}"]), options) {
    :started(child) => child
    :not_runnable => fail job.trouble("start sh for", "it isn't a program")
    :failed(reason) => fail job.trouble("start sh for", "{reason}")
  }
}

// Takes all that the reader prints, until its processes have ended or time is up.
fn follow(child: exec.ChildId, spool: io.File, edit errors: List<u8>) -> Ending {
  output_pipe = Exec.stream(child, :output) else panic("the reader's output is a pipe")
  error_pipe = Exec.stream(child, :error) else panic("the reader's errors go to a pipe")
  (has_all_errors, has_all_output, ending) = tasks.all(
    () => drain(error_pipe, bytes => logs.add(edit errors, bytes)),
    () => drain(output_pipe, bytes => as_cleanup(() => spool.add(bytes))),
    () => wait_for_all(child),
  )

  if has_all_errors and has_all_output { ending } else { :timed_out }
}

// Returns whether it got to the end in time.
fn drain<E>(pipe: net.ConnId, keep: fn([u8]) fails E) -> Bool {
  var bytes = List<u8>()
  loop {
    bytes.clear()
    match Net.read(pipe, edit bytes, read_size) {
      :ok(_) => keep(bytes)
      :closed => return true
      :timed_out | :canceled => return false
      :malformed => fail Trouble { message: "some of what a reader printed was lost" }
    }
  }
}

const poll_interval = 5ms

// The processes that outlive the shell become this program's children.
fn wait_for_all(child: exec.ChildId) -> Ending {
  ending: Ending = match exec.wait_for_end(child) {
    :exited(code) => :exited(code)
    :killed(signal) => :crashed(signal)
    :gone | :timed_out => return :timed_out
  }

  // One that ended while they were being listed may have left another.
  loop {
    :ok(survivors) = Exec.adopted() else fail Trouble { message: "can't list a reader's processes" }
    if orphans.reap_one() { continue }
    if survivors.is_empty() { return ending }
    if tasks.sleep(poll_interval) is not :woke { return :timed_out }
  }
}

fn kill_what_is_left(job: Job, child: exec.ChildId) {
  // A stop only waits for a second.
  if exec.stop(child, :kill, 0s) is :timed_out and exec.wait_for_end(child) is :timed_out {
    fail Trouble.stopped()
  }

  orphans.end_all() catch e {
    fail match e {
      :kill_failed(reason) => job.trouble("kill", "{reason}")
      :still_listed => job.trouble("kill", "some of its processes may still be running")
    }
  }
}
