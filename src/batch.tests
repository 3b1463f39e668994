import exec { FakeExec, FakeStreams, Script, Scripts }
import system { Disks, FakeDisk }
import unix { FakeWatch }

with Fs, Disk, Disks, FileInfo, FileControl = FakeDisk.new(), Watch = FakeWatch.new()
with Exec, Scripts = FakeExec.new(), Net = FakeStreams.new()

test ending_of {
  :triggered, :killed(9)   => :interrupted
  :triggered, :exited(0)   => :kill_too_late
  :triggered, :exited(137) => :kill_too_late
  :triggered, :killed(11)  => :kill_too_late
  :ended, :killed(9)       => :crashed(9)
  :ended, :exited(3)       => :exited(3)
  :out_of_time, :killed(9) => :timed_out
}

const paces: List<Pace> = [:usual, :nice(10), :nice(19), :idle]

// Gets the fakes ready for one run.
fn batch_at(pace: Pace) -> Batch {
  io.make_folders("area/work")
  Process.pid.answer_next(7)
  io.make_folders("/proc/7")
  io.save("/proc/7/stat", "7 (main) R 6 7 5 0")
  :ok(terminal, batch_side) = Exec.pipe() else panic("the fake has pipes")
  Exec.open_terminal.answer_next(:ok(terminal, batch_side))
  Batch { program: "./pay", arguments: [], area: "area", pace }
}

// What a killed batch can do to its command: take it away, close it, or put something in its way.
const marks_of_a_kill: List<system.FsError> = [:missing, :denied, :invalid, :not_folder, :is_folder]

test "a failed start is the run's outcome exactly if the command is at fault" (
  reason: system.FsError?,  // none is for a file that isn't a program
) {
  Exec.spawn.answer_next(if reason is some(failure) { :failed(failure) } else { :not_runnable })
  run: Run? = batch_at(each(paces)).run(:observe, 1m) catch _ { none }
  expect (run is not none) == (reason is none or marks_of_a_kill.any(mark => reason == mark))
  if run is some(made) {
    expect made.output.is_empty() and made.ending is not :exited(0)
  }
}

test "a file that isn't a program is never run, whatever the pace" {
  Exec.register("chrt", Script {})
  Exec.register("./pay", Script { runnable: false })
  run = batch_at(each(paces)).run(:observe, 1m)
  expect run.ending is :not_started(cause) and cause.reason == "a script needs a #! line"
  expect Exec.calls.all(words => words[0] == "./pay")
}

test "a failure to start chrt isn't blamed on the command" {
  Exec.register("./pay", Script {})
  Exec.wait.answer_next(:killed(11))
  expect batch_at(:idle).run(:observe, 1m) fails Trouble { .. }
  expect Exec.calls.map(words => words[0]) == ["./pay", "chrt"]
}

test "the test ends if the command ran when it was only to be checked" {
  Exec.register("./pay", Script {})
  expect batch_at(:idle).run(:observe, 1m) fails Trouble { .. }
  expect Exec.calls == [["./pay"]]
}
