import exec { FakeExec, FakeStreams, Script, Scripts }
import sim
import system { Disks, FakeDisk }
import ./snapshot { Entry }

with Fs, Disk, Disks, FileInfo, FileControl = FakeDisk.new()
with Exec, Scripts = FakeExec.new(), Net = FakeStreams.new()

const job = Job { path: "out/may pay.gz", reader: `gzip -dc "$1"` }

fn new_desk() -> Desk {
  io.make_folders("area/scratch")
  Desk { area: "area", cpus: [0] }
}

test "a reading has what the reader printed, its errors, its exit code and its time" {
  sim.set_max_delay(0ms)
  code = each(0, 4)
  Exec.register("sh", Script {
    code,
    steps: [:stdout("ann\n"), :stderr("slow\n"), :sleep(3s), :stdout("bo\n")],
  })

  expect new_desk().run(job, 1m)
    == Reading { ending: :exited(code), printed: "ann\nbo\n", errors: "slow\n", took: 3s }
  expect Exec.calls == [["sh", "-c", `gzip -dc "$1"`, "sh", "./out/may pay.gz"]]
}

test "a reader that runs out of time has failed, whatever it printed" {
  sim.set_max_delay(0ms)
  Exec.register("sh", Script { steps: [:stdout("ann\n"), :sleep(1h)], ignores_signals: true })
  reading = new_desk().run(job, 1m)
  expect reading == Reading { ending: :timed_out, printed: "ann\n", took: 1m }
  expect reading.has_failed()
}

test "a test that's stopped isn't taken for a reader that ran out of time" {
  Exec.register("sh", Script { steps: [:sleep(1h)] })
  expect tasks.limit_waits(1s, () => new_desk().run(job, 1m)) fails Trouble {
    message: "the test was stopped",
  }
}

test "a failure to start sh is never the reader's" (reason: system.FsError?) {
  Exec.spawn.answer_next(if reason is some(failure) { :failed(failure) } else { :not_runnable })
  expect new_desk().run(job, 1m) fails Trouble { .. }
}

test "a failure to list a reader's processes isn't taken for their end" {
  Exec.register("sh", Script {})
  Exec.adopted.answer_next(:failed(:busy))
  expect new_desk().run(job, 1m) fails Trouble { .. }
}

fn read_two_files(desk: Desk, time_limit: Duration) -> Readings {
  jobs = [Job { path: "a", reader: "first" }, Job { path: "b", reader: "second" }]
  desk.read(Map.of(jobs, each => (each.path, Entry { content: :file([]) })), jobs, time_limit)
}

test "each reader has the whole time limit, even after one that failed, and the copy is removed" {
  Exec.register("sh", Script { steps: [:sleep(1h)] }, ["first"])
  Exec.register("sh", Script { steps: [:sleep(50s)] }, ["second"])
  expect read_two_files(new_desk(), 1m).map((path, reading) => (copy path, reading.ending))
    == [("a", :timed_out), ("b", :exited(0))]
  expect io.list_names("area").is_empty()
}

test "wherever the disk fails, no reader is blamed and no record is lost" {
  Exec.register("sh", Script { steps: [:stdout("ann\n"), :sleep(1s), :stdout("ann\n")] })
  desk = new_desk()
  Fs.failing_calls = [each(0..120)]
  readings = read_two_files(desk, 1m) catch io.Error(_) { return }
  expect readings.map((_, reading) => (reading.ending, reading.printed.utf8_lossy()))
    == [(:exited(0), "ann\nann\n"), (:exited(0), "ann\nann\n")]
}
