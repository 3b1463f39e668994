// The real bench: a work folder on disk, and the user's command.
import io
import ./batch { Batch, Purpose }
import ./logs
import ./reader { Desk, Job, Readings }
import ./report
import ./snapshot { Snapshot }
import ./trial { Bench, Remains, Trial }
import ./trouble { Trouble }

// Every run has the same work folder, so that a path that the batch records is the same too.
pub data DiskBench {
  batch: Batch,
  desk: Desk,
  sample: Snapshot,
  report_folder: Path,
  has_readers: Bool,
}

pub DiskBench is Bench {
  fn reset(self) -> Bench.reset {
    // A reset is done only once the sample, as it was first read, has been written out afresh.
    claim if result is :done { snapshot.write_folder returned _ }
    claim before snapshot.write_folder(_, entries) { identical(entries, @sample) }

    @lay_out_sample() catch e { return :failed(trouble(e)) }
    :done
  }

  fn run(self, take purpose: Purpose, time_limit: Duration) -> Bench.run {
    // What's proved of a batch's run holds of the bench's.
    claim Batch.run.calls.size <= 1
    claim if result is :ran(ran) { last Batch.run returned made and made == ran }

    :ran(@batch.run(purpose, time_limit) catch e {
      return match e {
        Trouble(cause) => :failed(cause)
        io.Error(cause) => :failed(trouble(cause))
      }
    })
  }

  fn look(self) -> Bench.look {
    :found(snapshot.read_own_folder(@batch.work_folder()) catch e { return :failed(trouble(e)) })
  }

  fn clear(self, paths: [Text]) -> Bench.clear {
    // It's done only once those paths have been removed from the work folder.
    claim if result is :done { snapshot.remove_entries returned _ }
    claim before snapshot.remove_entries(top, names) {
      identical(top, @batch.work_folder()) and names == paths
    }

    claim never uses files except [snapshot.remove_entries]

    snapshot.remove_entries(@batch.work_folder(), paths) catch e {
      return :failed(Trouble { message: "--clear can't delete {e.unquoted()}" })
    }

    :done
  }

  fn read(self, files: Snapshot, jobs: [Job], time_limit: Duration) -> Bench.read {
    // What's proved of the desk's readings holds of the bench's.
    claim before Desk.read(_, copied, done, limit) {
      identical(copied, files) and done == jobs and limit == time_limit
    }

    claim if result is :got(readings) { last Desk.read returned made and identical(made, readings) }

    :got(@desk.read(files, jobs, time_limit) catch e {
      return match e {
        Trouble(cause) => :failed(cause)
        io.Error(cause) => :failed(trouble(cause))
      }
    })
  }

  fn preserve(self, trial: Trial, remains: [Remains]) -> Bench.preserve {
    // Each run's files are written in turn, and none is left out.
    claim before snapshot.write_folder(_, entries) {
      remains.get(snapshot.write_folder.calls.size) is some(left) and identical(entries, left.files)
    }

    claim if result is :done {
      snapshot.write_folder.calls.size == remains.size and snapshot.write_folder never failed
    }

    @save_trial(trial, remains) catch e { return :failed(trouble(e)) }
    :done
  }
}

fn trouble(cause: io.Error) -> Trouble { Trouble { message: cause.unquoted() } }

fn DiskBench.lay_out_sample(self) {
  // This takes whatever the last run put beside its work folder too.
  for name in io.list_names(@batch.area) { snapshot.remove_path("{@batch.area}/{name}") }
  snapshot.write_folder(@batch.work_folder(), @sample)
}

fn DiskBench.save_trial(self, trial: Trial, remains: [Remains]) {
  folder: Path = "{@report_folder}/{report.folder_of(trial)}"
  io.make_folders(folder, durable: false)
  for index, left in remains {
    name = if index < trial.kills.size { "after-kill-{index + 1}" } else { "after-rerun" }
    log_name = "{name}.log"
    save_remains("{folder}/{name}", "{folder}/{log_name}", left)
  }

  if @has_readers and remains.last() is some(rerun) {
    save_records("{folder}/records", rerun.readings)
    var log = List<u8>()
    for _, reading in rerun.readings { logs.add(edit log, reading.errors) }
    io.save("{folder}/readers.log", log, durable: false)
  }

  io.save("{folder}/differences.txt", report.as_text(report.describe(trial)), durable: false)
}

pub fn save_reference(report_folder: Path, reference: Remains) {
  save_remains("{report_folder}/reference", "{report_folder}/reference.log", reference)
  if not reference.readings.is_empty() {
    save_records("{report_folder}/reference-records", reference.readings)
  }
}

fn save_remains(folder: Path, log: Path, remains: Remains) {
  snapshot.write_folder(folder, remains.files)

  // The terminal added the carriage returns.
  io.save(log, remains.output.replace("\r\n", "\n"), durable: false)
}

fn save_records(folder: Path, readings: Readings) {
  io.make_folders(folder, durable: false)
  top = io.Folder.open_to_edit(folder)
  for path, reading in readings {
    if path.cut_last('/') is (parent, some(_)) { top.make_folders(parent, durable: false) }
    top.save(path, reading.printed, durable: false)
  }
}
