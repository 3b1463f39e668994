// safe-to-run-again [OPTIONS] SAMPLE REPORT -- COMMAND...
import cli
import file_details
import io
import sockets
import system
import unix
import ./batch { Batch }
import ./campaign
import ./clean_runs
import ./clearing { Clearing }
import ./disk_bench { DiskBench }
import ./filter { Filter }
import ./masks { Mask }
import ./pace { Pace }
import ./plan { Count, KillCount }
import ./read_rules { ReadOption, ReadRules }
import ./reader { Desk }
import ./report
import ./snapshot { Snapshot }
import ./trial { Bench }
import ./trouble { Trouble }

// Kills COMMAND at different stages in copies of the folder SAMPLE, runs it again, and checks that
// the final files match those of an uninterrupted run. The results go in the new folder REPORT.
// Put -- before COMMAND.
data Options {
  sample: cli.File,
  report: cli.File,
  command: Words,
  // try N spaced points in each stage, and 4 x (N - 1) in a row in each stage of file changes
  kills: KillCount = 5,
  recovery_kills: Count = 3,  // the fewest points to try in each safe stage's recovery, or 0
  ignore: List<Text>,         // don't compare these files, named as in .gitignore
  mask: List<Mask>,           // don't compare the numbers in this text, as in '#:#:#'
  read: List<ReadOption>,     // compare what the shell line READER prints for each such file, "$1"
  clear: List<Text>,          // delete these after each kill, named as in .gitignore
  ordered: Bool,              // count records in another order as damage
  full_speed: Bool,           // let the batch use every CPU, though more kills will land late
  // each run's or reader's time limit (a trial's default: 10 clean ones + 10s)
  timeout: TimeLimit?,
}

type Words = List<Text> where it.size > 0
type TimeLimit = Duration where it > 0s, "has to be more than 0s"

Options is cli.Cli {
  sample as "SAMPLE",
  report as "REPORT",
  command as "COMMAND",
  ignore as "--ignore PATTERN",
  mask as "--mask TEXT",
  read as "--read PATTERN=READER",
  clear as "--clear PATTERN"
}

fn read_sample(path: Path) -> Snapshot {
  sample = snapshot.read_folder(path)
  if snapshot.first_uncopyable(sample) is some(name) {
    fail Trouble {
      message: "{name} is a socket, a device or a link out of the sample, so trials can't each have their own",
    }
  }

  sample
}

fn check_unchanged(folder: Path, sample: Snapshot) {
  claim if succeeds { last snapshot.read_folder returned now and now == sample }

  if snapshot.read_folder(folder) != sample {
    fail Trouble { message: "the sample itself has changed. The batch has to use relative paths" }
  }
}

// io.is_within would need the right to edit the sample, which the limits withhold.
fn is_inside(folder: Path, sample: Path) -> Bool {
  place = if io.exists(folder) {
    io.real_path(folder)
  } else {
    parent = match FileInfo.open_parent(folder, :read) {
      :ok(opened) => opened
      :failed(reason) => fail io.error(folder, reason)
    }

    match FileInfo.real_path_of(parent) {
      :ok(path) => path
      :failed(reason) => fail io.error(folder, reason)
    }
  }

  "{place}/".starts_with("{io.real_path(sample).trim_suffix("/")}/")
}

const others_access = 0o077

// Creates the folder if it's missing. The top folder of a copy doesn't get the sample's mode, so
// this one alone keeps others out.
fn make_private(folder: Path) {
  // Some disks accept a mode, and don't keep it.
  claim if succeeds {
    last file_details.metadata(path, _) returned found
      and identical(path, folder)
      and found is some(details)
      and (details.mode & others_access) == 0
  }

  cannot = "{folder.display()} can't be made private"
  if io.exists(folder) {
    // The dot leads through a link to the folder.
    file_details.chmod("{folder}/.", 0o700) catch e {
      fail Trouble { message: "{cannot}: {e.reason}" }
    }
  } else {
    io.make_private_folders(folder)
  }

  details = file_details.metadata(folder, follow: true) else fail io.error(folder, :missing)
  if (details.mode & others_access) != 0 {
    fail Trouble { message: "{cannot}: its disk doesn't keep modes" }
  }
}

// Returns the area that the batch runs in. Only one tester can create it.
fn make_report_folder(folder: Path, sample: Path) -> Path {
  if is_inside(folder, sample) {
    fail Trouble { message: "the report folder can't be inside the sample" }
  }

  if io.exists(folder) and not io.list_names(folder).is_empty() {
    fail Trouble {
      message: "{folder.display()} isn't empty, and a report needs a folder of its own",
    }
  }

  make_private(folder)
  area: Path = "{folder}/running"
  file_details.make_folder(area, 0o700)
  area
}

spec fn has_found_damage() -> Bool {
  any trial.attempt(_, _, _) returned outcome {
    outcome is :tested(tested, _) and tested.is_damaging
  }
}

fn run(options: Options) -> u8 {
  // Every reset is to the sample as it was read at the start.
  claim before DiskBench.reset(bench) {
    last read_sample returned first_read and identical(bench.sample, first_read)
  }

  // There's no verdict unless the original sample was found unchanged after the last run or
  // reading.
  claim after DiskBench.run(_, _, _) returned _ { fails or check_unchanged returned _ }
  claim after DiskBench.read(_, _, _, _) returned _ { fails or check_unchanged returned _ }
  claim before check_unchanged(_, expected) {
    last read_sample returned first_read and identical(expected, first_read)
  }

  // No folder is made, no file is saved and nothing is run until the report folder is private.
  claim before make_private(folder) { identical(folder, options.report.path()) }
  claim before file_details.make_folder(_, _, _) { make_private returned _ }
  claim before io.save(_, _, _) { make_private returned _ }
  claim before DiskBench.run(_, _, _) { make_private returned _ }
  claim before DiskBench.read(_, _, _, _) { make_private returned _ }

  // Every option reaches the code that it's for.
  claim before clean_runs.establish(_, request) {
    identical(request.filter, Filter(options.ignore, options.mask))
      and identical(request.read_rules, ReadRules(options.read))
      and identical(request.clearing, Clearing(options.clear))
      and request.order_matters == options.ordered
      and request.timeout == options.timeout
  }

  claim before campaign.run(baseline, effort) {
    effort.kills == options.kills
      and effort.recovery_kills == options.recovery_kills
      and last clean_runs.establish returned established
      and identical(baseline, established.0)
  }

  claim pace.share_one_cpu.calls.size <= if options.full_speed { 0 } else { 1 }

  // The report and the exit code come from the results of the whole test.
  claim before report.render(shown, cleared) {
    last campaign.run returned results and identical(shown, results) and cleared == options.clear
  }

  claim if succeeds {
    last campaign.run returned results
      and result == match results.verdict() {
        :safe => 0
        :dangerous => 1
        :untested | :in_doubt | :inexact => 3
      }
  }

  claim if succeeds { (result == 1) == has_found_damage() }

  // A batch passes only if every attempt was harmless, or could be forgotten.
  claim if succeeds and result == 0 {
    every trial.attempt(_, _, _) returned outcome {
      outcome is :missed(_) or (outcome is :tested(tested, _) and not tested.is_damaging)
    }
  }

  sample_folder = options.sample.path()
  report_folder = options.report.path()
  sample = read_sample(sample_folder)
  area = make_report_folder(report_folder, sample_folder)

  // This comes before the move to one CPU, since readers aren't slowed.
  desk = Desk { area, cpus: Process.cpus() }
  batch_pace = if options.full_speed { Pace.usual } else { pace.share_one_cpu() }
  batch = Batch {
    program: options.command[0],
    arguments: copy options.command[1..],
    area,
    pace: batch_pace,
  }

  request = clean_runs.Request {
    filter: Filter(options.ignore, options.mask),
    read_rules: ReadRules(options.read),
    clearing: Clearing(options.clear),
    order_matters: options.ordered,
    timeout: options.timeout,
  }

  effort = campaign.Effort { kills: options.kills, recovery_kills: options.recovery_kills }
  has_readers = not options.read.is_empty()
  results = {
    with Bench = DiskBench { batch, desk, sample, report_folder, has_readers } {
      (baseline, reference) = clean_runs.establish(sample, request)
      check_unchanged(sample_folder, sample)
      disk_bench.save_reference(report_folder, reference)
      campaign.run(baseline, effort)
    }
  } catch e {
    as_cleanup(() => snapshot.remove_path(area))
    fail e
  }

  snapshot.remove_path(area)
  text = report.render(results, options.clear)
  io.save("{report_folder}/report.txt", text)

  // The report is kept either way, since it may have been the user who changed the sample.
  check_unchanged(sample_folder, sample)
  io.write_stdout(text)
  results.verdict().exit_code
}

fn run_or_complain(options: Options) -> u8 {
  // A test that broke off is never taken for a verdict.
  claim before run(used) { used == options }
  claim if run failed _ { result == 2 } else { last run returned code and code == result }

  run(options) catch e {
    message = match e {
      Trouble(trouble) => trouble.message
      io.Error(failure) => failure.unquoted()
    }

    io.print_error("safe-to-run-again: {message}")
    2
  }
}

fn main() -> u8 {
  options = cli.read<Options>("safe-to-run-again") catch e { return cli.report(e) }
  (exit_code, received) =
    sockets.until_signal([:int, :term, :hup], 10s, () => run_or_complain(options))
  if received is some(signal) { Signals.exit_with_signal(signal) }
  exit_code
}
