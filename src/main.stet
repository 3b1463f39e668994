// safe-to-run-again [OPTIONS] SAMPLE REPORT -- COMMAND...
import cli
import file_details
import io
import system
import unix
import ./batch { Batch, Trouble }
import ./snapshot { Snapshot }
import ./stages { Vocabulary }

// Kills COMMAND at different stages in copies of the folder SAMPLE, runs it again, and checks that
// the final files match those of an uninterrupted run. The results go in the new folder REPORT.
// Put -- before COMMAND.
data Options {
  sample: cli.File,
  report: cli.File,
  command: Words,
  timeout: TimeLimit?,  // the time limit of each run
}

type Words = List<Text> where it.size > 0
type TimeLimit = Duration where it > 0s, "has to be more than 0s"

Options is cli.Cli { sample as "SAMPLE", report as "REPORT", command as "COMMAND" }

fn read_sample(path: Path) -> Snapshot {
  sample = snapshot.read_folder(path)
  if snapshot.first_uncopyable(sample) is some(name) {
    fail Trouble {
      message: "{name} is a socket, a device or a link out of the sample, so trials can't each have their own",
    }
  }

  sample
}

// io.is_within would need the right to edit the sample, which the limits withhold.
fn is_inside(report: Path, sample: Path) -> Bool {
  place = if io.exists(report) {
    io.real_path(report)
  } else {
    parent = match FileInfo.open_parent(report, :read) {
      :ok(folder) => folder
      :failed(reason) => fail io.error(report, reason)
    }

    match FileInfo.real_path_of(parent) {
      :ok(path) => path
      :failed(reason) => fail io.error(report, reason)
    }
  }

  "{place}/".starts_with("{io.real_path(sample).trim_suffix("/")}/")
}

// Returns the area that the batch runs in. Only one tester can create it.
fn make_report_folder(report: Path, sample: Path) -> Path {
  if is_inside(report, sample) {
    fail Trouble { message: "the report folder can't be inside the sample" }
  }

  if io.exists(report) and not io.list_names(report).is_empty() {
    fail Trouble {
      message: "{report.display()} isn't empty, and a report needs a folder of its own",
    }
  }

  if not io.exists(report) { io.make_private_folders(report) }
  area: Path = "{report}/running"
  file_details.make_folder(area, 0o700)
  area
}

fn run(options: Options) -> u8 {
  sample = read_sample(options.sample.path())
  area = make_report_folder(options.report.path(), options.sample.path())
  command = Batch { program: options.command[0], arguments: copy options.command[1..], area }
  snapshot.write_folder(command.work_folder(), sample)
  clean_run = command.run(none, options.timeout else forever)
  snapshot.remove_folder(area)
  if clean_run.ending is not :exited(0) { fail Trouble { message: "the uninterrupted run failed" } }

  for stage, count in Vocabulary.learn(clean_run.events, clean_run.events).count(clean_run.events) {
    Console.print("{stage.action.verb} {stage.name}: {count}")
  }

  0
}

fn main() -> u8 {
  options = cli.read<Options>("safe-to-run-again") catch e { return cli.report(e) }
  run(options) catch e {
    message = match e {
      Trouble(trouble) => trouble.message
      io.Error(failure) => failure.unquoted()
    }

    io.print_error("safe-to-run-again: {message}")
    2
  }
}
