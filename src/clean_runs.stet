// Makes the uninterrupted runs that trials are compared with.
import ./batch { Run, Trouble }
import ./compare
import ./filter { Filter }
import ./report
import ./snapshot { Snapshot }
import ./stages { Vocabulary }
import ./trial { Baseline, Remains }

const max_lines_shown = 10

pub data Request { filter: Filter, order_matters: Bool, timeout: Duration? }

// There are two runs. If those differ, a difference after a kill would prove nothing.
// Returns what the first one left, too.
pub fn establish(sample: Snapshot, request: Request) -> (Baseline, Remains) {
  (first, first_files) = run_cleanly(request.timeout else forever)
  reference = request.filter.apply(first_files)
  if reference == request.filter.apply(sample) {
    fail Trouble {
      message: "the batch changed none of the compared files. It has to write below its working folder",
    }
  }

  (second, second_files) = run_cleanly(request.timeout else forever)
  unstable = compare.differences(reference, request.filter.apply(second_files))
    .filter(difference => difference.is_damage(request.order_matters))
  if not unstable.is_empty() {
    fail trouble(
      "two uninterrupted runs left different files. Leave out what varies, with --ignore or --mask",
      unstable
        .flat_map(difference => report.difference_lines(difference))
        .first_items(max_lines_shown),
    )
  }

  baseline = Baseline {
    reference,
    filter: request.filter,
    order_matters: request.order_matters,
    // The system merges writes to a file that the tester hasn't yet seen, so the longer list is
    // truer.
    events: if second.events.size > first.events.size { second.events } else { first.events },
    vocabulary: Vocabulary.learn(first.events, second.events),
    time_limit: request.timeout else (max(first.took, second.took) * 10 + 10s),
  }

  (baseline, Remains { files: first_files, output: first.output })
}

fn run_cleanly(time_limit: Duration) -> (Run, Snapshot) {
  trial.reset()
  run = trial.run(:observe, time_limit)
  if run.ending is not :exited(0) {
    last_lines = run.output.utf8_lossy().lines().last_items(max_lines_shown).map(line => copy line)
    fail trouble("an uninterrupted run {report.ending_text(run.ending)}", last_lines)
  }

  (run, trial.look())
}

fn trouble(summary: Str, details: [Text]) -> Trouble {
  Trouble { message: "{summary}\n{report.as_text(details, "  ")}".trim_end() }
}
