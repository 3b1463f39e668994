// Makes the uninterrupted runs that trials are compared with.
import ./clearing { Clearing }
import ./compare { Difference, Files }
import ./filter { Filter }
import ./read_rules { ReadRules }
import ./reader { Readings }
import ./report
import ./snapshot { Snapshot }
import ./survey { CleanRun, Survey }
import ./trial { Baseline, Bench, Remains }
import ./trouble { Trouble }

const max_lines_shown = 10

pub data Request {
  filter: Filter,
  read_rules: ReadRules,
  clearing: Clearing,
  order_matters: Bool,
  timeout: Duration?,
}

spec fn have_all_worked(readings: Readings) -> Bool {
  every _, reading in readings { reading.ending is :exited(0) }
}

// There are two runs. If those differ, a difference after a kill would prove nothing.
// Returns what the first one left, too.
pub fn establish(sample: Snapshot, request: Request) -> (Baseline, Remains) {
  // Trials are judged as the user asked, against what an uninterrupted run left.
  claim if succeeds {
    baseline = result.0
    identical(baseline.filter, request.filter)
      and identical(baseline.read_rules, request.read_rules)
      and identical(baseline.clearing, request.clearing)
      and baseline.order_matters == request.order_matters
      and (request.timeout is none or request.timeout == baseline.time_limit)
      and (request.timeout is none or request.timeout == baseline.reading_time_limit)
      and identical(baseline.reference, request.filter.apply(result.1.files, result.1.readings))
      and any Bench.look() returned seen {
        seen is :found(files) and identical(files, result.1.files)
      }
  }

  // The reference's records were read from its files, by readers that all worked.
  claim if succeeds {
    any Bench.read(files, _, _) returned answer {
      identical(files, result.1.files)
        and answer is :got(readings)
        and identical(readings, result.1.readings)
    }
  }

  claim if succeeds { have_all_worked(result.1.readings) }
  claim if succeeds {
    request.read_rules.pattern_without_records(result.1.readings) is none
  }

  claim before Bench.read(files, jobs, time_limit) {
    jobs == request.read_rules.jobs(request.filter, files)
      and time_limit == (request.timeout else forever)
  }

  // Both runs begin from the sample, are left alone and exit with 0, and their files agree.
  claim before Bench.run(purpose, time_limit) {
    purpose is :observe
      and time_limit == (request.timeout else forever)
      and Bench.reset.calls.size == Bench.run.calls.size + 1
      and last Bench.reset returned :done
  }

  claim never uses Bench.clear
  claim if succeeds {
    Bench.run.calls.size == 2
      and every Bench.run(_, _) returned answer { answer is :ran(ran) and ran.ending is :exited(0) }
  }

  claim if succeeds {
    Bench.look.calls.size == 2 and trial.was_last_seen_intact(result.0)
  }

  // Whatever either run was seen to do has its stage on the map.
  claim if succeeds {
    every Bench.run(_, _) returned answer {
      answer is :ran(ran) and result.0.vocabulary.covers(result.0.event_counts, ran.events)
    }
  }

  // If either was seen to use another session, that's passed on.
  claim if succeeds and not result.0.has_other_session {
    every Bench.run(_, _) returned answer { answer is :ran(ran) and not ran.has_other_session }
  }

  first = run_cleanly(request)
  check_all_give_records(first.left.readings, request.read_rules)
  reference = request.filter.apply(first.left.files, first.left.readings)
  check_differs_from_sample(reference, sample, request)

  second = run_cleanly(request)
  check_repeated(reference, second.left, request)

  Survey { vocabulary, event_counts, routine } = Survey(sample, first, second)
  slowest_reading = max(longest_time(first.left.readings), longest_time(second.left.readings))
  baseline = Baseline {
    reference,
    filter: request.filter,
    read_rules: request.read_rules,
    clearing: request.clearing,
    order_matters: request.order_matters,
    vocabulary,
    event_counts,
    routine,
    time_limit: request.trial_time_limit(max(first.run.took, second.run.took)),
    reading_time_limit: request.trial_time_limit(slowest_reading),
    runs_with_missed_changes: [first.run.has_missed_changes, second.run.has_missed_changes].count(
      has => has
    ),
    has_other_session: first.run.has_other_session or second.run.has_other_session,
  }

  (baseline, first.left)
}

fn Request.clean_time_limit(self) -> Duration { @timeout else forever }

// A trial's time limit for something that took this long when nothing was killed.
fn Request.trial_time_limit(self, took: Duration) -> Duration { @timeout else (took * 10 + 10s) }

fn longest_time(readings: Readings) -> Duration {
  readings.map((_, reading) => reading.took).max() else 0s
}

fn run_cleanly(request: Request) -> CleanRun {
  trial.reset()
  run = trial.run(:observe, request.clean_time_limit())
  if run.ending is :not_started(cause) { fail cause.refusal() }
  if run.ending is not :exited(0) {
    fail trouble("an uninterrupted run {report.ending_text(run.ending)}", last_lines(run.output))
  }

  left = trial.remains_of(run, request.read_rules, request.filter, request.clean_time_limit())
  check_all_read(left.readings)
  CleanRun { run, left }
}

fn check_all_read(readings: Readings) {
  claim succeeds == have_all_worked(readings)

  for path, reading in readings {
    if reading.has_failed() {
      line = report.difference_lines(Difference { path, change: :unreadable(reading.ending) })
      fail trouble(report.as_text(line).trim_end(), last_lines(reading.errors))
    }
  }
}

fn check_all_give_records(readings: Readings, rules: ReadRules) {
  if rules.pattern_without_records(readings) is some(pattern) {
    fail Trouble { message: "--read {pattern} gave no records" }
  }
}

// A file of the sample's that can't be read differs from any of the reference's.
fn check_differs_from_sample(reference: Files, sample: Snapshot, request: Request) {
  jobs = request.read_rules.jobs(request.filter, sample)
  readings = trial.read(sample, jobs, request.clean_time_limit())
  if reference == request.filter.apply(sample, readings) {
    fail Trouble {
      message: "the batch changed none of the compared files. It has to write below its working folder",
    }
  }
}

fn check_repeated(reference: Files, second: Remains, request: Request) {
  unstable = compare.differences(reference, request.filter.apply(second.files, second.readings))
    .filter(difference => difference.is_damage(request.order_matters))
  if not unstable.is_empty() {
    fail trouble(
      "two uninterrupted runs left different files. Leave out what varies, with --ignore or --mask",
      unstable
        .flat_map(difference => report.difference_lines(difference))
        .first_items(max_lines_shown),
    )
  }
}

fn last_lines(output: [u8]) -> List<Text> {
  output.utf8_lossy().lines().last_items(max_lines_shown).map(line => copy line)
}

fn trouble(summary: Str, details: [Text]) -> Trouble {
  Trouble { message: "{summary}\n{report.as_text(details, "  ")}".trim_end() }
}
