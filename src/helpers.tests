// What the tests of several modules share.
import ./batch { Run }
import ./clean_runs { Request }
import ./clearing { Clearing }
import ./filter { Filter }
import ./progress { Aim, Point }
import ./read_rules { ReadRules }
import ./reader { Reading }
import ./snapshot { Entry, Snapshot }
import ./stages { Action, Event, Stage, Vocabulary }
import ./survey { CleanRun, Survey }
import ./trial { Baseline, Remains }

pub fn said(message: Str) -> Event { Event { action: :printed, subject: message } }
pub fn wrote(path: Str) -> Event { Event { action: :wrote, subject: path } }
pub fn writes(paths: [Text]) -> List<Event> { paths.map(path => wrote(path)) }

pub fn point(action: Action, name: Str, occurrence: Int) -> Point {
  Point { stage: Stage { action, name }, occurrence }
}

pub fn aim_at(action: Action, name: Str, occurrence: Int) -> Aim {
  point(action, name, occurrence).aim()
}

// A model of the point that a run had reached after each of its events.
pub fn points_of(vocabulary: Vocabulary, events: [Event]) -> List<Point> {
  var counts = Map<Stage, Int>(), points = List<Point>()
  for event in events {
    stage = vocabulary.stage_of(event)
    counts.increment(stage)
    points.push(Point { stage, occurrence: counts[stage] })
  }

  points
}

// A run that took a second, and exited with 0.
pub fn run_with(events: [Event]) -> Run { Run { ending: :exited(0), events, output: [], took: 1s } }

// Takes each file's path and its text.
pub fn text_files(pairs: [(Str, Str)]) -> Snapshot {
  Map.of(pairs, ((name, text)) => (copy name, Entry { content: :file(copy text.bytes) }))
}

pub fn request(order_matters: Bool = false, timeout: Duration? = none) -> Request {
  Request {
    filter: Filter(["*.log"], []),
    read_rules: ReadRules([]),
    clearing: Clearing([]),
    order_matters,
    timeout,
  }
}

pub fn printing(text: Str) -> Reading { Reading { ending: :exited(0), printed: copy text.bytes } }

// What's established, with no options, by two clean runs that have these events and leave these
// files.
pub fn baseline_of(events: [Event], files: Snapshot = Map()) -> Baseline {
  clean = CleanRun { run: run_with(events), left: Remains { files: Map(), output: [] } }
  Survey { vocabulary, event_counts, routine } = Survey(Map(), clean, clean)
  Baseline {
    reference: Filter([], []).apply(files, Map()),
    filter: Filter([], []),
    read_rules: ReadRules([]),
    clearing: Clearing([]),
    order_matters: false,
    vocabulary,
    event_counts,
    routine,
    time_limit: 1m,
    reading_time_limit: 1m,
    runs_with_missed_changes: 0,
    has_other_session: false,
  }
}
