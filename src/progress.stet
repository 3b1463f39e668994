// Follows a run through its stages: how far it has got, what steps it took, and when to kill it.
import ./stages { Event, Stage, Vocabulary }

pub type Occurrence = Int where it >= 1

// The place just after a stage's first, second or later event, counting them all. The map and the
// report number places this way.
pub data Point { stage: Stage, occurrence: Occurrence }

// The point that a run has reached, given the stage of each of its events.
pub fn last_point(passed: [Stage]) -> Point? {
  stage = try passed.last()
  Point { stage, occurrence: passed.count(other => other == stage) }
}

// Which of a stage's events are counted. A repeat is a file change in the same stage as the change
// before it. The system merges repeats, more in some runs than in others, but never the rest.
pub type Among = all | repeats | non_repeats

// What a kill waits for. It can count repeats apart, so that a place that was found in a run of one
// pace can be reached in a run of another.
pub data Aim { stage: Stage, among: Among, occurrence: Occurrence }

pub fn Point.aim(self) -> Aim { Aim { stage: @stage, among: :all, occurrence: @occurrence } }

// A kind of step: a message's stage, or a file change's together with that of the change before it.
// Only the order of changes is used, because messages arrive by another route, and may overtake
// them.
pub data Step { stage: Stage, after: Stage? }

// The kinds of step that a run took, in order, each with an aim at the first time that it did.
pub type Steps = Map<Step, Aim>

// Follows a run of any length, in memory that depends only on the number of stages.
pub type Trail {
  counts: Map<(Stage, Among), Int> = Map(),
  last_change: Stage? = none,
  pub readonly steps: Steps = Map(),
}

// Takes the stage of each event so far.
pub fn Trail.new(passed: [Stage]) -> Trail {
  var trail = Trail {}
  for stage in passed { _ = trail.add(stage) }
  trail
}

// Takes the stage of the run's next event. Returns an aim at that event, which merged repeats
// before it can't move unless it's a repeat itself.
pub fn Trail.add(edit self, stage: Stage) -> Aim {
  after = if stage.action is :printed { none } else { replace(edit @last_change, stage) }
  among = if after == stage { Among.repeats } else { Among.non_repeats }
  @counts.increment((stage, :all))
  @counts.increment((stage, among))
  aim = Aim { stage, among, occurrence: @counts[(stage, among)] }
  step = Step { stage, after }
  if not @steps.has(step) { @steps[step] = aim }
  aim
}

pub fn Trail.has_reached(self, aim: Aim) -> Bool {
  (@counts.get((aim.stage, aim.among)) else 0) >= aim.occurrence
}

// An aim at each of a run's events, given their stages.
pub fn aims(passed: [Stage]) -> List<Aim> {
  var trail = Trail([])
  passed.map(stage => trail.add(stage))
}

// Tells when a run has reached the aim at which it's to be killed.
pub type Trigger { vocabulary: Vocabulary, aim: Aim, trail: Trail = Trail([]), examined: Size = 0 }

pub fn Trigger.new(vocabulary: Vocabulary, aim: Aim) -> Trigger { Trigger { vocabulary, aim } }

// Pass all the run's events so far. Only the new ones are examined, since the batch runs on
// meanwhile.
pub fn Trigger.is_due(edit self, events: [Event]) -> Bool {
  for event in events[@examined..] { _ = @trail.add(@vocabulary.stage_of(event)) }
  @examined = events.size
  @trail.has_reached(@aim)
}
