// Works out a batch's stages from its two clean runs.
import ./batch { Run }
import ./history { History }
import ./progress { Steps, Trail }
import ./sample_names { SampleNames, Split }
import ./snapshot { Snapshot }
import ./stages { Event, Stage, Vocabulary }
import ./trial { Remains }
import ./unseen { Unseen }

pub data CleanRun { run: Run, left: Remains }

pub data Survey {
  vocabulary: Vocabulary,
  event_counts: Map<Stage, Int>,  // in the order in which the stages began
  routine: Steps,
}

pub fn Survey.new(sample: Snapshot, first: CleanRun, second: CleanRun) -> Survey {
  // Whatever either run was seen to do has its stage on the map.
  claim result.vocabulary.covers(result.event_counts, first.run.events)
  claim result.vocabulary.covers(result.event_counts, second.run.events)

  var names = SampleNames(sample)
  first_unseen = follow_files(first, sample, edit names)
  second_unseen = follow_files(second, sample, edit names)
  vocabulary = learn(
    names.split(first.run.events, first_unseen),
    names.split(second.run.events, second_unseen),
  )

  first_stages = stages_passed(vocabulary, first.run.events, first_unseen)
  second_stages = stages_passed(vocabulary, second.run.events, second_unseen)

  // The system merges writes to a file that the tester hasn't yet seen, so the longer list is
  // truer.
  passed = if second.run.events.size > first.run.events.size {
    with_missing_stages(second_stages, first_stages)
  } else {
    with_missing_stages(first_stages, second_stages)
  }

  Survey { vocabulary, event_counts: stages.count(passed), routine: Trail(passed).steps }
}

// Tells `names` where a run changed each file, and returns the changes that weren't seen.
fn follow_files(clean: CleanRun, sample: Snapshot, edit names: SampleNames) -> List<Unseen> {
  var history = History(clean.run, sample, (path, past) => names.note(path, past))
  unseen.changes(clean.run, sample, clean.left.files, edit history)
}

fn learn(first: Split, second: Split) -> Vocabulary {
  Vocabulary.learn(first.of_sample, second.of_sample)
    .union(Vocabulary.learn(first.others, second.others))
}

// A kill after some other write at a moved file's final path says nothing about the unseen one, so
// that gets a stage in which no kill can land.
fn stages_passed(vocabulary: Vocabulary, seen: [Event], unseen_changes: [Unseen]) -> List<Stage> {
  claim every event in seen { result.has(vocabulary.stage_of(event)) }

  vocabulary.stages_of(seen) + unseen_changes.map(change => {
    Stage { ..vocabulary.stage_of(change.event), is_unreachable: change.has_moved }
  })
}

// Adds those of `others` that `passed` doesn't have.
fn with_missing_stages(passed: [Stage], others: [Stage]) -> List<Stage> {
  claim every stage in passed { result.has(stage) }
  claim every stage in others { result.has(stage) }

  known = Set.of(passed)
  passed + others.filter(stage => not known.has(stage))
}
