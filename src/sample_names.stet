// Decides which changes are to files that came with the sample. Their names are learned apart from
// the others, so that neither kind crowds the other out of its stages.
import ./history { Past }
import ./snapshot { Snapshot }
import ./stages { Event }
import ./unseen { Unseen }

pub type SampleNames { paths: Set<Text> }

pub fn SampleNames.new(sample: Snapshot) -> SampleNames {
  SampleNames { paths: Set.of(sample.keys()) }
}

// Takes a path at which a clean run was seen to change something, and that thing's past. A file is
// still the sample's in a folder that has been renamed, but not once it has been renamed itself.
pub fn SampleNames.note(edit self, path: Str, past: Past) {
  if past.sample_path is not none and not past.was_renamed { @paths.add(path) }
}

pub data Split { of_sample: List<Event> = [], others: List<Event> = [] }

// Sorts a clean run's events. An unseen write to a file of the sample's counts wherever the file
// has moved, since it may have come before the move.
pub fn SampleNames.split(self, seen: [Event], unseen_changes: [Unseen]) -> Split {
  var split = Split {}
  for event in seen { split.add(event, is_of_sample: @has(event)) }
  for change in unseen_changes {
    split.add(change.event, is_of_sample: change.has_moved or @has(change.event))
  }

  split
}

fn SampleNames.has(self, event: Event) -> Bool {
  event.action is not :printed and @paths.has(event.subject)
}

fn Split.add(edit self, take event: Event, is_of_sample: Bool) {
  if is_of_sample { @of_sample.push(event) } else { @others.push(event) }
}
