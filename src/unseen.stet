// Works out the changes that a run must have made, though the system didn't report them. They go
// on the map with the rest, so that the batch can't pass unless a kill lands after them too.
import ./batch { Run }
import ./history { History, Past }
import ./snapshot { Content, Snapshot }
import ./stages { Action, Event }

// `files` is what `run` made of `sample`.
pub fn changes(run: Run, sample: Snapshot, files: Snapshot) -> List<Event> {
  seen = Set.of(run.events)
  var unseen = Set.of(run.found_late.filter(event => not seen.has(event)))
  var history = History(run, sample)
  for path, entry in files {
    action = unseen_action(path, entry.content, history.past_of(path), sample) else continue
    unseen.add(Event { action, subject: path })
  }

  unseen.keys()
}

fn unseen_action(path: Str, content: Content, past: Past, sample: Snapshot) -> Action? {
  if past.was_written or past.is_from_outside { return none }

  origin = past.sample_path else {
    if past.was_renamed { return none }
    return if content is :file(bytes) and not bytes.is_empty() { :wrote } else { :created }
  }

  if sample[origin].content == content { return none }
  if content is not :file(_) { return :created }
  has_moved = (sample.get(path)?.hard_link_to else path) != origin
  if has_moved { :wrote_and_moved } else { :wrote }
}
