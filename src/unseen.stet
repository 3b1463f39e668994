// Works out the changes that a run must have made, though the system didn't report them. They go
// on the map with the rest, so that the batch can't pass unless a kill lands after them too.
import ./batch { Run }
import ./history { History, Past }
import ./snapshot { Content, Snapshot }
import ./stages { Action, Event }

pub data Unseen {
  event: Event,             // Its subject is the file's final path.
  has_moved: Bool = false,  // It's a write to a file that the sample has at another path.
}

// `files` is what `run` made of `sample`, and `history` is how.
pub fn changes(run: Run, sample: Snapshot, files: Snapshot, edit history: History) -> List<Unseen> {
  seen = Set.of(run.events)
  var unseen =
    Set.of(run.found_late.filter(event => not seen.has(event)).map(event => Unseen { event }))
  for path, entry in files {
    unseen.add(change_at(path, entry.content, history.past_of(path), sample) else continue)
  }

  unseen.keys()
}

fn change_at(path: Str, content: Content, past: Past, sample: Snapshot) -> Unseen? {
  action = try unseen_action(content, past, sample)
  has_moved = action is :wrote
    and past.sample_path is some(origin)
    and (sample.get(path)?.hard_link_to else path) != origin
  Unseen { event: Event { action, subject: path }, has_moved }
}

fn unseen_action(content: Content, past: Past, sample: Snapshot) -> Action? {
  if past.was_written or past.is_from_outside { return none }

  origin = past.sample_path else {
    if past.was_renamed { return none }
    return if content is :file(bytes) and not bytes.is_empty() { :wrote } else { :created }
  }

  if sample[origin].content == content { return none }
  if content is :file(_) { :wrote } else { :created }
}
