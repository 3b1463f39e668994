// Works out the changes that a run must have made, though the system didn't report them. They go
// on the map with the rest, so that the batch can't pass unless a kill lands after them too.
import ./batch { Run }
import ./snapshot { Snapshot }
import ./stages { Event }

// `files` is what `run` made of `sample`.
pub fn changes(run: Run, sample: Snapshot, files: Snapshot) -> List<Event> {
  seen = Set.of(run.events)
  var unseen = Set.of(run.found_late.filter(event => not seen.has(event)))
  explained = Set.of(run.events.filter_map(event => {
    if event.action is :created | :wrote | :renamed {
      first_name(sample, event.subject)
    } else {
      none
    }
  }))

  for path, entry in files {
    if sample.get(path)?.content == entry.content or explained.has(first_name(sample, path)) {
      continue
    }

    if came_with_folder(path, seen) { continue }
    was_written = entry.content is :file(bytes) and (sample.has(path) or not bytes.is_empty())
    unseen.add(Event { action: if was_written { :wrote } else { :created }, subject: path })
  }

  unseen.keys()
}

// A file with several names changes under them all, but only the one that was used is reported.
fn first_name(sample: Snapshot, path: Str) -> Text { sample.get(path)?.hard_link_to else path }

fn came_with_folder(path: Str, seen: Set<Event>) -> Bool {
  var below = path
  while below.cut_last('/') is (folder, some(_)) {
    if seen.has(Event { action: :renamed, subject: folder }) { return true }
    below = folder
  }

  false
}
