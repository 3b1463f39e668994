// Follows each file and folder through a run's renames, to tell what was seen to happen to it under
// any of its names.
import ./batch { Run }
import ./observer { Move }
import ./snapshot { Snapshot }
import ./stages { Event }

pub data Past {
  sample_path: Text? = none,      // its first name in the sample
  is_from_outside: Bool = false,  // It was moved into the work folder, perhaps with its folder.
  was_written: Bool = false,      // or created
  was_renamed: Bool = false,      // itself, and not just a folder that it's in
}

// An index into the pasts. A file with several names has just one.
type Id = Size
const work_folder = 0

pub type History {
  pasts: List<Past> = [Past {}],
  entries: Map<(Id, Text), Id> = Map(),  // by their folder, and their name in it
}

// `on_change` gets the path of each of the run's file changes, and the past by then of what's
// there.
pub fn History.new(run: Run, sample: Snapshot, on_change: fn(Str, Past)) -> History {
  var history = History {}
  history.put_new("..", Past { is_from_outside: true })
  for path, entry in sample {
    if entry.hard_link_to is some(first_name) {
      history.put(path, history.id_of(first_name))
    } else {
      history.put_new(path, Past { sample_path: path })
    }
  }

  var applied = 0
  for move in run.moves {
    for event in run.events[applied..move.events_before] { history.note(event, on_change) }
    applied = move.events_before
    history.apply(move)
  }

  for event in run.events[applied..] { history.note(event, on_change) }
  history
}

// The past of what's at this path once the run has ended.
pub fn History.past_of(edit self, path: Str) -> Past { @pasts[@id_of(path)] }

fn History.note(edit self, event: Event, on_change: fn(Str, Past)) {
  if event.action is :printed { return }
  if event.action is :created { @put_new(event.subject, Past {}) }

  id = @id_of(event.subject)
  edit past = @pasts[id]
  if event.action is :created | :wrote { past.was_written = true }
  if event.action is :renamed { past.was_renamed = true }
  on_change(event.subject, past)
}

fn History.apply(edit self, move: Move) {
  from = move.from else return @put_new(move.to, Past { is_from_outside: true })
  id = @id_of(from)
  _ = @entries.swap_remove(@key_of(from))
  @put(move.to, id)
}

fn History.put(edit self, path: Str, id: Id) {
  key = @key_of(path)
  @entries[key] = id
}

fn History.put_new(edit self, path: Str, take past: Past) {
  @pasts.push(past)
  @put(path, @pasts.size - 1)
}

fn History.key_of(edit self, path: Str) -> (Id, Text) {
  (folder, some(name)) = path.cut_last('/') else return (work_folder, copy path)
  (@id_of(folder), copy name)
}

// What hasn't been heard of yet came from outside if its folder did, and was made unseen if not.
fn History.id_of(edit self, path: Str) -> Id {
  var id: Id = work_folder
  for name in path.split('/') {
    key = (id, copy name)
    if not @entries.has(key) {
      @pasts.push(Past { is_from_outside: @pasts[id].is_from_outside })
      @entries[key] = @pasts.size - 1
    }

    id = @entries[key]
  }

  id
}
