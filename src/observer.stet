// Turns a run's raw output and file notifications into one list of events.
import system
import unix
import ./logs
import ./progress { Trail }
import ./stages { Action, Event, Vocabulary }

const kept_message_bytes = 500

// A rename. A path outside the work folder begins with ../, and `from` is none if it isn't watched.
pub data Move { from: Text?, to: Text, events_before: Size }

pub type Observer {
  max_events: Int,          // Any later ones only reach the trail.
  vocabulary: Vocabulary?,  // Without one, the trail stays empty.
  pub readonly trail: Trail = Trail([]),
  pub readonly events: List<Event> = [],
  pub readonly found_late: List<Event> = [],
  pub readonly moves: List<Move> = [],
  departures: Map<Int, Text> = Map(),  // the first halves of renames, by their IDs
  pub readonly has_missed_changes: Bool = false,
  pub readonly output: List<u8> = [],
  unfinished_line: List<u8> = [],
}

pub fn Observer.new(
  max_events: Int = system.no_limit,
  take vocabulary: Vocabulary? = none,
) -> Observer {
  Observer { max_events, vocabulary }
}

// A message ends at a line feed, or at the carriage return with which a progress bar redraws.
pub fn Observer.hear(edit self, bytes: [u8]) {
  logs.add(edit @output, bytes)
  for byte in bytes {
    if byte is not '\n' | '\r' {
      if @unfinished_line.size < kept_message_bytes { @unfinished_line.push(byte) }
      continue
    }

    message = @unfinished_line.trim().utf8_lossy()
    @unfinished_line.clear()
    if not message.is_empty() { @record(Event { action: :printed, subject: message }) }
  }
}

// Takes the changes whose paths begin with `prefix`, and records them without it.
pub fn Observer.see(edit self, changes: [unix.Change], prefix: Str) {
  arrivals = Set.of(
    changes
      .filter(change => change.kind is :moved_here and change.name.starts_with(prefix))
      .map(change => change.move_id)
  )
  var is_listing_new_folder = false
  for change in changes {
    if change.kind is :events_lost { @has_missed_changes = true }
    if change.kind is :moved_away | :moved_here { @note_move(change, prefix) }

    // The watch lists what's in a folder just after it arrives. If the folder was moved here,
    // nothing has happened to those files. If it's new, they were created unseen.
    if not change.was_listed { is_listing_new_folder = change.kind is :created }
    path = change.name.strip_prefix(prefix) else continue
    if change.was_listed {
      if is_listing_new_folder and change.kind is :created and @found_late.size < @max_events {
        @found_late.push(Event { action: :created, subject: system.decode_file_name(path) })
      }

      continue
    }

    action = action_of(change, is_half_of_rename: arrivals.has(change.move_id)) else continue
    @record(Event { action, subject: system.decode_file_name(path) })
  }
}

fn Observer.note_move(edit self, half: unix.Change, prefix: Str) {
  if @moves.size + @departures.size >= @max_events { return }

  path = system.decode_file_name(half.name.strip_prefix(prefix) else concat(["../", half.name]))
  if half.kind is :moved_away {
    @departures[half.move_id] = path
  } else {
    from = @departures.swap_remove(half.move_id)
    @moves.push(Move { from, to: path, events_before: @events.size })
  }
}

fn Observer.record(edit self, take event: Event) {
  if @vocabulary is some(vocabulary) { _ = @trail.add(vocabulary.stage_of(event)) }
  if @events.size < @max_events { @events.push(event) }
}

fn action_of(change: unix.Change, is_half_of_rename: Bool) -> Action? {
  match change.kind {
    :created => :created
    :written => :wrote
    :moved_here => :renamed
    :moved_away => if is_half_of_rename { none } else { :removed }
    :removed => :removed
    :metadata_changed => :touched
    // A close changes nothing, and the kill itself causes one for each open file.
    :closed_after_write => none
    :watch_ended | :events_lost | :unreadable => none
  }
}
