import unix

fn summary(observer: Observer) -> List<Text> {
  observer.events.map(event => "{event.action.verb} {event.subject}")
}

test "messages are the same wherever the output is cut" {
  output = "paid ann\r\n\r\n  10%\r 20%\runfinished"
  cut = each(0..output.size)
  var observer = Observer()
  observer.hear(output[..cut])
  observer.hear(output[cut..])
  expect summary(observer) == ["printed paid ann", "printed 10%", "printed 20%"]
  expect observer.output == output.bytes
}

fn change(kind: unix.ChangeKind, name: Str, move_id: Int = 0) -> unix.Change {
  unix.Change { id: 1, kind, name: copy name.bytes, move_id }
}

test "a rename is one event, and a close is none" {
  var observer = Observer()
  observer.see(
    [
      change(:created, "work/a.tmp"),
      change(:written, "work/a.tmp"),
      change(:closed_after_write, "work/a.tmp"),
      change(:moved_away, "work/a.tmp", move_id: 7),
      change(:moved_here, "work/a", move_id: 7),
      change(:moved_away, "work/b", move_id: 8),
      change(:created, "elsewhere"),
    ],
    "work/",
  )
  expect summary(observer)
    == ["created a.tmp", "wrote to a.tmp", "renamed a file to a", "removed b"]
}

test "a flood of output is kept only in part" {
  var observer = Observer(max_events: 2)
  observer.hear("{"x".repeat(600)}\ny\nz\n")
  expect observer.events.map(event => event.subject) == ["x".repeat(kept_message_bytes), "y"]
}

type Limit = Size where it <= 3

test "a run's steps are all kept, however few of its events are" (
  are_writes: List<Bool>,
  limit: Limit,
) {
  var whole = Observer(), cut = Observer(limit, Vocabulary.learn([], []))
  for is_write in are_writes {
    changes = [change(if is_write { :written } else { :removed }, "work/a")]
    whole.see(changes, "work/")
    cut.see(changes, "work/")
  }

  expect cut.events.size <= limit
  expect cut.trail.steps == Trail(Vocabulary.learn([], []).stages_of(whole.events)).steps
}

fn action_seen(kind: unix.ChangeKind, was_listed: Bool) -> Action? {
  var observer = Observer()
  observer.see([unix.Change { ..change(kind, "work/a"), was_listed }], "work/")
  observer.events.first()?.action
}

test action_seen {
  :created, false          => :created
  :written, false          => :wrote
  :moved_here, false       => :renamed
  :moved_away, false       => :removed
  :removed, false          => :removed
  :metadata_changed, false => :touched
  :unreadable, false       => none
  :written, true           => none
}

test "a move is one event if either of its ends is in the work folder" {
  from = each("work/a", "beside", "")
  to = each("work/b", "workshop", "")
  halves = [change(:moved_away, from, move_id: 7), change(:moved_here, to, move_id: 7)]

  // An end that's outside the whole area isn't reported.
  var observer = Observer()
  observer.see(halves.filter(half => not half.name.is_empty()), "work/")
  expect observer.events.size == if from == "work/a" or to == "work/b" { 1 } else { 0 }
}

test "what's listed in a folder was created unseen, unless it was moved there with the folder" {
  arrival = each(unix.ChangeKind.created, :moved_here)
  listed = [unix.ChangeKind.created, :written, :closed_after_write].map(kind => unix.Change {
    ..change(kind, "work/out/a"),
    was_listed: true,
  })

  var observer = Observer()
  observer.see([change(arrival, "work/out")] + listed, "work/")
  expect observer.events.map(event => event.subject) == ["out"]
  expect observer.found_late.map(event => event.subject)
    == if arrival is :created { ["out/a"] } else { [] }
}

test "dropped notifications are noted, though they name no file" {
  var observer = Observer()
  observer.see([change(:written, "work/a")], "work/")
  expect not observer.has_missed_changes
  observer.see([change(:events_lost, "")], "work/")
  observer.see([change(:written, "work/a")], "work/")
  expect observer.has_missed_changes and observer.events.size == 2
}
