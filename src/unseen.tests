import unix
import ./helpers { run_with }
import ./observer { Move, Observer }
import ./snapshot { Entry }

fn event(action: Action, subject: Str) -> Event { Event { action, subject } }

fn unseen_in(run: Run, sample: Snapshot, files: Snapshot) -> List<Unseen> {
  var history = History(run, sample, (_, _) => {})
  changes(run, sample, files, edit history)
}

// What's unseen if the file out/in/a goes from `before` to `after`, with just this event. A
// rename is from outside.
fn unseen_actions(before: Content?, after: Content, action: Action, subject: Str) -> List<Action> {
  var sample = Snapshot()
  if before is some(content) { sample["out/in/a"] = Entry { content } }
  files: Snapshot = Map.of_pairs([("out/in/a", Entry { content: after })])
  var run = run_with([event(action, subject)])
  if action is :renamed {
    run.moves.push(Move { from: none, to: subject, events_before: 0 })
  }

  found = unseen_in(run, sample, files)
  expect not found.any(unseen => unseen.has_moved)
  found.map(unseen => unseen.event.action)
}

test unseen_actions {
  :file("1"), :file("1"), :wrote, "b"          => []
  :file("1"), :file("2"), :wrote, "out/in/a"   => []
  :file("1"), :file("2"), :renamed, "out/in/a" => []
  none, :file("2"), :created, "out/in/a"       => []
  none, :file("2"), :renamed, "out"            => []
  none, :file("2"), :renamed, "ou"             => [:wrote]
  none, :file("2"), :created, "out/in"         => [:wrote]
  :file("1"), :file("2"), :touched, "out/in/a" => [:wrote]
  :file("1"), :file(""), :printed, "out/in/a"  => [:wrote]
  none, :file(""), :wrote, "b"                 => [:created]
  none, :folder, :wrote, "b"                   => [:created]
}

fn linked(text: Str) -> Snapshot {
  content = Content.file(copy text.bytes)
  Map.of_pairs([("a", Entry { content }), ("b", Entry { content, hard_link_to: "a" })])
}

test "a write through one of a file's names explains the others" {
  expect unseen_in(run_with([event(:wrote, each("a", "b"))]), linked("1"), linked("2")).is_empty()
}

test "a file that was found late is unseen, unless it was reported as well" {
  run = Run {
    ..run_with([event(:created, "a")]),
    found_late: [event(:created, "a"), event(:created, "b")],
  }

  expect unseen_in(run, Snapshot(), Snapshot()) == [Unseen { event: event(:created, "b") }]
}

table Folder | path: Str {
  open       | "work/open"
  inner      | "work/open/old"
  closed     | "work/closed"
  spare      | "work/spare"
  beside     | "beside"
}

type File = bal | staff

type Deed =
  | write(Folder, File, is_reported: Bool)
  | make(Folder)
  | rename_folder(Folder, Folder)
  | rename_file(Folder, File, Folder, File)

// What's at a path, and what the tester has been told of it, under whatever name.
data Thing { content: Content, is_from_sample: Bool = false, has_changed: Bool, was_reported: Bool }

// The area that's watched, and the system's notifications.
data Area { things: Map<Text, Thing> = Map(), notices: List<unix.Change> = [] }

fn Area.notify(edit self, kind: unix.ChangeKind, path: Str, move_id: Int = 0) {
  @notices.push(unix.Change { id: 1, kind, name: copy path.bytes, move_id })
}

fn Area.has_place_for(self, path: Str) -> Bool {
  parent = path.cut_last('/').0
  parent == "work" or path == "beside" or @things.has(parent)
}

fn Area.rename(edit self, from: Str, to: Str) {
  if not @things.has(from) or not @has_place_for(to) or "{to}/".starts_with("{from}/") { return }
  if @things.get(to)?.content is some(:folder) { return }

  _ = @things.swap_remove(to)
  for path in @things.keys() {
    if not "{path}/".starts_with("{from}/") { continue }
    @things["{to}{path[from.size..]}"] = @things.swap_remove(path) else panic("it was listed")
  }

  move_id = @notices.size + 1
  @notify(:moved_away, from, move_id)
  @notify(:moved_here, to, move_id)

  // A new file's own rename is taken for its making.
  if to.starts_with("work/") and not @things[to].is_from_sample { @things[to].was_reported = true }
}

fn Area.put(edit self, path: Str, content: Content, is_reported: Bool) {
  is_new = not @things.has(path)
  is_watched = path.starts_with("work/")
  if not @has_place_for(path) or (is_new and not is_watched) { return }

  edit thing =
    @things.get_or_insert(path, Thing { content, has_changed: true, was_reported: false })
  thing = Thing { ..thing, content, has_changed: true }
  if is_reported and is_watched { thing.was_reported = true }
  if is_reported {
    @notify(if is_new { :created } else { :written }, path)
  }
}

fn Area.work_folder(self) -> Snapshot {
  var files = Snapshot()
  for path in @things.keys().sorted() {
    files[path.strip_prefix("work/") else continue] = Entry { content: @things[path].content }
  }

  files
}

test "whatever is renamed, just the files that changed unreported are unseen, by their final names" (
  deeds: List<Deed>,
  cut: Size,
) {
  var area = Area {}
  for folder in [Folder.open, :inner, :closed] {
    untouched = Thing {
      content: :folder,
      is_from_sample: true,
      has_changed: false,
      was_reported: false,
    }

    area.things[folder.path] = untouched
    path = "{folder.path}/bal"
    area.things[path] = Thing { ..untouched, content: :file(copy path.bytes) }
  }

  sample = area.work_folder()
  for at, deed in deeds {
    match deed {
      :write(folder, file, is_reported) =>
        area.put("{folder.path}/{file}", :file("{at}".into_bytes()), is_reported)
      :make(folder) => if not area.things.has(folder.path) { area.put(folder.path, :folder, true) }
      :rename_folder(from, to) => area.rename(from.path, to.path)
      :rename_file(from, file, to, name) => area.rename("{from.path}/{file}", "{to.path}/{name}")
    }
  }

  // The notifications may come in several lots, even a rename's two.
  var observer = Observer()
  first_lot = area.notices.first_items(cut % (area.notices.size + 1))
  observer.see(first_lot, "work/")
  observer.see(area.notices[first_lot.size..], "work/")

  files = area.work_folder()
  expected = files.keys().filter(path => {
    thing = area.things["work/{path}"]
    thing.has_changed and not thing.was_reported
  })

  run = Run { ..run_with(observer.events), moves: observer.moves }
  expect unseen_in(run, sample, files).map(unseen => unseen.event.subject) == expected
}
