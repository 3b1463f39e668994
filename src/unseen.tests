import ./snapshot { Content, Entry }
import ./stages { Action }

fn event(action: Action, subject: Str) -> Event { Event { action, subject } }

fn run_with(events: [Event], found_late: [Event] = []) -> Run {
  Run { ending: :exited(0), events, found_late, output: [], took: 1s }
}

// What's unseen if the file out/in/a goes from `before` to `after`, with just this event.
fn unseen_actions(before: Content?, after: Content, action: Action, subject: Str) -> List<Action> {
  var sample = Snapshot()
  if before is some(content) { sample["out/in/a"] = Entry { content } }
  files: Snapshot = Map.of_pairs([("out/in/a", Entry { content: after })])
  changes(run_with([event(action, subject)]), sample, files).map(unseen => unseen.action)
}

test unseen_actions {
  :file("1"), :file("1"), :wrote, "b"          => []
  :file("1"), :file("2"), :wrote, "out/in/a"   => []
  :file("1"), :file("2"), :renamed, "out/in/a" => []
  none, :file("2"), :created, "out/in/a"       => []
  none, :file("2"), :renamed, "out"            => []
  none, :file("2"), :renamed, "ou"             => [:wrote]
  none, :file("2"), :created, "out/in"         => [:wrote]
  :file("1"), :file("2"), :touched, "out/in/a" => [:wrote]
  :file("1"), :file(""), :printed, "out/in/a"  => [:wrote]
  none, :file(""), :wrote, "b"                 => [:created]
  none, :folder, :wrote, "b"                   => [:created]
}

fn linked(text: Str) -> Snapshot {
  content = Content.file(copy text.bytes)
  Map.of_pairs([("a", Entry { content }), ("b", Entry { content, hard_link_to: "a" })])
}

test "a write through one of a file's names explains the others" {
  expect changes(run_with([event(:wrote, each("a", "b"))]), linked("1"), linked("2")).is_empty()
}

test "a file that was found late is unseen, unless it was reported as well" {
  run = run_with([event(:created, "a")], found_late: [event(:created, "a"), event(:created, "b")])
  expect changes(run, Snapshot(), Snapshot()) == [event(:created, "b")]
}
