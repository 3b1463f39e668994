import ./snapshot { Entry }

fn cleared_by(patterns: [Text]) -> Text {
  entries: Snapshot = Map.of_pairs([
    ("latest", Entry { content: :link("run") }),
    ("old", Entry { content: :folder }),
    ("old/pay7.lock", Entry { content: :file("") }),
    ("pay7.lock", Entry { content: :link("nobody") }),
    ("pay8.lock", Entry { content: :socket_or_device }),
    ("run", Entry { content: :folder }),
    ("run/owner", Entry { content: :file("12\n") }),
  ])
  Clearing(patterns).paths_in(entries).join(" ")
}

test cleared_by {
  []                        => ""
  ["", "/", "other.lock"]   => ""
  ["pay#.lock"]             => ""
  ["pay7.lock"]             => "old/pay7.lock pay7.lock"
  ["/pay7.lock"]            => "pay7.lock"
  ["run/", "*.lock", "run"] => "old/pay7.lock pay7.lock pay8.lock run run/owner"
  ["run/*"]                 => "run/owner"
  ["latest/", "latest/*"]   => ""
  ["*.lock", "!pay7.lock"]  => "pay8.lock"
  ["run", "!run/owner"]     => "run run/owner"
}
