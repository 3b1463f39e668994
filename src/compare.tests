fn changes(expected: Content, found: Content) -> List<Change> {
  differences(Map.of_pairs([("a", expected)]), Map.of_pairs([("a", found)]))
    .map(difference => difference.change)
}

test changes {
  :file("ann\nbo\n"), :file("ann\nbo\n") => []
  :file("ann\nbo\n"), :file("bo\nann\n") => [:reordered]
  :file("\0\nbo\n"), :file("bo\n\0\n")   => [:other_bytes(5, 5)]
  :file(""), :folder                     => [:replaced]
  :link("b"), :link("c")                 => [:replaced]
}

test "a duplicate is found, with its counts" {
  expect changes(:file("ann\nbo\n"), :file("ann\nbo\nann\n"))
    == [:other_records([Mismatch { record: "ann\n", expected: 1, found: 2 }])]
}

test "a file that's lost or left over is damage, even if it's empty" {
  found = differences(Map.of_pairs([("a", :file(""))]), Map.of_pairs([("b", :file(""))]))
  expect found
    == [Difference { path: "a", change: :missing }, Difference { path: "b", change: :extra }]
  expect found.all(difference => difference.is_damage(order_matters: false))
}

test "another order is damage only if order matters" {
  difference = Difference { path: "a", change: :reordered }
  expect difference.is_damage(order_matters: true)
  expect not difference.is_damage(order_matters: false)
}
