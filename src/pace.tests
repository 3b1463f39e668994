test "each CPU's line is read, and the total's isn't" {
  expect parse_ticks("cpu  9 9 9 9\ncpu0 1 2 3 4 5\ncpu12 0 0 0 7\nctxt 88\n")
    == Map.of_pairs([(0, Ticks { idle: 4, total: 15 }), (12, Ticks { idle: 7, total: 7 })])
}

test was_quiet {
  Ticks { idle: 5, total: 900 }, Ticks { idle: 24, total: 920 }    => true
  Ticks { idle: 800, total: 900 }, Ticks { idle: 805, total: 920 } => false
}
