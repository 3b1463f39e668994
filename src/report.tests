import ./clean_runs
import ./fake_bench { Delay, Design, FakeBench, baseline_for }
import ./helpers { request }
import ./trial { Bench }

fn report_on(design: Design, recovery_kills: Size = 0) -> Text {
  render(
    campaign.run(baseline_for(design), campaign.Effort { kills: 2, recovery_kills }),
    cleared: [],
  )
}

test "a report maps the stages, and shows the damage"
    with Bench = FakeBench { design: :notes_then_pays } {
  expect report_on(:notes_then_pays) == """
    Killed after it  Points  Kills  Damaging  Verdict
    wrote to done         3      3         3  DANGEROUS
    wrote to ledger       3      3         0  safe
    printed "pay #"       3      2         0  safe

    Dangerous: after it wrote to done
      The first run was killed after it wrote to done (point 1).
      The rerun exited with 0.
      ledger has a lost record (found 0, expected 1): pay 1
      Preserved in trial-001, trial-002, trial-003

    NOT SAFE to run again: damage in 3 of 8 trials.

    """
}

test "a report says what wasn't tested"
    with Bench = FakeBench { design: :checks_ledger, delay: 99 } {
  expect report_on(:checks_ledger) == """
    Killed after it  Points  Kills  Damaging  Verdict
    wrote to ledger       3      0         0  not tested
    printed "pay #"       3      0         0  not tested

    Kills that came after completion or never came, and don't count: 15
    Stages in which no kill landed: 2
    NOTHING WAS TESTED: no kill arrived before the batch completed.

    """
}

test "the last paragraph begins with each pattern that was cleared, on a line of its own"
    with Bench = FakeBench { design: :checks_ledger, delay: 99 } {
  results =
    campaign.run(baseline_for(:checks_ledger), campaign.Effort { kills: 2, recovery_kills: 0 })
  expect render(results, cleared: ["run/", "a\nb", "run/"]).ends_with("""
    not tested

    Cleared after each kill: run/
    Cleared after each kill: a\u{fffd}b
    Cleared after each kill: run/
    Kills that came after completion or never came, and don't count: 15
    Stages in which no kill landed: 2
    NOTHING WAS TESTED: no kill arrived before the batch completed.

    """)
}

fn shown(record: Str, expected: Size, found: Size) -> Text {
  as_text([mismatch_text(Mismatch { record: copy record.bytes, expected, found })])
}

test shown {
  "a\tb\r\n", 2, 3  => "has a duplicated record (found 3, expected 2): a\\tb\n"
  "\u{1b}[2J", 0, 1 => "has an unexpected record (found 1, expected 0): \u{fffd}[2J (no line end)\n"
}

test "a report maps the kills of recoveries too"
    with Bench = FakeBench { design: :forgets_in_recovery } {
  text = report_on(:forgets_in_recovery, recovery_kills: 1)
  expect text.contains("""
    Killed after it  and in recovery after it  Kills  Damaging  Verdict
    wrote to batch   removed batch                 1         1  DANGEROUS
    """)
  expect text.contains("""
    Dangerous: in recovery, after it removed batch
      The first run was killed after it wrote to batch (point 1).
      The recovery was killed after it removed batch (point 1).
    """)
}

// The Kills, Damaging and Verdict columns of both maps.
fn tallies(text: Str) -> List<(Int, Int, Text)> {
  text.replace("not tested", "untested").lines().filter_map(line => {
    [kills, damaging, verdict] = line.words().list().last_items(3) else return none
    (try kills.to_int(), try damaging.to_int(), copy verdict)
  })
}

test "the maps count every trial once, and the report names every preserved folder" (
  design: Design,
  jitter: List<Delay>,
) with Bench = FakeBench { design, jitter: jitter.map(delay => Size(delay)) } {
  results = campaign.run(baseline_for(design), campaign.Effort { kills: 3, recovery_kills: 3 })
  text = render(results, cleared: [])
  rows = tallies(text)
  expect rows.sum(row => row.0) == results.trials.size
  expect rows.sum(row => row.1) == Bench.preserved.size
  for (kills, damaging, verdict) in rows {
    expect verdict
      == if damaging > 0 { "DANGEROUS" } else if kills > 0 { "safe" } else { "untested" }
  }

  named = text.lines().filter_map(line => line.strip_prefix("  Preserved in "))
  expect named.flat_map(line => line.split_text(", ").map(name => copy name)).sorted()
    == Bench.preserved.map(kept => folder_of(kept.0)).sorted()
  expect text.contains("NOT SAFE") == not Bench.preserved.is_empty()
  expect text.contains("NO DAMAGE") == (results.verdict() is :safe)
}

test "a report doesn't pass a batch with a file change that no kill landed after"
    with Bench = FakeBench { design: :checks_ledger } {
  var results =
    campaign.run(baseline_for(:checks_ledger), campaign.Effort { kills: 1, recovery_kills: 0 })
  results.event_counts[Stage { action: :removed, name: "lock" }] = 1
  expect render(results, cleared: []).ends_with("""
    removed lock          1      0         0  not tested

    Stages in which no kill landed: 1
    INCOMPLETE: no damage in 2 trials, but some file changes weren't tested.

    """)
}

test "a report doesn't pass a batch with a recovery that's in doubt"
    with Bench = FakeBench { design: :checks_ledger } {
  var results =
    campaign.run(baseline_for(:checks_ledger), campaign.Effort { kills: 1, recovery_kills: 0 })
  results.doubts.push(Stage { action: :wrote, name: "ledger" })
  expect render(results, cleared: []) == """
    Killed after it  Points  Kills  Damaging  Verdict
    wrote to ledger       3      1         0  in doubt
    printed "pay #"       3      1         0  safe

    Recoveries that hung or left other files, perhaps because of the tester: 1
    INCOMPLETE: no damage in 2 trials, but some recoveries are in doubt.

    """
}

fn report_of_whole_test() -> Text {
  baseline = clean_runs.establish(Map(), request()).0
  render(campaign.run(baseline, campaign.Effort { kills: 2, recovery_kills: 2 }), cleared: [])
}

test "every clean or killed run that missed changes is counted, and nothing else in the report changes" (
  design: Design,
  jitter: List<Delay>,
  overflows: List<Bool>,
) {
  bench = FakeBench { design, jitter: jitter.map(delay => Size(delay)) }
  var expected = {
    with Bench = FakeBench { ..bench } { report_of_whole_test().lines().map(line => copy line) }
  }

  with Bench = FakeBench { ..bench, overflows } {
    text = report_of_whole_test()
    count = Bench.run.calls.count(call => {
      call.result is some(:ran(ran))
        and ran.has_missed_changes
        and (call.args.purpose is :observe or ran.ending is :interrupted)
    })

    if count > 0 {
      warning = "Runs in which changes were missed, so a stage may be wrongly named: {count}"
      expected.insert(expected.size - 1, warning)
    }

    expect text == as_text(expected)
  }
}
