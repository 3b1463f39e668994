import ./fake_bench { Design, FakeBench, baseline_of }
import ./trial { Bench }

fn run_on(design: Design) -> Results { run(baseline_of(design), 5) }

fn verdicts(results: Results) -> List<(Text, Verdict)> {
  results.event_counts.map((stage, _) => (stage.name, verdict_of(results.trials_in([stage]))))
}

test "a safe batch is safe in every stage" with Bench = FakeBench { design: :checks_ledger } {
  results = run_on(:checks_ledger)
  expect verdicts(results) == [("ledger", :safe), ("pay #", :safe)]
  expect results.trials.size == 6 and results.missed_kills == 0
}

test "only the stage between paying and noting is dangerous, however slow the kills"
    with Bench = FakeBench { design: :pays_then_notes, delay: each(0..3) } {
  expect verdicts(run_on(:pays_then_notes))
    == [("ledger", :dangerous), ("done", :safe), ("pay #", :safe)]
}

test "if every kill comes too late, nothing is called safe"
    with Bench = FakeBench { design: :checks_ledger, delay: 99 } {
  results = run_on(:checks_ledger)
  expect verdict_of(results.trials) is :untested
  expect results.missed_kills == 6 * max_attempts
}
