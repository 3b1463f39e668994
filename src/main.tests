// These run the real main on a simulated machine, as far as it gets without starting the batch.
// The scripts in test/ run real batches.
import server/scenarios { CommandResult, run_command }

fn with_tool(scene: fn()) {
  scenarios.run(
    main,
    autostart: false,
    files: [("sample/hours", "ann\n"), ("old/notes", "")],
    scene,
  )
}

fn refusal(message: Str) -> CommandResult {
  CommandResult { exit_code: 2, stderr: "safe-to-run-again: {message}\n" }
}

test "the report can't overwrite anything, or change the sample" with scenarios {
  with_tool(() => {
    expect run_command("sample old -- pay")
      == refusal("old isn't empty, and a report needs a folder of its own")
    expect run_command("sample sample/report -- pay")
      == refusal("the report folder can't be inside the sample")
  })
}

test "a wrong command line is refused" with scenarios {
  with_tool(() => {
    expect run_command("nowhere report -- pay") == refusal("nowhere: no such file or folder")
    expect run_command("sample report").exit_code == 2
    expect run_command("--timeout 0s sample report -- pay").exit_code == 2
    expect run_command("--help").stdout.contains("usage")
  })
}
