// These run the real main on a simulated machine, as far as it gets without starting the batch.
// The scripts in test/ run real batches.
import system { FakeDisk }
import server/scenarios { CommandResult, run_command }

fn with_tool(scene: fn()) {
  scenarios.run(
    main,
    autostart: false,
    files: [("sample/hours", "ann\n"), ("old/notes", "")],
    scene,
  )
}

fn refusal(message: Str) -> CommandResult {
  CommandResult { exit_code: 2, stderr: "safe-to-run-again: {message}\n" }
}

test "the report can't overwrite anything, or change the sample" with scenarios {
  with_tool(() => {
    expect run_command("sample old -- pay")
      == refusal("old isn't empty, and a report needs a folder of its own")
    expect run_command("sample sample/report -- pay")
      == refusal("the report folder can't be inside the sample")
  })
}

test "a wrong command line is refused" with scenarios {
  with_tool(() => {
    expect run_command("nowhere report -- pay") == refusal("nowhere: no such file or folder")
    expect run_command("sample report").exit_code == 2
    expect run_command("--timeout 0s sample report -- pay").exit_code == 2
    expect run_command("--help").stdout.contains("usage")
    expect run_command("--help").stdout.contains("--clear PATTERN")
  })
}

test "a --read without both its sides is refused before the report folder is made" with scenarios {
  option = each("pay.db", "pay.db=", "=cat", "=")
  with_tool(() => {
    refused = run_command("--read {option} sample report -- pay")
    expect refused.exit_code == 2 and refused.stderr.contains("has to be PATTERN=READER")
    expect run_command("report other -- pay") == refusal("report: no such file or folder")
  })
}

type OwnersMode = Int where 0o700 <= it <= 0o777
type FailingCall = Int where 0 <= it <= 40

fn mode_of(path: Path) -> Int? { file_details.metadata(path, follow: true)?.mode }

test "whatever it was and wherever the disk fails, a report folder is private if it holds anything" (
  old_mode: OwnersMode?,    // none is for a new folder
  fixed_mode: OwnersMode?,  // Some disks give everything one mode.
  failing_call: FailingCall?,
) with Fs, Disk, FileInfo, FileControl = FakeDisk.new() {
  io.make_folders("sample")
  Fs.fixed_mode = fixed_mode.map(mode => Int(mode))
  if old_mode is some(mode) {
    io.make_folders("report")
    if fixed_mode is none { file_details.chmod("report", mode) }
  }

  if failing_call is some(call) { Fs.failing_calls = [call] }
  area: Path? = make_report_folder("report", "sample") catch _ { none }
  Fs.failing_calls = []
  if io.exists("report/running") { expect mode_of("report") == 0o700 }
  if failing_call is none {
    expect (area is not none) == ((fixed_mode else 0o700) == 0o700)
  }
}

test "a report folder that's refused keeps its mode" (mode: OwnersMode, is_in_sample: Bool)
    with Fs, Disk, FileInfo, FileControl = FakeDisk.new() {
  io.make_folders("sample/report")
  io.make_folders("report/old")
  folder: Path = if is_in_sample { "sample/report" } else { "report" }
  file_details.chmod(folder, mode)
  expect make_report_folder(folder, "sample") fails Trouble { .. }
  expect mode_of(folder) == Int(mode)
}
