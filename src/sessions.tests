import system { Disks, FakeDisk }

with Fs, Disk, Disks, FileInfo, FileControl = FakeDisk.new()

test parse_stat {
  "12 (sh) S 7 12 5 0"          => Kin { parent: 7, session: 5 }
  "12 (a) S 1 2 3 (b) Z 7 12 9" => Kin { parent: 7, session: 9 }
  ""                            => none
}

const tester = 7

fn start(pid: Int, parent: Int, session: Int) {
  io.make_folders("/proc/{pid}")
  io.save("/proc/{pid}/stat", "{pid} (sh) S {parent} {pid} {session} 0")
}

type Number = Size where it <= 5
data Birth { parent: Number, has_new_session: Bool, is_looked_for: Bool }

test "another session is noticed exactly if it's that of a descendant of the tester" (
  births: List<Birth>,
) {
  start(tester, parent: 0, session: 5)
  start(tester + 1, parent: 0, session: 6)
  var lookout = Lookout(tester), has_escaped = false

  // For each process from the tester on, whether it's of the tester's line, and its session.
  var processes: List<(Bool, Int)> = [(true, 5), (false, 6)]
  for birth in births.first_items(8) {
    parent = birth.parent % processes.size
    (is_ours, inherited) = processes[parent]
    session = if birth.has_new_session { 100 + processes.size } else { inherited }
    start(tester + processes.size, tester + parent, session)
    processes.push((is_ours, session))
    if is_ours and birth.has_new_session { has_escaped = true }
    if birth.is_looked_for {
      lookout.look()
      expect lookout.has_seen_other_session == has_escaped
    }
  }
}

test "a process that goes while it's being looked for is left out" {
  start(tester, parent: 0, session: 5)
  var lookout = Lookout(tester)
  io.make_folders("/proc/{tester + 1}")
  lookout.look()
  expect not lookout.has_seen_other_session
}
