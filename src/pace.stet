// Makes kills exact. A batch on a CPU of its own takes many more steps while the tester reacts to
// one. But if it shares the tester's CPU at a low priority, the system sets it aside as soon as a
// notification wakes the tester, and the kill arrives before its next step.
import exec
import io
import tasks
import unix

const sampling_time = 200ms

// How far the batch gives way to the tester. `idle` is the scheduler's SCHED_IDLE policy, which
// alone gives way every time. A niceness of 19 lets about half of a tight loop's runs slip through.
pub type Pace = usual | nice(i8) | idle

// Beside other work, anything lower would get under 2% of the CPU.
const pace_when_busy = Pace.nice(10)

// A CPU's time since the machine started, in clock ticks.
data Ticks { idle: Int, total: Int }

// Moves this program and its later children to a quiet CPU, and returns the batch's pace.
pub fn share_one_cpu() -> Pace {
  before = parse_ticks(io.read_text("/proc/stat"))
  _ = tasks.sleep(sampling_time)
  after = parse_ticks(io.read_text("/proc/stat"))

  allowed = Process.cpus()
  quiet = allowed.filter(cpu => {
    before.get(cpu) is some(start) and after.get(cpu) is some(end) and was_quiet(start, end)
  })

  // The choice is random so that testers that start together seldom choose the same one.
  candidates = if quiet.is_empty() { allowed } else { quiet }
  pinned = ProcessControl.set_affinity([candidates[Random.below(candidates.size)]])
  if pinned is :done and not quiet.is_empty() {
    return if has_chrt() { :idle } else { :nice(19) }
  }

  io.print_error("There's no idle CPU to use, so more kills will land late.")
  pace_when_busy
}

// Stet can't set a scheduling policy itself, so that takes util-linux's chrt.
fn has_chrt() -> Bool {
  (exec.run("chrt --idle 0 true", timeout: 10s).status is :exited(0)) catch _ { false }
}

fn was_quiet(start: Ticks, end: Ticks) -> Bool {
  (end.idle - start.idle) * 4 >= (end.total - start.total) * 3
}

// Reads the lines of /proc/stat that are like "cpu3 USER NICE SYSTEM IDLE ...".
fn parse_ticks(stat: Str) -> Map<Int, Ticks> {
  var ticks = Map<Int, Ticks>()
  for line in stat.lines() {
    after_label = line.strip_prefix("cpu") else continue
    (label, some(rest)) = after_label.cut(' ') else continue
    cpu = label.to_int() else continue
    counts = rest.words().filter_map(word => word.to_int())
    ticks[cpu] = Ticks { idle: counts.get(3) else continue, total: counts.sum() }
  }

  ticks
}
