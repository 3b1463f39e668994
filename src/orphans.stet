// Ends the processes that a batch or a reader has left behind, which this program has adopted.
import exec
import system

// Why some may be left. Each caller words it for its own command.
pub type Survival = kill_failed(system.FsError) | still_listed

// Call this once the command itself has ended.
pub fn end_all() {
  claim if succeeds {
    last Exec.adopted returned :ok(survivors) and survivors.is_empty()
  }

  exec.stop_adopted(:kill, 0s) catch e { fail Survival.kill_failed(e) }

  // Until it's reaped, a dead process still looks alive to a batch that checks a lock's owner.
  while reap_one() {}

  check_all_gone()
}

// Returns whether any had ended.
pub fn reap_one() -> Bool { Exec.reap() is :exited(_, _) | :killed(_, _) }

pub fn check_all_gone() {
  if not (Exec.adopted() is :ok(survivors) and survivors.is_empty()) { fail Survival.still_listed }
}
