// Notices a process of the batch's in another session than the tester's. Linux can schedule each
// session as a group, whatever its processes' priorities, so that one needn't give way to a kill.
import io

// A process's place among the others.
data Kin { parent: Int, session: Int }

pub type Lookout {
  tester: Int,
  session: Int,
  strangers: Set<Int>,  // the processes that are known not to descend from the tester
  pub readonly has_seen_other_session: Bool = false,
}

// Call this before the batch starts, with this program's process ID.
pub fn Lookout.new(tester: Int) -> Lookout {
  own = kin_of(tester) else fail io.error("/proc/{tester}/stat", :missing)
  Lookout { tester, session: own.session, strangers: Set.of(all_processes()) }
}

pub fn Lookout.look(edit self) {
  if @has_seen_other_session { return }

  // A stranger's number may be used again once it has gone.
  var strangers = Set<Int>(), newcomers = Map<Int, Kin>()
  for pid in all_processes() {
    if @strangers.has(pid) {
      strangers.add(pid)
    } else if kin_of(pid) is some(kin) {
      newcomers[pid] = kin
    }
  }

  for pid, kin in newcomers {
    ancestor = first_ancestor_outside(newcomers, kin)
    if ancestor == @tester {
      if kin.session != @session { @has_seen_other_session = true }
    } else if strangers.has(ancestor) {
      strangers.add(pid)
    }
  }

  @strangers = strangers
}

// The processes weren't all read at one instant, so their parents could even form a loop.
fn first_ancestor_outside(processes: Map<Int, Kin>, kin: Kin) -> Int {
  var ancestor = kin.parent
  for _ in 0..processes.size { ancestor = processes.get(ancestor)?.parent else break }
  ancestor
}

// One that has ended is listed until its parent has waited for it.
fn all_processes() -> List<Int> { io.list_names("/proc").filter_map(name => name.to_int()) }

// This is none if the process has gone, which gives :other if it was just then, or is hidden.
fn kin_of(pid: Int) -> Kin? {
  parse_stat(
    io.read("/proc/{pid}/stat") catch io.Error { reason: :missing | :other | :denied, .. } {
      return none
    }
  )
}

// Reads "PID (NAME) STATE PARENT GROUP SESSION ...", where NAME can be any bytes.
fn parse_stat(stat: [u8]) -> Kin? {
  fields = (try stat.cut_last(')').1).words().list()
  Kin { parent: try fields.get(1)?.to_int(), session: try fields.get(3)?.to_int() }
}
