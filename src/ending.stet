// How a run of the batch, or of a reader, came to an end.
import ./trouble { Trouble }

pub type Ending =
  | exited(Int)
  | crashed(signal: Int)  // A signal ended it, which the tester didn't send.
  | not_started(Unstartable)
  | timed_out
  | interrupted    // The tester's kill ended it.
  | kill_too_late  // The command had ended by itself when the kill arrived.

// The command is missing, or can't be executed.
pub data Unstartable { program: Text, reason: Text }

pub fn Unstartable.refusal(self) -> Trouble {
  Trouble { message: "can't run {@program} in a copy of the sample: {@reason}" }
}
