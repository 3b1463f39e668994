// Something that keeps the test from going on, in words for the user.
pub data Trouble { message: Text }

pub fn Trouble.stopped() -> Trouble { Trouble { message: "the test was stopped" } }
