// The firm's pursuit of one project.
import time { Date }

pub table Outcome | label: Str {
  won             | "Won"
  lost            | "Lost"
  too_late        | "Too late"
}

pub data Closing { outcome: Outcome, closer_id: Text, day: Date }

// `revision` goes up with each change, so that a Close that arrives late can't undo a Reopen.
pub data Lead { assignee_id: Text? = none, closing: Closing? = none, revision: Int = 0 }
