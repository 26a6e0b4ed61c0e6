// The firm's pursuit of one project.
import time { Date }
import ./timing { Day, Stage }

pub table Outcome | label: Str {
  won             | "Won"
  lost            | "Lost"
  too_late        | "Too late"
}

pub data Closing { outcome: Outcome, closer_id: Text, day: Date }

// `revision` goes up with each change, so that a Close that arrives late can't undo a Reopen.
pub data Lead { assignee_id: Text? = none, closing: Closing? = none, revision: Int = 0 }

pub table Standing | label: Str {
  unassigned       | "Unassigned"
  assigned         | "Assigned"
  won              | "Won"
  lost             | "Lost"
  too_late         | "Too late"
  not_pursued      | "Not pursued"
}

// Once its layout is fixed, a project that nobody has or has called about is only history.
pub fn Lead.standing(self, stage: Stage, outreach: Outreach?) -> Standing {
  match @closing?.outcome {
    some(:won) => :won
    some(:lost) => :lost
    some(:too_late) => :too_late
    none if @assignee_id is not none => :assigned
    none => if stage is :fixed and outreach is none { :not_pursued } else { :unassigned }
  }
}

// The days of the first and the latest call, and of the follow-up that the latest one agreed.
pub data Outreach { first: Day, last: Day, again: Day? }

// `id` is that of its entry in the history, and `day` allows for any corrections.
pub data Call { id: Text, day: Day, again: Day? }

// Of two calls on one day, the one that was logged later is the latest.
pub spec fn sums_up(outreach: Outreach?, calls: [Call]) -> Bool {
  found = outreach else return calls.is_empty()
  (every call in calls { found.first <= call.day <= found.last })
    and (any call in calls { call.day == found.first })
    and any i in 0..calls.size {
      (calls[i].day, calls[i].again) == (found.last, found.again)
        and every later in i + 1..calls.size { calls[later].day < found.last }
    }
}

// Takes the calls in the order that they were logged.
pub fn Outreach.of(calls: [Call]) -> Outreach? {
  claim sums_up(result, calls)

  var so_far: Outreach? = none
  for call in calls { so_far = Outreach.with_call(so_far, call.day, call.again) }
  so_far
}

// Calls may be logged in any order.
fn Outreach.with_call(so_far: Outreach?, day: Day, again: Day?) -> Outreach {
  claim result.first == min(day, so_far?.first else day)
  claim result.last == max(day, so_far?.last else day)
  claim result.again == if result.last == day { again } else { so_far?.again }

  earlier = so_far else return Outreach { first: day, last: day, again }
  first = if day < earlier.first { day } else { earlier.first }
  if day < earlier.last {
    Outreach { ..earlier, first }
  } else {
    Outreach { first, last: day, again }
  }
}

pub fn Outreach.is_due(self, today: Date) -> Bool { @again is some(day) and day <= today }
