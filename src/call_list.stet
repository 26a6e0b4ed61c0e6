// The leads that still need something from the firm, in the order that they need it.
import time { Date }
import server/backend { Now, ServerZone, User }
import ./book { Summary }
import ./calendar
import ./state { State }

pub data CallList { today: Date, leads: List<Summary> }

export query get(_user: User, db: State, zone: ServerZone, now: Now) -> CallList {
  today = calendar.today(zone, now)
  var leads = book.all(db, today).filter(is_live)
  leads.sort_by(project => (Int(project.forecast.stage), next_turn(project)))
  CallList { today, leads }
}

fn is_live(project: Summary) -> Bool {
  project.lead.standing(project.forecast.stage) is :unassigned | :assigned
}

// The day on which the project's window opens, or else closes.
fn next_turn(project: Summary) -> Date {
  forecast = project.forecast
  if forecast.stage is :early | :opening { forecast.opens.day } else { forecast.closes.day }
}
