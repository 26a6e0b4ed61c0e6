// The leads that still need something from the firm, in the order that they need it.
import time { Date }
import server/backend { Now, ServerZone, User }
import ../share/timing { Forecast, days_between }
import ./book { Summary }
import ./calendar
import ./state { Project, State }
import ./truth

pub data CallList { today: Date, leads: List<Summary> }

export query get(_user: User, db: State, zone: ServerZone, now: Now) -> CallList {
  claim succeeds and result.today == truth.today(zone, now)
  claim succeeds and truth.lists_just(db, result.today, result.leads, it => needs_attention(it))
  claim succeeds and every i in 1..result.leads.size {
    may_come_before(result.today, result.leads[i - 1].forecast, result.leads[i].forecast)
  }

  // Once an architect has been called about a project, only an outcome takes it off the list.
  claim succeeds and every (id, saved) in db.projects.entries() {
    if saved.outreach is not none
        and saved.lead.closing is none
        and db.architects.row(saved.architect_id) is not none {
      any shown in result.leads { shown.id == id }
    }
  }

  today = calendar.today(zone, now)
  all = book.all(db, today)
  prove every shown in all {
    db.projects.row(shown.id) is some(saved) and is_live(shown) == needs_attention(saved)
  }

  var leads = all.filter(is_live)
  prove truth.lists_just(db, today, leads, it => needs_attention(it))
  leads.sort_by(
    project => (
      Int(project.forecast.stage),
      days_between(today, project.forecast.turning_point().day).abs(),
    )
  )
  CallList { today, leads }
}

// An open lead only leaves the list if its layout is known to be fixed, nobody has it and nobody
// has called.
spec fn needs_attention(project: Project) -> Bool {
  project.lead.closing is none
    and (project.schedule.layout.actual is none
      or project.lead.assignee_id is not none
      or project.outreach is not none)
}

// Within a stage, the date that's nearest to today comes first, whether it's ahead or behind.
spec fn may_come_before(today: Date, first: Forecast, second: Forecast) -> Bool {
  if first.stage != second.stage { return Int(first.stage) < Int(second.stage) }
  match first.stage {
    :early | :opening | :needs_date => is_as_near(today, first.opens.day, second.opens.day)
    :closing | :open | :lapsed | :fixed => is_as_near(today, first.closes.day, second.closes.day)
  }
}

spec fn is_as_near(today: Date, first: Date, second: Date) -> Bool {
  now = time.epoch_day(today)
  (time.epoch_day(first) - now).abs() <= (time.epoch_day(second) - now).abs()
}

fn is_live(project: Summary) -> Bool {
  project.lead.standing(project.forecast.stage, project.outreach) is :unassigned | :assigned
}
