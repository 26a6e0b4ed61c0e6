// What it means for a reply to be true to the saved book. Only claims use this, so it's written to
// be read and not to be fast: it looks at every row, and uses no index.
import time { Date }
import server/backend { ServerZone }
import ../share/timing { TrackRecord }
import ./book { Summary }
import ./state { Project, State }

pub spec fn today(zone: ServerZone, now: Moment) -> Date { zone.to_local(now).date }

pub spec fn projects_of(db: State, architect_id: Str) -> [(Text, Project)] {
  db.projects.entries().filter(((_, project)) => project.architect_id == architect_id)
}

// The median delay of all this architect's completed milestones, and of nobody else's.
pub spec fn is_record_of(db: State, architect_id: Str, record: TrackRecord) -> Bool {
  record.rests_on(projects_of(db, architect_id).map(((_, project)) => project.schedule))
}

// The brief's main rule: a project's estimates allow for its own architect's median delay.
pub spec fn is_summary(db: State, day: Date, shown: Summary) -> Bool {
  saved = db.projects.row(shown.id) else return false
  is_record_of(db, saved.architect_id, shown.record)
    and shown.forecast == saved.schedule.forecast(shown.record.typical_delay, day)
    and shown.architect_id == saved.architect_id
    and shown.name == saved.name
    and shown.schedule == saved.schedule
    and shown.lead == saved.lead
    and shown.outreach == saved.outreach
}

// The list has a true summary of each project that's wanted, once, and of no other. That every
// project has an architect is one of `State.invariants`.
pub spec fn lists_just(
  db: State,
  day: Date,
  listed: [Summary],
  is_wanted: fn(Project) -> Bool,
) -> Bool {
  listed.all_distinct(it => it.id)
    and (every shown in listed {
      is_summary(db, day, shown) and db.projects.row(shown.id) is some(saved) and is_wanted(saved)
    })
    and every (id, saved) in db.projects.entries() {
      if is_wanted(saved) and db.architects.row(saved.architect_id) is not none {
        any shown in listed { shown.id == id }
      }
    }
}
