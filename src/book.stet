// Projects as the screens show them. No estimate is saved, so a newly recorded date moves all of
// that architect's estimates at once.
import time { Date }
import ../share/building { Building }
import ../share/lead { Lead, Outreach }
import ../share/practice { Practice }
import ../share/timing { Forecast, Schedule, TrackRecord }
import ./account
import ./state { Project, State }

pub data Summary {
  key id: Text,
  name: Text,
  place: Text,
  building: Building,
  architect_id: Text,
  architect: Text,
  record: TrackRecord,
  schedule: Schedule,
  forecast: Forecast,
  lead: Lead,
  consultant: Text?,
  outreach: Outreach?,
}

pub fn track_record(db: State, architect_id: Str) -> TrackRecord {
  theirs = db.projects.all_with_key(it => it.architect, architect_id)
  timing.track_record(theirs.map(row => row.value().schedule))
}

pub fn practice_of(db: State, project: Project) -> Practice {
  db.architects.get(project.architect_id)?.practice else panic("every project has an architect")
}

pub fn summary(db: State, id: Str, project: Project, today: Date) -> Summary {
  summarize(db, id, project, track_record(db, project.architect_id), today)
}

pub fn by_architect(db: State, architect_id: Str, today: Date) -> List<Summary> {
  record = track_record(db, architect_id)
  theirs = db.projects.all_with_key(it => it.architect, architect_id)
  theirs.map(row => summarize(db, row.key(), row.value(), record, today))
}

pub fn all(db: State, today: Date) -> List<Summary> {
  db.architects.all().keys().flat_map(architect_id => by_architect(db, architect_id, today))
}

fn summarize(db: State, id: Str, project: Project, record: TrackRecord, today: Date) -> Summary {
  Summary {
    id,
    name: project.name,
    place: project.place,
    building: project.building,
    architect_id: project.architect_id,
    architect: practice_of(db, project).name,
    record,
    schedule: project.schedule,
    forecast: project.schedule.forecast(record.typical_delay, today),
    lead: project.lead,
    consultant: project.lead.assignee_id.map(assignee_id => account.name_of(db, assignee_id)),
    outreach: project.outreach,
  }
}
