// Projects as the screens show them. No estimate is saved, so a newly recorded date moves all of
// that architect's estimates at once.
import time { Date }
import ../share/building { Building }
import ../share/lead { Lead, Outreach }
import ../share/practice { Practice }
import ../share/timing { Forecast, LatestWord, Schedule, TrackRecord }
import ./account
import ./state { Project, State }
import ./truth

pub data Summary {
  key id: Text,
  name: Text,
  place: Text,
  building: Building,
  architect_id: Text,
  architect: Text,
  record: TrackRecord,
  schedule: Schedule,
  word: LatestWord,
  forecast: Forecast,
  lead: Lead,
  consultant: Text?,
  outreach: Outreach?,
}

fn projects_of(db: State, architect_id: Str) -> List<(Text, Project)> {
  claim identical(result, truth.projects_of(db, architect_id))

  theirs = db.projects.all_with_key(it => it.architect, architect_id).to_list()

  // The index and a search of the whole table find the same rows, and both go in the order of ids.
  spec wanted = truth.projects_of(db, architect_id)
  prove theirs.strictly_sorted((a, b) => a.0 < b.0)
  prove db.projects.entries().strictly_sorted((a, b) => a.0 < b.0)
  prove wanted.strictly_sorted((a, b) => a.0 < b.0)
  prove every x in theirs {
    any y in db.projects.entries() { identical(x, y) }
  }

  prove every x in theirs {
    any y in wanted { identical(x, y) }
  }

  prove every x in wanted {
    any y in theirs { identical(x, y) }
  }

  proof same_members_sorted(theirs, wanted, (a, b) => a.0 < b.0)
  theirs
}

pub fn track_record(db: State, architect_id: Str) -> TrackRecord {
  claim truth.is_record_of(db, architect_id, result)

  timing.track_record(projects_of(db, architect_id).map(((_, project)) => project.schedule))
}

pub fn practice_of(db: State, project: Project) -> Practice {
  db.architects.get(project.architect_id)?.practice else panic("every project has an architect")
}

pub fn summary(db: State, id: Str, project: Project, today: Date) -> Summary {
  proved require identical(db.projects.row(id), some(project))
  claim result.id == id and truth.is_summary(db, today, result)

  summarize(db, id, project, track_record(db, project.architect_id), today)
}

pub fn by_architect(db: State, architect_id: Str, today: Date) -> List<Summary> {
  claim truth.lists_just(db, today, result, it => it.architect_id == architect_id)

  record = track_record(db, architect_id)
  projects_of(db, architect_id).map(((id, project)) => summarize(db, id, project, record, today))
}

pub fn all(db: State, today: Date) -> List<Summary> {
  claim truth.lists_just(db, today, result, _ => true)

  architect_ids = db.architects.all().keys()
  var found = List<Summary>()
  for done, architect_id in architect_ids {
    invariant truth.lists_just(db, today, found, it => architect_ids[..done].has(it.architect_id))

    found.append(by_architect(db, architect_id, today))
  }

  found
}

fn summarize(db: State, id: Str, project: Project, record: TrackRecord, today: Date) -> Summary {
  Summary {
    id,
    name: project.name,
    place: project.place,
    building: project.building,
    architect_id: project.architect_id,
    architect: practice_of(db, project).name,
    record,
    schedule: project.schedule,
    word: project.word,
    forecast: project.schedule.forecast(project.word, record.typical_delay, today),
    lead: project.lead,
    consultant: project.lead.assignee_id.map(assignee_id => account.name_of(db, assignee_id)),
    outreach: project.outreach,
  }
}
