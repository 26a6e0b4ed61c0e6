// Recording projects and their dates, which anyone in the firm may do.
import calls { Edit, Seen }
import time { Date }
import unicode
import server/backend { Now, ServerZone, Staff, Tx, User }
import ../share/building { Building }
import ../share/lead { Lead }
import ../share/practice { Practice }
import ../share/texts { Line, Name }
import ../share/timing { Day, Milestone, MilestoneKind, Schedule }
import ./access { Action }
import ./book { Summary }
import ./calendar
import ./history
import ./state { Project, State }
import ./truth

// What the project form has. `architect_id` is none until one has been chosen.
pub data Details {
  architect_id: Text?,
  name: Name,
  place: Line = "",
  building: Building = :other,
  schedule: Schedule,
}

pub data ProjectPage {
  today: Date,
  summary: Summary,
  details: Details,
  practice: Practice,
  debrief: Text?,
  allowed: List<Action>,
}

fn details_of(project: Project) -> Details {
  Project { architect_id, name, place, building, schedule, .. } = project
  Details { architect_id, name, place, building, schedule }
}

export query list(_user: User, db: State, zone: ServerZone, now: Now) -> List<Summary> {
  claim succeeds and truth.lists_just(db, truth.today(zone, now), result, _ => true)

  book.all(db, calendar.today(zone, now))
}

export query one(user: User, db: State, zone: ServerZone, now: Now, id: Text) -> ProjectPage {
  claim succeeds == (db.projects.row(id) is not none)
  claim if succeeds {
    result.today == truth.today(zone, now)
      and result.summary.id == id
      and truth.is_summary(db, result.today, result.summary)
  }

  actor = access.reader(user)
  project = access.project(db, actor, id, :read)
  today = calendar.today(zone, now)
  ProjectPage {
    today,
    summary: book.summary(db, id, project, today),
    details: details_of(project),
    practice: book.practice_of(db, project),
    debrief: if db.debriefs.get(id) is some(stored) { access.debrief(actor, stored) } else { none },
    allowed: access.allowed(actor, project.lead),
  }
}

export mutation add(
  _user: User,
  edit db: State,
  edit tx: Tx,
  zone: ServerZone,
  details: Details,
) -> Text {
  id = tx.new_id()
  architect_id = checked_architect(db, id, details)
  Details { name, place, building, schedule, .. } = details
  check_dates(schedule, calendar.today(zone, tx.now))
  db.projects.insert(id, Project { architect_id, name, place, building, schedule })
  history.record(edit db, edit tx, id, :recorded)
  id
}

export mutation update(
  edit db: State,
  edit tx: Tx,
  zone: ServerZone,
  id: Text,
  change: Edit<Details>,
) -> Details {
  saved = access.project(db, access.writer(tx), id, :update)
  details = change.over(details_of(saved))
  architect_id = checked_architect(db, id, details)
  Details { name, place, building, schedule, .. } = details
  check_dates(schedule, calendar.today(zone, tx.now))
  db.projects.put(id, Project { ..saved, architect_id, name, place, building, schedule })
  if Details { ..details_of(saved), schedule } != details {
    history.record(edit db, edit tx, id, :corrected)
  }

  record_new_dates(edit db, edit tx, id, saved.schedule, schedule)
  details
}

// Records the day on which a milestone really happened.
export mutation complete(
  edit db: State,
  edit tx: Tx,
  zone: ServerZone,
  id: Text,
  kind: MilestoneKind,
  seen: Seen<Milestone>,
  day: Day,
) {
  saved = access.project(db, access.writer(tx), id, :update)
  seen.check_unchanged(saved.schedule.milestone(kind))
  calendar.check_has_come(day, calendar.today(zone, tx.now), "day")
  var schedule = saved.schedule
  match kind {
    :funding => schedule.funding.actual = day
    :layout => schedule.layout.actual = day
  }

  db.projects.put(id, Project { ..saved, schedule })
  record_new_dates(edit db, edit tx, id, saved.schedule, schedule)
}

// This is for a project that was recorded by mistake. Its delays leave the architect's history.
export mutation delete(
  _: Staff,
  edit db: State,
  edit tx: Tx,
  id: Text,
  seen: Seen<(Details, Lead)>,
) {
  saved = access.project(db, access.writer(tx), id, :delete)
  seen.check_unchanged((details_of(saved), saved.lead))
  db.projects.remove(id)
  _ = db.history.remove_range(:under(id))
}

fn record_new_dates(edit db: State, edit tx: Tx, id: Str, before: Schedule, after: Schedule) {
  for kind in MilestoneKind.all {
    (was, now) = (before.milestone(kind), after.milestone(kind))
    if was != now {
      history.record(edit db, edit tx, id, :dates_changed(kind, was, now))
    }
  }
}

// Returns the id of the chosen architect, who mustn't have another project of this name. A second
// copy would count twice toward their delay, and could be given to a second consultant.
fn checked_architect(db: State, id: Str, details: Details) -> Text {
  chosen = details.architect_id else ""
  if not db.architects.has(chosen) {
    fail calls.invalid("Choose an architect who is in the book.", field: "architect_id")
  }

  namesake = db.projects.find(it => it.name, (copy chosen, unicode.name_key(details.name)))
  if namesake is some((other_id, other)) and other_id != id {
    fail calls.invalid("This architect's {other.name} is already in the book.", field: "name")
  }

  chosen
}

// Only the announced dates have to be in order, since a layout can really be fixed before the money
// is found.
fn check_dates(schedule: Schedule, today: Date) {
  for kind in MilestoneKind.all {
    actual = schedule.milestone(kind).actual else continue
    calendar.check_has_come(actual, today, "schedule.{kind.name}.actual")
  }

  if schedule.funding.announced is some(funding)
      and schedule.layout.announced is some(layout)
      and layout <= funding {
    fail calls.invalid("Enter a date after the funding.", field: "schedule.layout.announced")
  }
}
