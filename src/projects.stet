// Recording projects and their dates, which anyone in the firm may do.
import calls { Edit, Seen }
import time { Date }
import server/backend { Now, ServerZone, Staff, Tx, User }
import server/private_rows { Private }
import ../share/building { Building }
import ../share/lead { Lead }
import ../share/practice { Practice }
import ../share/texts { Line, Name }
import ../share/timing { Day, LatestWord, Milestone, MilestoneKind, Schedule }
import ./access { Action }
import ./account
import ./book { Summary }
import ./calendar
import ./history
import ./name_checks
import ./roles { Role }
import ./state { Debrief, Project, State }
import ./truth

// What the project form has. `architect_id` is none until one has been chosen.
pub data Details {
  architect_id: Text?,
  name: Name,
  place: Line = "",
  building: Building = :other,
  schedule: Schedule,
}

// What goes when a project is deleted. Any call or note adds to its history.
pub data Contents { details: Details, lead: Lead, history_size: Int }

pub data ProjectPage {
  today: Date,
  summary: Summary,
  details: Details,
  history_size: Int,
  word_authors: Map<MilestoneKind, Text>,
  practice: Practice,
  debrief: Text?,
  allowed: List<Action>,
}

fn details_of(project: Project) -> Details {
  Project { architect_id, name, place, building, schedule, .. } = project
  Details { architect_id, name, place, building, schedule }
}

// The name of whoever recorded each milestone's word, if it has any.
fn word_authors(db: State, word: LatestWord) -> Map<MilestoneKind, Text> {
  var authors = Map<MilestoneKind, Text>()
  for kind in MilestoneKind.all {
    if word.about(kind) is some(heard) { authors[kind] = account.name_of(db, heard.author_id) }
  }

  authors
}

export query list(_user: User, db: State, zone: ServerZone, now: Now) -> List<Summary> {
  claim succeeds and truth.lists_just(db, truth.today(zone, now), result, _ => true)

  book.all(db, calendar.today(zone, now))
}

export query one(user: User, db: State, zone: ServerZone, now: Now, id: Text) -> ProjectPage {
  claim succeeds == (db.projects.row(id) is not none)
  claim if succeeds {
    result.today == truth.today(zone, now)
      and result.summary.id == id
      and truth.is_summary(db, result.today, result.summary)
  }

  // privacy.stet proves that nobody else is shown a debrief.
  claim if succeeds and db.debriefs.row(id) is some(stored) {
    if stored.owner == user.id or user.role >= Role.partner.rank() {
      result.debrief is some(text) and stored == Private(stored.owner, Debrief { text })
    }
  }

  actor = access.reader(user)
  project = access.project(db, actor, id, :read)
  today = calendar.today(zone, now)
  ProjectPage {
    today,
    summary: book.summary(db, id, project, today),
    details: details_of(project),
    history_size: db.history.count_under(id),
    word_authors: word_authors(db, project.word),
    practice: book.practice_of(db, project),
    debrief: if db.debriefs.get(id) is some(stored) { access.debrief(actor, stored) } else { none },
    allowed: access.allowed(actor, project.lead),
  }
}

export mutation add(
  _user: User,
  edit db: State,
  edit tx: Tx,
  zone: ServerZone,
  details: Details,
) -> Text {
  claim if succeeds {
    (old db).projects.row(result) is none
      and db.projects.row(result) is some(saved)
      and saved.lead == Lead {}
      and saved.word == LatestWord {}
      and truth.has_details(saved, details)
      and db.projects.differs_only_at((old db).projects, result)
  }

  claim succeeds == truth.may_save(old db, none, details, truth.today(zone, (old tx).now))

  id = tx.new_id()
  architect_id = checked_architect(db, details)
  Details { name, place, building, schedule, .. } = details
  name_checks.check_project(db, id, architect_id, name)
  check_dates(schedule, calendar.today(zone, tx.now))
  db.projects.insert(id, Project { architect_id, name, place, building, schedule })
  history.record(edit db, edit tx, id, :recorded)
  id
}

export mutation update(
  edit db: State,
  edit tx: Tx,
  zone: ServerZone,
  id: Text,
  change: Edit<Details>,
) -> Details {
  claim if succeeds {
    (old db).projects.row(id) is some(was)
      and change.over(details_of(was)) == result
      and db.projects.row(id) is some(saved)
      and truth.has_details(saved, result)
      and (saved.lead, saved.outreach, saved.word) == (was.lead, was.outreach, was.word)
      and db.projects.differs_only_at((old db).projects, id)
  }

  claim succeeds
    == ((old db).projects.row(id) is some(was)
      and change.over(details_of(was)) returns typed
      and truth.may_save(old db, id, typed, truth.today(zone, (old tx).now)))

  saved = access.project(db, access.writer(tx), id, :update)
  details = change.over(details_of(saved))
  architect_id = checked_architect(db, details)
  Details { name, place, building, schedule, .. } = details
  name_checks.check_project(db, id, architect_id, name)
  check_dates(schedule, calendar.today(zone, tx.now))
  db.projects.put(id, Project { ..saved, architect_id, name, place, building, schedule })
  if Details { ..details_of(saved), schedule } != details {
    history.record(edit db, edit tx, id, :corrected)
  }

  record_new_dates(edit db, edit tx, id, saved.schedule, schedule)
  details
}

// Records the day on which a milestone really happened.
export mutation complete(
  edit db: State,
  edit tx: Tx,
  zone: ServerZone,
  id: Text,
  kind: MilestoneKind,
  seen: Seen<Milestone>,
  day: Day,
) {
  spec found = (old db).projects.row(id)
  claim succeeds
    == (found is some(was)
      and was.schedule.milestone(kind) == seen.value
      and day <= truth.today(zone, (old tx).now))
  claim if succeeds and found is some(was) {
    truth.saves_just(old db, db, id, Project {
      ..was,
      schedule: truth.with_actual(was.schedule, kind, day),
    })
  }

  saved = access.project(db, access.writer(tx), id, :update)
  seen.check_unchanged(saved.schedule.milestone(kind))
  calendar.check_has_come(day, calendar.today(zone, tx.now), "day")
  var schedule = saved.schedule
  match kind {
    :funding => schedule.funding.actual = day
    :layout => schedule.layout.actual = day
  }

  db.projects.put(id, Project { ..saved, schedule })
  record_new_dates(edit db, edit tx, id, saved.schedule, schedule)
}

// This is for a project that was recorded by mistake. Its delays leave the architect's history.
export mutation delete(_: Staff, edit db: State, edit tx: Tx, id: Text, seen: Seen<Contents>) {
  claim succeeds
    == ((old db).projects.row(id) is some(was)
      and truth.is_partner(old tx)
      and was.lead.closing is none
      and truth.has_details(was, seen.value.details)
      and was.lead == seen.value.lead
      and (old db).history.count_in(:under(id)) == seen.value.history_size)
  claim if succeeds { truth.saves_just(old db, db, id, none) }

  saved = access.project(db, access.writer(tx), id, :delete)
  history_size = db.history.count_under(id)
  seen.check_unchanged(Contents { details: details_of(saved), lead: saved.lead, history_size })
  db.projects.remove(id)
  _ = db.history.remove_range(:under(id))
}

fn record_new_dates(edit db: State, edit tx: Tx, id: Str, before: Schedule, after: Schedule) {
  for kind in MilestoneKind.all {
    (was, now) = (before.milestone(kind), after.milestone(kind))
    if was != now {
      history.record(edit db, edit tx, id, :dates_changed(kind, was, now))
    }
  }
}

fn checked_architect(db: State, details: Details) -> Text {
  chosen = details.architect_id else ""
  if details.architect_id is none or not db.architects.has(chosen) {
    fail calls.invalid("Choose an architect who is in the book.", field: "architect_id")
  }

  chosen
}

// Only the announced dates have to be in order, since a layout can really be fixed before the money
// is found.
fn check_dates(schedule: Schedule, today: Date) {
  claim succeeds == truth.makes_sense(schedule, today)

  for kind in MilestoneKind.all {
    actual = schedule.milestone(kind).actual else continue
    calendar.check_has_come(actual, today, "schedule.{kind.name}.actual")
  }

  if schedule.funding.announced is some(funding)
      and schedule.layout.announced is some(layout)
      and layout <= funding {
    fail calls.invalid("Enter a date after the funding.", field: "schedule.layout.announced")
  }
}
