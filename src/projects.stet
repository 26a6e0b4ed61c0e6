// Recording projects and their dates, which anyone in the firm may do.
import calls { Edit, Seen }
import time { Date }
import server/backend { Now, ServerZone, Staff, Tx, User }
import server/private_rows { Private }
import ../share/building { Building }
import ../share/lead { Lead }
import ../share/practice { Practice }
import ../share/texts { Line, Name }
import ../share/timing { Day, LatestWord, Milestone, MilestoneKind, Schedule }
import ./access { Action }
import ./account
import ./book { Summary }
import ./calendar
import ./history
import ./names
import ./roles { Role }
import ./state { Debrief, Project, State }
import ./truth

// What the project form has. `architect_id` is none until one has been chosen.
pub data Details {
  architect_id: Text?,
  name: Name,
  place: Line = "",
  building: Building = :other,
  schedule: Schedule,
}

// What goes when a project is deleted. Any call or note adds to its history.
pub data Contents { details: Details, lead: Lead, history_size: Int }

pub data ProjectPage {
  today: Date,
  summary: Summary,
  details: Details,
  history_size: Int,
  word_authors: Map<MilestoneKind, Text>,
  practice: Practice,
  debrief: Text?,
  allowed: List<Action>,
}

fn details_of(project: Project) -> Details {
  Project { architect_id, name, place, building, schedule, .. } = project
  Details { architect_id, name, place, building, schedule }
}

// The name of whoever recorded each milestone's word, if it has any.
fn word_authors(db: State, word: LatestWord) -> Map<MilestoneKind, Text> {
  var authors = Map<MilestoneKind, Text>()
  for kind in MilestoneKind.all {
    if word.about(kind) is some(heard) { authors[kind] = account.name_of(db, heard.author_id) }
  }

  authors
}

spec fn has_details(project: Project, details: Details) -> Bool {
  details.architect_id == project.architect_id
    and (details.name, details.place) == (project.name, project.place)
    and (details.building, details.schedule) == (project.building, project.schedule)
}

// The architect is in the book, and has no project of this name apart from `own_id`.
spec fn fits_in(db: State, own_id: Text?, details: Details) -> Bool {
  architect_id = details.architect_id else return false
  db.architects.row(architect_id) is not none and is_free(db, own_id, architect_id, details.name)
}

spec fn is_free(db: State, own_id: Text?, architect_id: Str, name: Str) -> Bool {
  every (id, other) in db.projects.entries() {
    own_id == id or other.architect_id != architect_id or names.key(other.name) != names.key(name)
  }
}

// The project keeps its name, and stays with its architect, who is in the book.
spec fn stays_put(db: State, project: Project, details: Details) -> Bool {
  details.name == project.name
    and details.architect_id == project.architect_id
    and db.architects.row(project.architect_id) is not none
}

spec fn makes_sense(schedule: Schedule, today: Date) -> Bool {
  Schedule { funding, layout } = schedule
  (funding.actual is not some(funded) or funded <= today)
    and (layout.actual is not some(fixed) or fixed <= today)
    and (funding.announced is not some(first)
      or layout.announced is not some(second)
      or first < second)
}

spec fn with_actual(schedule: Schedule, kind: MilestoneKind, day: Day) -> Schedule {
  match kind {
    :funding => Schedule { ..schedule, funding: Milestone { ..schedule.funding, actual: day } }
    :layout => Schedule { ..schedule, layout: Milestone { ..schedule.layout, actual: day } }
  }
}

export query list(_user: User, db: State, zone: ServerZone, now: Now) -> List<Summary> {
  claim succeeds and truth.lists_just(db, truth.today(zone, now), result, _ => true)

  book.all(db, calendar.today(zone, now))
}

export query one(user: User, db: State, zone: ServerZone, now: Now, id: Text) -> ProjectPage {
  claim succeeds == (db.projects.row(id) is not none)
  claim if succeeds {
    result.today == truth.today(zone, now)
      and result.summary.id == id
      and truth.is_summary(db, result.today, result.summary)
  }

  // privacy.stet proves that nobody else is shown a debrief.
  claim if succeeds and db.debriefs.row(id) is some(stored) {
    if stored.owner == user.id or user.role >= Role.partner.rank() {
      result.debrief is some(text) and stored == Private(stored.owner, Debrief { text })
    }
  }

  actor = access.reader(user)
  project = access.project(db, actor, id, :read)
  today = calendar.today(zone, now)
  ProjectPage {
    today,
    summary: book.summary(db, id, project, today),
    details: details_of(project),
    history_size: db.history.count_under(id),
    word_authors: word_authors(db, project.word),
    practice: book.practice_of(db, project),
    debrief: if db.debriefs.get(id) is some(stored) { access.debrief(actor, stored) } else { none },
    allowed: access.allowed(actor, project.lead),
  }
}

export mutation add(
  _user: User,
  edit db: State,
  edit tx: Tx,
  zone: ServerZone,
  details: Details,
) -> Text {
  claim if succeeds {
    (old db).projects.row(result) is none
      and db.projects.row(result) is some(saved)
      and saved.lead == Lead {}
      and saved.word == LatestWord {}
      and has_details(saved, details)
      and db.projects.differs_only_at((old db).projects, result)
  }

  claim succeeds
    == (names.is_visible(details.name)
      and fits_in(old db, none, details)
      and makes_sense(details.schedule, truth.today(zone, (old tx).now)))

  id = tx.new_id()
  architect_id = checked_architect(db, details)
  Details { name, place, building, schedule, .. } = details
  names.check_is_visible(name, field: "name")
  check_has_no_twin(db, id, architect_id, name)
  check_dates(schedule, calendar.today(zone, tx.now))
  db.projects.insert(id, Project { architect_id, name, place, building, schedule })
  history.record(edit db, edit tx, id, :recorded)
  id
}

export mutation update(
  edit db: State,
  edit tx: Tx,
  zone: ServerZone,
  id: Text,
  change: Edit<Details>,
) -> Details {
  claim if succeeds {
    (old db).projects.row(id) is some(was)
      and change.over(details_of(was)) == result
      and db.projects.row(id) is some(saved)
      and has_details(saved, result)
      and (saved.lead, saved.outreach, saved.word) == (was.lead, was.outreach, was.word)
      and db.projects.differs_only_at((old db).projects, id)
  }

  claim succeeds
    == ((old db).projects.row(id) is some(was)
      and change.over(details_of(was)) returns typed
      and (typed.name == was.name or names.is_visible(typed.name))
      and (stays_put(old db, was, typed) or fits_in(old db, id, typed))
      and makes_sense(typed.schedule, truth.today(zone, (old tx).now)))

  saved = access.project(db, access.writer(tx), id, :update)
  details = change.over(details_of(saved))
  architect_id = checked_architect(db, details)
  Details { name, place, building, schedule, .. } = details

  // An older book may have twins or a blank name, which mustn't stop another edit.
  if name != saved.name { names.check_is_visible(name, field: "name") }
  if name != saved.name or architect_id != saved.architect_id {
    check_has_no_twin(db, id, architect_id, name)
  }

  check_dates(schedule, calendar.today(zone, tx.now))
  db.projects.put(id, Project { ..saved, architect_id, name, place, building, schedule })
  if Details { ..details_of(saved), schedule } != details {
    history.record(edit db, edit tx, id, :corrected)
  }

  record_new_dates(edit db, edit tx, id, saved.schedule, schedule)
  details
}

// Records the day on which a milestone really happened.
export mutation complete(
  edit db: State,
  edit tx: Tx,
  zone: ServerZone,
  id: Text,
  kind: MilestoneKind,
  seen: Seen<Milestone>,
  day: Day,
) {
  spec found = (old db).projects.row(id)
  claim succeeds
    == (found is some(was)
      and was.schedule.milestone(kind) == seen.value
      and day <= truth.today(zone, (old tx).now))
  claim if succeeds and found is some(was) {
    truth.saves_just(old db, db, id, Project {
      ..was,
      schedule: with_actual(was.schedule, kind, day),
    })
  }

  saved = access.project(db, access.writer(tx), id, :update)
  seen.check_unchanged(saved.schedule.milestone(kind))
  calendar.check_has_come(day, calendar.today(zone, tx.now), "day")
  var schedule = saved.schedule
  match kind {
    :funding => schedule.funding.actual = day
    :layout => schedule.layout.actual = day
  }

  db.projects.put(id, Project { ..saved, schedule })
  record_new_dates(edit db, edit tx, id, saved.schedule, schedule)
}

// This is for a project that was recorded by mistake. Its delays leave the architect's history.
export mutation delete(_: Staff, edit db: State, edit tx: Tx, id: Text, seen: Seen<Contents>) {
  claim succeeds
    == ((old db).projects.row(id) is some(was)
      and truth.is_partner(old tx)
      and was.lead.closing is none
      and has_details(was, seen.value.details)
      and was.lead == seen.value.lead
      and (old db).history.count_in(:under(id)) == seen.value.history_size)
  claim if succeeds { truth.saves_just(old db, db, id, none) }

  saved = access.project(db, access.writer(tx), id, :delete)
  history_size = db.history.count_under(id)
  seen.check_unchanged(Contents { details: details_of(saved), lead: saved.lead, history_size })
  db.projects.remove(id)
  _ = db.history.remove_range(:under(id))
}

fn record_new_dates(edit db: State, edit tx: Tx, id: Str, before: Schedule, after: Schedule) {
  for kind in MilestoneKind.all {
    (was, now) = (before.milestone(kind), after.milestone(kind))
    if was != now {
      history.record(edit db, edit tx, id, :dates_changed(kind, was, now))
    }
  }
}

fn checked_architect(db: State, details: Details) -> Text {
  chosen = details.architect_id else ""
  if details.architect_id is none or not db.architects.has(chosen) {
    fail calls.invalid("Choose an architect who is in the book.", field: "architect_id")
  }

  chosen
}

// A second copy would count twice toward the architect's delay, and could be given to a second
// consultant.
fn check_has_no_twin(db: State, id: Str, architect_id: Str, name: Str) {
  claim succeeds == is_free(db, id, architect_id, name)

  namesakes = db.projects.all_with_key(it => it.key, (architect_id, names.key(name))).to_list()
  (_, twin) = namesakes.first_where(((other_id, _)) => other_id != id) else return
  fail calls.invalid("This architect's {twin.name} is already in the book.", field: "name")
}

// Only the announced dates have to be in order, since a layout can really be fixed before the money
// is found.
fn check_dates(schedule: Schedule, today: Date) {
  claim succeeds == makes_sense(schedule, today)

  for kind in MilestoneKind.all {
    actual = schedule.milestone(kind).actual else continue
    calendar.check_has_come(actual, today, "schedule.{kind.name}.actual")
  }

  if schedule.funding.announced is some(funding)
      and schedule.layout.announced is some(layout)
      and layout <= funding {
    fail calls.invalid("Enter a date after the funding.", field: "schedule.layout.announced")
  }
}
