// The words in which queries and mutations claim to be true to the saved book. Only claims use
// them, so they look at every row and use no index. Don't merge one with the code that it checks.
import time { Date }
import unicode
import server/backend { ServerZone, Tx, User }
import ../share/lead { Call, Closing, Lead }
import ../share/timing {
  Day, LatestWord, Milestone, MilestoneKind, Progress, Schedule, TrackRecord, Word,
}
import ./access
import ./book { Summary }
import ./latest_word { Report }
import ./names
import ./projects { Details }
import ./roles { Role }
import ./search { Hit, Writing }
import ./state { Entry, Event, Project, State }

pub spec fn today(zone: ServerZone, now: Moment) -> Date { zone.to_local(now).date }

// ## Changes

pub spec fn is_partner(tx: Tx) -> Bool { tx.role >= Role.partner.rank() }

pub spec fn is_in_firm(tx: Tx, id: Str) -> Bool {
  tx.members.get(id) is some(member) and not member.disabled
}

// The lead is open, and whoever makes this change is its consultant or a partner.
pub spec fn may_work_on(tx: Tx, project: Project) -> Bool {
  project.lead.closing is none and (is_partner(tx) or project.lead.assignee_id == tx.user_id)
}

// One project has become `saved`, which is none if it was deleted, and the others are as they were.
pub spec fn saves_just(before: State, after: State, id: Str, saved: Project?) -> Bool {
  after.projects.row(id) == saved and after.projects.differs_only_at(before.projects, id)
}

// This project now has that consultant and that outcome, and its details and calls are as they
// were.
pub spec fn sets_lead(
  before: State,
  after: State,
  id: Str,
  assignee_id: Text?,
  closing: Closing?,
) -> Bool {
  before.projects.row(id) is some(was)
    and after.projects.row(id) is some(saved)
    and saved
      == Project { ..was, lead: Lead { assignee_id, closing, revision: saved.lead.revision } }
}

// The open leads of those who have left have become unassigned, and no other project has changed.
pub spec fn releases(before: State, after: State, has_left: fn(Text) -> Bool) -> Bool {
  every id: Text {
    if before.projects.row(id) is some(was)
        and was.lead.closing is none
        and was.lead.assignee_id is some(person_id)
        and has_left(person_id) {
      sets_lead(before, after, id, none, none)
    } else {
      after.projects.row(id) == before.projects.row(id)
    }
  }
}

// The history has gained nothing apart from entries for leads that were taken back.
pub spec fn records_only_releases(before: State, after: State) -> Bool {
  every key: (Text, Text) {
    identical(after.history.row(key), before.history.row(key))
      or after.history.row(key)?.event is some(:taken_back)
  }
}

pub spec fn is_invited_by(db: State, id: Str, sender_id: Str) -> Bool {
  db.invitations.row(id) == sender_id
}

// Each of this sender's waiting invitations has gone, and everyone else's is as it was.
pub spec fn withdraws_invitations(before: State, after: State, sender_id: Str) -> Bool {
  every id: Text {
    after.invitations.row(id)
      == if is_invited_by(before, id, sender_id) { none } else { before.invitations.row(id) }
  }
}

// The project's history has a new entry for this event.
pub spec fn records(before: State, after: State, id: Str, event: Event) -> Bool {
  any entry_id: Text {
    before.history.row((id, entry_id)) is none and after.history.row((id, entry_id))?.event == event
  }
}

// ## Names

// `own_id` is whoever is being named. For an architect or a project that's being added, it's none.
pub spec fn no_other_person_named(db: State, tx: Tx, own_id: Str, name: Str) -> Bool {
  every (id, other) in db.names.entries() {
    id == own_id or tx.members.get(id) is none or names.key(other) != names.key(name)
  }
}

spec fn no_other_architect_named(db: State, own_id: Text?, name: Str) -> Bool {
  every (id, other) in db.architects.entries() {
    own_id == id or names.key(other.practice.name) != names.key(name)
  }
}

spec fn no_other_project_named(db: State, own_id: Text?, architect_id: Str, name: Str) -> Bool {
  every (id, other) in db.projects.entries() {
    own_id == id or other.architect_id != architect_id or names.key(other.name) != names.key(name)
  }
}

pub spec fn may_name_person(db: State, tx: Tx, own_id: Str, name: Str) -> Bool {
  db.names.row(own_id) == name
    or (names.is_visible(name) and no_other_person_named(db, tx, own_id, name))
}

pub spec fn may_name_architect(db: State, own_id: Text?, name: Str) -> Bool {
  (own_id is some(id) and db.architects.row(id)?.practice.name == name)
    or (names.is_visible(name) and no_other_architect_named(db, own_id, name))
}

pub spec fn may_name_project(db: State, own_id: Text?, architect_id: Str, name: Str) -> Bool {
  was = if own_id is some(id) { db.projects.row(id) } else { none }
  (was?.name == name and was?.architect_id == architect_id)
    or ((was?.name == name or names.is_visible(name))
      and no_other_project_named(db, own_id, architect_id, name))
}

// ## Projects

pub spec fn has_details(project: Project, details: Details) -> Bool {
  details.architect_id == project.architect_id
    and (details.name, details.place) == (project.name, project.place)
    and (details.building, details.schedule) == (project.building, project.schedule)
}

pub spec fn makes_sense(schedule: Schedule, day: Date) -> Bool {
  Schedule { funding, layout } = schedule
  (funding.actual is not some(funded) or funded <= day)
    and (layout.actual is not some(fixed) or fixed <= day)
    and (funding.announced is not some(first)
      or layout.announced is not some(second)
      or first < second)
}

pub spec fn with_actual(schedule: Schedule, kind: MilestoneKind, day: Day) -> Schedule {
  match kind {
    :funding => Schedule { ..schedule, funding: Milestone { ..schedule.funding, actual: day } }
    :layout => Schedule { ..schedule, layout: Milestone { ..schedule.layout, actual: day } }
  }
}

// The architect is in the book, and the project may have its name and its dates. `own_id` is none
// for a new project.
pub spec fn may_save(db: State, own_id: Text?, details: Details, day: Date) -> Bool {
  architect_id = details.architect_id else return false
  db.architects.row(architect_id) is not none
    and may_name_project(db, own_id, architect_id, details.name)
    and makes_sense(details.schedule, day)
}

// ## Word

pub spec fn is_as_seen(project: Project, kind: MilestoneKind, seen: Progress?) -> Bool {
  seen == Progress { dates: project.schedule.milestone(kind), word: project.word.about(kind) }
}

pub spec fn may_report(
  project: Project,
  kind: MilestoneKind,
  seen: Progress?,
  report: Report,
  day: Date,
) -> Bool {
  is_as_seen(project, kind, seen)
    and project.schedule.milestone(kind).actual is none
    and (report.revised is not some(revised) or day < revised)
}

// A new revised date replaces the last, and "not yet" alone keeps it.
pub spec fn word_after(last: Word?, given: Report?, day: Date, author_id: Text) -> Word? {
  report = given else return last
  Word { day, revised: if report.revised is some(date) { date } else { last?.revised }, author_id }
}

pub spec fn with_word(project: Project, kind: MilestoneKind, word: Word?) -> Project {
  match kind {
    :funding => Project { ..project, word: LatestWord { ..project.word, funding: word } }
    :layout => Project { ..project, word: LatestWord { ..project.word, layout: word } }
  }
}

// ## Calls

pub spec fn history_of(db: State, project_id: Str) -> [((Text, Text), Entry)] {
  db.history.entries().filter(((key, _)) => key.0 == project_id)
}

// The days to which this call has been corrected, from the first correction to the latest.
pub spec fn corrections_of(history: [((Text, Text), Entry)], call_id: Str) -> [Day] {
  history.filter_map(((_, entry)) => {
    if entry.event is :call_corrected(id, _, day) and id == call_id { some(day) } else { none }
  })
}

pub spec fn calls_of(db: State, project_id: Str) -> [Call] {
  history = history_of(db, project_id)
  history.filter_map((((_, id), entry)) => {
    if entry.event is :called(logged, _, again) {
      some(Call { id, day: corrections_of(history, id).last() else logged, again })
    } else {
      none
    }
  })
}

// This project's first call, latest call and call-back now agree with its history, and it has
// that word. Nothing else about it has changed, and nor has any other project.
pub spec fn sets_outreach_and_word(before: State, after: State, id: Str, word: LatestWord) -> Bool {
  before.projects.row(id) is some(was)
    and after.projects.row(id) is some(saved)
    and lead.sums_up(saved.outreach, calls_of(after, id))
    and saves_just(before, after, id, Project { ..was, word, outreach: saved.outreach })
}

// ## Replies

pub spec fn projects_of(db: State, architect_id: Str) -> [(Text, Project)] {
  db.projects.entries().filter(((_, project)) => project.architect_id == architect_id)
}

// The median delay of all this architect's completed milestones, and of nobody else's.
pub spec fn is_record_of(db: State, architect_id: Str, record: TrackRecord) -> Bool {
  record.rests_on(projects_of(db, architect_id).map(((_, project)) => project.schedule))
}

// The brief's main rule: a project's estimates allow for its own architect's median delay, and for
// no word but its own.
pub spec fn is_summary(db: State, day: Date, shown: Summary) -> Bool {
  saved = db.projects.row(shown.id) else return false
  is_record_of(db, saved.architect_id, shown.record)
    and shown.forecast == saved.schedule.forecast(saved.word, shown.record.typical_delay, day)
    and shown.architect_id == saved.architect_id
    and shown.name == saved.name
    and shown.schedule == saved.schedule
    and shown.word == saved.word
    and shown.lead == saved.lead
    and shown.outreach == saved.outreach
}

// The list has a true summary of each project that's wanted, once, and of no other. That every
// project has an architect is one of `State.invariants`.
pub spec fn lists_just(
  db: State,
  day: Date,
  listed: [Summary],
  is_wanted: fn(Project) -> Bool,
) -> Bool {
  listed.all_distinct(it => it.id)
    and (every shown in listed {
      is_summary(db, day, shown) and db.projects.row(shown.id) is some(saved) and is_wanted(saved)
    })
    and every (id, saved) in db.projects.entries() {
      if is_wanted(saved) and db.architects.row(saved.architect_id) is not none {
        any shown in listed { shown.id == id }
      }
    }
}

// ## Searches

pub spec fn has_phrase(text: Str, phrase: Str) -> Bool {
  unicode.name_key(text).contains(unicode.name_key(phrase))
}

pub spec fn notes_and_calls_of(db: State, zone: ServerZone, id: Str) -> [Writing] {
  history = history_of(db, id)
  history.filter_map((((_, entry_id), entry)) => {
    if entry.event is :noted(text) {
      some(Writing { source: :note, day: today(zone, entry.at), entry_id, text })
    } else if entry.event is :called(logged, text, _) {
      day = corrections_of(history, entry_id).last() else logged
      some(Writing { source: :call, day, entry_id, text })
    } else {
      none
    }
  })
}

// The text of the project's debrief, if this user may read it. Only access.debrief can look inside.
pub spec fn debrief_for(db: State, user: User, id: Str) -> Text? {
  access.debrief(access.reader(user), try db.debriefs.row(id))
}

// A debrief was saved when its lead was last closed.
pub spec fn dated_debrief(db: State, id: Str, text: Text) -> Writing? {
  closing = try db.projects.row(id)?.lead.closing
  ((_, entry_id), _) = try history_of(db, id).last_where(((_, it)) => it.event is :closed(_))
  Writing { source: :debrief, day: closing.day, entry_id, text }
}

// Those of a project's texts that have the phrase. `debrief` is none unless it's to be searched.
pub spec fn matches_of(
  db: State,
  zone: ServerZone,
  phrase: Str,
  id: Str,
  debrief: Text?,
) -> [Writing] {
  history = notes_and_calls_of(db, zone, id)
  texts = if debrief is some(text) and dated_debrief(db, id, text) is some(dated) {
    history + [dated]
  } else {
    history
  }

  texts.filter(it => has_phrase(it.text, phrase))
}

// It has the project's names, the number of its matches and the newest of them.
pub spec fn is_hit(db: State, zone: ServerZone, phrase: Str, hit: Hit, debrief: Text?) -> Bool {
  saved = db.projects.row(hit.id) else return false
  matches = matches_of(db, zone, phrase, hit.id, debrief)
  hit.name == saved.name
    and db.architects.row(saved.architect_id)?.practice.name == hit.architect
    and hit.count == matches.size
    and matches.has(hit.newest)
    and every other in matches {
      other.day < hit.newest.day
        or (other.day == hit.newest.day and other.entry_id <= hit.newest.entry_id)
    }
}

pub spec fn is_found(db: State, user: User, zone: ServerZone, phrase: Str, id: Str) -> Bool {
  not matches_of(db, zone, phrase, id, debrief_for(db, user, id)).is_empty()
}
