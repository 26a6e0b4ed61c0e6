// Recording and withdrawing an architect's latest word, which anyone in the firm may do.
import calls { Seen }
import time { Date }
import server/backend { ServerZone, Tx }
import ../share/timing { Day, MilestoneKind, Progress, Word }
import ./access
import ./calendar
import ./history
import ./state { Project, State }
import ./truth

// "Not yet", with a revised date if the architect gave one.
pub data Report { revised: Day? = none }

export mutation record(
  edit db: State,
  edit tx: Tx,
  zone: ServerZone,
  id: Text,
  kind: MilestoneKind,
  seen: Seen<Progress>,
  report: Report,
) {
  spec found = (old db).projects.row(id)
  spec today = truth.today(zone, (old tx).now)
  claim succeeds == (found is some(was) and truth.may_report(was, kind, seen.value, report, today))
  claim if succeeds and found is some(was) {
    heard = truth.word_after(was.word.about(kind), report, today, (old tx).user_id)
    truth.saves_just(old db, db, id, truth.with_word(was, kind, heard))
  }

  claim if succeeds {
    truth.records(old db, db, id, :word_recorded(kind, report.revised))
  }

  project = access.project(db, access.writer(tx), id, :update)
  seen.check_unchanged(Progress.of(project.schedule, project.word, kind))
  save_report(edit db, edit tx, id, project, kind, report, calendar.today(zone, tx.now))
}

export mutation withdraw(
  edit db: State,
  edit tx: Tx,
  id: Text,
  kind: MilestoneKind,
  seen: Seen<Progress>,
) {
  spec found = (old db).projects.row(id)
  claim succeeds
    == (found is some(was)
      and truth.is_as_seen(was, kind, seen.value)
      and seen.value.word is not none)
  claim if succeeds and found is some(was) {
    truth.saves_just(old db, db, id, truth.with_word(was, kind, none))
  }

  claim if succeeds { truth.records(old db, db, id, :word_withdrawn(kind)) }

  project = access.project(db, access.writer(tx), id, :update)
  seen.check_unchanged(Progress.of(project.schedule, project.word, kind))
  if project.word.about(kind) is none { fail calls.invalid("There's no word to withdraw.") }
  save_word(edit db, id, project, kind, none)
  history.record(edit db, edit tx, id, :word_withdrawn(kind))
}

// The same as `record`, for word that may come with a call. A call that gives none on this
// milestone isn't stopped by a change to it.
pub fn record_if_given(
  edit db: State,
  edit tx: Tx,
  id: Str,
  kind: MilestoneKind,
  seen: Seen<Progress?>,
  given: Report?,
  today: Date,
) {
  report = given else return
  project = access.project(db, access.writer(tx), id, :update)
  seen.check_unchanged(Progress.of(project.schedule, project.word, kind))
  save_report(edit db, edit tx, id, project, kind, report, today)
}

// Checks a report, makes it the milestone's word, and adds it to the history.
fn save_report(
  edit db: State,
  edit tx: Tx,
  id: Str,
  take project: Project,
  kind: MilestoneKind,
  report: Report,
  today: Date,
) {
  if project.schedule.milestone(kind).actual is not none {
    fail calls.invalid("The {kind.name} already has an actual date.")
  }

  if report.revised is some(day) and day <= today {
    fail calls.invalid("Choose a day after today.", field: "revised_{kind.name}")
  }

  revised = if report.revised is none { project.word.about(kind)?.revised } else { report.revised }
  save_word(edit db, id, project, kind, Word { day: today, revised, author_id: tx.user_id })
  history.record(edit db, edit tx, id, :word_recorded(kind, report.revised))
}

fn save_word(
  edit db: State,
  id: Str,
  take project: Project,
  kind: MilestoneKind,
  take word: Word?,
) {
  match kind {
    :funding => project.word.funding = word
    :layout => project.word.layout = word
  }

  db.projects.put(id, project)
}
