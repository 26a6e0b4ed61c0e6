// Assigning leads, closing them and reopening them.
import calls { Seen }
import server/backend { ServerZone, Staff, Tx }
import server/private_rows { Private }
import ../share/lead { Closing, Lead, Outcome }
import ../share/texts { Paragraph }
import ./access
import ./calendar
import ./history
import ./state { Debrief, Event, Project, State }
import ./truth

// With no `assignee_id`, this takes the lead back.
export mutation assign(
  _: Staff,
  edit db: State,
  edit tx: Tx,
  id: Text,
  seen: Seen<Lead>,
  assignee_id: Text?,
) {
  claim succeeds
    == ((old db).projects.row(id) is some(was)
      and truth.is_partner(old tx)
      and was.lead.closing is none
      and was.lead == seen.value
      and (assignee_id is not some(chosen) or truth.is_in_firm(old tx, chosen)))
  claim if succeeds {
    truth.sets_lead(old db, db, id, assignee_id, none)
      and db.projects.differs_only_at((old db).projects, id)
  }

  project = access.project(db, access.writer(tx), id, :assign)
  seen.check_unchanged(project.lead)
  if assignee_id is some(chosen) and not is_in_firm(tx, chosen) {
    fail calls.invalid("That person is no longer with the firm.")
  }

  if assignee_id == project.lead.assignee_id { return }
  save(edit db, id, project, assignee_id, none)
  event: Event = if assignee_id is some(chosen) { :assigned(chosen) } else { :taken_back }
  history.record(edit db, edit tx, id, event)
}

export mutation close(
  edit db: State,
  edit tx: Tx,
  zone: ServerZone,
  id: Text,
  seen: Seen<Lead>,
  outcome: Outcome,
  debrief: Paragraph,
) {
  claim succeeds
    == ((old db).projects.row(id) is some(was)
      and truth.may_work_on(old tx, was)
      and was.lead == seen.value)
  spec chosen = Closing {
    outcome,
    closer_id: (old tx).user_id,
    day: truth.today(zone, (old tx).now),
  }

  claim if succeeds {
    truth.sets_lead(old db, db, id, seen.value.assignee_id, chosen)
      and db.projects.differs_only_at((old db).projects, id)
  }

  claim if succeeds { truth.records(old db, db, id, :closed(outcome)) }
  claim if succeeds and not debrief.is_blank() {
    db.debriefs.row(id) == Private(seen.value.assignee_id else "", Debrief { text: debrief })
  }

  project = access.project(db, access.writer(tx), id, :close)
  seen.check_unchanged(project.lead)
  closing = Closing { outcome, closer_id: tx.user_id, day: calendar.today(zone, tx.now) }
  save(edit db, id, project, project.lead.assignee_id, closing)
  history.record(edit db, edit tx, id, :closed(outcome))
  if not debrief.is_blank() {
    db.debriefs.put(id, Private(project.lead.assignee_id else "", Debrief { text: debrief }))
  }
}

// The debrief goes, since it explained an outcome that no longer stands.
export mutation reopen(_: Staff, edit db: State, edit tx: Tx, id: Text, seen: Seen<Lead>) {
  claim succeeds
    == ((old db).projects.row(id) is some(was)
      and truth.is_partner(old tx)
      and was.lead.closing is not none
      and was.lead == seen.value)
  spec is_still_here =
    seen.value.assignee_id is some(person_id) and truth.is_in_firm(old tx, person_id)
  claim if succeeds {
    truth.sets_lead(old db, db, id, if is_still_here { seen.value.assignee_id } else { none }, none)
  }

  claim if succeeds { db.debriefs.row(id) is none }

  project = access.project(db, access.writer(tx), id, :reopen)
  seen.check_unchanged(project.lead)
  save(edit db, id, project, project.lead.assignee_id, none)
  db.debriefs.remove(id)
  history.record(edit db, edit tx, id, :reopened)
  if project.lead.assignee_id is some(assignee_id) and not is_in_firm(tx, assignee_id) {
    release_all(edit db, edit tx, assignee_id)
  }
}

// Takes back the open leads of someone who has left, so that none waits for a call that won't come.
pub fn release_all(edit db: State, edit tx: Tx, person_id: Str) {
  claim truth.releases(old db, db, it => it == person_id)
  claim truth.records_only_releases(old db, db)

  theirs = db.projects.all_with_key(it => it.open_lead, person_id).keys()
  for done, id in theirs {
    invariant truth.records_only_releases(old db, db)
    invariant every other: Text {
      if theirs[..done].has(other) {
        truth.sets_lead(old db, db, other, none, none)
      } else {
        identical(db.projects.row(other), (old db).projects.row(other))
      }
    }

    project = db.projects.get(id) else continue
    if project.lead.closing is not none { continue }
    save(edit db, id, project, none, none)
    history.record(edit db, edit tx, id, :taken_back)
  }
}

fn is_in_firm(tx: Tx, id: Str) -> Bool { tx.members.get(id)?.disabled == false }

fn save(edit db: State, id: Str, project: Project, assignee_id: Text?, closing: Closing?) {
  lead = Lead { assignee_id, closing, revision: project.lead.revision + 1 }
  db.projects.put(id, Project { ..project, lead })
}
