// Assigning leads, closing them and reopening them.
import calls { Seen }
import server/backend { ServerZone, Staff, Tx }
import server/private_rows { Private }
import ../share/lead { Closing, Lead, Outcome }
import ../share/texts { Paragraph }
import ./access
import ./calendar
import ./history
import ./state { Debrief, Event, Project, State }

// With no `assignee_id`, this takes the lead back.
export mutation assign(
  _: Staff,
  edit db: State,
  edit tx: Tx,
  id: Text,
  seen: Seen<Lead>,
  assignee_id: Text?,
) {
  project = access.project(db, access.writer(tx), id, :assign)
  seen.check_unchanged(project.lead)
  if assignee_id is some(chosen) and not is_in_firm(tx, chosen) {
    fail calls.invalid("That person is no longer with the firm.")
  }

  if assignee_id == project.lead.assignee_id { return }
  save(edit db, id, project, assignee_id, none)
  event: Event = if assignee_id is some(chosen) { :assigned(chosen) } else { :taken_back }
  history.record(edit db, edit tx, id, event)
}

export mutation close(
  edit db: State,
  edit tx: Tx,
  zone: ServerZone,
  id: Text,
  seen: Seen<Lead>,
  outcome: Outcome,
  debrief: Paragraph,
) {
  project = access.project(db, access.writer(tx), id, :close)
  seen.check_unchanged(project.lead)
  closing = Closing { outcome, closer_id: tx.user_id, day: calendar.today(zone, tx.now) }
  save(edit db, id, project, project.lead.assignee_id, closing)
  history.record(edit db, edit tx, id, :closed(outcome))
  if not debrief.is_blank() {
    db.debriefs.put(id, Private(project.lead.assignee_id else "", Debrief { text: debrief }))
  }
}

// The debrief goes, since it explained an outcome that no longer stands.
export mutation reopen(_: Staff, edit db: State, edit tx: Tx, id: Text, seen: Seen<Lead>) {
  project = access.project(db, access.writer(tx), id, :reopen)
  seen.check_unchanged(project.lead)
  save(edit db, id, project, project.lead.assignee_id, none)
  db.debriefs.remove(id)
  history.record(edit db, edit tx, id, :reopened)
  if project.lead.assignee_id is some(assignee_id) and not is_in_firm(tx, assignee_id) {
    release_all(edit db, edit tx, assignee_id)
  }
}

// Takes back the open leads of someone who has left, so that none waits for a call that won't come.
pub fn release_all(edit db: State, edit tx: Tx, person_id: Str) {
  for id in db.projects.all_with_key(it => it.open_lead, person_id).keys() {
    // The rule about deleted projects needs to know that this deletes none.
    invariant every other: Text {
      if (old db).projects.row(other) is not none { db.projects.row(other) is not none }
    }

    project = db.projects.get(id) else continue
    if project.lead.closing is not none { continue }
    save(edit db, id, project, none, none)
    history.record(edit db, edit tx, id, :taken_back)
  }
}

fn is_in_firm(tx: Tx, id: Str) -> Bool { tx.members.get(id)?.disabled == false }

fn save(edit db: State, id: Str, project: Project, assignee_id: Text?, closing: Closing?) {
  lead = Lead { assignee_id, closing, revision: project.lead.revision + 1 }
  db.projects.put(id, Project { ..project, lead })
}
