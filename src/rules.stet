// What each rule in `State.rules` tests. They all compare the State before a change with the State
// after it. In `all_changes`, a row is none before it's added and after it's removed.
import time { Date }
import server/backend { Tx }
import ../share/timing { Milestone, Word }
import ./call_log
import ./names
import ./roles { Role }
import ./state { State }

pub fn sets_only_own_name(before: State, after: State, user_id: Str) -> Bool {
  after.names.all_changes(before.names, (id, _, _) => id == user_id)
}

pub fn makes_no_twin_person(before: State, after: State, tx: Tx) -> Bool {
  after.names.all_changes(before.names, (id, _, new_name) => {
    name = new_name else return true
    namesakes = after.names.all_with_key(it => it.key, names.key(name)).keys()
    namesakes.all(other_id => other_id == id or tx.members.get(other_id) is none)
  })
}

pub fn makes_no_twin_architect(before: State, after: State) -> Bool {
  after.architects.all_changes(before.architects, (id, was, saved) => {
    name = saved?.practice.name else return true
    if was?.practice.name == name { return true }
    namesakes = after.architects.all_with_key(it => it.key, names.key(name)).keys()
    namesakes.all(other_id => other_id == id)
  })
}

pub fn makes_no_twin_project(before: State, after: State) -> Bool {
  after.projects.all_changes(before.projects, (id, was, new_project) => {
    saved = new_project else return true
    if was?.architect_id == saved.architect_id and was?.name == saved.name { return true }
    key = (copy saved.architect_id, names.key(saved.name))
    after.projects.all_with_key(it => it.key, key).keys().all(other_id => other_id == id)
  })
}

pub fn gives_only_visible_names(before: State, after: State) -> Bool {
  after.names.all_new_values(before.names, it => it, names.is_visible)
    and after.architects.all_new_values(before.architects, it => it.practice.name, names.is_visible)
    and after.projects.all_new_values(before.projects, it => it.name, names.is_visible)
}

pub fn raises_account_revisions(before: State, after: State) -> Bool {
  after.account_revisions.all_changes(before.account_revisions, (_, was, saved) => {
    (saved else 0) > (was else 0)
  })
}

pub fn records_senders(before: State, after: State, tx: Tx) -> Bool {
  after.invitations.all_changes(before.invitations, (id, _, sender_id) => {
    if tx.members.get(id)?.invited == true { sender_id == tx.user_id } else { sender_id is none }
  })
}

// A rule isn't told which accounts have changed, so this tests every waiting invitation.
pub fn has_only_partners_invitations(after: State, tx: Tx) -> Bool {
  after.invitations.all().values().all(sender_id => {
    sender = tx.members.get(sender_id) else return false
    sender.role >= Role.partner.rank() and not sender.disabled
  })
}

// A lead's first and latest call take their days from its history, by `ties_outreach_to_history`.
pub fn has_only_past_days(before: State, after: State, now: Moment) -> Bool {
  after.projects.all_changes(before.projects, (_, was, saved) => {
    is_old_or_past(was?.schedule.funding.actual, saved?.schedule.funding.actual, now)
      and is_old_or_past(was?.schedule.layout.actual, saved?.schedule.layout.actual, now)
      and is_old_or_past(was?.lead.closing?.day, saved?.lead.closing?.day, now)
      and is_old_or_past(was?.word.funding?.day, saved?.word.funding?.day, now)
      and is_old_or_past(was?.word.layout?.day, saved?.word.layout?.day, now)
  })
    and after.history.all_changes(before.history, (_, _, new_entry) => {
      entry = new_entry else return true
      entry.at <= now and match entry.event {
        :called(day, _, _) | :call_corrected(_, _, day) => has_come(day, now)
        else => true
      }
    })
}

// A day that's already saved isn't tested again, so a clock that's set back doesn't block edits.
fn is_old_or_past(old_day: Date?, new_day: Date?, now: Moment) -> Bool {
  day = new_day else return true
  old_day == day or has_come(day, now)
}

// A rule can't see the firm's time zone, so this allows for any. The mutations test the exact day.
fn has_come(day: Date, now: Moment) -> Bool { day <= time.date(now + 24h) }

pub fn assigns_nothing(before: State, after: State) -> Bool {
  after.projects.all_changes(before.projects, (_, old_project, new_project) => {
    new_project?.lead.assignee_id == old_project?.lead.assignee_id
  })
}

// This goes by who had the lead before the change, so nobody can take one and close it in one step.
pub fn closes_by_right(before: State, after: State, user_id: Str, is_partner: Bool) -> Bool {
  after.projects.all_changes(before.projects, (_, old_project, new_project) => {
    closing = new_project?.lead.closing else return true
    if old_project?.lead.closing == closing { return true }
    closing.closer_id == user_id and (is_partner or old_project?.lead.assignee_id == user_id)
  })
}

pub fn keeps_closed_leads(before: State, after: State, is_partner: Bool) -> Bool {
  after.projects.all_changes(before.projects, (_, old_project, new_project) => {
    if old_project?.lead.closing is none { return true }
    lead = new_project?.lead else return false
    old_project?.lead == lead or (is_partner and lead.closing is none)
  })
}

pub fn ties_debriefs_to_outcomes(before: State, after: State) -> Bool {
  after.debriefs.all_changes(before.debriefs, (id, _, new_debrief) => {
    was_closed = before.projects.get(id)?.lead.closing is not none
    lead = after.projects.get(id)?.lead else return false
    debrief = new_debrief else return was_closed and lead.closing is none
    not was_closed and lead.closing is not none and debrief.owner == (lead.assignee_id else "")
  })
    // The test above only sees debriefs that changed, and so not one that was left behind.
    and after.projects.all_changes(before.projects, (id, old_project, new_project) => {
      old_project?.lead.closing is none
        or new_project?.lead.closing is not none
        or not after.debriefs.has(id)
    })
}

pub fn raises_revisions(before: State, after: State) -> Bool {
  after.projects.all_changes(before.projects, (_, old_project, new_project) => {
    (some(was), some(saved)) = (old_project, new_project) else return true
    saved.lead == was.lead or saved.lead.revision > was.lead.revision
  })
}

pub fn calls_only_own_leads(before: State, after: State, user_id: Str) -> Bool {
  after.history.all_changes(before.history, ((project_id, _), _, entry) => {
    entry?.event is not some(:called(..))
      or before.projects.get(project_id)?.lead.assignee_id == user_id
  })
    and after.projects.all_changes(before.projects, (_, old_project, new_project) => {
      new_project?.outreach == old_project?.outreach or old_project?.lead.assignee_id == user_id
    })
}

pub fn corrects_only_own_open_leads(before: State, after: State, user_id: Str) -> Bool {
  after.history.all_changes(before.history, ((project_id, _), _, entry) => {
    if entry?.event is not some(:call_corrected(..)) { return true }
    lead = before.projects.get(project_id)?.lead else return false
    lead.assignee_id == user_id and lead.closing is none
  })
}

pub fn ties_outreach_to_history(before: State, after: State) -> Bool {
  after.projects.all_changes(before.projects, (id, was, saved) => {
    saved is none or saved?.outreach == was?.outreach or agrees_with_history(after, id)
  })
    and after.history.all_changes(before.history, ((project_id, _), _, entry) => {
      entry?.event is not some(:called(..) | :call_corrected(..))
        or agrees_with_history(after, project_id)
    })
}

fn agrees_with_history(db: State, id: Str) -> Bool {
  db.projects.get(id)?.outreach == call_log.outreach(db, id)
}

pub fn records_only_own_word(before: State, after: State, user_id: Str) -> Bool {
  after.projects.all_changes(before.projects, (_, was, new_project) => {
    saved = new_project else return true
    is_old_or_own(was?.word.funding, saved.word.funding, saved.schedule.funding, user_id)
      and is_old_or_own(was?.word.layout, saved.word.layout, saved.schedule.layout, user_id)
  })
}

fn is_old_or_own(old_word: Word?, new_word: Word?, milestone: Milestone, user_id: Str) -> Bool {
  word = new_word else return true
  old_word == word or (word.author_id == user_id and milestone.actual is none)
}

pub fn keeps_word_apart(before: State, after: State) -> Bool {
  after.projects.all_changes(before.projects, (_, old_project, new_project) => {
    (some(was), some(saved)) = (old_project, new_project) else return true
    saved.word == was.word
      or (saved.schedule == was.schedule and saved.architect_id == was.architect_id)
  })
}

pub fn keeps_history(before: State, after: State, user_id: Str) -> Bool {
  after.history.all_changes(before.history, ((project_id, _), old_entry, new_entry) => {
    entry = new_entry else return not after.projects.has(project_id)
    old_entry is none and entry.author_id == user_id
  })
}

pub fn deletes_nothing(before: State, after: State) -> Bool {
  after.projects.all_changes(before.projects, (_, _, project) => project is not none)
    and after.architects.all_changes(before.architects, (_, _, architect) => architect is not none)
}
