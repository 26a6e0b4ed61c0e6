// A project's history: what was changed and by whom, and the calls and notes that people add.
import calls { Seen }
import server/backend { ServerZone, Tx, User }
import ../share/lead { Outcome }
import ../share/texts { Note, Paragraph }
import ../share/timing { Day, LatestWord, Milestone, MilestoneKind, Progress }
import ./access
import ./account
import ./calendar
import ./call_log
import ./latest_word { Report }
import ./state { Entry, Event, State }
import ./truth

// An Event as the page shows it, with a name in place of an id. A call has the day that it was
// logged with, and `corrected` is the day that it has now, if that's another.
pub type Happening =
  | recorded
  | corrected
  | dates_changed(kind: MilestoneKind, was: Milestone, now: Milestone)
  | assigned(name: Text)
  | taken_back
  | closed(Outcome)
  | reopened
  | called(day: Day, text: Text, again: Day?, corrected: Day?)
  | call_corrected(was: Day, now: Day)
  | noted(Text)
  | word_recorded(kind: MilestoneKind, revised: Day?)
  | word_withdrawn(kind: MilestoneKind)

pub data ListedEntry { key id: Text, author: Text, at: Moment, happening: Happening }

pub fn record(edit db: State, edit tx: Tx, project_id: Str, take event: Event) {
  db.history.insert((project_id, tx.new_id()), Entry { author_id: tx.user_id, at: tx.now, event })
}

// The newest entry comes first.
export query list(user: User, db: State, id: Text) -> List<ListedEntry> {
  _ = access.project(db, access.reader(user), id, :read)
  call_days = Map.of(call_log.list(db, id), call => (copy call.id, call.day))
  db.history.all().under(id).reversed().map(row => listed(db, call_days, row.key().1, row.value()))
}

fn listed(db: State, call_days: Map<Text, Day>, id: Str, entry: Entry) -> ListedEntry {
  happening: Happening = match entry.event {
    :recorded => :recorded
    :corrected => :corrected
    :dates_changed(kind, was, now) => :dates_changed(kind, was, now)
    :assigned(assignee_id) => :assigned(account.name_of(db, assignee_id))
    :taken_back => :taken_back
    :closed(outcome) => :closed(outcome)
    :reopened => :reopened
    :called(day, text, again) =>
      :called(day, text, again, if call_days.get(id) == day { none } else { call_days.get(id) })
    :call_corrected(_, was, now) => :call_corrected(was, now)
    :noted(text) => :noted(text)
    :word_recorded(kind, revised) => :word_recorded(kind, revised)
    :word_withdrawn(kind) => :word_withdrawn(kind)
  }

  ListedEntry { id, author: account.name_of(db, entry.author_id), at: entry.at, happening }
}

export mutation add_note(edit db: State, edit tx: Tx, id: Text, text: Note) {
  claim succeeds == ((old db).projects.row(id) is not none)
  claim if succeeds { truth.records(old db, db, id, :noted(text)) }

  _ = access.project(db, access.writer(tx), id, :update)
  record(edit db, edit tx, id, :noted(text))
}

// `again` is the day on which to call next, if one was agreed. `funding` and `layout` are any word
// that the architect gave, and each comes with its milestone as the caller saw it.
export mutation log_call(
  edit db: State,
  edit tx: Tx,
  zone: ServerZone,
  id: Text,
  day: Day,
  text: Paragraph,
  again: Day?,
  funding: Report? = none,
  // allow(unchecked-edit): No word is accepted with this default.
  seen_funding: Seen<Progress?> = Seen.of(none),
  layout: Report? = none,
  // allow(unchecked-edit): No word is accepted with this default.
  seen_layout: Seen<Progress?> = Seen.of(none),
) {
  spec found = (old db).projects.row(id)
  spec now = truth.today(zone, (old tx).now)
  claim succeeds
    == (found is some(was)
      and truth.may_work_on(old tx, was)
      and day <= now
      and (again is not some(next) or day < next)
      and (funding is not some(said)
        or truth.may_report(was, :funding, seen_funding.value, said, now))
      and (layout is not some(told)
        or truth.may_report(was, :layout, seen_layout.value, told, now)))
  claim if succeeds { truth.records(old db, db, id, :called(day, text, again)) }
  claim if succeeds and funding is some(report) {
    truth.records(old db, db, id, :word_recorded(:funding, report.revised))
  }

  claim if succeeds and layout is some(report) {
    truth.records(old db, db, id, :word_recorded(:layout, report.revised))
  }

  claim if succeeds and found is some(was) {
    truth.sets_outreach_and_word(old db, db, id, LatestWord {
      funding: truth.word_after(was.word.funding, funding, now, (old tx).user_id),
      layout: truth.word_after(was.word.layout, layout, now, (old tx).user_id),
    })
  }

  _ = access.project(db, access.writer(tx), id, :call)
  today = calendar.today(zone, tx.now)
  calendar.check_has_come(day, today, "day")
  if again is some(next) and next <= day {
    fail calls.invalid("Choose a day after this call.", field: "again")
  }

  latest_word.record_if_given(edit db, edit tx, id, :funding, seen_funding, funding, today)
  latest_word.record_if_given(edit db, edit tx, id, :layout, seen_layout, layout, today)
  record_in_calls(edit db, edit tx, id, :called(day, text, again))
}

// `call_id` is the id of the call's entry, and `seen` is the day that the call had on the screen.
export mutation correct_call(
  edit db: State,
  edit tx: Tx,
  zone: ServerZone,
  id: Text,
  call_id: Text,
  seen: Seen<Day>,
  day: Day,
) {
  claim succeeds
    == ((old db).projects.row(id) is some(was)
      and (truth.is_partner(old tx) or truth.may_work_on(old tx, was))
      and truth.calls_of(old db, id).first_where(it => it.id == call_id) is some(call)
      and call.day == seen.value
      and day <= truth.today(zone, (old tx).now)
      and (call.again is not some(next) or day < next))
  claim if succeeds and day != seen.value {
    truth.records(old db, db, id, :call_corrected(call_id, seen.value, day))
      and (old db).projects.row(id) is some(was)
      and truth.sets_outreach_and_word(old db, db, id, was.word)
  }

  claim if succeeds and day == seen.value { identical(db, old db) }

  _ = access.project(db, access.writer(tx), id, :correct_call)
  calls_so_far = call_log.list(db, id)
  call = calls_so_far.first_where(it => it.id == call_id)
    else fail calls.not_found("That call isn't in this project's history.")
  seen.check_unchanged(call.day)
  calendar.check_has_come(day, calendar.today(zone, tx.now), "day")
  if call.again is some(next) and next <= day {
    fail calls.invalid("Choose a day before this call's call-back.", field: "day")
  }

  if day == call.day { return }
  record_in_calls(edit db, edit tx, id, :call_corrected(call_id, call.day, day))
}

// Adds a call or a correction to the history, and brings the lead's outreach up to date with it.
fn record_in_calls(edit db: State, edit tx: Tx, id: Str, take event: Event) {
  record(edit db, edit tx, id, event)
  outreach = call_log.outreach(db, id)
  _ = db.projects.update(id, project => { project.outreach = outreach })
}
