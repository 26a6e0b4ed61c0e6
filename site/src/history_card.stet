// A project's history, newest first, under a box for adding a note.
import icons { Icon }
import locale
import ../../share/timing { Day, Milestone }
import ../../src/history { Happening, ListedEntry }
import ../../src/projects { ProjectPage }
import ./call_dialog { CorrectCall }

pub view HistoryCard(found: ProjectPage, entries: [ListedEntry]) {
  <div class="card stack">
    <h2>"History"</h2>
    <form
      key={found.summary.id}
      on.submit={
        await Server.history.add_note(found.summary.id, form)
        form.reset()
      }
    >
      <div>
        <textarea
          name="text"
          aria-label="Note"
          placeholder="Heard something?"
          rows="1"
          required
        ></textarea>
      </div>
      <button>"Add note"</button>
    </form>
    <ol>
      for entry in entries { <EntryRow found={found} entry={entry}/> }
    </ol>
  </div>
}

view EntryRow(found: ProjectPage, entry: ListedEntry) {
  <li>
    <span class="mark"><HappeningIcon happening={entry.happening}/></span>
    <div>
      <p class="happening"><strong>{entry.author}</strong>" {describe(entry.happening)}"</p>
      match entry.happening {
        :noted(text) | :called(_, text, _, _) if not text.is_blank() => <p class="typed">{text}</p>
        else => {}
      }
      <div class="row">
        <small class="muted">{locale.date_time(entry.at)}</small>
        if found.allowed.has(:correct_call) and entry.happening is :called(day, _, _, corrected) {
          <CorrectCall project_id={found.summary.id} call_id={entry.id} day={corrected else day}/>
        }
      </div>
    </div>
  </li>
}

view HappeningIcon(happening: Happening) {
  match happening {
    :recorded | :corrected => <Icon name={icons.pencil}/>
    :dates_changed(..) | :call_corrected(..) => <Icon name={icons.calendar}/>
    :assigned(_) | :taken_back => <Icon name={icons.user}/>
    :closed(_) | :reopened => <Icon name={icons.flag}/>
    :called(..) => <Icon name={icons.phone}/>
    :noted(_) => <Icon name={icons.message_square}/>
    :word_recorded(..) | :word_withdrawn(_) => <Icon name={icons.calendar_clock}/>
  }
}

fn describe(happening: Happening) -> Text {
  match happening {
    :recorded => "recorded the project."
    :corrected => "corrected the project's details."
    :dates_changed(kind, was, now) => "{date_changes(kind.name, was, now)}."
    :assigned(name) => "assigned the lead to {name}."
    :taken_back => "took the lead back."
    :closed(outcome) => "closed the lead as {outcome.label.lower_ascii()}."
    :reopened => "reopened the lead."
    :called(day, _, none, corrected) => "called on {call_day(day, corrected)}."
    :called(day, _, some(again), corrected) =>
      "called on {call_day(day, corrected)}, and will call again on {locale.date(again)}."
    :call_corrected(was, now) =>
      "changed the day of a call from {locale.date(was)} to {locale.date(now)}."
    :noted(_) => "added a note."
    :word_recorded(kind, none) => "recorded word on the {kind.name}: not yet."
    :word_recorded(kind, some(revised)) =>
      "recorded word on the {kind.name}: not yet, now due on {locale.date(revised)}."
    :word_withdrawn(kind) => "withdrew the word on the {kind.name}."
  }
}

fn call_day(logged: Day, corrected: Day?) -> Text {
  day = corrected else return locale.date(logged)
  "{locale.date(logged)} (corrected to {locale.date(day)})"
}

fn date_changes(milestone: Str, was: Milestone, now: Milestone) -> Text {
  announced = date_change("the announced {milestone} date", was.announced, now.announced)
  actual = date_change("the actual {milestone} date", was.actual, now.actual)
  [announced, actual].filter_map(change => copy change).join(", and ")
}

fn date_change(what: Str, was: Day?, now: Day?) -> Text? {
  match (was, now) {
    (none, some(day)) => "set {what} to {locale.date(day)}"
    (some(day), none) => "removed {what} of {locale.date(day)}"
    (some(from), some(to)) if from != to =>
      "changed {what} from {locale.date(from)} to {locale.date(to)}"
    else => none
  }
}
