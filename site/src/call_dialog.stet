// The forms that log a call to a project's architect, and correct its day.
import calls { Seen }
import icons { Icon }
import locale
import time { Date }
import ../../share/lead { Outreach }
import ../../share/texts { Paragraph }
import ../../share/timing { Day, MilestoneKind, Progress }
import ../../src/book { Summary }
import ../../src/history
import ../../src/latest_word { Report }
import ./parts { Field, FormDialog }
import ./word_controls { RevisedField }

pub view CallDialog(
  project: Summary,
  today: Date,
  seen_funding: Seen<Progress?>,
  seen_layout: Seen<Progress?>,
  on.close,
) {
  var has_funding_word = false
  var has_layout_word = false

  action save(day: Day, text: Paragraph, again: Day?, revised_funding: Day?, revised_layout: Day?) {
    skip if running

    await Server.history.log_call(
      project.id,
      day,
      text,
      again,
      if @has_funding_word { Report { revised: revised_funding } } else { none },
      seen_if(@has_funding_word, seen_funding),
      if @has_layout_word { Report { revised: revised_layout } } else { none },
      seen_if(@has_layout_word, seen_layout),
    )
    await on.close()
  }

  <FormDialog aria-label="A call" on.close={on.close()}>
    // allow(unchecked-edit): It only adds a call, and suggests its dates.
    <form key={project.id} on.submit={save(form)}>
      <h2>"A call to {project.architect}"</h2>
      <label>"What did they say?" <textarea name="text" autofocus></textarea></label>
      <div class="pair">
        <Field label="Called on" name="day" type="date" value={today} required/>
        <CallBackField outreach={project.outreach} today={today}/>
      </div>
      <WordFields project={project} kind={:funding} is_given={edit @has_funding_word}/>
      <WordFields project={project} kind={:layout} is_given={edit @has_layout_word}/>
      if @has_funding_word or @has_layout_word {
        <small class="muted">"Word is dated today, whatever the day of the call."</small>
      }
      <footer>
        <button type="button" on.click={on.close()}>"Cancel"</button>
        <button class="primary">"Save call"</button>
      </footer>
    </form>
  </FormDialog>
}

// The latest call decides when to call back, so a blank field would cancel one that's agreed.
view CallBackField(outreach: Outreach?, today: Date) {
  live agreed = if outreach?.is_due(today) == false { outreach?.again } else { none }
  live hint = if @agreed is some(day) {
    "{locale.date(day)} is already agreed. Keep, change or clear it."
  } else {
    "Optional."
  }

  <Field label="Call again on" name="again" type="date" value={@agreed} hint={@hint}/>
}

fn seen_if(has_word: Bool, seen: Seen<Progress?>) -> Seen<Progress?> {
  // allow(unchecked-edit): A change to a milestone only stops a call that gives word on it.
  if has_word { seen } else { Seen.of(none) }
}

// These stay if a colleague records the actual date meanwhile, so that nothing is dropped unseen.
view WordFields(project: Summary, kind: MilestoneKind, edit is_given: Bool) {
  if @is_given or project.schedule.milestone(kind).actual is none {
    <label>
      <input type="checkbox" checked={edit @is_given}/>"Word on the {kind.name}: not yet"
    </label>
  }
  if @is_given { <RevisedField project={project} kind={kind}/> }
}

// `day` is the one that the call has now.
pub view CorrectCall(project_id: Str, call_id: Str, day: Day) {
  live decision = calls.deciding_on(day)
  var is_asking = false

  <button
    class="ghost small"
    aria-label="Correct the day of the call on {locale.date(day)}"
    on.click={@is_asking = true}
  >
    <Icon name={icons.pencil}/>
    "Correct the day"
  </button>
  if @is_asking {
    <FormDialog aria-label="When was the call?" on.close={@is_asking = false}>
      <form
        key={call_id}
        on.submit={
          await Server.history.correct_call(project_id, call_id, @decision.seen, form)
          @is_asking = false
        }
      >
        <h2>"When was the call?"</h2>
        <p class="muted">
          "The book has it on {locale.date(day)}. The history will show the change."
        </p>
        <Field label="Called on" name="day" type="date" value={day} required/>
        <footer>
          <button type="button" on.click={@is_asking = false}>"Cancel"</button>
          <button class="primary">"Save day"</button>
        </footer>
      </form>
    </FormDialog>
  }
}
