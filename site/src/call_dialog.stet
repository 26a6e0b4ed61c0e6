// The forms that log a call to a project's architect, and correct its day.
import calls { Seen }
import icons { Icon }
import locale
import time { Date }
import ../../share/lead { Outreach }
import ../../share/texts { Paragraph }
import ../../share/timing { Day, MilestoneKind, Progress }
import ../../src/book { Summary }
import ../../src/history
import ../../src/latest_word { Report }
import ./parts { Field, FormDialog }
import ./word_controls { RevisedDates, RevisedField }

// `seen` has each milestone as the caller saw it, in the order of MilestoneKind.
pub view CallDialog(project: Summary, today: Date, seen: [Seen<Progress?>], on.close) {
  var has_word = MilestoneKind.all.map(_ => false)

  fn word_on(kind: MilestoneKind, typed: RevisedDates) -> (Report?, Seen<Progress?>) {
    if @has_word[Int(kind)] { return (typed.report(kind), seen[Int(kind)]) }

    // allow(unchecked-edit): A change to a milestone only stops a call that gives word on it.
    (none, Seen.of(none))
  }

  action save(day: Day, text: Paragraph, again: Day?, typed: RevisedDates) {
    skip if running

    (funding, seen_funding) = word_on(:funding, typed)
    (layout, seen_layout) = word_on(:layout, typed)
    await Server.history.log_call(
      project.id, day, text, again, funding, seen_funding, layout, seen_layout,
    )
    await on.close()
  }

  // allow(unchecked-edit): It only adds a call, and suggests its dates.
  <FormDialog
    title="A call to {project.architect}"
    label="A call"
    submit="Save call"
    key={project.id}
    on.submit={save(form)}
    on.close={on.close()}
  >
    <label>"What did they say?" <textarea name="text" autofocus></textarea></label>
    <div class="pair">
      <Field label="Called on" name="day" type="date" value={today} required/>
      <CallBackField outreach={project.outreach} today={today}/>
    </div>
    for i, kind in MilestoneKind.all key i {
      <WordFields project={project} kind={kind} is_given={edit @has_word[i]}/>
    }
    if @has_word.has(true) {
      <small class="muted">"Word is dated today, whatever the day of the call."</small>
    }
  </FormDialog>
}

// The latest call decides when to call back, so a blank field would cancel one that's agreed.
view CallBackField(outreach: Outreach?, today: Date) {
  live agreed = if outreach?.is_due(today) == false { outreach?.again } else { none }
  live hint = if @agreed is some(day) {
    "{locale.date(day)} is already agreed. Keep, change or clear it."
  } else {
    "Optional."
  }

  <Field label="Call again on" name="again" type="date" value={@agreed} hint={@hint}/>
}

// These stay if a colleague records the actual date meanwhile, so that nothing is dropped unseen.
view WordFields(project: Summary, kind: MilestoneKind, edit is_given: Bool) {
  if @is_given or project.schedule.milestone(kind).actual is none {
    <label>
      <input type="checkbox" checked={edit @is_given}/>"Word on the {kind.name}: not yet"
    </label>
  }
  if @is_given { <RevisedField project={project} kind={kind}/> }
}

// `day` is the one that the call has now.
pub view CorrectCall(project_id: Str, call_id: Str, day: Day) {
  live decision = calls.deciding_on(day)
  var is_asking = false

  <button
    class="ghost small"
    aria-label="Correct the day of the call on {locale.date(day)}"
    on.click={@is_asking = true}
  >
    <Icon name={icons.pencil}/>
    "Correct the day"
  </button>
  if @is_asking {
    <FormDialog
      title="When was the call?"
      submit="Save day"
      key={call_id}
      on.submit={
        await Server.history.correct_call(project_id, call_id, @decision.seen, form)
        @is_asking = false
      }
      on.close={@is_asking = false}
    >
      <p class="muted">
        "The book has it on {locale.date(day)}. The history will show the change."
      </p>
      <Field label="Called on" name="day" type="date" value={day} required/>
    </FormDialog>
  }
}
