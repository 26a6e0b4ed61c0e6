// One milestone of a project: its best date, where that comes from, and a way to say it happened.
import calls
import locale
import time { Date }
import widgets/dialog
import ../../share/timing { Day, Milestone, MilestoneKind, is_out_of_date }
import ../../src/book { Summary }
import ../../src/projects
import ./parts { Field }
import ./words

table question(kind: MilestoneKind) -> Str {
  :funding => "When was it funded?"
  :layout  => "When was the layout fixed?"
}

table button_text(kind: MilestoneKind) -> Str {
  :funding => "Mark as funded"
  :layout  => "Mark as fixed"
}

pub view MilestoneCard(project: Summary, kind: MilestoneKind, today: Date) {
  live milestone = project.schedule.milestone(kind)
  live expected = @milestone.expected(project.word.about(kind), project.record.typical_delay)
  live needs_date =
    kind is :layout and is_out_of_date(project.forecast.opens, project.forecast.closes)
  live decision = calls.deciding_on(@milestone)
  var is_asking = false

  action record(day: Day) {
    skip if running

    await Server.projects.complete(project.id, kind, @decision.seen, day)
    @is_asking = false
  }

  <div class="milestone {kind.name}">
    <h3>
      {kind.label}
      if @expected.is_actual {
        <span class="badge success">"Actual"</span>
      } else if @needs_date {
        <span class="badge stage stage-needs_date">"Out of date"</span>
      } else {
        <span class="badge">"Estimate"</span>
      }
    </h3>
    <p class="date">{locale.date(@expected.day)}</p>
    <p class="muted">{explanation(@milestone, project.record.typical_delay)}</p>
    if @needs_date { <p class="out-of-date">{words.out_of_date}</p> }
    if not @expected.is_actual {
      <button class="small" on.click={@is_asking = true}>{button_text(kind)}</button>
    }
  </div>
  if @is_asking {
    <dialog.Dialog aria-label={question(kind)} on.close={@is_asking = false}>
      <form on.submit={record(form)}>
        <h2>{question(kind)}</h2>
        <p class="muted">"This replaces the estimate, and joins {project.architect}'s history."</p>
        <Field label="Date" name="day" type="date" value={today} required/>
        <footer>
          <button type="button" on.click={@is_asking = false}>"Cancel"</button>
          <button class="primary">"Record date"</button>
        </footer>
      </form>
    </dialog.Dialog>
  }
}

fn explanation(milestone: Milestone, typical_delay: Int?) -> Text {
  announced = milestone.announced else return "No date was announced."
  opening = "Announced for {locale.date(announced)}"
  if milestone.delay() is some(delay) { return "{opening}, so it was {words.lateness(delay)}." }
  typical = typical_delay else return "{opening}. There's no history to adjust that by."
  "{opening}, and they're usually {words.lateness(typical)}."
}
