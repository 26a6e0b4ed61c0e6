// One milestone of a project: its best date, where that comes from, and a way to say it happened.
import calls
import locale
import time { Date }
import ../../share/timing {
  Day, Expected, Milestone, MilestoneKind, days_until_asking_again, is_out_of_date,
}
import ../../src/book { Summary }
import ../../src/projects
import ./parts { Field, FormDialog }
import ./word_controls { WordControls }
import ./wording

table question(kind: MilestoneKind) -> Str {
  :funding => "When was it funded?"
  :layout  => "When was the layout fixed?"
}

table button_text(kind: MilestoneKind) -> Str {
  :funding => "Mark as funded"
  :layout  => "Mark as fixed"
}

pub view MilestoneCard(project: Summary, kind: MilestoneKind, word_author: Text?, today: Date) {
  live milestone = project.schedule.milestone(kind)
  live word = project.word.about(kind)
  live expected = @milestone.expected(@word, project.record.typical_delay)
  live needs_date =
    kind is :layout and is_out_of_date(project.forecast.opens, project.forecast.closes)
  live decision = calls.deciding_on(@milestone)
  var is_asking = false

  action record(day: Day) {
    skip if running

    await Server.projects.complete(project.id, kind, @decision.seen, day)
    @is_asking = false
  }

  <div class="milestone {kind.name}">
    <h3>
      {kind.label}
      if @expected.is_actual {
        <span class="badge success">"Actual"</span>
      } else if @needs_date {
        <span class="badge stage stage-needs_date">"Out of date"</span>
      } else if @expected.is_guess {
        <span class="badge">"Guess"</span>
      } else {
        <span class="badge">"Estimate"</span>
      }
    </h3>
    <p class="date">{locale.date(@expected.day)}</p>
    <p class="muted">
      {explanation(@milestone, @word?.revised, @expected, project.record.typical_delay)}
    </p>
    if @needs_date { <p class="out-of-date">{wording.out_of_date}</p> }
    <WordControls project={project} kind={kind} author={word_author}>
      if not @expected.is_actual {
        <button class="small" on.click={@is_asking = true}>{button_text(kind)}</button>
      }
    </WordControls>
  </div>
  if @is_asking {
    <FormDialog
      title={question(kind)}
      submit="Record date"
      on.submit={record(form)}
      on.close={@is_asking = false}
    >
      <p class="muted">"This replaces the estimate, and joins {project.architect}'s history."</p>
      <Field label="Date" name="day" type="date" value={today} required/>
    </FormDialog>
  }
}

fn explanation(
  milestone: Milestone,
  revised: Day?,
  expected: Expected,
  typical_delay: Int?,
) -> Text {
  announced = milestone.announced else return "No date was announced."
  opening = "Announced for {locale.date(announced)}"
  if milestone.delay() is some(delay) { return "{opening}, so it was {wording.lateness(delay)}." }
  if expected.is_guess {
    wait = wording.days(days_until_asking_again)
    return "{opening}. The latest word ruled out the estimate, so this is {wait} after it was heard. {wording.only_a_guess}"
  }

  day = revised else return adjusted(opening, typical_delay)
  if day <= announced {
    return adjusted("{opening}. This goes by their revised date", typical_delay)
  }

  if day == expected.day {
    return "{opening}. This is their revised date, with no delay added."
  }

  usually = wording.lateness(typical_delay else panic("only a delay can pass the revised date"))
  "{opening}, and they're usually {usually}, which is later than their revised date."
}

fn adjusted(basis: Str, typical_delay: Int?) -> Text {
  typical = typical_delay else return "{basis}. There's no history to adjust that by."
  "{basis}, and they're usually {wording.lateness(typical)}."
}
