// The forms that log a call to a project's architect, and correct its day.
import calls
import icons { Icon }
import locale
import time { Date }
import widgets/dialog
import ../../share/timing { Day }
import ../../src/book { Summary }
import ../../src/history
import ./parts { Field }

pub view CallDialog(project: Summary, today: Date, on.close) {
  <dialog.Dialog aria-label="A call" on.close={on.close()}>
    // allow(unchecked-edit): It only adds a call, and suggests today's date.
    <form
      key={project.id}
      on.submit={
        await Server.history.log_call(project.id, form)
        on.close()
      }
    >
      <h2>"A call to {project.architect}"</h2>
      <label>"What did they say?" <textarea name="text" autofocus></textarea></label>
      <div class="pair">
        <Field label="Called on" name="day" type="date" value={today} required/>
        <Field label="Call again on" name="again" type="date" hint="Optional."/>
      </div>
      <footer>
        <button type="button" on.click={on.close()}>"Cancel"</button>
        <button class="primary">"Save call"</button>
      </footer>
    </form>
  </dialog.Dialog>
}

// `day` is the one that the call has now.
pub view CorrectCall(project_id: Str, call_id: Str, day: Day) {
  live decision = calls.deciding_on(day)
  var is_asking = false

  <button
    class="ghost small"
    aria-label="Correct the day of the call on {locale.date(day)}"
    on.click={@is_asking = true}
  >
    <Icon name={icons.pencil}/>
    "Correct the day"
  </button>
  if @is_asking {
    <dialog.Dialog aria-label="When was the call?" on.close={@is_asking = false}>
      <form
        key={call_id}
        on.submit={
          await Server.history.correct_call(project_id, call_id, @decision.seen, form)
          @is_asking = false
        }
      >
        <h2>"When was the call?"</h2>
        <p class="muted">
          "The book has it on {locale.date(day)}. The history will show the change."
        </p>
        <Field label="Called on" name="day" type="date" value={day} required/>
        <footer>
          <button type="button" on.click={@is_asking = false}>"Cancel"</button>
          <button class="primary">"Save day"</button>
        </footer>
      </form>
    </dialog.Dialog>
  }
}
