// The form that logs a call to a project's architect.
import time { Date }
import widgets/dialog
import ../../src/book { Summary }
import ../../src/history
import ./parts { Field }

pub view CallDialog(project: Summary, today: Date, on.close) {
  <dialog.Dialog aria-label="A call" on.close={on.close()}>
    // allow(unchecked-edit): It only adds a call, and suggests today's date.
    <form
      key={project.id}
      on.submit={
        await Server.history.log_call(project.id, form)
        on.close()
      }
    >
      <h2>"A call to {project.architect}"</h2>
      <label>"What did they say?" <textarea name="text" autofocus></textarea></label>
      <div class="pair">
        <Field label="Called on" name="day" type="date" value={today} required/>
        <Field label="Call again on" name="again" type="date" hint="Optional."/>
      </div>
      <footer>
        <button type="button" on.click={on.close()}>"Cancel"</button>
        <button class="primary">"Save call"</button>
      </footer>
    </form>
  </dialog.Dialog>
}
