// Small views that several screens use.
import avatar { Avatar }
import icons { Icon }
import time { Date }
import widgets/dialog
import ../../share/lead { Outcome, Outreach }
import ../../share/timing { Stage }
import ./wording

// An input and its label. If what's typed is refused, Stet puts the reason after the label, inside
// the div.
pub view Field(label: Str, hint: Str = "", ...input) {
  <div class="field">
    <label>{label} <input .../></label>
    if not hint.is_empty() { <small class="muted">{hint}</small> }
  </div>
}

// A dialog with a form in it. The children are its fields, `submit` is its button's text, and any
// other attribute, such as `on.submit`, goes to the form. A screen reader calls it by its `label`,
// or else its `title`.
//
// Escape and Cancel close it, but a click beside it doesn't, since that's easily a slip. The role
// stops a screen reader from announcing it as an alert.
pub view FormDialog(
  title: Str,
  label: Str? = none,
  submit: Str,
  on.close,
  children: view(),
  ...form,
) {
  <dialog.AlertDialog role="dialog" aria-label={label else title} on.close={on.close()}>
    <form ...>
      <h2>{title}</h2>
      children()
      <footer>
        <button type="button" on.click={on.close()}>"Cancel"</button>
        <button class="primary">{submit}</button>
      </footer>
    </form>
  </dialog.AlertDialog>
}

// A screen's title, with its buttons as the children.
pub view Heading(title: Str, about: Str, children: view()) {
  <title>{title}</title>
  <header>
    <hgroup><h1>{title}</h1><p>{about}</p></hgroup>
    children()
  </header>
}

pub view RecordProjectLink(architect_id: Text? = none) {
  address: Href = if architect_id is some(id) {
    "/projects/new?architect={id}"
  } else {
    "/projects/new"
  }

  <a class="button primary" href={address}><Icon name={icons.plus}/>"Record a project"</a>
}

pub view StageBadge(stage: Stage) {
  <span class="badge stage stage-{stage.name}">{wording.stage_label(stage)}</span>
}

pub view OutcomeBadge(outcome: Outcome) {
  <span class="badge outcome outcome-{outcome.name}">{outcome.label}</span>
}

pub view Consultant(name: Text?) {
  if name is some(known) {
    <span class="row person"><Avatar name={known}/><span class="consultant">{known}</span></span>
  } else {
    <span class="muted consultant">"Unassigned"</span>
  }
}

pub view CallStatus(outreach: Outreach?, today: Date) {
  <span class="call-status" class.due={outreach?.is_due(today) == true}>
    {wording.call_status(outreach, today)}
  </span>
}
