// Who has a project's lead and how it ended, with whatever this user may do about that.
import calls
import icons { Icon }
import locale
import widgets/dialog
import ../../share/lead { Closing, Outcome }
import ../../share/timing { Progress }
import ../../src/book { Summary }
import ../../src/leads
import ../../src/projects { ProjectPage }
import ./assign_menu { AssignMenu }
import ./call_dialog { CallDialog }
import ./parts { CallStatus, Consultant, FormDialog, OutcomeBadge }

pub view LeadCard(found: ProjectPage) {
  live project = found.summary
  live decision = calls.deciding_on(@project.lead)

  // These are decided on here, so that a change from before the dialog opened stops a call's word.
  live funding = calls.deciding_on(some(Progress.of(@project.schedule, @project.word, :funding)))
  live layout = calls.deciding_on(some(Progress.of(@project.schedule, @project.word, :layout)))
  var is_calling = false
  var is_closing = false

  action reopen() {
    skip if running

    detail = "It leaves the firm's results, and its debrief is erased."
    if await dialog.confirm("Reopen this lead?", detail: detail, accept: "Reopen") {
      await Server.leads.reopen(@project.id, @decision.seen)
    }
  }

  <div class="card stack lead">
    <div class="row">
      <h2>"Lead"</h2>
      <div class="end">
        if found.allowed.has(:assign) {
          <AssignMenu project={@project}/>
        } else {
          <Consultant name={@project.consultant}/>
        }
      </div>
    </div>
    if @project.lead.closing is some(closing) {
      <Ending closing={closing} debrief={found.debrief}/>
    } else {
      <CallStatus outreach={@project.outreach} today={found.today}/>
      <div class="row">
        if found.allowed.has(:call) {
          <button class="primary" on.click={@is_calling = true}>
            <Icon name={icons.phone}/>
            "Log a call"
          </button>
        }
        if found.allowed.has(:close) {
          <button on.click={@is_closing = true}>"Close lead"</button>
        } else {
          <small class="muted">
            "Only the assigned consultant or a partner can work on this lead."
          </small>
        }
      </div>
    }
    if found.allowed.has(:reopen) { <button on.click={reopen()}>"Reopen lead"</button> }
  </div>
  if @is_calling {
    <CallDialog
      project={@project}
      today={found.today}
      seen={[@funding.seen, @layout.seen]}
      on.close={@is_calling = false}
    />
  }
  if @is_closing {
    <CloseDialog project={@project} on.close={@is_closing = false}/>
  }
}

view Ending(closing: Closing, debrief: Text?) {
  <p class="row ending">
    <OutcomeBadge outcome={closing.outcome}/>
    <span class="muted">"Closed on {locale.date(closing.day)}"</span>
  </p>
  if debrief is some(text) {
    <div>
      <p class="typed">{text}</p>
      <small class="muted">"Only this lead's consultant and the partners see this."</small>
    </div>
  }
}

table meaning(outcome: Outcome) -> Str {
  :won      => "Won: we were appointed"
  :lost     => "Lost: they chose someone else, or nobody"
  :too_late => "Too late: the layout was already settled"
}

// This decides on the lead as it was when the dialog opened. Otherwise a consultant who had just
// been given the lead would be stopped, and told that it had changed.
view CloseDialog(project: Summary, on.close) {
  live decision = calls.deciding_on(project.lead)

  <FormDialog
    title="How did it end?"
    submit="Save outcome"
    on.submit={
      await Server.leads.close(project.id, @decision.seen, form)
      on.close()
    }
    on.close={on.close()}
  >
    <fieldset name="outcome" class="stack">
      <legend>"Outcome"</legend>
      for outcome in Outcome.all {
        <label>
          <input type="radio" name="outcome" value={outcome.name} required/>{meaning(outcome)}
        </label>
      }
    </fieldset>
    <div class="field">
      <label>"Debrief" <textarea name="debrief" data-never-store=""></textarea></label>
      <small class="muted">
        "Optional. Only this lead's consultant and the partners can read it."
      </small>
    </div>
  </FormDialog>
}
