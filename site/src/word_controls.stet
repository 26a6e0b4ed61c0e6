// The architect's latest word on a milestone, and the ways to record and withdraw it.
import calls
import locale
import widgets/dialog
import ../../share/timing { Day, MilestoneKind, Progress }
import ../../src/book { Summary }
import ../../src/latest_word { Report }
import ./parts { Field, FormDialog }
import ./wording

// `author` recorded the word. The children go beside the buttons.
pub view WordControls(project: Summary, kind: MilestoneKind, author: Text?, children: view()) {
  live progress = Progress.of(project.schedule, project.word, kind)
  live decision = calls.deciding_on(@progress)
  var is_asking = false

  action record(typed: RevisedDates) {
    skip if running

    await Server.latest_word.record(project.id, kind, @decision.seen, typed.report(kind))
    @is_asking = false
  }

  action withdraw() {
    skip if running

    detail = "Its day and any revised date stop counting. The history keeps both."
    question = "Withdraw the word on the {kind.name}?"
    if await dialog.confirm(question, detail: detail, accept: "Withdraw") {
      await Server.latest_word.withdraw(project.id, kind, @decision.seen)
    }
  }

  if @progress.word is some(word) and author is some(name) {
    <div class="word">
      <p><strong>"Latest word: "</strong>"{wording.said(word)}."</p>
      <small class="muted">
        "Recorded by {name} on {locale.date(word.day)}."
        if @progress.dates.actual is not none { " The actual date overrides it." }
      </small>
      <button
        class="small link"
        aria-label="Withdraw word on the {kind.name}"
        on.click={withdraw()}
      >
        "Withdraw word"
      </button>
    </div>
  }
  <div class="row actions">
    children()
    if @progress.dates.actual is none {
      <button
        class="small"
        aria-label="Record word on the {kind.name}"
        on.click={@is_asking = true}
      >
        "Record word"
      </button>
    }
  </div>
  if @is_asking {
    <FormDialog
      title="Word on the {kind.name}"
      submit="Save word"
      on.submit={record(form)}
      on.close={@is_asking = false}
    >
      <p class="muted">
        "This records that {project.architect} says \"not yet\", as of today. The announced date stays as it is."
      </p>
      <RevisedField project={project} kind={kind}/>
    </FormDialog>
  }
}

// What a form's RevisedFields hold. Each milestone's field has its own name, since a call's form
// may have both and the server's refusal names one. A field that isn't drawn is read as none.
pub data RevisedDates { revised_funding: Day?, revised_layout: Day? }

pub fn RevisedDates.report(self, kind: MilestoneKind) -> Report {
  Report { revised: if kind is :funding { @revised_funding } else { @revised_layout } }
}

pub view RevisedField(project: Summary, kind: MilestoneKind) {
  live hint = if project.word.about(kind)?.revised is some(last) {
    "Optional. Leave it blank to keep {locale.date(last)}."
  } else {
    "Optional. Leave it blank if they gave none."
  }

  <Field label="Revised {kind.name} date" name="revised_{kind.name}" type="date" hint={@hint}/>
}
