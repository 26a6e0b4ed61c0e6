// One architect: how their dates slip, how to reach them, and their projects.
import calls
import icons { Icon }
import router
import extra/data_table { Query }
import widgets/dialog
import ../../share/practice { Practice }
import ../../src/account
import ../../src/architects
import ./architect_dialog { EditArchitectDialog }
import ./contact { Contact }
import ./delay_chart { DelayChart }
import ./layout { Shell }
import ./parts { Heading, RecordProjectLink }
import ./project_table { ProjectTable }
import ./wording

view ArchitectScreen(id: Text) at "/architects/{id}" in Shell {
  live me = await Server.account.me()
  live found = await Server.architects.one(id)
  var query = Query {}
  var is_editing = false

  <Heading title={@found.practice.name} about={wording.habit_and_basis(@found.record)}>
    if @me.is_partner and @found.projects.is_empty() {
      <DeleteButton id={id} practice={@found.practice}/>
    }
    <RecordProjectLink architect_id={id}/>
  </Heading>
  <div class="detail">
    <div class="card stack">
      <h2>"How their dates have slipped"</h2>
      if @found.record.typical_delay is some(median) {
        <DelayChart projects={@found.projects} median={median}/>
      } else {
        <p class="muted">
          "None of their milestones has both an announced and an actual date yet, so their estimates are just as they announced them. Recording a finished project will help."
        </p>
      }
    </div>
    <aside class="card stack">
      <div class="row">
        <h2>"Contact"</h2>
        <button class="small end" on.click={@is_editing = true}>
          <Icon name={icons.pencil}/>"Edit"
        </button>
      </div>
      <Contact practice={@found.practice}/>
    </aside>
  </div>
  <section>
    <h2>"Projects"</h2>
    <ProjectTable projects={@found.projects} query={edit @query}/>
  </section>
  if @is_editing {
    <EditArchitectDialog id={id} practice={@found.practice} on.close={@is_editing = false}/>
  }
}

view DeleteButton(id: Text, practice: Practice) {
  live decision = calls.deciding_on(practice)

  action delete() {
    skip if running

    if await dialog.confirm("Delete {practice.name}?", accept: "Delete", is_destructive: true) {
      await Server.architects.delete(id, @decision.seen)
      router.replace("/architects")
    }
  }

  <button class="ghost" on.click={delete()}><Icon name={icons.trash}/>"Delete architect"</button>
}
