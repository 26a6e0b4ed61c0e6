// The screens that record a project and correct one.
import editing { Draft }
import form_state
import locale
import router
import text_search
import widgets/combobox { Option }
import ../../share/building { Building }
import ../../share/timing { Expected, Milestone }
import ../../src/architects { ListedArchitect }
import ../../src/projects { Details }
import ./architect_dialog { NewArchitectDialog }
import ./layout { Shell }
import ./parts { Field, Heading }
import ./project_preview { preview_of }
import ./wording

const new_form_id = "new-project"
const architect_field_name = "architect"

view NewProjectScreen(architect: Text? = none) at "/projects/new" in Shell {
  live all = await Server.architects.list()
  live others = await Server.projects.list()
  var draft = Draft<Details>.blank().preset((edit new) => new.architect_id.set(architect))
  live preview = preview_of(@draft, @all, @others)
  var is_adding_architect = false
  var architect_field_key = 0

  // A search in the architect's field could hide the new one, so a new key replaces that field. It
  // mustn't replace any other, which would lose a date that's half typed.
  fn choose_added(architect_id: Text) {
    @is_adding_architect = false

    // Text that's left in a field as it's replaced may be reported as lost.
    await form_state.enter(new_form_id, architect_field_name, "")
    @draft.architect_id.set(architect_id)
    @architect_field_key += 1
  }

  <Heading title="Record a project" about="Finished ones help too: they show how dates slip."/>

  // A form that edits needs a key, to say which record it's for. This one is always for a new one.
  <form
    id={new_form_id}
    class="project-form"
    edits={edit @draft}
    key={0}
    on.submit={
      id = await Server.projects.add(form)
      router.replace("/projects/{id}")
    }
  >
    <ProjectFields details={edit @draft} preview={@preview}>
      <ArchitectField
        key={@architect_field_key}
        id={edit @draft.architect_id}
        architects={@all}
        chosen={@preview.architect}
      />
      <button type="button" on.click={@is_adding_architect = true}>"New architect"</button>
    </ProjectFields>
    <footer>
      <button type="button" on.click={router.return_to("/")}>"Cancel"</button>
      <button class="primary">"Save project"</button>
    </footer>
  </form>
  if @is_adding_architect {
    <NewArchitectDialog
      on.added={await choose_added(value)}
      on.close={@is_adding_architect = false}
    />
  }
}

view EditProjectScreen(id: Text) at "/projects/{id}/edit" in Shell {
  live all = await Server.architects.list()
  live project = await Server.projects.one(id)
  live listed = await Server.projects.list()
  live others = @listed.filter(it => it.id != id)
  var draft = Draft.of(@project.details)
  live preview = preview_of(@draft, @all, @others, @project.summary.word)

  <Heading title="Edit project" about={@project.details.name}/>
  <form
    class="project-form"
    edits={edit @draft}
    key={id}
    on.submit={
      await Server.projects.update(id, form)
      router.return_to("/projects/{id}")
    }
  >
    <ProjectFields details={edit @draft} preview={@preview}>
      <ArchitectField id={edit @draft.architect_id} architects={@all} chosen={@preview.architect}/>
    </ProjectFields>
    <footer>
      <button type="button" on.click={router.return_to("/projects/{id}")}>"Cancel"</button>
      <button class="primary">"Save project"</button>
    </footer>
  </form>
}

fn option_for(architect: ListedArchitect) -> Option {
  Option { value: architect.id, label: architect.name }
}

// The children are the choice of architect, and whatever goes beside it.
view ProjectFields(edit details: Draft<Details>, preview: preview_of, children: view()) {
  <Field label="Project" value={edit @details.name} required autofocus autocomplete="off"/>
  <div class="field">
    <div class="choice">children()</div>
    if preview.architect is not none {
      <small class="muted">{wording.habit(preview.record)}</small>
    }
  </div>
  <div class="pair">
    <label>
      "Kind of building"
      <select value={edit @details.building}>
        for building in Building.all { <option value={building}>{building.label}</option> }
      </select>
    </label>
    <Field label="Town" value={edit @details.place} autocomplete="off"/>
  </div>
  <p class="alert">
    "Enter the first date that the architect announced, and keep it if they name a later one. That's how the book learns how far they slip. A later date goes on the project's page, under Record word."
  </p>
  <div class="pair">
    <MilestoneFields
      name="Funding"
      past="Funded on"
      dates={edit @details.schedule.funding}
      expected={preview.opens}
    />
    <MilestoneFields
      name="Layout"
      past="Layout fixed on"
      dates={edit @details.schedule.layout}
      expected={preview.closes}
      needs_date={preview.needs_date}
    />
  </div>
}

view ArchitectField(
  edit id: Draft<Text?>,
  architects: [ListedArchitect],
  chosen: ListedArchitect?,
) {
  var search = ""
  live matches = architects.filter(it => text_search.contains(it.name, @search)).map(option_for)

  <label>
    "Architect"
    <combobox.SelectField
      name={architect_field_name}
      value={edit @id}
      options={@matches}
      saved={chosen.map(option_for)}
      no_options="No architect has that name."
      required
      on.search={@search = value}
    />
  </label>
}

view MilestoneFields(
  name: Str,
  past: Str,
  edit dates: Draft<Milestone>,
  expected: Expected?,
  needs_date: Bool = false,
) {
  <div class="card stack">
    <Field label="{name} announced for" type="date" value={edit @dates.announced}/>
    <Field label={past} type="date" value={edit @dates.actual} hint="Blank until it has happened."/>
    if expected is some(estimate) and not estimate.is_actual {
      <p class="estimate">"Expect it around {locale.date(estimate.day)}."</p>
      if estimate.is_guess { <p>{wording.only_a_guess}</p> }
      if needs_date { <p class="out-of-date">{wording.out_of_date}</p> }
    }
  </div>
}
