// The screens that record a project and correct one.
import editing { Draft }
import form_state
import locale
import router
import text_search
import widgets/combobox { Option }
import ../../share/building { Building }
import ../../share/timing { Expected, LatestWord, Milestone, TrackRecord, is_out_of_date }
import ../../src/architects { ListedArchitect }
import ../../src/book { Summary }
import ../../src/projects { Details }
import ./architect_dialog { NewArchitectDialog }
import ./layout { Shell }
import ./parts { Field, Heading }
import ./wording

view NewProjectScreen(architect: Text? = none) at "/projects/new" in Shell {
  live all = await Server.architects.list()
  live others = await Server.projects.list()
  var draft = Draft<Details>.blank().preset((edit new) => new.architect_id.set(architect))
  var is_adding_architect = false
  var added_id = ""

  <Heading title="Record a project" about="Finished ones help too: they show how dates slip."/>
  <form
    id="new-project"
    class="project-form"
    edits={edit @draft}
    key={0}
    on.submit={
      id = await Server.projects.add(form)
      router.replace("/projects/{id}")
    }
  >
    <ProjectFields details={edit @draft} architects={@all} others={@others} added_id={@added_id}>
      <button type="button" on.click={@is_adding_architect = true}>"New architect"</button>
    </ProjectFields>
    <footer>
      <button type="button" on.click={router.return_to("/")}>"Cancel"</button>
      <button class="primary">"Save project"</button>
    </footer>
  </form>
  if @is_adding_architect {
    <NewArchitectDialog
      on.added={
        @is_adding_architect = false

        // The field is about to be replaced, and text that's left in it may be reported as lost.
        await form_state.enter("new-project", "architect", "")
        @draft.architect_id.set(value)
        @added_id = value
      }
      on.close={@is_adding_architect = false}
    />
  }
}

view EditProjectScreen(id: Text) at "/projects/{id}/edit" in Shell {
  live all = await Server.architects.list()
  live project = await Server.projects.one(id)
  live listed = await Server.projects.list()
  live others = @listed.filter(it => it.id != id)
  var draft = Draft.of(@project.details)

  <Heading title="Edit project" about={@project.details.name}/>
  <form
    class="project-form"
    edits={edit @draft}
    key={id}
    on.submit={
      await Server.projects.update(id, form)
      router.return_to("/projects/{id}")
    }
  >
    <ProjectFields
      details={edit @draft}
      architects={@all}
      others={@others}
      word={@project.summary.word}
    />
    <footer>
      <button type="button" on.click={router.return_to("/projects/{id}")}>"Cancel"</button>
      <button class="primary">"Save project"</button>
    </footer>
  </form>
}

fn option_for(architect: ListedArchitect) -> Option {
  Option { value: architect.id, label: architect.name }
}

// The record that the architect will have once the form is saved, since its own delays count too.
// A typed milestone is none until its dates make sense.
fn record_once_saved(architect_id: Text?, typed: [Milestone?], others: [Summary]) -> TrackRecord {
  var delays = typed.filter_map(milestone => (try milestone).delay())
  for project in others {
    if architect_id != project.architect_id { continue }
    if project.schedule.funding.delay() is some(delay) { delays.push(delay) }
    if project.schedule.layout.delay() is some(delay) { delays.push(delay) }
  }

  TrackRecord { completed: delays.size, typical_delay: timing.median(delays) }
}

// `others` has every project apart from this one, and `added_id` is that of the last architect who
// was added from this form. The children go beside the choice of architect.
view ProjectFields(
  edit details: Draft<Details>,
  architects: [ListedArchitect],
  others: [Summary],
  word: LatestWord = LatestWord {},
  added_id: Str = "",
  children: view(),
) {
  live chosen = architects.first_where(it => @details.architect_id.value() == some(it.id))
  live typed = [@details.schedule.funding.value(), @details.schedule.layout.value()]
  live record = record_once_saved(@chosen?.id, @typed, others)
  live opens = @details.schedule.funding.value()?.expected(word.funding, @record.typical_delay)
  live closes = @details.schedule.layout.value()?.expected(word.layout, @record.typical_delay)

  <Field label="Project" value={edit @details.name} required autofocus autocomplete="off"/>
  <div class="field">
    <div class="choice">
      // The key clears a search that would otherwise hide the new architect. Keep it off the other
      // fields, which would be replaced too, and lose a date that's half typed.
      <ArchitectField
        key={added_id}
        id={edit @details.architect_id}
        architects={architects}
        chosen={@chosen}
      />
      children()
    </div>
    if @chosen is not none {
      <small class="muted">{wording.habit(@record)}</small>
    }
  </div>
  <div class="pair">
    <label>
      "Kind of building"
      <select value={edit @details.building}>
        for building in Building.all { <option value={building}>{building.label}</option> }
      </select>
    </label>
    <Field label="Town" value={edit @details.place} autocomplete="off"/>
  </div>
  <p class="alert">
    "Enter the first date that the architect announced, and keep it if they name a later one. That's how the book learns how far they slip. A later date goes on the project's page, under Record word."
  </p>
  <div class="pair">
    <MilestoneFields
      name="Funding"
      past="Funded on"
      dates={edit @details.schedule.funding}
      expected={@opens}
    />
    <MilestoneFields
      name="Layout"
      past="Layout fixed on"
      dates={edit @details.schedule.layout}
      expected={@closes}
      needs_date={(@opens, @closes) is (some(from), some(to)) and is_out_of_date(from, to)}
    />
  </div>
}

view ArchitectField(
  edit id: Draft<Text?>,
  architects: [ListedArchitect],
  chosen: ListedArchitect?,
) {
  var search = ""
  live matches = architects.filter(it => text_search.contains(it.name, @search)).map(option_for)

  <label>
    "Architect"
    <combobox.SelectField
      name="architect"
      value={edit @id}
      options={@matches}
      saved={chosen.map(option_for)}
      no_options="No architect has that name."
      required
      on.search={@search = value}
    />
  </label>
}

view MilestoneFields(
  name: Str,
  past: Str,
  edit dates: Draft<Milestone>,
  expected: Expected?,
  needs_date: Bool = false,
) {
  <div class="card stack">
    <Field label="{name} announced for" type="date" value={edit @dates.announced}/>
    <Field label={past} type="date" value={edit @dates.actual} hint="Blank until it has happened."/>
    if expected is some(estimate) and not estimate.is_actual {
      <p class="estimate">"Expect it around {locale.date(estimate.day)}."</p>
      if estimate.is_guess { <p>{wording.only_a_guess}</p> }
      if needs_date { <p class="out-of-date">{wording.out_of_date}</p> }
    }
  </div>
}
