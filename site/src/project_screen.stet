// One project.
import calls
import icons { Icon }
import router
import time { Date }
import widgets/dialog
import ../../share/practice { Practice }
import ../../share/timing { MilestoneKind }
import ../../src/book { Summary }
import ../../src/history
import ../../src/projects { Contents, ProjectPage }
import ./contact { Contact }
import ./history_card { HistoryCard }
import ./layout { Shell }
import ./lead_card { LeadCard }
import ./milestone_card { MilestoneCard }
import ./parts { Heading, StageBadge }
import ./timeline { WindowChart }
import ./wording

view ProjectScreen(id: Text) at "/projects/{id}" in Shell {
  live found = await Server.projects.one(id)
  live entries = await Server.history.list(id)
  live project = @found.summary

  <Heading title={@project.name} about={description(@project)}>
    if @found.allowed.has(:delete) { <DeleteButton found={@found}/> }
    <a class="button" href="/projects/{id}/edit"><Icon name={icons.pencil}/>"Edit"</a>
  </Heading>
  <div class="detail">
    <WindowCard project={@project} word_authors={@found.word_authors} today={@found.today}/>
    <aside class="stack">
      <LeadCard found={@found}/>
      <ArchitectCard project={@project} practice={@found.practice}/>
    </aside>
    <HistoryCard found={@found} entries={@entries}/>
  </div>
}

view DeleteButton(found: ProjectPage) {
  live decision = calls.deciding_on(Contents {
    details: found.details,
    lead: found.summary.lead,
    history_size: found.history_size,
  })

  action delete() {
    skip if running

    detail = "Its history goes too, and its dates stop counting toward the architect's delay."
    question = "Delete {found.summary.name}?"
    if await dialog.confirm(question, detail: detail, accept: "Delete", is_destructive: true) {
      await Server.projects.delete(found.summary.id, @decision.seen)
      router.replace("/projects")
    }
  }

  <button class="ghost" on.click={delete()}><Icon name={icons.trash}/>"Delete project"</button>
}

view WindowCard(project: Summary, word_authors: Map<MilestoneKind, Text>, today: Date) {
  <div class="card stack">
    <p class="row verdict">
      <StageBadge stage={project.forecast.stage}/>
      <strong>{wording.countdown(project.forecast, today)}</strong>
    </p>
    <WindowChart project={project} today={today}/>
    <div class="pair">
      for kind in MilestoneKind.all {
        <MilestoneCard
          project={project}
          kind={kind}
          word_author={word_authors.get(kind)}
          today={today}
        />
      }
    </div>
  </div>
}

view ArchitectCard(project: Summary, practice: Practice) {
  <div class="card stack">
    <div>
      <h2><a href="/architects/{project.architect_id}">{practice.name}</a></h2>
      <p class="muted">{wording.habit_and_basis(project.record)}</p>
    </div>
    <Contact practice={practice}/>
  </div>
}

fn description(project: Summary) -> Text {
  place = if project.place.is_blank() { "" } else { " in {project.place}" }
  "{project.building.label}{place}, by {project.architect}"
}
