// One project.
import icons { Icon }
import time { Date }
import ../../share/practice { Practice }
import ../../share/timing { MilestoneKind }
import ../../src/book { Summary }
import ../../src/history
import ../../src/projects
import ./contact { Contact }
import ./history_card { HistoryCard }
import ./layout { Shell }
import ./lead_card { LeadCard }
import ./milestone_card { MilestoneCard }
import ./parts { Heading, StageBadge }
import ./timeline { WindowChart }
import ./words

view ProjectScreen(id: Text) at "/projects/{id}" in Shell {
  live found = await Server.projects.one(id)
  live entries = await Server.history.list(id)
  live project = @found.summary

  <Heading title={@project.name} about={description(@project)}>
    <a class="button" href="/projects/{id}/edit"><Icon name={icons.pencil}/>"Edit"</a>
  </Heading>
  <div class="detail">
    <div class="stack">
      <WindowCard project={@project} today={@found.today}/>
      <HistoryCard project_id={id} entries={@entries}/>
    </div>
    <aside class="stack">
      <LeadCard found={@found}/>
      <ArchitectCard project={@project} practice={@found.practice}/>
    </aside>
  </div>
}

view WindowCard(project: Summary, today: Date) {
  <div class="card stack">
    <p class="row verdict">
      <StageBadge stage={project.forecast.stage}/>
      <strong>{words.countdown(project.forecast, today)}</strong>
    </p>
    <WindowChart project={project} today={today}/>
    <div class="pair">
      for kind in MilestoneKind.all {
        <MilestoneCard project={project} kind={kind} today={today}/>
      }
    </div>
  </div>
}

view ArchitectCard(project: Summary, practice: Practice) {
  <div class="card stack">
    <div>
      <h2><a href="/architects/{project.architect_id}">{practice.name}</a></h2>
      <p class="muted">{words.habit_and_basis(project.record)}</p>
    </div>
    <Contact practice={practice}/>
  </div>
}

fn description(project: Summary) -> Text {
  place = if project.place.is_blank() { "" } else { " in {project.place}" }
  "{project.building.label}{place}, by {project.architect}"
}
