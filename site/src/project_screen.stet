// One project.
import icons { Icon }
import ../../share/timing { MilestoneKind }
import ../../src/book { Summary }
import ../../src/projects
import ./layout { Shell }
import ./milestone_card { MilestoneCard }
import ./parts { Heading, StageBadge }
import ./words

view ProjectScreen(id: Text) at "/projects/{id}" in Shell {
  live found = await Server.projects.one(id)
  live project = @found.summary

  <Heading title={@project.name} about={description(@project)}>
    <a class="button" href="/projects/{id}/edit"><Icon name={icons.pencil}/>"Edit"</a>
  </Heading>
  <div class="card stack window">
    <p class="row verdict">
      <StageBadge stage={@project.forecast.stage}/>
      <strong>{words.countdown(@project.forecast, @found.today)}</strong>
    </p>
    <div class="pair">
      for kind in MilestoneKind.all {
        <MilestoneCard project={@project} kind={kind} today={@found.today}/>
      }
    </div>
  </div>
}

fn description(project: Summary) -> Text {
  place = if project.place.is_blank() { "" } else { " in {project.place}" }
  "{project.building.label}{place}, by {project.architect}"
}
