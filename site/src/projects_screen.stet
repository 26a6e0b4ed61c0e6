// Every project in the book.
import ../../src/projects
import ./layout { Shell }
import ./parts { Heading, RecordProjectLink }
import ./project_table { ProjectTable }

view ProjectsScreen() at "/projects" in Shell {
  live all = await Server.projects.list()

  <Heading title="Projects" about="Every building in the book, past and present.">
    <RecordProjectLink/>
  </Heading>
  <ProjectTable projects={@all}/>
}
