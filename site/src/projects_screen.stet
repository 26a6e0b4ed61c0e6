// Every project in the book.
import extra/data_table { Query }
import ../../src/projects
import ./layout { Shell }
import ./parts { Heading, RecordProjectLink }
import ./project_table { ProjectTable }
import ./written_search { WrittenSearch }

// This outlives the screen, so that a search is still there after a look at one of its projects.
var query = Query {}

view ProjectsScreen() at "/projects" in Shell {
  live all = await Server.projects.list()

  <Heading title="Projects" about="Every building in the book, past and present.">
    <RecordProjectLink/>
  </Heading>
  <WrittenSearch/>
  <ProjectTable projects={@all} query={edit @query}/>
}
