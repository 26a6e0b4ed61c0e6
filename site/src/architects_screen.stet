// The list of architects, and how late each usually is.
import fields
import icons { Icon }
import extra/data_table { DataTable }
import ../../src/architects { ListedArchitect }
import ./architect_dialog { NewArchitectDialog }
import ./layout { Shell }
import ./parts { Heading }
import ./wording

data Row { id: Text, name: Text, contact: Text, delay: Int?, completed: Int, projects: Int }

Row is fields.Fields

fn row_for(architect: ListedArchitect) -> Row {
  Row {
    id: architect.id,
    name: architect.name,
    contact: architect.contact,
    delay: architect.record.typical_delay,
    completed: architect.record.completed,
    projects: architect.project_count,
  }
}

view ArchitectsScreen() at "/architects" in Shell {
  live all = await Server.architects.list()
  live rows = @all.map(row_for)
  live columns = [
    data_table.column("name", "Practice", cell_class: "wrap", also_shows: ["contact"]),
    data_table.column("delay", "Typical delay", searchable: false),
    data_table.column("completed", "Completed milestones", searchable: false),
    data_table.column("projects", "Projects", searchable: false),
  ]
  live table = data_table.table(@rows, row => row.id, @columns, default_sort: "name")
  var is_adding = false

  <Heading title="Architects" about="How far each practice's announced dates usually slip.">
    <button class="primary" on.click={@is_adding = true}>
      <Icon name={icons.plus}/>
      "Add architect"
    </button>
  </Heading>
  <DataTable table={@table} label="Architects" empty="No architects have been recorded yet.">
    view cell(row, field) {
      match field {
        "name" => {
          <a class="row-link" href="/architects/{row.id}">{row.name}</a>
          <small class="subline">{row.contact}</small>
        }
        "delay" => if row.delay is some(delay) {
          "{wording.lateness(delay)}"
        } else {
          <span class="muted">"No history yet"</span>
        }
        else => "{@table.cell_text(row, field)}"
      }
    }
  </DataTable>
  if @is_adding {
    <NewArchitectDialog on.added={@is_adding = false} on.close={@is_adding = false}/>
  }
}
