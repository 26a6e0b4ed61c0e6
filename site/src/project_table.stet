// A table of projects to search, sort and filter.
import fields
import locale
import time { Date }
import extra/data_table { DataTable, FilterOption, Query }
import ../../share/lead { Standing }
import ../../share/timing { Stage, is_out_of_date }
import ../../src/book { Summary }
import ./parts { StageBadge }
import ./wording

data Row {
  id: Text,
  name: Text,
  architect: Text,
  place: Text,
  stage: Stage,
  opens: Date,
  is_funded: Bool,
  closes: Date,
  is_out_of_date: Bool,
  standing: Standing,
  consultant: Text?,
}

Row is fields.Fields

fn row_for(project: Summary) -> Row {
  Row {
    id: project.id,
    name: project.name,
    architect: project.architect,
    place: project.place,
    stage: project.forecast.stage,
    opens: project.forecast.opens.day,
    is_funded: project.forecast.opens.is_actual,
    closes: project.forecast.closes.day,
    is_out_of_date: is_out_of_date(project.forecast.opens, project.forecast.closes),
    standing: project.lead.standing(project.forecast.stage, project.outreach),
    consultant: project.consultant,
  }
}

fn project_columns() -> List<data_table.Column> {
  stages = Stage.all.map(it => FilterOption { value: it.name, label: wording.stage_label(it) })
  standings = Standing.all.map(it => FilterOption { value: it.name, label: it.label })
  [
    data_table.column("name", "Project", cell_class: "wrap", also_shows: ["architect", "place"]),
    data_table.column("stage", "Window", options: stages),
    data_table.column("opens", "Funding"),
    data_table.column("closes", "Layout"),
    data_table.column("standing", "Lead", options: standings),
    data_table.column("consultant", "Consultant", filter: true),
  ]
}

pub view ProjectTable(projects: [Summary], edit query: Query) {
  live rows = projects.map(row_for)
  live columns = project_columns()
  live table = data_table.table(
    @rows,
    row => row.id,
    @columns,
    @query,
    default_sort: "stage,-closes",
    on.query: @query = value,
  )

  <DataTable table={@table} label="Projects" empty="No projects have been recorded yet.">
    view cell(row, field) {
      match field {
        "name" => {
          <a class="row-link" href="/projects/{row.id}">{row.name}</a>
          <small class="subline">
            {row.architect}
            if not row.place.is_blank() { " · {row.place}" }
          </small>
        }
        "stage" => <StageBadge stage={row.stage}/>
        "opens" => <BestDate day={row.opens} is_actual={row.is_funded}/>
        "closes" => {
          <BestDate day={row.closes} is_actual={row.stage is :fixed}/>
          if row.is_out_of_date { <small class="subline">"Out of date"</small> }
        }
        "standing" => <span class="badge outcome-{row.standing.name}">{row.standing.label}</span>
        else => "{row.consultant else ""}"
      }
    }
  </DataTable>
}

view BestDate(day: Date, is_actual: Bool) {
  if is_actual { "{locale.date(day)}" } else { <em class="muted">"about {locale.date(day)}"</em> }
}
