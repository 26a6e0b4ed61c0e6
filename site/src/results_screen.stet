// The partners' view of which leads were won, lost or approached too late.
import icons { Icon }
import locale
import extra/data_table { DataTable, FilterOption }
import widgets/tabs
import ../../share/lead { Outcome }
import ../../share/tally { Approach, Tally }
import ../../src/results { ClosedLead, Group }
import ./layout { Shell }
import ./parts { Heading, OutcomeBadge }

view ResultsScreen(edit year: Int? = none) at "/results" in Shell {
  live report = await Server.results.get(@year)

  <Heading title="Results" about="Which leads were won, lost or approached too late."/>
  <tabs.Tabs
    id="period"
    aria-label="Period"
    items={periods(@report.years)}
    selected={@year}
    on.select={@year = value}
  >
    view label(period) {
      if period is some(number) { "{number}" } else { "All time" }
    }
  </tabs.Tabs>
  <tabs.Panel id="period" class="stack report">
    if @report.leads.is_empty() {
      <div class="empty"><Icon name={icons.flag}/><p>{nothing_closed(@year)}</p></div>
    } else {
      <Totals tally={@report.tally}/>
      <div class="breakdowns">
        <Breakdown
          class="by-approach"
          title="By when we first called"
          groups={@report.by_approach}
        />
        <Breakdown class="by-consultant" title="By consultant" groups={@report.by_consultant}/>
        <Breakdown class="by-architect" title="By architect" groups={@report.by_architect}/>
      </div>
      <h2>"Closed leads"</h2>
      <ClosedLeads leads={@report.leads}/>
    }
  </tabs.Panel>
}

fn nothing_closed(year: Int?) -> Text {
  if year is some(number) {
    "No leads were closed in {number}."
  } else {
    "No leads have been closed yet."
  }
}

fn periods(years: [Int]) -> List<Int?> {
  var choices: List<Int?> = [none]
  for year in years { choices.push(year) }
  choices
}

view Totals(tally: Tally) {
  <dl class="stats">
    for outcome in Outcome.all {
      <div><dt><OutcomeBadge outcome={outcome}/></dt><dd>{tally.count(outcome)}</dd></div>
    }
    if tally.win_rate() is some(rate) {
      <div><dt><span class="badge primary">"Win rate"</span></dt><dd>"{rate}%"</dd></div>
    }
  </dl>
}

// Each group has a bar, whose length is its number of leads.
view Breakdown(title: Str, groups: [Group], ...div) {
  live most = groups.map(group => group.tally.total()).max() else 0

  <div class="card stack" ...>
    <h2>{title}</h2>
    <ul tabindex="0" aria-label={title}>
      for group in groups {
        <li>
          <span class="name">{group.label}</span>
          <small class="muted">{in_words(group.tally)}</small>
          <div class="bar" aria-hidden="true">
            for outcome in Outcome.all if group.tally.count(outcome) > 0 {
              share = 100.0 * F64(group.tally.count(outcome)) / F64(@most)
              <i class="outcome-{outcome.name}" style.width="{share.round_to(1)}%"></i>
            }
          </div>
        </li>
      }
    </ul>
  </div>
}

fn in_words(tally: Tally) -> Text {
  if tally.total() == 0 { return "None" }
  seen = Outcome.all.filter(outcome => tally.count(outcome) > 0)
  seen.map(outcome => "{tally.count(outcome)} {outcome.label.lower_ascii()}").join(", ")
}

fn closed_columns() -> List<data_table.Column> {
  outcomes = Outcome.all.map(it => FilterOption { value: it.name, label: it.label })
  approaches = Approach.all.map(it => FilterOption { value: it.name, label: it.label })
  [
    data_table.column("name", "Project", cell_class: "wrap", also_shows: ["architect"]),
    data_table.column("outcome", "Outcome", options: outcomes),
    data_table.column("approach", "First call", options: approaches),
    data_table.column("consultant", "Consultant", filter: true),
    data_table.column("day", "Closed"),
  ]
}

view ClosedLeads(leads: List<ClosedLead>) {
  live columns = closed_columns()
  live table = data_table.table(leads, lead => lead.id, @columns, default_sort: "-day,name")

  <DataTable table={@table} label="Closed leads">
    view cell(lead, field) {
      match field {
        "name" => {
          <a class="row-link" href="/projects/{lead.id}">{lead.name}</a>
          <small class="subline">{lead.architect}</small>
        }
        "outcome" => <OutcomeBadge outcome={lead.outcome}/>
        "approach" => "{lead.approach.label}"
        "consultant" => "{lead.consultant}"
        else => "{locale.date(lead.day)}"
      }
    }
  </DataTable>
}
