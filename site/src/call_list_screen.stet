// The first screen, which says whom to call now.
import icons { Icon }
import locale
import time { Date }
import widgets/tabs
import ../../share/timing { Stage, notice_days }
import ../../src/account { Me }
import ../../src/book { Summary }
import ../../src/call_list
import ./assign_menu { AssignMenu }
import ./axis
import ./layout { Shell }
import ./parts { CallStatus, Consultant, Heading, RecordProjectLink }
import ./timeline { Legend, Months, WindowBar }
import ./wording

table Scope  | label: Str   | if_empty: Str {
  mine       | "Mine"       | "You have no open leads. A partner assigns them."
  unassigned | "Unassigned" | "Every open lead has a consultant."
  everyone   | "Everyone's" | "There are no open leads. Record a project to start one."
}

fn Scope.has(self, project: Summary, me: Me) -> Bool {
  match self {
    :mine => project.lead.assignee_id == me.id
    :unassigned => project.lead.assignee_id is none
    :everyone => true
  }
}

view CallListScreen(edit whose: Scope? = none) at "/" in Shell {
  live me = await Server.account.me()
  live list = await Server.call_list.get()
  live scope = @whose else if @me.is_partner { Scope.everyone } else { Scope.mine }
  live shown = @list.leads.filter(project => @scope.has(project, @me))

  <Heading title="Call list" about={locale.date(@list.today, :full)}><RecordProjectLink/></Heading>
  <tabs.Tabs
    id="scope"
    aria-label="Whose leads"
    items={Scope.all}
    selected={@scope}
    on.select={@whose = value}
  >
    view label(choice) {
      "{choice.label} ({@list.leads.count(project => choice.has(project, @me))})"
    }
  </tabs.Tabs>
  <tabs.Panel id="scope" class="stack groups">
    if @shown.is_empty() {
      <div class="empty"><Icon name={icons.phone_off}/><p>{@scope.if_empty}</p></div>
    } else {
      <Totals leads={@shown} today={@list.today}/>
      <Legend forecasts={@shown.map(project => project.forecast)}/>
      for stage in Stage.all {
        leads = @shown.filter(project => project.forecast.stage == stage)
        if not leads.is_empty() {
          <Group stage={stage} leads={leads} today={@list.today} may_assign={@me.is_partner}/>
        }
      }
    }
  </tabs.Panel>
}

view Totals(leads: [Summary], today: Date) {
  <dl class="stats totals">
    for stage in [Stage.closing, Stage.needs_date, Stage.open, Stage.opening] {
      <div>
        <dt>{wording.stage_label(stage)}</dt>
        <dd>{leads.count(project => project.forecast.stage == stage)}</dd>
      </div>
    }
    <div>
      <dt>"Calls due back"</dt>
      <dd>{leads.count(project => project.outreach?.is_due(today) == true)}</dd>
    </div>
  </dl>
}

fn advice(stage: Stage) -> Text {
  match stage {
    :closing => "Call now. The layout is expected within {notice_days} days."
    :needs_date => "The layout was expected before the funding. Ask when it's due now."
    :open => "Funded, or probably so, with time to shape the plan."
    :opening => "Get ready. Funding is expected within {notice_days} days."
    :lapsed => "The estimate has passed. Ask whether the layout has been settled."
    :early => "Nothing to do yet."
    :fixed => "The window has gone. Close these leads with their outcomes."
  }
}

view Group(stage: Stage, leads: [Summary], today: Date, may_assign: Bool) {
  live months = axis.year_around(today)

  <div class="group stage-{stage.name}">
    <div class="row title">
      <h2>{wording.stage_label(stage)}</h2><p class="muted">{advice(stage)}</p>
    </div>
    <div class="card sheet">
      <div class="line scale"><div class="when"><Months months={@months}/></div></div>
      <ul>
        for project in leads {
          <li class="line">
            <div class="what">
              <a href="/projects/{project.id}">{project.name}</a>
              <small class="subline">
                "{project.architect} · "<span class="habit">{wording.habit(project.record)}</span>
              </small>
            </div>
            <div class="when"><WindowBar project={project} months={@months} today={today}/></div>
            <div class="next">
              <strong class="countdown">{wording.countdown(project.forecast, today)}</strong>
              if project.forecast.turning_point().is_guess {
                <small class="muted guess">"A guess at when to ask again"</small>
              }
              if wording.last_heard(project.word, today) is some(heard) {
                <small class="muted heard">{heard}</small>
              }
              <small><CallStatus outreach={project.outreach} today={today}/></small>
            </div>
            <div class="who">
              if may_assign {
                <AssignMenu project={project}/>
              } else {
                <Consultant name={project.consultant}/>
              }
            </div>
          </li>
        }
      </ul>
    </div>
  </div>
}
