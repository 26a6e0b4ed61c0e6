// What became of the firm's leads, for the partners.
import fields
import time { Date }
import server/backend { Now, ServerZone, Staff }
import ../share/lead { Outcome }
import ../share/tally { Approach, Tally }
import ./book { Summary }
import ./calendar
import ./state { State }
import ./truth

pub data ClosedLead {
  key id: Text,
  name: Text,
  architect_id: Text,
  architect: Text,
  consultant_id: Text,
  consultant: Text,
  outcome: Outcome,
  approach: Approach,
  day: Date,
}

pub ClosedLead is fields.Fields

pub data Group { key id: Text, label: Text, tally: Tally }

// `years` has each year in which a lead was closed, whichever one was asked for.
pub data Results {
  years: List<Int>,
  tally: Tally,
  by_approach: List<Group>,
  by_consultant: List<Group>,
  by_architect: List<Group>,
  leads: List<ClosedLead>,
}

export query get(_: Staff, db: State, zone: ServerZone, now: Now, year: Int?) -> Results {
  claim succeeds and are_results(db, truth.today(zone, now), year, result.leads)
  claim succeeds and counts(result.tally, result.leads)

  all = closed_leads(db, calendar.today(zone, now))
  leads = all.filter(lead => year is none or year == lead.day.year)
  prove are_results(db, truth.today(zone, now), year, leads)
  Results {
    years: Map.of(all, lead => (Int(lead.day.year), ())).keys().sorted().reversed(),
    tally: tally_of(leads),
    by_approach: Approach.all.map(approach => Group {
      id: approach.name,
      label: approach.label,
      tally: tally_of(leads.filter(lead => lead.approach == approach)),
    }),
    by_consultant: grouped(leads, lead => (lead.consultant_id, lead.consultant)),
    by_architect: grouped(leads, lead => (lead.architect_id, lead.architect)),
    leads,
  }
}

// These are the leads that were closed in `year`, or in any year if that's none, and each comes
// once.
spec fn are_results(db: State, today: Date, year: Int?, leads: [ClosedLead]) -> Bool {
  leads.all_distinct(it => it.id)
    and (every lead in leads {
      is_result(db, today, lead) and (year is none or year == lead.day.year)
    })
    and every (id, saved) in db.projects.entries() {
      if saved.lead.closing is some(closing)
          and (year is none or year == closing.day.year)
          and db.architects.row(saved.architect_id) is not none {
        any lead in leads { lead.id == id }
      }
    }
}

spec fn is_result(db: State, today: Date, lead: ClosedLead) -> Bool {
  any project: Summary {
    truth.is_summary(db, today, project) and reports(lead, project)
  }
}

// A result belongs to the lead's consultant, whoever closed it.
spec fn reports(lead: ClosedLead, project: Summary) -> Bool {
  project.lead.closing is some(closing)
    and lead.id == project.id
    and lead.outcome == closing.outcome
    and lead.day == closing.day
    and lead.consultant_id == (project.lead.assignee_id else "")
    and lead.architect_id == project.architect_id
    and lead.approach == tally.approach(project.outreach?.first, project.forecast)
}

spec fn counts(tally: Tally, leads: [ClosedLead]) -> Bool {
  tally.won == leads.count(it => it.outcome is :won)
    and tally.lost == leads.count(it => it.outcome is :lost)
    and tally.too_late == leads.count(it => it.outcome is :too_late)
}

fn closed_leads(db: State, today: Date) -> List<ClosedLead> {
  claim are_results(db, today, none, result)

  projects = book.all(db, today)
  var found = List<ClosedLead>()
  for done, project in projects {
    invariant found.all_distinct(it => it.id)
    invariant every lead in found { is_result(db, today, lead) }
    invariant every lead in found {
      any i in 0..done { projects[i].id == lead.id }
    }

    invariant every i in 0..done {
      if projects[i].lead.closing is not none {
        any lead in found { lead.id == projects[i].id }
      }
    }

    if closed_lead(project) is some(lead) { found.push(lead) }
  }

  found
}

fn closed_lead(project: Summary) -> ClosedLead? {
  claim if result is some(lead) { reports(lead, project) } else { project.lead.closing is none }

  closing = try project.lead.closing
  ClosedLead {
    id: project.id,
    name: project.name,
    architect_id: project.architect_id,
    architect: project.architect,
    consultant_id: project.lead.assignee_id else "",
    consultant: project.consultant else "Unassigned",
    outcome: closing.outcome,
    approach: tally.approach(project.outreach?.first, project.forecast),
    day: closing.day,
  }
}

fn tally_of(leads: [ClosedLead]) -> Tally { Tally.of(leads.map(lead => lead.outcome)) }

// Groups go by id, since an older book may have twins, and a withdrawn invitation's results keep
// a name that someone else may then be given. Those with the most wins come first.
fn grouped(leads: [ClosedLead], id_and_label: fn(ClosedLead) -> (Text, Text)) -> List<Group> {
  var outcomes = Map<(Text, Text), List<Outcome>>()
  for lead in leads {
    outcomes.get_or_insert(id_and_label(lead), []).push(lead.outcome)
  }

  var groups = outcomes.map(((id, label), theirs) => Group { id, label, tally: Tally.of(theirs) })
  groups.sort_by(group => (-Int(group.tally.won), -group.tally.total(), group.label[..]))
  groups
}
