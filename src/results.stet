// What became of the firm's leads, for the partners.
import fields
import time { Date }
import server/backend { Now, ServerZone, Staff }
import ../share/lead { Outcome }
import ../share/tally { Approach, Tally }
import ./book { Summary }
import ./calendar
import ./state { State }

pub data ClosedLead {
  key id: Text,
  name: Text,
  architect_id: Text,
  architect: Text,
  consultant_id: Text,
  consultant: Text,
  outcome: Outcome,
  approach: Approach,
  day: Date,
}

pub ClosedLead is fields.Fields

pub data Group { key id: Text, label: Text, tally: Tally }

// `years` has each year in which a lead was closed, whichever one was asked for.
pub data Results {
  years: List<Int>,
  tally: Tally,
  by_approach: List<Group>,
  by_consultant: List<Group>,
  by_architect: List<Group>,
  leads: List<ClosedLead>,
}

export query get(_: Staff, db: State, zone: ServerZone, now: Now, year: Int?) -> Results {
  all = book.all(db, calendar.today(zone, now)).filter_map(closed_lead)
  leads = all.filter(lead => year is none or year == lead.day.year)
  Results {
    years: Map.of(all, lead => (Int(lead.day.year), ())).keys().sorted().reversed(),
    tally: tally_of(leads),
    by_approach: Approach.all.map(approach => Group {
      id: approach.name,
      label: approach.label,
      tally: tally_of(leads.filter(lead => lead.approach == approach)),
    }),
    by_consultant: grouped(leads, lead => (lead.consultant_id, lead.consultant)),
    by_architect: grouped(leads, lead => (lead.architect_id, lead.architect)),
    leads,
  }
}

fn closed_lead(project: Summary) -> ClosedLead? {
  closing = try project.lead.closing
  ClosedLead {
    id: project.id,
    name: project.name,
    architect_id: project.architect_id,
    architect: project.architect,
    consultant_id: project.lead.assignee_id else "",
    consultant: project.consultant else "Unassigned",
    outcome: closing.outcome,
    approach: tally.approach(project.outreach?.first, project.forecast),
    day: closing.day,
  }
}

fn tally_of(leads: [ClosedLead]) -> Tally { Tally.of(leads.map(lead => lead.outcome)) }

// Groups go by id, since two people can share a name. Those with the most wins come first.
fn grouped(leads: [ClosedLead], id_and_label: fn(ClosedLead) -> (Text, Text)) -> List<Group> {
  var outcomes = Map<(Text, Text), List<Outcome>>()
  for lead in leads {
    outcomes.get_or_insert(id_and_label(lead), []).push(lead.outcome)
  }

  var groups = outcomes.map(((id, label), theirs) => Group { id, label, tally: Tally.of(theirs) })
  groups.sort_by(group => (-Int(group.tally.won), -group.tally.total(), group.label[..]))
  groups
}
