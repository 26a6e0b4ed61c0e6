// Who may do what. Queries and mutations ask these functions, and don't test the user themselves.
import calls
import server/backend { Tx, User }
import server/private_rows { Private }
import ../share/lead { Lead }
import ./roles { Role }
import ./state { Architect, Debrief, Project, State }

// Whoever is making a call. Only this module can make one.
pub type Actor { pub readonly id: Text, pub readonly is_partner: Bool }

pub fn reader(user: User) -> Actor {
  Actor { id: user.id, is_partner: user.role >= Role.partner.rank() }
}

// A mutation goes by its transaction, as `State.rules` does.
pub fn writer(tx: Tx) -> Actor {
  Actor { id: tx.user_id, is_partner: tx.role >= Role.partner.rank() }
}

pub type Action = read | update | assign | call | correct_call | close | reopen | delete

// Returns why `actor` may not do `action` to this lead's project, or none if they may. The screens
// ask this too, so they offer only what the server would allow.
pub fn refusal(actor: Actor, lead: Lead, action: Action) -> Str? {
  // The rules would all hold if everything were refused, so this says exactly who may do what.
  claim (result is none) == match action {
    :read | :update => true
    :call | :close => lead.closing is none and (actor.is_partner or lead.assignee_id == actor.id)
    :correct_call => actor.is_partner or (lead.closing is none and lead.assignee_id == actor.id)
    :assign | :delete => lead.closing is none and actor.is_partner
    :reopen => lead.closing is not none and actor.is_partner
  }

  is_assignee = lead.assignee_id == actor.id
  first_refusal(action, actor.is_partner, is_assignee, is_closed: lead.closing is not none)
}

const not_their_lead = "Only the assigned consultant or a partner can do that."

// The first row that matches wins.
table first_refusal(action: Action, is_partner: Bool, is_assignee: Bool, is_closed: Bool) -> Str? {
  :read or :update              | _     | _     | _     => none
  :assign or :reopen or :delete | false | _     | _     => "Only a partner can do that."
  _                             | false | false | _     => not_their_lead
  :correct_call                 | true  | _     | _     => none
  :reopen                       | _     | _     | false => "This lead is already open."
  :reopen                       | _     | _     | true  => none
  _                             | _     | _     | true  => "This lead has been closed."
  _                             | _     | _     | false => none
}

pub fn allowed(actor: Actor, lead: Lead) -> List<Action> {
  claim every action: Action { result.has(action) == (refusal(actor, lead, action) is none) }

  Action.all.filter(action => refusal(actor, lead, action) is none)
}

// Returns the project if `actor` may do `action` to it. Otherwise the page shows why they may not.
pub fn project(db: State, actor: Actor, id: Str, action: Action) -> Project {
  saved = db.projects.get(id) else fail calls.not_found("That project isn't in the book.")
  if refusal(actor, saved.lead, action) is some(reason) { fail calls.forbidden(reason) }
  saved
}

// Anyone in the firm may read or correct an architect.
pub fn architect(db: State, id: Str) -> Architect {
  db.architects.get(id) else fail calls.not_found("That architect isn't in the book.")
}

// This is the only function that can look inside a debrief, as main.stet claims.
pub fn debrief(actor: Actor, stored: Private<Debrief>) -> Text? {
  claim (result is not none) == (actor.is_partner or stored.owner == actor.id)

  owner = if actor.is_partner { stored.owner } else { actor.id }
  stored.read(private_rows.read_as(owner))?.text
}
