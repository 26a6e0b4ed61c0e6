// Who may do what. Queries and mutations ask these functions, and don't test the user themselves.
import calls
import server/backend { Tx, User }
import ./roles { Role }
import ./state { Project, State }

// Whoever is making a call. Only this module can make one.
pub type Actor { pub readonly id: Text, pub readonly is_partner: Bool }

pub fn reader(user: User) -> Actor {
  Actor { id: user.id, is_partner: user.role >= Role.partner.rank() }
}

// A mutation goes by its transaction, as `State.rules` does.
pub fn writer(tx: Tx) -> Actor {
  Actor { id: tx.user_id, is_partner: tx.role >= Role.partner.rank() }
}

pub type Action = read | update

// The firm shares its book, so anyone in it may read or correct a project.
pub fn project(db: State, _actor: Actor, id: Str, _action: Action) -> Project {
  db.projects.get(id) else fail calls.not_found("That project isn't in the book.")
}
