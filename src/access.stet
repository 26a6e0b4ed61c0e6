// Who may do what. Queries and mutations ask these functions, and don't test the user themselves.
import server/backend { User }
import ./roles { Role }

// Whoever is making a call.
pub type Actor { pub readonly id: Text, pub readonly is_partner: Bool }

pub fn reader(user: User) -> Actor {
  Actor { id: user.id, is_partner: user.role >= Role.partner.rank() }
}
