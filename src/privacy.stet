// Proves that no query tells a consultant anything about a colleague's debrief, or even whether
// there is one. Nothing calls this code.
import server/backend { Now, ServerZone, User }
import server/private_rows { Private }
import ../share/texts { Phrase }
import ./account
import ./architects
import ./call_list
import ./history
import ./projects
import ./roles { Role }
import ./search
import ./state { Debrief, State }

// Every query that a consultant may call. Add a case for each new one.
pub type Query =
  | me
  | architects
  | architect(id: Text)
  | call_list
  | history(id: Text)
  | projects
  | project(id: Text)
  | search(Phrase)

// Another debrief for a project, or none to remove the one that it has.
pub data Swap { project_id: Text, debrief: Private<Debrief>? }

// Adding, changing or removing someone else's debrief makes no difference to any reply or refusal.
pub fn hidden_debrief_changes_no_reply(
  edit db: State,
  user: User,
  zone: ServerZone,
  now: Now,
  query: Query,
  swap: Swap,
) -> ProofOnly<Bool> fails nothing {
  claim result

  // This doesn't ask access.stet, or a mistake there would change the rule along with the code.
  is_their_own =
    db.debriefs.get(swap.project_id)?.owner == user.id or swap.debrief?.owner == user.id
  if is_their_own or user.role >= Role.partner.rank() { return proof_only(true) }

  match query {
    :me => ignores(edit db, swap, it => account.me(user, it))
    :architects => ignores(edit db, swap, it => architects.list(user, it))
    :architect(id) => ignores(edit db, swap, it => architects.one(user, it, zone, now, id))
    :call_list => ignores(edit db, swap, it => call_list.get(user, it, zone, now))
    :history(id) => ignores(edit db, swap, it => history.list(user, it, id))
    :projects => ignores(edit db, swap, it => projects.list(user, it, zone, now))
    :project(id) => ignores(edit db, swap, it => projects.one(user, it, zone, now, id))
    :search(phrase) => ignores(edit db, swap, it => search.find(user, it, zone, phrase))
  }
}

inline fn ignores<T: Owned, E: Owned>(
  edit db: State,
  swap: Swap,
  ask: fn(State) -> T fails E,
) -> ProofOnly<Bool> {
  before = outcome(() => ask(db))
  if swap.debrief is some(debrief) {
    db.debriefs.put(swap.project_id, debrief)
  } else {
    db.debriefs.remove(swap.project_id)
  }

  after = outcome(() => ask(db))
  proof_only(identical(before, after))
}

type Outcome<T, E> = replied(T) | refused(E)

inline fn outcome<T, E>(ask: fn() -> T fails E) -> Outcome<T, E> {
  :replied(ask() catch refusal { return :refused(refusal) })
}
