// Whether a person, an architect or a project may have a name. `id` is theirs, and may be new.
//
// Each check passes a name that's left just as it's spelled, since an older book may have shared or
// blank ones. Any other has to have something visible in it, and then mustn't make a twin, which is
// a second one of the same name.
import calls
import server/backend { Tx }
import ./names
import ./state { State }
import ./truth

// The history shows who wrote something by name alone.
pub fn check_person(db: State, tx: Tx, id: Str, name: Str) {
  claim succeeds == truth.may_name_person(db, tx, id, name)

  if db.names.get(id) == name { return }
  check_is_visible(name, field: none)
  if is_held_by_another(db, tx, id, name) {
    fail calls.invalid("Someone in the firm already has that name.")
  }
}

// A twin would split the architect's history in two.
pub fn check_architect(db: State, id: Str, name: Str) {
  claim succeeds == truth.may_name_architect(db, id, name)

  if db.architects.get(id)?.practice.name == name { return }
  check_is_visible(name, field: "name")
  namesakes = db.architects.all_with_key(it => it.key, names.key(name)).to_list()
  (_, twin) = namesakes.first_where(((other_id, _)) => other_id != id) else return
  fail calls.invalid("{twin.practice.name} is already in the book.", field: "name")
}

// A twin would count twice toward the architect's delay, and could be given to a second consultant.
// Moving a project to another architect can make one too.
pub fn check_project(db: State, id: Str, architect_id: Str, name: Str) {
  claim succeeds == truth.may_name_project(db, id, architect_id, name)

  // That it makes no twin, in the index's terms, which the proof of `State.rules` needs.
  claim if succeeds {
    (db.projects.row(id)?.name == name and db.projects.row(id)?.architect_id == architect_id)
      or every other: Text {
        other == id
          or not db.projects.rows_with(it => it.key, (architect_id, names.key(name))).has(other)
      }
  }

  saved = db.projects.get(id)
  if saved?.name == name and saved?.architect_id == architect_id { return }
  if saved?.name != name { check_is_visible(name, field: "name") }
  namesakes = db.projects.all_with_key(it => it.key, (architect_id, names.key(name))).to_list()
  (_, twin) = namesakes.first_where(((other_id, _)) => other_id != id) else return
  fail calls.invalid("This architect's {twin.name} is already in the book.", field: "name")
}

// Every account holds its name, even if it's invited or disabled. A withdrawn invitation has none.
pub fn is_held_by_another(db: State, tx: Tx, own_id: Str, name: Str) -> Bool {
  claim result == not truth.no_other_person_named(db, tx, own_id, name)

  namesakes = db.names.all_with_key(it => it.key, names.key(name)).keys()
  not namesakes.all(id => id == own_id or tx.members.get(id) is none)
}

fn check_is_visible(name: Str, field: Str?) {
  claim succeeds == names.is_visible(name)

  if not names.is_visible(name) {
    fail calls.invalid("Enter a name with something visible in it.", field: field)
  }
}
