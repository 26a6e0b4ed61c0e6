// The architects whose projects the firm follows.
import calls
import unicode
import server/backend { Tx, User }
import ../share/practice { Practice }
import ./state { Architect, State }

pub data ListedArchitect { key id: Text, practice: Practice }

export query list(_user: User, db: State) -> List<ListedArchitect> {
  db.architects.all().map(row => ListedArchitect { id: row.key(), practice: row.value().practice })
}

export mutation add(_user: User, edit db: State, edit tx: Tx, practice: Practice) -> Text {
  id = tx.new_id()
  check_name_is_free(db, id, practice.name)
  db.architects.insert(id, Architect { practice })
  id
}

// A second entry would split the architect's history in two.
fn check_name_is_free(db: State, id: Str, name: Str) {
  (other_id, other) = db.architects.find(it => it.name, unicode.name_key(name)) else return
  if other_id != id {
    fail calls.invalid("{other.practice.name} is already in the book.", field: "name")
  }
}
