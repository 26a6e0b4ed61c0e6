// The architects whose projects the firm follows.
import calls
import unicode
import server/backend { Tx, User }
import ../share/practice { Practice }
import ../share/timing { TrackRecord }
import ./book
import ./state { Architect, State }

pub data ListedArchitect {
  key id: Text,
  name: Text,
  contact: Text,
  record: TrackRecord,
  project_count: Int,
}

export query list(_user: User, db: State) -> List<ListedArchitect> {
  db.architects.all_by(it => it.name).map(row => listed(db, row.key(), row.value().practice))
}

fn listed(db: State, id: Str, practice: Practice) -> ListedArchitect {
  ListedArchitect {
    id,
    name: practice.name,
    contact: practice.contact,
    record: book.track_record(db, id),
    project_count: db.projects.count_by(it => it.architect, id),
  }
}

export mutation add(_user: User, edit db: State, edit tx: Tx, practice: Practice) -> Text {
  id = tx.new_id()
  check_name_is_free(db, id, practice.name)
  db.architects.insert(id, Architect { practice })
  id
}

// A second entry would split the architect's history in two.
fn check_name_is_free(db: State, id: Str, name: Str) {
  (other_id, other) = db.architects.find(it => it.name, unicode.name_key(name)) else return
  if other_id != id {
    fail calls.invalid("{other.practice.name} is already in the book.", field: "name")
  }
}
