// The architects whose projects the firm follows.
import calls { Edit, Seen }
import server/backend { Now, ServerZone, Staff, Tx, User }
import ../share/practice { Practice }
import ../share/timing { TrackRecord }
import ./access
import ./book { Summary }
import ./calendar
import ./names
import ./state { Architect, State }
import ./truth

pub data ListedArchitect {
  key id: Text,
  name: Text,
  contact: Text,
  record: TrackRecord,
  project_count: Int,
}

pub data ArchitectPage { practice: Practice, record: TrackRecord, projects: List<Summary> }

export query list(_user: User, db: State) -> List<ListedArchitect> {
  claim succeeds and every shown in result { truth.is_record_of(db, shown.id, shown.record) }

  db.architects.all_by(it => it.name).map(row => listed(db, row.key(), row.value().practice))
}

fn listed(db: State, id: Str, practice: Practice) -> ListedArchitect {
  ListedArchitect {
    id,
    name: practice.name,
    contact: practice.contact,
    record: book.track_record(db, id),
    project_count: db.projects.count_by(it => it.architect, id),
  }
}

export query one(_user: User, db: State, zone: ServerZone, now: Now, id: Text) -> ArchitectPage {
  claim succeeds == (db.architects.row(id) is not none)
  claim if succeeds {
    truth.is_record_of(db, id, result.record)
      and truth.lists_just(db, truth.today(zone, now), result.projects, it => it.architect_id == id)
  }

  ArchitectPage {
    practice: access.architect(db, id).practice,
    record: book.track_record(db, id),
    projects: book.by_architect(db, id, calendar.today(zone, now)),
  }
}

export mutation add(_user: User, edit db: State, edit tx: Tx, practice: Practice) -> Text {
  claim succeeds == (names.is_visible(practice.name) and is_free(old db, none, practice.name))
  claim if succeeds { db.architects.row(result)?.practice == practice }

  id = tx.new_id()
  check_name(db, id, practice.name)
  db.architects.insert(id, Architect { practice })
  id
}

export mutation update(_user: User, edit db: State, id: Text, change: Edit<Practice>) -> Practice {
  claim succeeds
    == ((old db).architects.row(id) is some(was)
      and change.over(was.practice) returns typed
      and (typed.name == was.practice.name
        or (names.is_visible(typed.name) and is_free(old db, id, typed.name))))
  claim if succeeds {
    (old db).architects.row(id) is some(was)
      and change.over(was.practice) == result
      and db.architects.row(id)?.practice == result
  }

  saved = access.architect(db, id).practice
  practice = change.over(saved)

  // An older book may have twins or a blank name, which mustn't stop another edit.
  if practice.name != saved.name { check_name(db, id, practice.name) }
  db.architects.put(id, Architect { practice })
  practice
}

export mutation delete(_: Staff, edit db: State, id: Text, seen: Seen<Practice>) {
  claim succeeds
    == ((old db).architects.row(id)?.practice == seen.value
      and every (_, project) in (old db).projects.entries() { project.architect_id != id })
  claim if succeeds { db.architects.row(id) is none }

  seen.check_unchanged(access.architect(db, id).practice)
  if db.projects.count_by(it => it.architect, id) > 0 {
    fail calls.invalid("This architect has projects. Move or delete those first.")
  }

  db.architects.remove(id)
}

// No architect has this name, apart from `own_id`.
spec fn is_free(db: State, own_id: Text?, name: Str) -> Bool {
  every (id, other) in db.architects.entries() {
    own_id == id or names.key(other.practice.name) != names.key(name)
  }
}

// A second entry would split the architect's history in two.
fn check_name(db: State, id: Str, name: Str) {
  claim succeeds == (names.is_visible(name) and is_free(db, id, name))

  names.check_is_visible(name, field: "name")
  namesakes = db.architects.all_with_key(it => it.key, names.key(name)).to_list()
  (_, twin) = namesakes.first_where(((other_id, _)) => other_id != id) else return
  fail calls.invalid("{twin.practice.name} is already in the book.", field: "name")
}
