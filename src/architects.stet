// The architects whose projects the firm follows.
import calls { Edit, Seen }
import server/backend { Now, ServerZone, Staff, Tx, User }
import ../share/practice { Practice }
import ../share/timing { TrackRecord }
import ./access
import ./book { Summary }
import ./calendar
import ./name_checks
import ./state { Architect, State }
import ./truth

pub data ListedArchitect {
  key id: Text,
  name: Text,
  contact: Text,
  record: TrackRecord,
  project_count: Int,
}

pub data ArchitectPage { practice: Practice, record: TrackRecord, projects: List<Summary> }

export query list(_user: User, db: State) -> List<ListedArchitect> {
  claim succeeds and every shown in result { truth.is_record_of(db, shown.id, shown.record) }

  db.architects.all_by(it => it.name).map(row => listed(db, row.key(), row.value().practice))
}

fn listed(db: State, id: Str, practice: Practice) -> ListedArchitect {
  ListedArchitect {
    id,
    name: practice.name,
    contact: practice.contact,
    record: book.track_record(db, id),
    project_count: db.projects.count_by(it => it.architect, id),
  }
}

export query one(_user: User, db: State, zone: ServerZone, now: Now, id: Text) -> ArchitectPage {
  claim succeeds == (db.architects.row(id) is not none)
  claim if succeeds {
    truth.is_record_of(db, id, result.record)
      and truth.lists_just(db, truth.today(zone, now), result.projects, it => it.architect_id == id)
  }

  ArchitectPage {
    practice: access.architect(db, id).practice,
    record: book.track_record(db, id),
    projects: book.by_architect(db, id, calendar.today(zone, now)),
  }
}

export mutation add(_user: User, edit db: State, edit tx: Tx, practice: Practice) -> Text {
  claim succeeds == truth.may_name_architect(old db, none, practice.name)
  claim if succeeds { db.architects.row(result)?.practice == practice }

  id = tx.new_id()
  name_checks.check_architect(db, id, practice.name)
  db.architects.insert(id, Architect { practice })
  id
}

export mutation update(_user: User, edit db: State, id: Text, change: Edit<Practice>) -> Practice {
  claim succeeds
    == ((old db).architects.row(id) is some(was)
      and change.over(was.practice) returns typed
      and truth.may_name_architect(old db, id, typed.name))
  claim if succeeds {
    (old db).architects.row(id) is some(was)
      and change.over(was.practice) == result
      and db.architects.row(id)?.practice == result
  }

  practice = change.over(access.architect(db, id).practice)
  name_checks.check_architect(db, id, practice.name)
  db.architects.put(id, Architect { practice })
  practice
}

export mutation delete(_: Staff, edit db: State, id: Text, seen: Seen<Practice>) {
  claim succeeds
    == ((old db).architects.row(id)?.practice == seen.value
      and every (_, project) in (old db).projects.entries() { project.architect_id != id })
  claim if succeeds { db.architects.row(id) is none }

  seen.check_unchanged(access.architect(db, id).practice)
  if db.projects.count_by(it => it.architect, id) > 0 {
    fail calls.invalid("This architect has projects. Move or delete those first.")
  }

  db.architects.remove(id)
}
