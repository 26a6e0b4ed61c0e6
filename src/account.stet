// Signing in, a user's own account, and giving people their names.
import calls { Edit }
import server/backend { Password, Session, Tx, User }
import ../share/texts { Name }
import ./access
import ./name_checks
import ./names
import ./state { database, State }
import ./truth

pub data Me { id: Text, name: Name, is_partner: Bool }

pub fn name_of(db: State, user_id: Str) -> Text { db.names.get(user_id) else "" }

pub fn give_name(edit db: State, tx: Tx, id: Str, name: Name) {
  claim succeeds == truth.may_name_person(old db, tx, id, name)
  claim if succeeds {
    db.names.row(id) == name and db.names.differs_only_at((old db).names, id)
  }

  // That a new name makes no twin, in the index's terms, which the proof of `State.rules` needs.
  claim if succeeds and (old db).names.row(id) != name {
    every other: Text {
      other == id
        or tx.members.get(other) is none
        or not db.names.rows_with(it => it.key, names.key(name)).has(other)
    }
  }

  name_checks.check_person(db, tx, id, name)
  if db.names.get(id) != name { db.names.put(id, name) }
}

// For a partner whom the server's settings add, and who mustn't be refused.
pub fn give_placeholder_name(edit db: State, tx: Tx, id: Str) {
  var name: Name = "Partner", number = 1
  while name_checks.is_held_by_another(db, tx, id, name) {
    number += 1
    name = "Partner {number}"
  }

  db.names.put(id, name)
}

export query me(user: User, db: State) -> Me {
  name = db.names.get(user.id) else panic("every account is given a name")
  Me { id: user.id, name, is_partner: access.reader(user).is_partner }
}

export mutation rename(user: User, edit db: State, edit tx: Tx, change: Edit<Name>) -> Name {
  claim if succeeds { db.names.row(user.id) == result }

  name = change.over(me(user, db).name)
  give_name(edit db, tx, user.id, name)
  name
}

export mutation sign_in(edit session: Session, email: Text, password: Password) by anyone {
  safe to repeat

  backend.sign_in(edit session, email, password, database)
}

export mutation change_password(
  edit session: Session,
  user: User,
  old_password: Password,
  new_password: Password,
) {
  backend.change_password(edit session, user, old_password, new_password, database, (_, _) => {})
}
