// Signing in, and a user's own account.
import calls { Edit }
import server/backend { Password, Session, Tx, User }
import ../share/texts { Name }
import ./access
import ./names
import ./state { database, State }

pub data Me { id: Text, name: Name, is_partner: Bool }

pub fn name_of(db: State, user_id: Str) -> Text { db.names.get(user_id) else "" }

export query me(user: User, db: State) -> Me {
  name = db.names.get(user.id) else panic("every account is given a name")
  Me { id: user.id, name, is_partner: access.reader(user).is_partner }
}

export mutation rename(user: User, edit db: State, edit tx: Tx, change: Edit<Name>) -> Name {
  claim if succeeds { db.names.row(user.id) == result }

  name = change.over(me(user, db).name)
  names.give(edit db, tx, user.id, name)
  name
}

export mutation sign_in(edit session: Session, email: Text, password: Password) by anyone {
  safe to repeat

  backend.sign_in(edit session, email, password, database)
}

export mutation change_password(
  edit session: Session,
  user: User,
  old_password: Password,
  new_password: Password,
) {
  backend.change_password(edit session, user, old_password, new_password, database, (_, _) => {})
}
