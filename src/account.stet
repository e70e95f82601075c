// Signing in, and a user's own account. The only way to get one is by `people.invite`.
import calls { Edit }
import server/backend { Password, Session, Tx, User }
import ./roles { Role }
import ./state { database, State }

pub type UserName = state.UserName

pub fn name_of(db: State, user_id: Str) -> Text { db.names.get(user_id) else "" }

export query my_name(user: User, db: State) -> UserName {
  db.names.get(user.id) else panic("every account is given a name")
}

export mutation rename(edit db: State, edit tx: Tx, change: Edit<UserName>) -> UserName {
  name = change.over(db.names.get(tx.user_id) else panic("every account is given a name"))
  db.names.put(tx.user_id, name)
  name
}

export query is_leader(user: User) -> Bool { roles.is_leader(user.role) }
export query is_admin(user: User) -> Bool { user.role >= Role.admin.rank() }

// Always refuses, since the board shows unpublished work. No screen calls it. It takes a Session so
// that a caller whose own has ended gets the same refusal, and isn't told to sign in.
export mutation join(
  edit _session: Session,
  name: UserName,
  email: Text,
  password: Password,
  code: Text?,
) by anyone {
  _ = (name, email, password, code)  // A call sends these by name, so they can't be renamed.
  fail calls.forbidden("You need an invitation to join.")
}

export mutation sign_in(edit session: Session, email: Text, password: Password) by anyone {
  safe to repeat

  backend.sign_in(edit session, email, password, database)
}

export mutation change_password(
  edit session: Session,
  user: User,
  old_password: Password,
  new_password: Password,
) {
  backend.change_password(edit session, user, old_password, new_password, database, (_, _) => {})
}
