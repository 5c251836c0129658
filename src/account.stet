// Signing in, and a user's own account.
import calls { Edit }
import server/backend { Password, Session, Tx, User }
import ./names
import ./roles { Role }
import ./state { database, State }

pub type UserName = state.UserName

pub fn name_of(db: State, user_id: Str) -> Text { db.profiles.get(user_id)?.name else "Someone" }

export query my_name(user: User, db: State) -> UserName {
  db.profiles.get(user.id)?.name else fail calls.not_found()
}

export mutation rename(edit db: State, edit tx: Tx, name: Edit<UserName>) -> UserName {
  var profile = db.profiles.get(tx.user_id) else fail calls.not_found()
  new_name = names.tidied(name.over(profile.name))
  if names.is_taken(db, tx.user_id, new_name) {
    fail calls.invalid("A teammate has that name. Add something to tell you apart.")
  }

  profile.name = new_name
  db.profiles.put(tx.user_id, profile)
  profile.name
}

// This is true if the server was first started without the settings that add an admin.
export query has_no_accounts(_user: User?, db: State) -> Bool by anyone { db.profiles.size() == 0 }

export query is_admin(user: User) -> Bool { user.role >= Role.admin.rank() }

// Nobody can sign up, since the schedule says when each engineer is away. The page doesn't call
// this, and it only refuses. Its parameters decide which requests are refused as malformed instead.
export mutation join(
  edit session: Session,
  name: UserName,
  email: Text,
  password: Password,
  code: Text?,
) by anyone {
  safe to repeat

  _ = (session, name, email, password, code)
  fail calls.forbidden("You need an invitation to join.")
}

export mutation sign_in(edit session: Session, email: Text, password: Password) by anyone {
  safe to repeat

  backend.sign_in(edit session, email, password, database)
}

export mutation change_password(
  edit session: Session,
  user: User,
  old_password: Password,
  new_password: Password,
) {
  backend.change_password(edit session, user, old_password, new_password, database, (_, _) => {})
}
