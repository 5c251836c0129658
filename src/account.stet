// Joining, signing in, and a user's own account.
import calls { Edit }
import server/backend { Password, Session, Tx, User }
import ../share/joining { anyone_may_join }
import ./account_mail
import ./names
import ./roles { Role }
import ./state { database, Profile, State }

pub type UserName = state.UserName

pub fn name_of(db: State, user_id: Str) -> Text { db.profiles.get(user_id)?.name else "Someone" }

export query my_name(user: User, db: State) -> UserName {
  db.profiles.get(user.id)?.name else fail calls.not_found()
}

export mutation rename(edit db: State, edit tx: Tx, name: Edit<UserName>) -> UserName {
  var profile = db.profiles.get(tx.user_id) else fail calls.not_found()
  new_name = names.tidied(name.over(profile.name))
  if names.is_taken(db, tx.user_id, new_name) {
    fail calls.invalid("A teammate has that name. Add something to tell you apart.")
  }

  profile.name = new_name
  db.profiles.put(tx.user_id, profile)
  profile.name
}

// This is true if the server was first started without the settings that add an admin.
export query has_no_accounts(_user: User?, db: State) -> Bool by anyone { db.profiles.size() == 0 }

export query is_admin(user: User) -> Bool { user.role >= Role.admin.rank() }

// The page calls this twice: the first call mails a code, and the second brings it. Without that, a
// stranger could take someone's address, and be given their records by a lead who goes by it. The
// function that's passed last runs in the transaction that adds the user. It can refuse them or
// save rows.
export mutation join(
  edit session: Session,
  name: UserName,
  email: Text,
  password: Password,
  code: Text?,
) by anyone {
  safe to repeat

  if not anyone_may_join { fail calls.forbidden("You need an invitation to join.") }
  account_mail.check_can_send()
  backend.sign_up_with_code(edit session, email, password, code, database, (draft, user) => {
    // A rule's proof sees only what's tested inside the change.
    if not anyone_may_join { panic("they were refused above") }
    draft.state.profiles.insert(user.id, Profile { name })
  })
}

export mutation sign_in(edit session: Session, email: Text, password: Password) by anyone {
  safe to repeat

  backend.sign_in(edit session, email, password, database)
}

export mutation change_password(
  edit session: Session,
  user: User,
  old_password: Password,
  new_password: Password,
) {
  backend.change_password(edit session, user, old_password, new_password, database, (_, _) => {})
}
