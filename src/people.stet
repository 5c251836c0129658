// What team leads and admins do to other people's accounts. Each can change those of a lower rank,
// and admins can also demote or disable each other. Nobody can change their own, so an admin is
// always left.
//
// Nothing here sets a password or an address, since whoever can do that can sign in as anyone, and
// act in their name. People choose their own passwords, by a link that's mailed to them.
import calls
import server/backend { After, Staff, Tx }
import server/members
import server/password_reset
import ./account { UserName }
import ./account_mail
import ./asks
import ./history
import ./names { PlainName }
import ./roles { Role }
import ./state { database, Profile, State }
import ./team { Teammate }

const first_admin_name: PlainName = "Admin"

// If the role went to whoever joined first, a stranger could take over a new server. If no admin
// can sign in, a new ADMIN_EMAIL adds another, who can then disable the old ones.
pub fn add_first_admin() {
  members.add_admin_from_env_with(
    "ADMIN_EMAIL",
    "ADMIN_PASSWORD",
    database,
    Role.admin.rank(),
    (draft, admin) => {
      draft.state.profiles.insert(admin.id, Profile { name: first_admin_name })
    },
  )
}

pub data Person {
  key id: Text,
  teammate: Teammate,
  email: Text,
  role: Role,
  is_invited: Bool,
  is_disabled: Bool,
  may_change: Bool,
}

export query list(staff: Staff) -> List<Person> {
  database.members().list().items.map(member => Person {
    id: member.id,
    teammate: team.teammate(database.state(), member.id),
    email: member.name,
    role: roles.with_rank(member.role),
    is_invited: member.invited,
    is_disabled: member.disabled,
    may_change: member.role < staff.role
      or (member.role == staff.role and staff.role >= Role.admin.rank() and member.id != staff.id),
  })
}

// Adds a member, and mails them a link. Until they've used it, inviting them again sends a new one.
// Checking the mail settings needs a port, which a transaction can't use. So this returns `After`,
// and Invitation's `save` is the transaction.
export mutation invite(_: Staff, name: UserName, email: Text, role: Role) -> After<Invitation, ()> {
  account_mail.check_can_send()
  After(Invitation { name: names.tidied(name), email, role })
}

data Invitation { name: PlainName, email: Text, role: Role }

Invitation is backend.Change {
  fn save(self, staff: Staff, edit db: State, edit tx: Tx) {
    if @role is not :engineer { roles.check_at_least(staff.role, :admin) }
    member = password_reset.invite(edit tx, @email, members.as_staff(staff), database)
    if member.id == tx.user_id { panic("someone who has signed in can't be invited") }
    if names.is_taken(db, member.id, @name) {
      fail calls.invalid(
        "A teammate has that name. Add something to tell them apart.",
        field: "name",
      )
    }

    members.set_role(edit tx, member.id, @role.rank(), members.as_staff(staff), database)
    has_left = db.profiles.get(member.id)?.has_left == true
    db.profiles.put(member.id, Profile { name: @name, has_left })
  }
}

// Removes someone who hasn't accepted, which ends their link and frees their address.
export mutation withdraw(staff: Staff, edit db: State, edit tx: Tx, id: Text) {
  members.withdraw_invitation(edit tx, id, members.as_staff(staff), database)
  if db.rotation.has_named(id) {
    fail calls.invalid(
      "They've been in the order, so the schedule needs their name. Disable them instead."
    )
  }

  db.profiles.remove(id)
}

export mutation set_role(staff: Staff, edit _db: State, edit tx: Tx, id: Text, role: Role) {
  roles.check_at_least(staff.role, :admin)
  members.set_role(edit tx, id, role.rank(), members.as_staff(staff), database)
}

// For someone who has left. They're signed out and can't sign in, and their rows stay.
export mutation set_disabled(
  staff: Staff,
  edit db: State,
  edit tx: Tx,
  id: Text,
  is_disabled: Bool,
) {
  if is_disabled {
    members.disable(edit tx, id, members.as_staff(staff), database)
  } else {
    members.enable(edit tx, id, members.as_staff(staff), database)
  }

  profile = db.profiles.get(id) else panic("each account has a profile")
  if profile.has_left == is_disabled { return }
  today = db.today(tx.now)
  already_open = asks.open_soon(db, today)
  db.profiles.put(id, Profile { ..profile, has_left: is_disabled })
  history.record(edit db, edit tx, if is_disabled { :disabled(id) } else { :enabled(id) })
  asks.catch_up(edit db, edit tx, today, already_open)
}
