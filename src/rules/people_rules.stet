// Who is on the team, and what they're called.
import server/members { Members }
import server/saved_state { Tx }
import ../names
import ../state { State }

pub fn check(before: State, after: State, edit tx: Tx, is_lead: Bool) {
  // Rule 4.
  kept_profiles = tx.keeps_rule(
    "only a lead changes someone else's profile",
    is_lead or after.profiles.all_changes(before.profiles, (id, _, _) => id == tx.user_id),
  )
  proved require kept_profiles

  kept_legibility = tx.keeps_rule(
    "a new name has nothing hidden in it",
    after.profiles.all_new_values(before.profiles, it => it.name, it => names.is_plain(it)),
  )
  proved require kept_legibility

  kept_uniqueness =
    tx.keeps_rule("nobody is given a teammate's name", makes_no_namesake(before, after, tx.user_id))
  proved require kept_uniqueness

  // Rule 3.
  kept_membership =
    tx.keeps_rule("only a lead changes who is on the team", is_lead or has_same_team(before, after))
  proved require kept_membership

  // This is the one rule that isn't proved, since a proof can't see what the library does to an
  // account.
  tx.guard_rule(
    "each account has a profile, which has left just while it's disabled",
    profiles_match_accounts(after, tx.members),
  )
}

// An admin who is added by the server's settings makes their own profile, and is always "Admin".
fn makes_no_namesake(before: State, after: State, user_id: Str) -> Bool {
  after.profiles.all_changes(before.profiles, (id, was, now) => {
    name = now?.name else return true
    was?.name == name
      or (was is none and id == user_id and name == "Admin")
      or not names.is_someone_elses(after, id, name)
  })
}

fn has_same_team(before: State, after: State) -> Bool {
  after.profiles.all_changes(before.profiles, (_, was, now) => was?.has_left == now?.has_left)
}

// Unlike `has_same_team`, this allows an invitation to be made or deleted.
pub fn nobody_leaves_or_returns(before: State, after: State) -> Bool {
  after.profiles.all_changes(before.profiles, (_, was, now) => {
    was is none or now is none or was?.has_left == now?.has_left
  })
}

// A change doesn't say which accounts it has edited, so this reads them all. It's only one team.
fn profiles_match_accounts(db: State, members: Members) -> Bool {
  accounts = members.list().items
  accounts.size == db.profiles.size()
    and accounts.all(account => db.profiles.get(account.id)?.has_left == account.disabled)
}
