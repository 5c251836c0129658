// Who may do what, and when. Everyone with an account was invited to the team, and may read all of
// its data. An export that's only for leads takes `Staff`.
import calls
import time { Date }
import server/backend { Tx }
import ../share/days
import ./roles { Role }
import ./state { app_id, State }
import ./team

pub fn is_lead(rank: Int) -> Bool { rank >= Role.lead.rank() }

// No account has the app's id, but a proof can't know that. So this is what lets one show that only
// a round records anything in the app's name.
pub fn confirm_is_person(tx: Tx) {
  if tx.user_id == app_id { panic("someone who has signed in isn't the app") }
}

// A lead can arrange days off for someone who is too ill to, and ask for one who has left.
pub fn acts_for(user_id: Str, rank: Int, person_id: Str) -> Bool {
  user_id == person_id or is_lead(rank)
}

pub fn check_acts_for(tx: Tx, person_id: Str) {
  if not acts_for(tx.user_id, tx.role, person_id) {
    fail calls.forbidden("Only a team lead can do that for someone else.")
  }
}

pub fn check_may_change_days_off(db: State, tx: Tx, person_id: Str) {
  check_acts_for(tx, person_id)
  if not team.is_on_team(db, person_id) { fail calls.not_found("They're no longer on the team.") }
}

pub fn check_plannable(day: Date, today: Date) {
  claim succeeds == days.is_in_coming_year(day, today)

  if day < today { fail calls.invalid("That day has already passed.") }
  if day > days.last_plannable(today) { fail calls.invalid("You can plan up to a year ahead.") }
}
