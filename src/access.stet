// Who may do what, and when. Everyone with an account was invited to the team, and may read all of
// its data. An export that's only for leads takes `Staff`.
import calls
import time { Date }
import ../share/days

pub fn check_plannable(day: Date, today: Date) {
  claim if succeeds { day >= today }

  if day < today { fail calls.invalid("That day has already passed.") }
  if day > days.last_plannable(today) { fail calls.invalid("You can plan up to a year ahead.") }
}
