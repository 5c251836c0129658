// Who is on call on a day, and who could be. None of this is saved, so it can't fall out of step
// with the rotation, the covers and the days off that it's worked out from.
import time { Date }
import ../share/days
import ./state { State }
import ./team

// This is the day's holder. It's none only for a day before the rotation starts.
pub fn on_call(db: State, day: Date) -> Text? {
  claim (result is not none) == (any order in db.rotation.orders { order.starts <= day })
  claim if result is some(id) {
    if db.covers.row(day) is some(cover) {
      id == cover.taker_id
    } else {
      db.rotation.turn(day) == id
    }
  }

  owner_id = try db.rotation.turn(day)
  db.covers.get(day)?.taker_id else owner_id
}

// The days that someone is on call in the coming year.
pub fn days_ahead(db: State, id: Str, today: Date) -> List<Date> {
  claim every day: Date {
    result.has(day) == (days.is_in_coming_year(day, today) and on_call(db, day) == id)
  }

  claim every day in result { result[0] <= day }

  today.through(days.last_plannable(today)).filter(day => on_call(db, day) == id)
}

// The rules, the code and the other claims all rest on the three functions below, so only their own
// claims would notice a slip in one. Those use this, which goes straight to the rows.
pub spec fn can_work(db: State, id: Str, day: Date) -> Bool {
  db.days_off.row((day, id)) is none
    and db.profiles.row(id) is some(profile)
    and not profile.has_left
}

pub fn is_away(db: State, id: Str, day: Date) -> Bool {
  claim result != can_work(db, id, day)

  db.days_off.has((day, id)) or not team.is_on_team(db, id)
}

// An open day is waiting for a teammate to take it.
pub fn is_open(db: State, day: Date) -> Bool {
  claim match on_call(db, day) {
    none => not result
    some(id) => result != can_work(db, id, day)
  }

  on_call(db, day) is some(id) and is_away(db, id, day)
}

pub fn is_free(db: State, id: Str, day: Date) -> Bool {
  claim match db.rotation.order_on(day) {
    none => not result
    some(order) => result == (can_work(db, id, day) and any person in order.people { person == id })
  }

  // Nobody is offered the day that they're trying to get rid of.
  claim if result and is_open(db, day) { on_call(db, day) != id }

  db.rotation.order_on(day) is some(order) and order.people.has(id) and not is_away(db, id, day)
}

pub fn free_on(db: State, day: Date) -> List<Text> {
  claim every id: Text { result.has(id) == is_free(db, id, day) }

  order = db.rotation.order_on(day) else return []
  order.people.filter(id => is_free(db, id, day))
}
