// Taking an open day.
import calls
import time { Date }
import server/backend { Tx }
import ../share/days
import ../share/words
import ./access
import ./account
import ./asks
import ./history
import ./ledger
import ./rules/row_rules { is_valid }
import ./schedule { is_free, is_open, on_call }
import ./state { Cover, State }

// `asker_id` is the holder that the screen showed, so that nobody covers for the wrong person.
// Changes are made one at a time, so the second of two takers finds that the day has changed hands.
export mutation take_day(edit db: State, edit tx: Tx, day: Date, asker_id: Text) {
  spec taker_id = old tx.user_id
  claim succeeds
    == (days.is_in_coming_year(day, (old db).today(old tx.now))
      and on_call(old db, day) == asker_id
      and is_open(old db, day)
      and is_free(old db, taker_id, day))

  claim if succeeds { on_call(db, day) == taker_id and not is_open(db, day) }
  claim if succeeds and is_valid(old db) { moves_points(old db, db, day, asker_id, taker_id) }

  access.check_plannable(day, db.today(tx.now))
  reassign(edit db, day, asker_id, tx.user_id)
  asks.end_lapsed(edit db)
  history.record(edit db, edit tx, :took(day, asker_id))
}

// The day's points go from its holder to the taker, even if it's being passed on or taken back.
spec fn moves_points(
  before: State,
  after: State,
  day: Date,
  holder_id: Text,
  taker_id: Text,
) -> Bool {
  every id: Text {
    earned = if id == taker_id { days.points(day) } else { 0 }
    paid = if id == holder_id { days.points(day) } else { 0 }
    ledger.balance_of(after, id) == ledger.balance_of(before, id) + earned - paid
  }
}

fn reassign(edit db: State, day: Date, holder_id: Text, taker_id: Text) {
  claim succeeds
    == (on_call(old db, day) == holder_id
      and is_open(old db, day)
      and is_free(old db, taker_id, day))

  // The day is then the taker's, and it's closed, so nobody else can take it.
  claim if succeeds { on_call(db, day) == taker_id and not is_open(db, day) }
  claim if succeeds { db.days_off.row((day, taker_id)) is none }
  claim every other: Date { other == day or on_call(db, other) == on_call(old db, other) }
  claim if succeeds and is_valid(old db) { moves_points(old db, db, day, holder_id, taker_id) }
  claim if succeeds and is_valid(old db) { is_valid(db) }

  check_still_open(db, day, holder_id)
  check_free(db, day, taker_id)
  owner_id = db.rotation.turn(day) else panic("an open day is someone's turn")
  if owner_id == taker_id {
    db.covers.remove(day)  // They've taken back their own turn, so nobody owes for it.
  } else {
    db.covers.put(day, Cover { day, owner_id, taker_id })
  }
}

// Says what has become of a day that someone's screen still shows as open.
pub fn check_still_open(db: State, day: Date, shown_holder_id: Str) {
  holder_id = on_call(db, day) else fail calls.invalid("The rotation hasn't started by then.")
  name = account.name_of(db, holder_id)
  if holder_id != shown_holder_id {
    if db.covers.has(day) {
      fail calls.invalid("{name} has already taken {words.day(day)}.")
    }

    fail calls.invalid("The schedule has changed, and {name} is now on call that day.")
  }

  if not is_open(db, day) { fail calls.invalid("{name} doesn't need that day covered.") }
}

fn check_free(db: State, day: Date, id: Str) {
  if schedule.is_away(db, id, day) {
    fail calls.invalid("You have that day off. Cancel that under Time off if you can work it.")
  }

  if not is_free(db, id, day) {
    fail calls.forbidden("Only people who are in the rotation that day can take it.")
  }
}
