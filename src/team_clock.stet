// Which day it is for the team. That goes by its time zone and its handover, which a lead sets.
import calls
import time { Date, Hour, TimeOfDay }
import tzdata
import zone { LocalTime, Zone }
import server/backend { Tx }
import ../share/days { Handover }
import ../share/words
import ./history
import ./state { State }

// A day runs from the handover on its own date until the next one.
pub fn day_in(zone_name: Str, handover: Handover, now: Moment) -> Date {
  clocks = known_zone(zone_name)
  date = clocks.to_local(now).date
  if now < first_reaches(clocks, date, handover) { days.plus(date, -1) } else { date }
}

pub fn is_round_due(db: State, now: Moment) -> Bool {
  today = db.today(now)
  not db.rounds.has(today)
    and now >= first_reaches(known_zone(db.zone), today, days.round_hour(db.handover))
}

fn known_zone(name: Str) -> Zone { tzdata.load(name) else panic("only a known zone is saved") }

// When the clocks first show this hour, or jump past it. Comparing the hour that they show wouldn't
// do, since some go back to before an hour that they've passed.
fn first_reaches(clocks: Zone, date: Date, hour: Hour) -> Moment {
  time_of_day = TimeOfDay { hour, minute: 0, second: 0, ms: 0 }
  match clocks.to_moment(LocalTime { date, time: time_of_day }) {
    :unique(at) | :ambiguous(at, _) => at
    :skipped(before_jump, _) => clocks.next_change(before_jump) else panic("the clocks jump")
  }
}

pub fn set_zone(edit db: State, edit tx: Tx, zone: Text) {
  if tzdata.load(zone) is none { fail calls.invalid("Choose a time zone from the list.") }
  if not db.rotation.orders.is_empty() {
    check_new_date(db.today(tx.now), day_in(zone, db.handover, tx.now), db.handover)
  }

  if zone != db.zone { history.record(edit db, edit tx, :set_zone(zone)) }
  db.zone = zone
}

fn check_new_date(today: Date, there: Date, handover: Handover) {
  hour = words.hour(handover)
  if there < today {
    fail calls.invalid("It's still yesterday there. Try again after {hour} in that zone.")
  }

  if time.days_between(today, there) > 1 {
    fail calls.invalid("That would skip tomorrow. Try again after {hour} in the team's zone.")
  }
}

pub fn set_handover(edit db: State, edit tx: Tx, hour: Handover) {
  if not db.rotation.orders.is_empty() and day_in(db.zone, hour, tx.now) < db.today(tx.now) {
    fail calls.invalid("That would bring back yesterday. Try again after {words.hour(hour)}.")
  }

  if hour != db.handover { history.record(edit db, edit tx, :set_handover(hour)) }
  db.handover = hour
}
