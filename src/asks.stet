// Asking a particular teammate to take an open day. It stays open to everyone else meanwhile.
import calls
import time { Date }
import server/backend { Now, Tx, User }
import ../share/days
import ./access
import ./covers
import ./history
import ./roles { Role }
import ./schedule
import ./state { Ask, AskKey, DayOff, State }
import ./team { Teammate }

// Here and in `decline`, `asker_id` is what the page calls the day's holder.
export mutation ask(edit db: State, edit tx: Tx, day: Date, asker_id: Text, teammate_id: Text) {
  // So there's no open day that a lead can't ask a free teammate to take.
  claim succeeds
    == ((old tx.user_id == asker_id or old tx.role >= Role.lead.rank())
      and days.is_in_coming_year(day, (old db).today(old tx.now))
      and schedule.on_call(old db, day) == asker_id
      and schedule.is_open(old db, day)
      and schedule.is_free(old db, teammate_id, day)
      and (old db).asks.row((day, teammate_id))?.asker_id != asker_id)

  access.confirm_is_person(tx)
  access.check_acts_for(tx, asker_id)
  access.check_plannable(day, db.today(tx.now))
  covers.check_still_open(db, day, asker_id)
  if not schedule.is_free(db, teammate_id, day) { fail calls.invalid("They aren't free that day.") }
  if was_asked(db, teammate_id, day) { fail calls.invalid("They've already been asked.") }

  add_all(edit db, edit tx, [(day, teammate_id)])
}

// The day is open, and the teammate is free then and has no ask waiting for it.
pub spec fn is_askable(db: State, key: AskKey) -> Bool {
  (day, id) = key
  schedule.is_open(db, day)
    and schedule.is_free(db, id, day)
    and db.asks.row(key)?.asker_id != schedule.on_call(db, day)
}

// Makes and records each ask, in the name of whoever is making the change, which may be the app.
pub fn add_all(edit db: State, edit tx: Tx, keys: [AskKey]) {
  proved require every key in keys { is_askable(db, key) }
  claim every key: AskKey {
    if has_lapsed(db, key) { has_lapsed(old db, key) }
  }

  for done, (day, teammate_id) in keys {
    invariant every key: AskKey {
      (asked_day, _) = key
      if keys[..done].has(key) {
        db.asks.row(key) is some(saved)
          and schedule.on_call(db, asked_day) == saved.asker_id
          and saved.sender_id == tx.user_id
      } else {
        identical(db.asks.row(key), (old db).asks.row(key))
      }
    }

    invariant db.history.size() == (old db).history.size() + done
    invariant every id: Text {
      identical(db.history.row(id), (old db).history.row(id))
        or ((old db).history.row(id) is none
          and db.history.row(id) is some(entry)
          and (entry.at, entry.actor_id) == (tx.now, tx.user_id)
          and entry.event is :asked(asked_day, holder_id, asked_id)
          and keys[..done].has((asked_day, asked_id))
          and schedule.on_call(db, asked_day) == holder_id)
    }

    holder_id = schedule.on_call(db, day) else panic("someone is on call on an open day")
    db.asks.put((day, teammate_id), Ask { asker_id: holder_id, sender_id: tx.user_id })
    history.record_by_anyone(edit db, edit tx, :asked(day, holder_id, teammate_id))
  }
}

// The asks that could still be made for a day.
pub fn still_possible(db: State, day: Date) -> List<AskKey> {
  claim every key: AskKey {
    (asked_day, _) = key
    result.has(key) == (asked_day == day and is_askable(db, key))
  }

  if not schedule.is_open(db, day) { return [] }
  schedule.free_on(db, day).filter(id => not was_asked(db, id, day)).map(id => (day, id))
}

// Today and tomorrow, if they're open, each with whose day it is.
pub fn open_soon(db: State, today: Date) -> List<(Date, Text?)> {
  claim every day: Date {
    every holder_id: Text? {
      result.has((day, holder_id))
        == (0 <= time.days_between(today, day) <= 1
          and schedule.is_open(db, day)
          and schedule.on_call(db, day) == holder_id)
    }
  }

  open = days.today_and_tomorrow(today).filter(day => schedule.is_open(db, day))
  open.map(day => (day, schedule.on_call(db, day)))
}

// A change that may open days and close others takes `open_soon`, makes its edits, records them,
// and then calls this. So the history has its asks after their cause.
pub fn catch_up(edit db: State, edit tx: Tx, today: Date, already_open: [(Date, Text?)]) {
  end_lapsed(edit db)
  ask_at_once(edit db, edit tx, today, already_open)
}

// Today and tomorrow can't wait for the morning round. A change that can only open days calls this
// in place of `catch_up`.
pub fn ask_at_once(edit db: State, edit tx: Tx, today: Date, already_open: [(Date, Text?)]) {
  claim every key: AskKey {
    (day, id) = key
    if 0 <= time.days_between(today, day) <= 1
        and schedule.is_open(db, day)
        and not already_open.has((day, schedule.on_call(db, day)))
        and schedule.is_free(db, id, day) {
      was_asked(db, id, day)
    } else {
      identical(db.asks.row(key), (old db).asks.row(key))
    }
  }

  opened = days.today_and_tomorrow(today)
    .filter(day => { not already_open.has((day, schedule.on_call(db, day))) })

  add_all(edit db, edit tx, possible_on(db, opened))
}

fn possible_on(db: State, dates: [Date]) -> List<AskKey> {
  claim every key: AskKey {
    (day, _) = key
    result.has(key) == (dates.has(day) and is_askable(db, key))
  }

  dates.flat_map(day => still_possible(db, day))
}

// This gives the user the day off, which takes them off its list of free teammates.
export mutation decline(edit db: State, edit tx: Tx, day: Date, asker_id: Text) {
  access.check_plannable(day, db.today(tx.now))
  covers.check_still_open(db, day, asker_id)
  if not awaits_answer(db, tx.user_id, day) {
    fail calls.invalid("Nobody is waiting for your answer about that day.")
  }

  db.days_off.put((day, tx.user_id), DayOff { note: "" })
  db.asks.remove((day, tx.user_id))
  history.record(edit db, edit tx, :declined(day, asker_id))
}

pub fn awaits_answer(db: State, id: Str, day: Date) -> Bool {
  was_asked(db, id, day) and schedule.is_open(db, day) and schedule.is_free(db, id, day)
}

// Each ask that's in someone's banner.
pub fn in_banners(db: State, today: Date) -> List<AskKey> {
  db.asks.all().keys().filter(((day, id)) => day >= today and awaits_answer(db, id, day))
}

// Whether an ask is saved for a day that has closed, or is no longer its holder's.
pub fn has_lapsed(db: State, key: AskKey) -> Bool {
  (day, _) = key
  holder_id = db.asks.get(key)?.asker_id else return false
  schedule.on_call(db, day) != holder_id or not schedule.is_away(db, holder_id, day)
}

// An ask that was left would count again if the day were posted again, and block a fresh one. A
// change that can only close a day calls this in place of `catch_up`.
pub fn end_lapsed(edit db: State) {
  claim every key: AskKey { not has_lapsed(db, key) }
  claim every key: AskKey {
    if has_lapsed(old db, key) {
      db.asks.row(key) is none
    } else {
      identical(db.asks.row(key), (old db).asks.row(key))
    }
  }

  keys = lapsed(db)
  for done, key in keys {
    invariant every other: AskKey {
      if keys[..done].has(other) {
        db.asks.row(other) is none
      } else {
        identical(db.asks.row(other), (old db).asks.row(other))
      }
    }

    db.asks.remove(key)
  }
}

fn lapsed(db: State) -> List<AskKey> {
  claim every key: AskKey { result.has(key) == has_lapsed(db, key) }

  db.asks.all().keys().filter(key => has_lapsed(db, key))
}

pub fn was_asked(db: State, id: Str, day: Date) -> Bool {
  db.asks.get((day, id)) is some(saved) and schedule.on_call(db, day) == saved.asker_id
}

// `asker` is the day's holder, and `sender` is who asked.
pub data Request { key day: Date, asker: Teammate, sender: Teammate }

// What the user has been asked, and could still take.
export query waiting(user: User, db: State, now: Now) -> List<Request> {
  var requests = List<Request>()
  for row in db.asks.all().from((db.today(now), "")) {
    (day, id) = row.key()
    if id == user.id and awaits_answer(db, id, day) {
      requests.push(request_for(db, day, row.value()))
    }
  }

  requests
}

fn request_for(db: State, day: Date, saved: Ask) -> Request {
  Request {
    day,
    asker: team.teammate(db, saved.asker_id),
    sender: team.actor(db, saved.sender_id else saved.asker_id),
  }
}
