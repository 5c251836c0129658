// Posting days off. Any of them that the person is on call for is then open.
import calls
import time { Date }
import server/backend { Now, Tx, User }
import ./access
import ./asks
import ./covers
import ./history
import ./schedule
import ./state { AskKey, DayOff, DayOffKey, Span, State }
import ./team { Teammate }

pub type Note = state.Note

const max_days_at_once = 92

export mutation post(
  edit db: State,
  edit tx: Tx,
  person_id: Text,
  first: Date,
  last: Date,
  note: Note,
) {
  claim if succeeds {
    every day: Date {
      if first <= day <= last { db.days_off.row((day, person_id))?.note == note }
    }
  }

  // It asks everyone who is free for today or tomorrow if it opens that day, and nobody else.
  claim if succeeds {
    every key: AskKey {
      (day, teammate_id) = key
      is_short_notice = 0 <= time.days_between((old db).today(old tx.now), day) <= 1
        and schedule.is_open(db, day)
        and not schedule.is_open(old db, day)
      if is_short_notice and schedule.is_free(db, teammate_id, day) {
        db.asks.row(key)?.asker_id == person_id
      } else {
        identical(db.asks.row(key), (old db).asks.row(key))
      }
    }
  }

  access.check_may_change_days_off(db, tx, person_id)
  today = db.today(tx.now)
  days = checked_days(first, last, today)
  if days.all(day => db.days_off.get((day, person_id))?.note == note) { return }
  already_open = asks.open_soon(db, today)
  set_days(edit db, person_id, days, DayOff { note })
  history.record(edit db, edit tx, :posted(Span { person_id, first, last }))
  asks.ask_at_once(edit db, edit tx, today, already_open)

  prove every day: Date {
    if schedule.is_open(db, day) and not schedule.is_open(old db, day) {
      days.has(day) and schedule.on_call(db, day) == person_id
    }
  }
}

// A cover that's been agreed stays, since someone has planned around it.
export mutation cancel(edit db: State, edit tx: Tx, person_id: Text, first: Date, last: Date) {
  access.check_may_change_days_off(db, tx, person_id)
  days = checked_days(first, last, db.today(tx.now))
  if not days.any(day => db.days_off.has((day, person_id))) {
    fail calls.invalid("That time off has already been canceled.")
  }

  set_days(edit db, person_id, days, none)
  asks.end_lapsed(edit db)
  history.record(edit db, edit tx, :withdrew(Span { person_id, first, last }))
}

// Closes one open day. Unlike `cancel`, this says so if someone has just taken it.
export mutation withdraw(edit db: State, edit tx: Tx, person_id: Text, day: Date) {
  access.check_may_change_days_off(db, tx, person_id)
  access.check_plannable(day, db.today(tx.now))
  covers.check_still_open(db, day, person_id)
  db.days_off.remove((day, person_id))
  asks.end_lapsed(edit db)
  history.record(edit db, edit tx, :withdrew(Span { person_id, first: day, last: day }))
}

fn set_days(edit db: State, person_id: Text, days: [Date], day_off: DayOff?) {
  for done, day in days {
    invariant every key: DayOffKey {
      (other_day, id) = key
      if id == person_id and days[..done].has(other_day) {
        db.days_off.row(key) == day_off
      } else {
        identical(db.days_off.row(key), (old db).days_off.row(key))
      }
    }

    match day_off {
      some(row) => db.days_off.put((day, person_id), row)
      none => db.days_off.remove((day, person_id))
    }
  }
}

fn checked_days(first: Date, last: Date, today: Date) -> List<Date> {
  claim if succeeds {
    every day in result { day >= today }
  }

  if last < first {
    fail calls.invalid("The last day can't come before the first.")
  }

  access.check_plannable(first, today)
  access.check_plannable(last, today)
  if time.days_between(first, last) >= max_days_at_once {
    fail calls.invalid("Choose up to {max_days_at_once} days at a time.")
  }

  first.through(last)
}

pub data CoveredDay { key day: Date, taker: Teammate }

// One person's days off in a row. `open` lists those that they're still on call for.
pub data Absence {
  person: Teammate,
  first: Date,
  last: Date,
  note: Text,
  open: List<Date> = [],
  covered: List<CoveredDay> = [],
  may_cancel: Bool,
}

// The whole team's days off from today on, soonest first.
export query upcoming(user: User, db: State, now: Now) -> List<Absence> {
  var absences = List<Absence>()
  for row in db.days_off.all().from((db.today(now), "")) {
    ((day, id), note) = (row.key(), row.value().note)
    if not team.is_on_team(db, id) { continue }
    if absences.find_last_where(it => it.goes_on_to(day, id, note)) is some(i) {
      absences[i].last = day
    } else {
      may_cancel = access.acts_for(user.id, user.role, id)
      absences.push(Absence {
        person: team.teammate(db, id),
        first: day,
        last: day,
        note,
        may_cancel,
      })
    }
  }

  for edit absence in absences { absence.find_turns(db) }
  absences
}

fn Absence.goes_on_to(self, day: Date, id: Str, note: Str) -> Bool {
  @person.id == id
    and @note == note
    and time.days_between(@last, day) == 1
    and time.days_between(@first, day) < max_days_at_once
}

fn Absence.find_turns(edit self, db: State) {
  for day in @first.through(@last) {
    if schedule.on_call(db, day) == @person.id {
      @open.push(day)
    } else if db.covers.get(day) is some(cover) and cover.owner_id == @person.id {
      @covered.push(CoveredDay { day, taker: team.teammate(db, cover.taker_id) })
    }
  }
}
