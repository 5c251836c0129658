// The morning round, in which the app asks teammates to take the open days.
import tasks
import time { Date }
import server/backend { Tx }
import server/rules
import ../share/days
import ./asks { is_askable }
import ./ledger
import ./morning_mail
import ./schedule
import ./state { database, Round, State }
import ./suggestions
import ./team_clock

// This goes on until the server stops. `jobs.daily` can't follow a zone that changes, and
// `jobs.every` would write to the disk at each look.
pub fn run_each_morning() {
  loop {
    if team_clock.is_round_due(database.state(), Clock.now()) {
      database.change(rules.no_caller(), (db, tx) => run(edit db, edit tx))
    }

    if tasks.sleep(5s) is not :woke { return }
  }
}

// A round is one change, so a crash leaves all of it or none.
fn run(edit db: State, edit tx: Tx) {
  // Nobody who could take today or tomorrow is left unasked.
  claim if team_clock.is_round_due(old db, old tx.now) {
    every key: (Date, Text) {
      if 0 <= time.days_between((old db).today(old tx.now), key.0) <= 1 { not is_askable(db, key) }
    }
  }

  if not team_clock.is_round_due(db, tx.now) { return }  // The zone has just changed.
  today = db.today(tx.now)
  planned = plan(db, today)
  asks.add_all(edit db, edit tx, planned, is_round: true)
  morning_mail.queue(db, edit tx, today, planned)
  db.rounds.insert(today, Round { at: tx.now })

  prove every key: (Date, Text) {
    if 0 <= time.days_between(today, key.0) <= 1 and is_askable(old db, key) { planned.has(key) }
  }

  prove every key: (Date, Text) {
    if is_askable(db, key) { is_askable(old db, key) and not planned.has(key) }
  }
}

// Whom to ask for which day, soonest first.
fn plan(db: State, today: Date) -> List<(Date, Text)> {
  claim every key in result {
    0 <= time.days_between(today, key.0) <= 14 and is_askable(db, key)
  }

  // It has everyone for today and tomorrow, and just one for a later day.
  claim every key: (Date, Text) {
    ahead = time.days_between(today, key.0)
    if 0 <= ahead <= 14 and is_askable(db, key) {
      any chosen in result { chosen == key or (ahead > 1 and chosen.0 == key.0) }
    }
  }

  claim every key in result {
    every other in result {
      other == key or other.0 != key.0 or time.days_between(today, key.0) <= 1
    }
  }

  balances = ledger.balances([], ledger.saved_covers(db))
  waiting = asks.in_banners(db, today)
  var planned = List<(Date, Text)>()
  for done, day in days.of_round(today) {
    invariant every key in planned {
      0 <= time.days_between(today, key.0) < done and is_askable(db, key)
    }

    invariant every key: (Date, Text) {
      ahead = time.days_between(today, key.0)
      if 0 <= ahead < done and is_askable(db, key) {
        any chosen in planned { chosen == key or (ahead > 1 and chosen.0 == key.0) }
      }
    }

    invariant every key in planned {
      every other in planned {
        other == key or other.0 != key.0 or time.days_between(today, key.0) <= 1
      }
    }

    if not schedule.is_open(db, day) { continue }
    if days.is_today_or_tomorrow(day, today) {
      planned += asks.still_possible(db, day)
    } else if next_to_ask(db, day, balances, waiting, planned) is some(id) {
      planned.push((day, id))
    }
  }

  planned
}

// Each ask in someone's banner counts as if they'd taken it, which spreads a trip over the team.
fn next_to_ask(
  db: State,
  day: Date,
  balances: Map<Text, Int>,
  waiting: [(Date, Text)],
  planned: [(Date, Text)],
) -> Text? {
  proved require schedule.is_open(db, day)
  claim if result is some(id) { is_askable(db, (day, id)) }
  claim every other: Text {
    if is_askable(db, (day, other)) {
      result is some(id)
        and (balances.get(id) else 0) + points_asked_of(id, waiting) + points_asked_of(id, planned)
          <= (balances.get(other) else 0)
            + points_asked_of(other, waiting)
            + points_asked_of(other, planned)
    }
  }

  unasked = suggestions.for_day(db, day, balances).filter(row => not row.was_asked)
  prove every row in unasked { is_askable(db, (day, row.person.id)) }
  prove every id: Text {
    if is_askable(db, (day, id)) {
      any row in unasked { row.person.id == id }
    }
  }

  lowest = try unasked.min_by(row => {
    row.balance + points_asked_of(row.person.id, waiting) + points_asked_of(row.person.id, planned)
  })

  lowest.person.id
}

fn points_asked_of(id: Str, keys: [(Date, Text)]) -> Int {
  keys.sum(((day, asked_id)) => if asked_id == id { days.points(day) } else { 0 })
}
