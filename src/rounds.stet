// The morning round, in which the app asks teammates to take the open days.
import tasks
import time { Date }
import server/backend { Tx }
import server/rules
import ../share/days
import ./asks { is_askable }
import ./ledger
import ./morning_mail
import ./schedule
import ./state { AskKey, database, Round, State }
import ./suggestions
import ./team_clock

// This goes on until the server stops. `jobs.daily` can't follow a zone that changes, and
// `jobs.every` would write to the disk at each look.
pub fn run_each_morning() {
  loop {
    if team_clock.is_round_due(database.state(), Clock.now()) {
      database.change(rules.no_caller(), (db, tx) => run(edit db, edit tx))
    }

    if tasks.sleep(5s) is not :woke { return }
  }
}

// A round is one change, so a crash leaves all of it or none.
fn run(edit db: State, edit tx: Tx) {
  // Nobody who could take today or tomorrow is left unasked.
  claim if team_clock.is_round_due(old db, old tx.now) {
    every key: AskKey {
      (day, _) = key
      if 0 <= time.days_between((old db).today(old tx.now), day) <= 1 { not is_askable(db, key) }
    }
  }

  if not team_clock.is_round_due(db, tx.now) { return }  // The zone has just changed.
  today = db.today(tx.now)
  planned = plan(db, today)
  asks.add_all(edit db, edit tx, planned)
  morning_mail.queue(db, edit tx, today, planned)
  db.rounds.insert(today, Round { at: tx.now })

  prove every key: AskKey {
    (day, _) = key
    if 0 <= time.days_between(today, day) <= 1 and is_askable(old db, key) { planned.has(key) }
  }

  prove every key: AskKey {
    if is_askable(db, key) { is_askable(old db, key) and not planned.has(key) }
  }
}

// Whom to ask for which day, soonest first.
fn plan(db: State, today: Date) -> List<AskKey> {
  claim every (day, id) in result {
    0 <= time.days_between(today, day) <= 14 and is_askable(db, (day, id))
  }

  // It has everyone for today and tomorrow, and just one for a later day.
  claim every key: AskKey {
    (day, _) = key
    if 0 <= time.days_between(today, day) <= 14 and is_askable(db, key) {
      has_it_or_another(result, key, today)
    }
  }

  claim has_one_per_later_day(result, today)

  balances = ledger.current_balances(db)
  waiting = asks.in_banners(db, today)
  var planned = List<AskKey>()
  for done, day in days.of_round(today) {
    invariant every (earlier, id) in planned {
      0 <= time.days_between(today, earlier) < done and is_askable(db, (earlier, id))
    }

    invariant every key: AskKey {
      (earlier, _) = key
      if 0 <= time.days_between(today, earlier) < done and is_askable(db, key) {
        has_it_or_another(planned, key, today)
      }
    }

    invariant has_one_per_later_day(planned, today)

    if not schedule.is_open(db, day) { continue }
    if days.is_today_or_tomorrow(day, today) {
      planned += asks.still_possible(db, day)
    } else if next_to_ask(db, day, balances, waiting, planned) is some(id) {
      planned.push((day, id))
    }
  }

  planned
}

// After tomorrow, an ask of anyone else for that day will do.
spec fn has_it_or_another(planned: [AskKey], key: AskKey, today: Date) -> Bool {
  (day, id) = key
  any (chosen_day, chosen_id) in planned {
    chosen_day == day and (chosen_id == id or time.days_between(today, day) > 1)
  }
}

spec fn has_one_per_later_day(planned: [AskKey], today: Date) -> Bool {
  every (day, id) in planned {
    every (other_day, other_id) in planned {
      other_day != day or other_id == id or time.days_between(today, day) <= 1
    }
  }
}

// Each ask in someone's banner counts as if they'd taken it, which spreads a trip over the team.
fn next_to_ask(
  db: State,
  day: Date,
  balances: Map<Text, Int>,
  waiting: [AskKey],
  planned: [AskKey],
) -> Text? {
  proved require schedule.is_open(db, day)
  claim if result is some(id) { is_askable(db, (day, id)) }
  claim every other: Text {
    if is_askable(db, (day, other)) {
      result is some(id)
        and (balances.get(id) else 0) + points_asked_of(id, waiting) + points_asked_of(id, planned)
          <= (balances.get(other) else 0)
            + points_asked_of(other, waiting)
            + points_asked_of(other, planned)
    }
  }

  unasked = suggestions.for_day(db, day, balances).filter(row => not row.was_asked)
  prove every row in unasked { is_askable(db, (day, row.person.id)) }
  prove every id: Text {
    if is_askable(db, (day, id)) {
      any row in unasked { row.person.id == id }
    }
  }

  lowest = try unasked.min_by(row => {
    row.balance + points_asked_of(row.person.id, waiting) + points_asked_of(row.person.id, planned)
  })

  lowest.person.id
}

fn points_asked_of(id: Str, keys: [AskKey]) -> Int {
  keys.sum(((day, asked_id)) => if asked_id == id { days.points(day) } else { 0 })
}
