// The schedule as people see it, with the covers laid over the rotation.
import time { Date }
import server/backend { Now, User }
import ../share/days
import ./access
import ./account
import ./ledger
import ./open_days { OpenDay }
import ./schedule
import ./state { State }
import ./team { Teammate }

// `on_call` is none before the rotation starts.
pub data Day { key date: Date, on_call: Teammate?, covering_for: Teammate?, is_open: Bool }

spec fn is_accurate(shown: Day, db: State) -> Bool {
  shown.on_call?.id == schedule.on_call(db, shown.date)
    and shown.covering_for?.id == db.covers.row(shown.date)?.owner_id
    and shown.is_open == schedule.is_open(db, shown.date)
}

fn day_on(db: State, date: Date) -> Day {
  claim result.date == date and is_accurate(result, db)

  Day {
    date,
    on_call: schedule.on_call(db, date).map(id => team.teammate(db, id)),
    covering_for: db.covers.get(date).map(cover => team.teammate(db, cover.owner_id)),
    is_open: schedule.is_open(db, date),
  }
}

pub type WeeksAhead = Int where -5_000 <= it <= 5_000

const weeks_shown = 5

// Starts on a Monday, which for 0 is this week's.
export query weeks(_user: User, db: State, now: Now, ahead: WeeksAhead) -> List<Day> {
  claim succeeds and result.size == weeks_shown * 7
  claim succeeds and every i, shown in result {
    time.days_between(db.today(now).monday(), shown.date) == ahead * 7 + i
      and is_accurate(shown, db)
  }

  first = days.plus(db.today(now).monday(), ahead * 7)
  first.through(days.plus(first, weeks_shown * 7 - 1)).map(date => day_on(db, date))
}

// `others_off` names those who have the day off, apart from the person on call.
pub data DayDetail { day: Day, others_off: List<Text>, open: OpenDay?, may_post: Bool }

export query detail(user: User, db: State, now: Now, date: Date) -> DayDetail {
  claim succeeds and result.day.date == date and is_accurate(result.day, db)
  claim succeeds
    and (result.open is not none)
      == (days.is_in_coming_year(date, db.today(now)) and schedule.is_open(db, date))
  claim if succeeds and result.open is some(shown) {
    shown.day == date and open_days.is_accurate(shown, db, user)
  }

  (day, today) = (day_on(db, date), db.today(now))
  holder_id = schedule.on_call(db, date)
  is_plannable = today <= date <= days.last_plannable(today)
  others_off = db.days_off.all().under(date).keys().filter(((_, id)) => {
    id != holder_id and db.profiles.has(id)  // Days off outlast an invitation that's deleted.
  })

  DayDetail {
    day,
    others_off: others_off.map(((_, id)) => account.name_of(db, id)),
    open: if is_plannable and day.is_open {
      open_days.describe(db, user, [date]).first()
    } else {
      none
    },
    may_post: is_plannable and holder_id is some(id) and access.acts_for(user.id, user.role, id),
  }
}

export query days_on_call(_user: User, db: State, now: Now, person_id: Text) -> List<Date> {
  schedule.days_ahead(db, person_id, db.today(now))
}

// `my_next` is the user's first day after today. `leavers` names those who have left, but still
// have turns in the latest order.
pub data Summary {
  today: Day,
  tomorrow: Day,
  my_next: Day?,
  my_balance: Int,
  has_order: Bool,
  leavers: List<Text>,
}

export query summary(user: User, db: State, now: Now) -> Summary {
  claim succeeds and result.my_balance == ledger.balance_of(db, user.id)
  claim succeeds and result.today.date == db.today(now) and is_accurate(result.today, db)
  claim succeeds
    and time.days_between(db.today(now), result.tomorrow.date) == 1
    and is_accurate(result.tomorrow, db)

  // Nobody misses a day because they were told that their next one is later.
  claim if succeeds and result.my_next is some(next) {
    next.date > db.today(now) and next.on_call?.id == user.id and is_accurate(next, db)
  }

  claim succeeds and every day: Date {
    if days.is_in_coming_year(day, db.today(now)) and schedule.on_call(db, day) == user.id {
      day == db.today(now) or (result.my_next is some(next) and next.date <= day)
    }
  }

  today = db.today(now)
  latest = db.rotation.orders.last()?.people else []
  Summary {
    today: day_on(db, today),
    tomorrow: day_on(db, days.plus(today, 1)),
    my_next: next_day(db, user.id, today).map(date => day_on(db, date)),
    my_balance: ledger.current_balances(db).get(user.id) else 0,
    has_order: not db.rotation.orders.is_empty(),
    leavers: latest.filter(id => not team.is_on_team(db, id)).map(id => account.name_of(db, id)),
  }
}

fn next_day(db: State, id: Str, today: Date) -> Date? {
  claim if result is some(next) { next > today and schedule.on_call(db, next) == id }
  claim every day: Date {
    if day > today and days.is_in_coming_year(day, today) and schedule.on_call(db, day) == id {
      result is some(next) and next <= day
    }
  }

  today.through(days.last_plannable(today))
    .first_where(day => day > today and schedule.on_call(db, day) == id)
}
