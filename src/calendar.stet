// The schedule as people see it, with the covers laid over the rotation.
import time { Date }
import server/backend { Now, User }
import ../share/days
import ./ledger
import ./schedule
import ./state { State }
import ./team { Teammate }

// `on_call` is none before the rotation starts.
pub data Day { key date: Date, on_call: Teammate?, covering_for: Teammate?, is_open: Bool }

fn day_on(db: State, date: Date) -> Day {
  Day {
    date,
    on_call: schedule.on_call(db, date).map(id => team.teammate(db, id)),
    covering_for: db.covers.get(date).map(cover => team.teammate(db, cover.owner_id)),
    is_open: schedule.is_open(db, date),
  }
}

pub type WeeksAhead = Int where -5_000 <= it <= 5_000

const weeks_shown = 5

// Starts on a Monday, which for 0 is this week's.
export query weeks(_user: User, db: State, now: Now, ahead: WeeksAhead) -> List<Day> {
  first = days.plus(db.today(now).monday(), ahead * 7)
  first.through(days.plus(first, weeks_shown * 7 - 1)).map(date => day_on(db, date))
}

pub data Summary { today: Day, tomorrow: Day, my_next: Day?, my_balance: Int, has_order: Bool }

export query summary(user: User, db: State, now: Now) -> Summary {
  today = db.today(now)
  year = today.through(days.last_plannable(today))
  my_next = year.first_where(date => schedule.on_call(db, date) == user.id)
  Summary {
    today: day_on(db, today),
    tomorrow: day_on(db, days.plus(today, 1)),
    my_next: my_next.map(date => day_on(db, date)),
    my_balance: ledger.balances([], db.covers.all().values()).get(user.id) else 0,
    has_order: not db.rotation.orders.is_empty(),
  }
}
