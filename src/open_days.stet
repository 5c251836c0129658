// The days that are waiting for someone to take them.
import time { Date }
import server/backend { Now, User }
import ../share/days
import ./access
import ./ledger
import ./roles { Role }
import ./rules/row_rules { is_valid }
import ./schedule
import ./state { State }
import ./suggestions { Suggestion }
import ./team { Teammate }

// `asker` is the day's holder. Each `may_` field says what the viewer may do.
pub data OpenDay {
  key day: Date,
  asker: Teammate,
  note: Text,
  free: List<Suggestion>,
  may_take: Bool,
  may_ask: Bool,
  may_withdraw: Bool,
}

// `total` also counts those beyond the limit that was asked for.
pub data OpenDays { soonest: List<OpenDay>, total: Size }

export query list(user: User, db: State, now: Now, limit: Size) -> OpenDays {
  spec every_open_day = coming(db, db.today(now))
  claim succeeds and result.total == every_open_day.size
  claim succeeds and result.soonest.size == min(limit, result.total)
  claim succeeds and every i, shown in result.soonest {
    shown.day == every_open_day[i] and is_accurate(shown, db, user)
  }

  var open = coming(db, db.today(now))
  total = open.size
  open.truncate(limit)
  OpenDays { soonest: describe(db, user, open), total }
}

fn coming(db: State, today: Date) -> List<Date> {
  claim every day: Date {
    result.has(day) == (days.is_in_coming_year(day, today) and schedule.is_open(db, day))
  }

  claim every i in 1..result.size { result[i - 1] < result[i] }

  today.through(days.last_plannable(today)).filter(day => schedule.is_open(db, day))
}

// It names the person on call, and lists each free teammate once, starting with whoever owes most.
pub spec fn is_accurate(shown: OpenDay, db: State, viewer: User) -> Bool {
  OpenDay { day, asker: holder, free, may_take, may_ask, may_withdraw, .. } = shown
  schedule.on_call(db, day) == holder.id
    and may_take == schedule.is_free(db, viewer.id, day)
    and may_ask == (viewer.id == holder.id or viewer.role >= Role.lead.rank())
    and may_withdraw == (may_ask and db.profiles.row(holder.id)?.has_left == false)
    and (every id: Text {
      schedule.is_free(db, id, day) == (any row in free { row.person.id == id })
    })
    and (if is_valid(db) { free.all_distinct(row => row.person.id) })
    and (every row in free { row.balance == ledger.balance_of(db, row.person.id) })
    and (every i in 1..free.size { free[i - 1].balance <= free[i].balance })
}

pub fn describe(db: State, user: User, open: [Date]) -> List<OpenDay> {
  claim result.size == open.size
  claim every i, shown in result { shown.day == open[i] and is_accurate(shown, db, user) }

  balances = ledger.current_balances(db)
  open.map(day => {
    holder_id = schedule.on_call(db, day) else panic("someone is on call on an open day")
    may_ask = access.acts_for(user.id, user.role, holder_id)
    OpenDay {
      day,
      asker: team.teammate(db, holder_id),
      note: db.days_off.get((day, holder_id))?.note else "",
      free: suggestions.for_day(db, day, balances),
      may_take: schedule.is_free(db, user.id, day),
      may_ask,
      may_withdraw: may_ask and team.is_on_team(db, holder_id),
    }
  })
}
