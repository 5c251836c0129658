// The days that are waiting for someone to take them.
import time { Date }
import server/backend { Now, User }
import ../share/days
import ./access
import ./ledger
import ./schedule
import ./state { State }
import ./suggestions { Suggestion }
import ./team { Teammate }

// `may_manage` says whether the viewer may ask teammates to take it, and withdraw it.
pub data OpenDay {
  key day: Date,
  asker: Teammate,
  note: Text,
  free: List<Suggestion>,
  may_take: Bool,
  may_manage: Bool,
}

// `total` also counts those beyond the limit that was asked for.
pub data OpenDays { soonest: List<OpenDay>, total: Size }

export query list(user: User, db: State, now: Now, limit: Size) -> OpenDays {
  today = db.today(now)
  var open = today.through(days.last_plannable(today)).filter(day => schedule.is_open(db, day))
  total = open.size
  open.truncate(limit)
  OpenDays { soonest: describe(db, user, open), total }
}

pub fn describe(db: State, user: User, open: [Date]) -> List<OpenDay> {
  balances = ledger.balances([], ledger.saved_covers(db))
  open.map(day => {
    asker_id = schedule.on_call(db, day) else panic("someone is on call on an open day")
    OpenDay {
      day,
      asker: team.teammate(db, asker_id),
      note: db.days_off.get((day, asker_id))?.note else "",
      free: suggestions.for_day(db, day, balances),
      may_take: schedule.is_free(db, user.id, day),
      may_manage: access.acts_for(user.id, user.role, asker_id) and team.is_on_team(db, asker_id),
    }
  })
}
