// The longer tests that `State.rules` puts each change to.
import time { Date }
import server/members { Members }
import ../share/days
import ../share/rotation { Rotation }
import ./asks
import ./ledger
import ./names
import ./schedule
import ./state { Entry, Event, Span, State }

// A change doesn't say which accounts it has edited, so this reads them all. It's only one team.
pub fn profiles_match_accounts(db: State, members: Members) -> Bool {
  accounts = members.list().items
  accounts.size == db.profiles.size()
    and accounts.all(account => db.profiles.get(account.id)?.has_left == account.disabled)
}

pub fn nobody_leaves_or_returns(before: State, after: State) -> Bool {
  after.profiles.all_changes(before.profiles, (_, was, now) => {
    was is none or now is none or was?.has_left == now?.has_left
  })
}

// An admin who is added by the server's settings makes their own profile, and is always "Admin".
pub fn makes_no_namesake(before: State, after: State, user_id: Str) -> Bool {
  after.profiles.all_changes(before.profiles, (id, was, now) => {
    name = now?.name else return true
    was?.name == name
      or (was is none and id == user_id and name == "Admin")
      or not names.is_someone_elses(after, id, name)
  })
}

// Orders are never edited or removed, and a new one starts today or later.
pub fn only_adds_order(before: Rotation, after: Rotation, today: Date) -> Bool {
  if after == before { return true }
  newest = after.orders.last() else return false
  after.orders[..after.orders.size - 1] == before.orders and newest.starts >= today
}

// The harm that the rule above is there to prevent.
pub proof fn no_turn_is_lost_or_rewritten(
  before: Rotation,
  after: Rotation,
  today: Date,
  day: Date,
) {
  require only_adds_order(before, after, today)
  claim if day < today { after.turn(day) == before.turn(day) }
  claim if before.turn(day) is not none { after.turn(day) is not none }
}

pub fn newest_order_has_no_leavers(db: State) -> Bool {
  newest = db.rotation.orders.last() else return true
  newest.people.all(id => db.profiles.get(id) is some(profile) and not profile.has_left)
}

pub fn is_taken(before: State, after: State, day: Date, user_id: Str) -> Bool {
  schedule.is_open(before, day)
    and schedule.is_free(before, user_id, day)
    and schedule.on_call(after, day) == user_id
}

pub fn is_needless_cover_removed(before: State, after: State, day: Date) -> Bool {
  not after.covers.has(day) and before.covers.get(day)?.owner_id != after.rotation.turn(day)
}

pub fn covers_match_turns(db: State, today: Date) -> Bool {
  claim result == every day: Date {
    if day >= today and db.covers.row(day) is some(cover) {
      db.rotation.turn(day) == cover.owner_id
    }
  }

  db.covers.all().keys().all(day => {
    day < today or db.covers.get(day)?.owner_id == db.rotation.turn(day)
  })
}

pub fn could_take(db: State, id: Str, day: Date, today: Date) -> Bool {
  day >= today and schedule.is_open(db, day) and schedule.is_free(db, id, day)
}

// It may replace an ask that an earlier release left behind, but not one that's waiting.
pub fn only_adds_asks(before: State, after: State) -> Bool {
  after.rotation == before.rotation
    and after.zone == before.zone
    and after.handover == before.handover
    and after.profiles.all_changes(before.profiles, (_, _, _) => false)
    and after.days_off.all_changes(before.days_off, (_, _, _) => false)
    and after.covers.all_changes(before.covers, (_, _, _) => false)
    and after.asks.all_changes(before.asks, (key, _, _) => not asks.was_asked(before, key.1, key.0))
}

// An earlier release may have left some, which aren't this change's doing.
pub fn leaves_no_lapsed_ask(before: State, after: State) -> Bool {
  claim result == every key: (Date, Text) {
    if asks.has_lapsed(after, key) { asks.has_lapsed(before, key) }
  }

  after.asks.all()
    .keys()
    .all(key => asks.has_lapsed(before, key) or not asks.has_lapsed(after, key))
}

// It's open, and before it was closed or someone else's.
pub fn has_opened(before: State, after: State, day: Date) -> Bool {
  schedule.is_open(after, day)
    and not (schedule.is_open(before, day)
      and schedule.on_call(before, day) == schedule.on_call(after, day))
}

pub fn asks_at_short_notice(before: State, after: State, today: Date) -> Bool {
  claim result == every key: (Date, Text) {
    (day, id) = key
    if 0 <= time.days_between(today, day) <= 1 and has_opened(before, after, day) {
      asks.was_asked(after, id, day) or not schedule.is_free(after, id, day)
    }
  }

  days.today_and_tomorrow(today).all(day => {
    not has_opened(before, after, day) or asks.still_possible(after, day).is_empty()
  })
}

// The mail is written from the entries too.
pub fn has_happened(before: State, after: State, entry: Entry) -> Bool {
  match entry.event {
    :set_order(order) => after.rotation.orders.last() == order
    :set_zone(zone) => after.zone == zone
    :set_handover(hour) => after.handover == hour
    :posted(span) => is_each_day(after, span, is_off: true)
    :withdrew(span) => is_each_day(after, span, is_off: false)
    :asked(day, asker_id, teammate_id) => after.asks.get((day, teammate_id))?.asker_id == asker_id
    :declined(day, asker_id) => {
      before.asks.get((day, entry.actor_id))?.asker_id == asker_id
        and after.days_off.has((day, entry.actor_id))
    }
    :took(day, asker_id) => {
      schedule.on_call(before, day) == asker_id and schedule.on_call(after, day) == entry.actor_id
    }
    :canceled_cover(cover) => {
      before.covers.get(cover.day) == cover and not after.covers.has(cover.day)
    }
    :disabled(id) => has_left(before, id) == false and has_left(after, id) == true
    :enabled(id) => has_left(before, id) == true and has_left(after, id) == false
  }
}

// Returns none for someone who has no profile.
fn has_left(db: State, id: Str) -> Bool? { db.profiles.get(id)?.has_left }

fn is_each_day(db: State, span: Span, is_off: Bool) -> Bool {
  claim result == every day: Date {
    if span.first <= day <= span.last {
      (db.days_off.row((day, span.person_id)) is not none) == is_off
    }
  }

  span.first.through(span.last).all(day => db.days_off.has((day, span.person_id)) == is_off)
}

// An entry about days off or an order has to have changed one of those days, and one about an ask,
// that ask.
pub fn is_news(before: State, after: State, event: Event) -> Bool {
  match event {
    :set_order(order) => before.rotation.is_changed_by(order)
    :posted(span) | :withdrew(span) => changes_a_day(before, after, span)
    :asked(day, _, id) => after.asks.get((day, id)) != before.asks.get((day, id))
    else => not (leaves_schedule(before, after) and nobody_leaves_or_returns(before, after))
  }
}

fn changes_a_day(before: State, after: State, span: Span) -> Bool {
  claim result == any day: Date {
    span.first <= day <= span.last
      and after.days_off.row((day, span.person_id)) != before.days_off.row((day, span.person_id))
  }

  span.first.through(span.last).any(day => {
    after.days_off.get((day, span.person_id)) != before.days_off.get((day, span.person_id))
  })
}

pub fn records_leaving_and_returning(before: State, after: State) -> Bool {
  after.profiles.all_changes(before.profiles, (id, was, now) => {
    match (was?.has_left, now?.has_left) {
      (some(false), some(true)) => adds_entry(before, after, :disabled(id))
      (some(true), some(false)) => adds_entry(before, after, :enabled(id))
      else => true
    }
  })
}

// With `all_changes`, a proof loses sight of the entry once a loop has added others after it.
fn adds_entry(before: State, after: State, event: Event) -> Bool {
  claim result == any id: Text {
    before.history.row(id) is none and after.history.row(id)?.event == event
  }

  newest_first = after.history.all().reversed().keys()
  newest_first.any(id => not before.history.has(id) and after.history.get(id)?.event == event)
}

pub fn leaves_schedule(before: State, after: State) -> Bool {
  after.rotation == before.rotation
    and after.zone == before.zone
    and after.handover == before.handover
    and after.days_off.all_changes(before.days_off, (_, _, _) => false)
    and after.covers.all_changes(before.covers, (_, _, _) => false)
    and after.asks.all_changes(before.asks, (_, _, _) => false)
}

// What the rules are for, in terms of who is on call and not of rows. That never changes for a day
// that's over, no day is left with nobody, and you only get a day by taking it or as your own turn.
pub spec fn does_no_harm(before: State, after: State, today: Date, user_id: Text) -> Bool {
  every day: Date {
    (was, now) = (schedule.on_call(before, day), schedule.on_call(after, day))
    has_new_turn = after.rotation.turn(day) != before.rotation.turn(day)
    now == was
      or (day >= today and now == user_id and schedule.is_open(before, day))
      or (day >= today and has_new_turn and now is not none and now == after.rotation.turn(day))
  }
}

pub spec fn moves_no_day_or_point(before: State, after: State) -> Bool {
  same_days = every day: Date {
    schedule.on_call(after, day) == schedule.on_call(before, day)
  }

  same_days and every id: Text {
    ledger.balance_of(after, id) == ledger.balance_of(before, id)
  }
}

// The date hadn't had a round, and neither it nor any other date that has had one is forgotten.
pub spec fn is_first_round_of(before: State, after: State, today: Date) -> Bool {
  before.rounds.row(today) is none and every date: Date {
    (after.rounds.row(date) is not none) == (date == today or before.rounds.row(date) is not none)
  }
}
