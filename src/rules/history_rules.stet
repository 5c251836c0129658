// What the history has to say, and what it may not. All of this is rule 12.
import time { Date }
import server/saved_state { Tx }
import ../schedule
import ../state { app_id, Entry, Event, Span, State }
import ./people_rules { nobody_leaves_or_returns }
import ./row_rules { is_valid }

pub fn check(before: State, after: State, edit tx: Tx, is_round: Bool) {
  kept_apps_name = tx.keeps_rule(
    "only a round acts in the app's name",
    is_round or after.history.all_new_values(before.history, it => it.actor_id, id => id != app_id),
  )
  proved require kept_apps_name

  kept_old_entries = tx.keeps_rule(
    "the history is only added to, in your own name",
    only_adds_entries_by(before, after, tx.user_id),
  )
  proved require kept_old_entries

  // `keeps_rule` would need a proof from any rows at all, and this one starts from valid ones.
  is_truthful = new_entries_are_true(before, after, tx.now)
  tx.guard_rule("a new entry in the history is true", is_truthful)
  if not tx.skips_proof {
    proved require if is_valid(before) { is_truthful }
  }

  kept_changes = tx.keeps_rule(
    "a change to the schedule adds to the history",
    after.history.size() > before.history.size() or leaves_schedule(before, after),
  )
  proved require kept_changes

  kept_quiet = tx.keeps_rule(
    "nothing is recorded unless something has changed",
    new_entries_are_news(before, after),
  )
  proved require kept_quiet

  kept_disablings = tx.keeps_rule(
    "each disabling and enabling is in the history",
    records_leaving_and_returning(before, after),
  )
  proved require kept_disablings
}

fn only_adds_entries_by(before: State, after: State, user_id: Str) -> Bool {
  after.history.all_changes(before.history, (_, old_entry, new_entry) => {
    old_entry is none and new_entry?.actor_id == user_id
  })
}

fn new_entries_are_true(before: State, after: State, now: Moment) -> Bool {
  after.history.all_changes(before.history, (_, _, new_entry) => {
    entry = new_entry else return true
    entry.at == now and has_happened(before, after, entry)
  })
}

// The mail is written from the entries too.
fn has_happened(before: State, after: State, entry: Entry) -> Bool {
  match entry.event {
    :set_order(order) => after.rotation.orders.last() == order
    :set_zone(zone) => after.zone == zone
    :set_handover(hour) => after.handover == hour
    :posted(span) => is_each_day(after, span, is_off: true)
    :withdrew(span) => is_each_day(after, span, is_off: false)
    :asked(day, holder_id, teammate_id) => after.asks.get((day, teammate_id))?.asker_id == holder_id
    :declined(day, holder_id) => {
      before.asks.get((day, entry.actor_id))?.asker_id == holder_id
        and after.days_off.has((day, entry.actor_id))
    }
    :took(day, holder_id) => {
      schedule.on_call(before, day) == holder_id and schedule.on_call(after, day) == entry.actor_id
    }
    :canceled_cover(cover) => {
      before.covers.get(cover.day) == cover and not after.covers.has(cover.day)
    }
    :disabled(id) => has_left(before, id) == false and has_left(after, id) == true
    :enabled(id) => has_left(before, id) == true and has_left(after, id) == false
  }
}

// Returns none for someone who has no profile.
fn has_left(db: State, id: Str) -> Bool? { db.profiles.get(id)?.has_left }

fn is_each_day(db: State, span: Span, is_off: Bool) -> Bool {
  claim result == every day: Date {
    if span.first <= day <= span.last {
      (db.days_off.row((day, span.person_id)) is not none) == is_off
    }
  }

  span.first.through(span.last).all(day => db.days_off.has((day, span.person_id)) == is_off)
}

pub fn leaves_schedule(before: State, after: State) -> Bool {
  after.rotation == before.rotation
    and after.zone == before.zone
    and after.handover == before.handover
    and after.days_off.all_changes(before.days_off, (_, _, _) => false)
    and after.covers.all_changes(before.covers, (_, _, _) => false)
    and after.asks.all_changes(before.asks, (_, _, _) => false)
}

fn new_entries_are_news(before: State, after: State) -> Bool {
  after.history.all_changes(before.history, (_, _, new_entry) => {
    entry = new_entry else return true
    is_news(before, after, entry.event)
  })
}

// An entry about days off or an order has to have changed one of those days, and one about an ask,
// that ask.
fn is_news(before: State, after: State, event: Event) -> Bool {
  match event {
    :set_order(order) => before.rotation.is_changed_by(order)
    :posted(span) | :withdrew(span) => changes_a_day(before, after, span)
    :asked(day, _, id) => after.asks.get((day, id)) != before.asks.get((day, id))
    else => not (leaves_schedule(before, after) and nobody_leaves_or_returns(before, after))
  }
}

fn changes_a_day(before: State, after: State, span: Span) -> Bool {
  claim result == any day: Date {
    span.first <= day <= span.last
      and after.days_off.row((day, span.person_id)) != before.days_off.row((day, span.person_id))
  }

  span.first.through(span.last).any(day => {
    after.days_off.get((day, span.person_id)) != before.days_off.get((day, span.person_id))
  })
}

fn records_leaving_and_returning(before: State, after: State) -> Bool {
  after.profiles.all_changes(before.profiles, (id, was, now) => {
    match (was?.has_left, now?.has_left) {
      (some(false), some(true)) => adds_entry(before, after, :disabled(id))
      (some(true), some(false)) => adds_entry(before, after, :enabled(id))
      else => true
    }
  })
}

// With `all_changes`, a proof loses sight of the entry once a loop has added others after it.
fn adds_entry(before: State, after: State, event: Event) -> Bool {
  claim result == any id: Text {
    before.history.row(id) is none and after.history.row(id)?.event == event
  }

  newest_first = after.history.all().reversed().keys()
  newest_first.any(id => not before.history.has(id) and after.history.get(id)?.event == event)
}
