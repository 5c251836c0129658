// Who may be asked to take a day, by whom, and who has to be.
import time { Date }
import server/saved_state { Tx }
import ../../share/days
import ../asks
import ../schedule
import ../state { AskKey, State }
import ./row_rules { is_valid }

pub fn check(before: State, after: State, edit tx: Tx, today: Date, is_lead: Bool, is_round: Bool) {
  // Rule 12, on acting in another's name.
  kept_authority = tx.keeps_rule(
    "only you, a lead or a round can ask for you",
    is_round or is_lead or asks_only_for(before, after, tx.user_id),
  )
  proved require kept_authority

  kept_senders =
    tx.keeps_rule("a new ask names who really asked", are_sent_by(before, after, tx.user_id))
  proved require kept_senders

  // Rule 15. `keeps_rule` would need a proof from any rows at all, so the two that are proved from
  // valid ones use `guard_rule`, and have their proofs last.
  has_no_lapsed_ask = leaves_no_lapsed_ask(before, after)
  tx.guard_rule("an ask ends when its day closes or changes hands", has_no_lapsed_ask)

  kept_teammates = tx.keeps_rule(
    "only a free teammate is asked, for an open day",
    after.asks.all_changes(before.asks, ((day, id), _, new_ask) => {
      new_ask is none or could_take(after, id, day, today)
    }),
  )
  proved require kept_teammates

  is_everyone_asked = asks_at_short_notice(before, after, today)
  tx.guard_rule("whatever opens today or tomorrow asks everyone who is free", is_everyone_asked)

  if not tx.skips_proof {
    proved require if is_valid(before) { has_no_lapsed_ask }
    proved require if is_valid(before) { is_everyone_asked }
  }
}

fn asks_only_for(before: State, after: State, holder_id: Str) -> Bool {
  after.asks.all_new_values(before.asks, ask => ask.asker_id, id => id == holder_id)
}

fn are_sent_by(before: State, after: State, user_id: Str) -> Bool {
  after.asks.all_changes(before.asks, (_, _, new_ask) => {
    ask = new_ask else return true
    ask.sender_id == user_id
  })
}

// An earlier release may have left some, which aren't this change's doing.
fn leaves_no_lapsed_ask(before: State, after: State) -> Bool {
  claim result == every key: AskKey {
    if asks.has_lapsed(after, key) { asks.has_lapsed(before, key) }
  }

  after.asks.all()
    .keys()
    .all(key => asks.has_lapsed(before, key) or not asks.has_lapsed(after, key))
}

fn could_take(db: State, id: Str, day: Date, today: Date) -> Bool {
  day >= today and schedule.is_open(db, day) and schedule.is_free(db, id, day)
}

fn asks_at_short_notice(before: State, after: State, today: Date) -> Bool {
  claim result == every key: AskKey {
    (day, id) = key
    if 0 <= time.days_between(today, day) <= 1 and has_opened(before, after, day) {
      asks.was_asked(after, id, day) or not schedule.is_free(after, id, day)
    }
  }

  days.today_and_tomorrow(today).all(day => {
    not has_opened(before, after, day) or asks.still_possible(after, day).is_empty()
  })
}

// It's open, and before it was closed or someone else's.
fn has_opened(before: State, after: State, day: Date) -> Bool {
  schedule.is_open(after, day)
    and not (schedule.is_open(before, day)
      and schedule.on_call(before, day) == schedule.on_call(after, day))
}
