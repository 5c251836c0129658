// What the morning round may do, and when. All of this is rule 1.
import time { Date }
import server/saved_state { Tx }
import ../asks
import ../state { app_id, State }
import ../team_clock

pub fn check(before: State, after: State, edit tx: Tx, today: Date, is_round: Bool) {
  kept_timing = tx.keeps_rule(
    "a day gets one round, from 8:00 or a later handover",
    adds_only_due_round(before, after, today, tx.now),
  )
  proved require kept_timing

  kept_scope = tx.keeps_rule("a round only asks", not is_round or only_adds_asks(before, after))
  proved require kept_scope

  kept_maker = tx.keeps_rule("only the app makes a round", not is_round or tx.user_id == app_id)
  proved require kept_maker

  if not tx.skips_proof {
    proved require not is_round or is_first_round_of(before, after, today)
  }
}

pub fn makes_round(before: State, after: State) -> Bool {
  not after.rounds.all_changes(before.rounds, (_, _, _) => false)
}

fn adds_only_due_round(before: State, after: State, today: Date, now: Moment) -> Bool {
  after.rounds.all_changes(before.rounds, (date, _, _) => {
    date == today and team_clock.is_round_due(before, now)
  })
}

// It may replace an ask that an earlier release left behind, but not one that's waiting.
fn only_adds_asks(before: State, after: State) -> Bool {
  after.rotation == before.rotation
    and after.zone == before.zone
    and after.handover == before.handover
    and after.profiles.all_changes(before.profiles, (_, _, _) => false)
    and after.days_off.all_changes(before.days_off, (_, _, _) => false)
    and after.covers.all_changes(before.covers, (_, _, _) => false)
    and after.asks.all_changes(
      before.asks,
      ((day, id), _, _) => not asks.was_asked(before, id, day),
    )
}

// The date hadn't had a round, and neither it nor any other date that has had one is forgotten.
spec fn is_first_round_of(before: State, after: State, today: Date) -> Bool {
  before.rounds.row(today) is none and every date: Date {
    (after.rounds.row(date) is not none) == (date == today or before.rounds.row(date) is not none)
  }
}
