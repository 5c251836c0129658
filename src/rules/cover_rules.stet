// How days off and covers may change, and so what moves a day or a point.
import time { Date }
import server/saved_state { Tx }
import ../ledger
import ../schedule
import ../state { State }
import ./people_rules
import ./row_rules { is_valid }

// Rule 9.
pub fn check_days_off(before: State, after: State, edit tx: Tx, is_lead: Bool) {
  kept_authority = tx.keeps_rule(
    "only you or a lead can change your days off",
    is_lead or after.days_off.all_changes(before.days_off, ((_, id), _, _) => id == tx.user_id),
  )
  proved require kept_authority

  kept_leavers =
    tx.keeps_rule("nobody changes a leaver's days off", leaves_leavers_days_off(before, after))
  proved require kept_leavers
}

fn leaves_leavers_days_off(before: State, after: State) -> Bool {
  after.days_off.all_changes(before.days_off, ((_, id), _, _) => {
    before.profiles.get(id)?.has_left == false
  })
}

// Rule 11. Balances are worked out from the covers, so what leaves those moves no point.
pub fn check_points(before: State, after: State, edit tx: Tx, is_round: Bool) {
  has_same_turns_and_covers = after.rotation == before.rotation
    and after.covers.all_changes(before.covers, (_, _, _) => false)
  nobody_left_or_returned = people_rules.nobody_leaves_or_returns(before, after)

  kept_by_disabling = tx.keeps_rule(
    "disabling or enabling someone leaves the order and the covers",
    nobody_left_or_returned or has_same_turns_and_covers,
  )
  proved require kept_by_disabling

  kept_by_handover = tx.keeps_rule(
    "a new handover leaves the order and the covers",
    after.handover == before.handover or has_same_turns_and_covers,
  )
  proved require kept_by_handover

  if not tx.skips_proof {
    proved require nobody_left_or_returned or moves_no_day_or_point(before, after)
    proved require after.handover == before.handover or moves_no_day_or_point(before, after)
    proved require not is_round or moves_no_day_or_point(before, after)
  }
}

spec fn moves_no_day_or_point(before: State, after: State) -> Bool {
  same_days = every day: Date {
    schedule.on_call(after, day) == schedule.on_call(before, day)
  }

  same_days and every id: Text {
    ledger.balance_of(after, id) == ledger.balance_of(before, id)
  }
}

pub fn check_covers(before: State, after: State, edit tx: Tx, today: Date, is_lead: Bool) {
  // Rule 10.
  kept_takers = tx.keeps_rule(
    "a cover changes only if a free teammate takes the open day, or its turn moves",
    after.covers.all_changes(before.covers, (day, _, _) => {
      (day >= today and is_taken(before, after, day, tx.user_id))
        or (day > today and is_lead and is_needless_cover_removed(before, after, day))
    }),
  )
  proved require kept_takers

  // Rule 11.
  kept_debtors = tx.keeps_rule(
    "a cover is owed by the person whose turn it is",
    new_covers_match_turns(before, after),
  )
  proved require kept_debtors

  kept_no_strays = tx.keeps_rule(
    "a new order leaves no cover on a turn that has moved",
    after.rotation == before.rotation or covers_match_turns(after, today),
  )
  proved require kept_no_strays

  // Rules 6 and 10.
  if not tx.skips_proof {
    proved require if is_valid(before) { does_no_harm(before, after, today, tx.user_id) }
  }
}

fn is_taken(before: State, after: State, day: Date, user_id: Str) -> Bool {
  schedule.is_open(before, day)
    and schedule.is_free(before, user_id, day)
    and schedule.on_call(after, day) == user_id
}

fn is_needless_cover_removed(before: State, after: State, day: Date) -> Bool {
  not after.covers.has(day) and before.covers.get(day)?.owner_id != after.rotation.turn(day)
}

fn new_covers_match_turns(before: State, after: State) -> Bool {
  after.covers.all_changes(before.covers, (day, _, new_cover) => {
    cover = new_cover else return true
    cover.day == day and after.rotation.turn(day) == cover.owner_id
  })
}

fn covers_match_turns(db: State, today: Date) -> Bool {
  claim result == every day: Date {
    if day >= today and db.covers.row(day) is some(cover) {
      db.rotation.turn(day) == cover.owner_id
    }
  }

  db.covers.all().keys().all(day => {
    day < today or db.covers.get(day)?.owner_id == db.rotation.turn(day)
  })
}

// What the rules are for, in terms of who is on call and not of rows. That never changes for a day
// that's over, no day is left with nobody, and you only get a day by taking it or as your own turn.
spec fn does_no_harm(before: State, after: State, today: Date, user_id: Text) -> Bool {
  every day: Date {
    (was, now) = (schedule.on_call(before, day), schedule.on_call(after, day))
    has_new_turn = after.rotation.turn(day) != before.rotation.turn(day)
    now == was
      or (day >= today and now == user_id and schedule.is_open(before, day))
      or (day >= today and has_new_turn and now is not none and now == after.rotation.turn(day))
  }
}
