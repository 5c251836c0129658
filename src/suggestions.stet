// Whom to ask to take a day.
import time { Date }
import unicode
import ./asks
import ./rules/row_rules { is_valid }
import ./schedule { is_free }
import ./state { State }
import ./team { Teammate }

// `is_back_to_back` means that they're on call the day before or the day after.
pub data Suggestion { person: Teammate, balance: Int, is_back_to_back: Bool, was_asked: Bool }

pub fn for_day(db: State, day: Date, balances: Map<Text, Int>) -> List<Suggestion> {
  claim every id: Text {
    is_free(db, id, day) == (any row in result { row.person.id == id })
  }

  claim if is_valid(db) { result.all_distinct(row => row.person.id) }
  claim every row in result { row.balance == (balances.get(row.person.id) else 0) }
  claim every row in result { row.was_asked == asks.was_asked(db, row.person.id, day) }
  claim every i in 1..result.size { result[i - 1].balance <= result[i].balance }

  // Nobody is suggested for a day that they have off.
  claim every row in result { db.days_off.row((day, row.person.id)) is none }

  order = db.rotation.order_on(day) else return []
  free = order.people.filter(id => is_free(db, id, day))
  rows = free.map(id => suggestion(db, day, id, balances.get(id) else 0))
  prove every i, id in free { rows[i].person.id == id }
  ranked(rows)
}

fn ranked(rows: [Suggestion]) -> List<Suggestion> {
  claim is_permutation(result, rows)
  claim every i in 1..result.size { result[i - 1].balance <= result[i].balance }

  // Sorts are stable, so the first one settles the second's ties.
  by_rest_and_name = rows.sorted_by(row => (row.is_back_to_back, unicode.lower(row.person.name)))
  by_rest_and_name.sorted_by(row => row.balance)
}

fn suggestion(db: State, day: Date, id: Text, balance: Int) -> Suggestion {
  claim result.person.id == id and result.balance == balance
  claim result.was_asked == asks.was_asked(db, id, day)

  is_back_to_back =
    [-1, 1].any(step => day.plus_days(step) is some(near) and schedule.on_call(db, near) == id)
  Suggestion {
    person: team.teammate(db, id),
    balance,
    is_back_to_back,
    was_asked: asks.was_asked(db, id, day),
  }
}
