// Everyone's balance of favors. It's worked out from the covers each time, and never saved, so the
// two can't disagree.
import ../share/days
import ./state { Cover, State }

// What the brief says a balance is. It's negative for someone who owes.
pub spec fn balance_by_the_brief(covers: [Cover], id: Text) -> Int {
  covers.sum(cover => if cover.taker_id == id { days.points(cover.day) } else { 0 })
    - covers.sum(cover => if cover.owner_id == id { days.points(cover.day) } else { 0 })
}

// The one figure that every screen has to show for someone.
pub spec fn balance_of(db: State, id: Text) -> Int {
  db.covers.entries().sum(entry => gain(entry.1, id))
}

spec fn gain(cover: Cover, id: Text) -> Int {
  if id == cover.taker_id { return days.points(cover.day) }
  if id == cover.owner_id { -days.points(cover.day) } else { 0 }
}

// Anyone whom it leaves out has a balance of zero, since no cover names them.
pub fn current_balances(db: State) -> Map<Text, Int> {
  claim every id: Text { (result.get(id) else 0) == balance_of(db, id) }

  balances(always_listed: [], covers: saved_covers(db))
}

pub fn saved_covers(db: State) -> List<Cover> {
  claim every id: Text { balance_by_the_brief(result, id) == balance_of(db, id) }

  db.covers.all().values()
}

// The result has everyone in `always_listed`, even at zero, and anyone else that a cover names.
pub fn balances(always_listed: [Text], covers: [Cover]) -> Map<Text, Int> {
  claim result.values().sum() == 0
  claim every id: Text { (result.get(id) else 0) == balance_by_the_brief(covers, id) }
  claim every id in always_listed { result.has(id) }

  var totals = Map<Text, Int>()
  for person in always_listed {
    invariant every _, total in totals { total == 0 }

    totals[person] = 0
  }

  for done, cover in covers {
    invariant every id: Text {
      (totals.get(id) else 0) == balance_by_the_brief(covers[..done], id)
    }

    points = days.points(cover.day)
    totals.get_or_insert(cover.taker_id, 0) += points
    totals.get_or_insert(cover.owner_id, 0) -= points
  }

  totals
}
