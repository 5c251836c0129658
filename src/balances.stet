// Everyone's balance, and the covers that it comes from.
import time { Date }
import server/backend { User }
import ../share/days
import ./ledger
import ./state { Cover, State }
import ./team { Teammate }

// `covered` counts the days that they've taken from others, and `was_covered` the reverse.
pub data Standing { person: Teammate, balance: Int, covered: Int, was_covered: Int }

export query standings(_user: User, db: State) -> List<Standing> {
  claim succeeds and result.sum(row => row.balance) == 0
  claim succeeds and every row in result { row.balance == ledger.balance_of(db, row.person.id) }
  claim succeeds and every i in 1..result.size { result[i - 1].balance <= result[i].balance }

  // Everyone on the team is listed once, and so is anyone else who owes or is owed.
  claim succeeds and result.all_distinct(row => row.person.id)
  claim succeeds and every id: Text {
    (any row in result { row.person.id == id })
      == (db.profiles.row(id)?.has_left == false or ledger.balance_of(db, id) != 0)
  }

  covers = ledger.saved_covers(db)
  totals = ledger.balances(db.profiles.all().keys(), covers)
  everyone = totals.map((id, balance) => standing(db, covers, id, balance))
  prove everyone.map(row => row.balance) == totals.values()
  prove everyone.sum(row => row.balance) == 0
  prove every row in everyone { totals.get(row.person.id) == row.balance }
  prove everyone.map(row => row.person.id) == totals.keys()
  prove everyone.all_distinct(row => row.person.id)
  prove every id, _ in totals {
    any row in everyone { row.person.id == id }
  }

  prove every row in everyone {
    row.person.has_left != (db.profiles.row(row.person.id)?.has_left == false)
  }

  worth_listing(everyone)
}

// Whoever owes the most comes first. Someone who has left is listed while they have a balance.
fn worth_listing(everyone: [Standing]) -> List<Standing> {
  claim result.sum(row => row.balance) == everyone.sum(row => row.balance)
  claim every row in result {
    everyone.has(row) and (row.balance != 0 or not row.person.has_left)
  }

  claim every row in everyone {
    result.has(row) or (row.balance == 0 and row.person.has_left)
  }

  claim if everyone.all_distinct(row => row.person.id) { result.all_distinct(row => row.person.id) }
  claim every i in 1..result.size { result[i - 1].balance <= result[i].balance }

  var rows = List<Standing>()
  for done, next in everyone {
    invariant rows.sum(row => row.balance) == everyone[..done].sum(row => row.balance)
    invariant every row in rows { everyone.has(row) }

    if next.balance != 0 or not next.person.has_left { rows.push(next) }
  }

  rows.sorted_by(row => row.balance)
}

fn standing(db: State, covers: [Cover], id: Text, balance: Int) -> Standing {
  claim result.balance == balance and result.person.id == id
  claim result.person.has_left != (db.profiles.row(id)?.has_left == false)

  Standing {
    person: team.teammate(db, id),
    balance,
    covered: covers.count(cover => cover.taker_id == id),
    was_covered: covers.count(cover => cover.owner_id == id),
  }
}

pub data Favor { key day: Date, owner: Teammate, taker: Teammate, points: Int }

pub fn favor(db: State, cover: Cover) -> Favor {
  Favor {
    day: cover.day,
    owner: team.teammate(db, cover.owner_id),
    taker: team.teammate(db, cover.taker_id),
    points: days.points(cover.day),
  }
}

// The latest day comes first. There's at most one for each day, so this needs no paging.
export query favors(_user: User, db: State) -> List<Favor> {
  claim succeeds and result.size == db.covers.size()
  claim succeeds and every day: Date {
    if db.covers.row(day) is some(cover) {
      any row in result {
        (row.day, row.owner.id, row.taker.id, row.points)
          == (cover.day, cover.owner_id, cover.taker_id, days.points(cover.day))
      }
    }
  }

  db.covers.all().reversed().values().map(cover => favor(db, cover))
}
