// Everyone's balance, and the covers that it comes from.
import time { Date }
import server/backend { User }
import ../share/days
import ./ledger
import ./state { Cover, State }
import ./team { Teammate }

// `covered` counts the days that they've taken from others, and `was_covered` the reverse.
pub data Standing { person: Teammate, balance: Int, covered: Int, was_covered: Int }

export query standings(_user: User, db: State) -> List<Standing> {
  standings_after(db, db.covers.all().values())
}

fn standings_after(db: State, covers: [Cover]) -> List<Standing> {
  claim result.sum(row => row.balance) == 0
  claim every row in result {
    row.balance == ledger.balance_by_the_brief(covers, row.person.id)
  }

  totals = ledger.balances(db.profiles.all().keys(), covers)
  everyone = totals.map((id, balance) => standing(db, covers, id, balance))
  prove everyone.map(row => row.balance) == totals.values()
  prove everyone.sum(row => row.balance) == 0
  prove every row in everyone { totals.get(row.person.id) == row.balance }
  worth_listing(everyone)
}

// Whoever owes the most comes first. Someone who has left is listed while they have a balance.
fn worth_listing(everyone: [Standing]) -> List<Standing> {
  claim result.sum(row => row.balance) == everyone.sum(row => row.balance)
  claim every row in result { everyone.has(row) }

  var rows = List<Standing>()
  for done, next in everyone {
    invariant rows.sum(row => row.balance) == everyone[..done].sum(row => row.balance)
    invariant every row in rows { everyone.has(row) }

    if next.balance != 0 or not next.person.has_left { rows.push(next) }
  }

  rows.sorted_by(row => row.balance)
}

fn standing(db: State, covers: [Cover], id: Text, balance: Int) -> Standing {
  claim result.balance == balance and result.person.id == id

  Standing {
    person: team.teammate(db, id),
    balance,
    covered: covers.count(cover => cover.taker_id == id),
    was_covered: covers.count(cover => cover.owner_id == id),
  }
}

pub data Favor { key day: Date, owner: Teammate, taker: Teammate, points: Int }

pub fn favor(db: State, cover: Cover) -> Favor {
  Favor {
    day: cover.day,
    owner: team.teammate(db, cover.owner_id),
    taker: team.teammate(db, cover.taker_id),
    points: days.points(cover.day),
  }
}

// The latest day comes first. There's at most one for each day, so this needs no paging.
export query favors(_user: User, db: State) -> List<Favor> {
  db.covers.all().reversed().values().map(cover => favor(db, cover))
}
