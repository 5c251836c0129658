// The team as every screen shows it, and the calls that lead to its clock (team_clock.stet).
import time { Date }
import tzdata
import server/backend { Now, Staff, Tx, User }
import ../share/days { Handover }
import ./access
import ./account
import ./names
import ./state { app_id, State }
import ./team_clock

const color_count = 8

// `color` picks one of the style sheet's colors for people.
pub data Teammate { key id: Text, name: Text, color: Int, has_left: Bool }

pub fn teammate(db: State, id: Str) -> Teammate {
  claim result.id == id
  claim match db.profiles.row(id) {
    some(profile) => result.name == profile.name and result.has_left == profile.has_left
    none => result.has_left
  }

  Teammate {
    id,
    name: account.name_of(db, id),
    color: db.profiles.all().before(id).count() % color_count,
    has_left: not is_on_team(db, id),
  }
}

// Whoever did something, which may be the app. A person may have had its name since before that was
// refused, and mustn't pass for it.
pub fn actor(db: State, id: Str) -> Teammate {
  if id == app_id {
    return Teammate { id, name: names.app_name, color: 0, has_left: false }
  }

  var person = teammate(db, id)
  if names.is_the_apps(person.name) { person.name += " (a teammate)" }
  person
}

pub fn is_on_team(db: State, id: Str) -> Bool { db.profiles.get(id)?.has_left == false }

// Everyone who hasn't left, in the order that they were invited.
export query members(_user: User, db: State) -> List<Teammate> {
  db.profiles.all().keys().filter(id => is_on_team(db, id)).map(id => teammate(db, id))
}

// `today` is the team's date, which may not be the date where the viewer is.
pub data Viewer { me: Teammate, is_lead: Bool, today: Date, zone: Text, handover: Handover }

export query viewer(user: User, db: State, now: Now) -> Viewer {
  Viewer {
    me: teammate(db, user.id),
    is_lead: access.is_lead(user.role),
    today: db.today(now),
    zone: db.zone,
    handover: db.handover,
  }
}

// These three are exported from here because a call's address has its file's name in it.
export query zones(_: Staff, _db: State) -> List<Text> { tzdata.names() }

export mutation set_zone(_: Staff, edit db: State, edit tx: Tx, zone: Text) {
  team_clock.set_zone(edit db, edit tx, zone)
}

export mutation set_handover(_: Staff, edit db: State, edit tx: Tx, hour: Handover) {
  spec new_today = team_clock.day_in((old db).zone, hour, old tx.now)
  claim succeeds == ((old db).rotation.orders.is_empty() or new_today >= (old db).today(old tx.now))
  claim if succeeds { db.handover == hour }

  team_clock.set_handover(edit db, edit tx, hour)
}
