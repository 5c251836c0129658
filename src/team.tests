import calls { Seen }
import test_tabs
import server/scenarios { TestClient }
import ../share/days { march }
import ../share/rotation { Order }
import ./account { signed_in }
import ./balances { owing }
import ./calendar
import ./covers { take_from }
import ./main { play }
import ./open_days
import ./orders
import ./people { invited }
import ./roles { Role }
import ./state { utc }
import ./time_off { post_days }

pub data Engineer { client: TestClient, id: Text }
pub data Crew { lead: TestClient, ann: Engineer, bo: Engineer, cy: Engineer, di: Engineer }

pub fn engineer(name: Str, role: Role = :engineer) -> Engineer {
  (client, id) = invited(name, role)
  Engineer { client, id }
}

// The team that most scenes use. Its lead isn't in the order, which gives these turns in March:
//
//     Mon     Tue     Wed     Thu     Fri     Sat     Sun
//     1 ann   2 bo    3 cy    4 di    5 ann   6 bo    7 cy
//     8 di    9 ann   10 bo   11 cy   12 di   13 ann  14 bo
pub fn crew() -> Crew {
  (ann, bo, cy, di) = (engineer("ann"), engineer("bo"), engineer("cy"), engineer("di"))
  lead = signed_in("admin")
  set_order(lead, 1, [ann.id, bo.id, cy.id, di.id])
  Crew { lead, ann, bo, cy, di }
}

pub data LeesCrew { admin: TestClient, ann: Engineer, bo: Engineer, cy: Engineer, lee: Engineer }

// The same turns, except that Di's go to Lee, who is a lead.
pub fn lees_crew() -> LeesCrew {
  (ann, bo, cy) = (engineer("ann"), engineer("bo"), engineer("cy"))
  (lee, admin) = (engineer("lee", :lead), signed_in("admin"))
  set_order(admin, 1, [ann.id, bo.id, cy.id, lee.id])
  LeesCrew { admin, ann, bo, cy, lee }
}

pub fn disable(lead: Engineer, person: Engineer) {
  lead.client.send(Server.people.set_disabled(person.id, true))
}

pub fn enable(lead: Engineer, person: Engineer) {
  lead.client.send(Server.people.set_disabled(person.id, false))
}

pub fn set_order(lead: TestClient, starts: Int, people: List<Text>, canceling: [Int] = []) {
  order_count: Int = lead.send(Server.orders.plan()).rotation.orders.size
  lead.send(
    Server.orders.set(
      Order { starts: march(starts), people },
      Seen.of(order_count),
      canceling.map(march),
    )
  )
}

test "the day changes at midnight in the zone that a lead picks" with scenarios, test_tabs {
  play(() => {
    Crew { lead, ann, .. } = crew()
    tab = lead.open_tab("/rotation")
    tab.type("Team time zone", "Asia/Tokyo")
    tab.click("Save time zone")
    expect tab.is_visible("Each day on call runs from midnight to midnight in Asia/Tokyo.")
    tab.close()

    scenarios.wait(5h)
    expect ann.client.send(Server.team.viewer()).today == march(1)
    scenarios.wait(1h)
    expect ann.client.send(Server.team.viewer()).today == march(2)
  })
}

test "a day on which the clocks change can be taken until it ends, and not after" with scenarios {
  // The 34th of March is April 3. Each is on a weekend, and is worth two points whatever its
  // length.
  (zone, day, ends) = each(
    ("America/New_York", 14, "03-15T04:00"),
    ("Europe/Berlin", 28, "03-28T22:00"),
    ("America/Santiago", 34, "04-04T04:00"),
  )
  is_over = each(false, true)
  play(() => {
    scenarios.wait(utc(ends) - 36h - Clock.now())
    (lead, ann, bo) = (signed_in("admin"), engineer("ann"), engineer("bo"))
    lead.send(Server.team.set_zone(zone))
    set_order(lead, day, [ann.id, bo.id])
    post_days(ann, day)
    scenarios.wait(utc(ends) - 5s - Clock.now())
    if is_over { scenarios.wait(10s) }

    today = lead.send(Server.calendar.summary()).today
    open = lead.send(Server.open_days.list(9)).total
    if is_over {
      expect today.date == march(day + 1) and today.on_call?.name == "bo" and open == 0
      passed = "That day has already passed."
      expect take_from(bo, ann, day) fails e and e.message == passed
      expect set_order(lead, day, [bo.id]) fails e and e.message == passed
      expect owing(ann) == ""
    } else {
      expect today.date == march(day) and today.on_call?.name == "ann" and open == 1
      take_from(bo, ann, day)
      expect owing(ann) == "ann -2, bo 2"
    }
  })
}

test "two zones that agreed in winter can be on different days once one's clocks change"
    with scenarios {
  play(() => {
    Crew { lead, .. } = crew()
    lead.send(Server.team.set_zone("America/Denver"))
    scenarios.wait(utc("03-15T06:30") - Clock.now())
    to_phoenix = Server.team.set_zone("America/Phoenix")
    expect lead.send(to_phoenix) fails e and e.message.contains("still yesterday")
    scenarios.wait(30m)
    lead.send(to_phoenix)
    expect lead.send(Server.team.viewer()).today == march(15)
  })
}

test "a zone is refused if it's unknown, or would bring back a day that's over" with scenarios {
  play(() => {
    Crew { lead, ann, .. } = crew()
    expect ann.client.send(Server.team.set_zone("Asia/Tokyo")) fails e and e.kind is :forbidden
    expect lead.send(Server.team.set_zone("Mars")) fails e and e.message.contains("from the list")
    expect lead.send(Server.team.set_zone("Pacific/Honolulu")) fails e
      and e.message.contains("still yesterday")
  })
}

test "a zone is refused if it would skip a day" with scenarios {
  play(() => {
    Crew { lead, .. } = crew()
    scenarios.wait(3h)
    lead.send(Server.team.set_zone("Pacific/Pago_Pago"))
    scenarios.wait(utc("03-02T10:30") - Clock.now())  // That's the 1st here, and the 3rd there.
    expect lead.send(Server.team.set_zone("Pacific/Kiritimati")) fails e and e.kind is :invalid
    expect lead.send(Server.team.viewer()).today == march(1)
  })
}

test "any zone will do until there's an order" with scenarios {
  play(() => {
    lead = signed_in("admin")
    lead.send(Server.team.set_zone("Pacific/Honolulu"))
    expect lead.send(Server.team.viewer()).today == march(0)
  })
}
