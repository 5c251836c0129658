import calls { Seen }
import test_tabs
import server/scenarios { TestClient }
import ../share/days { march }
import ../share/rotation { Order }
import ./account { signed_in }
import ./main { play }
import ./orders
import ./people { invited }

pub data Engineer { client: TestClient, id: Text }
pub data Crew { lead: TestClient, ann: Engineer, bo: Engineer, cy: Engineer, di: Engineer }

pub fn engineer(name: Str) -> Engineer {
  (client, id) = invited(name)
  Engineer { client, id }
}

// The team that most scenes use. Its lead isn't in the order, which gives these turns in March:
//
//     Mon     Tue     Wed     Thu     Fri     Sat     Sun
//     1 ann   2 bo    3 cy    4 di    5 ann   6 bo    7 cy
//     8 di    9 ann   10 bo   11 cy   12 di   13 ann  14 bo
pub fn crew() -> Crew {
  (ann, bo, cy, di) = (engineer("ann"), engineer("bo"), engineer("cy"), engineer("di"))
  lead = signed_in("admin")
  set_order(lead, 1, [ann.id, bo.id, cy.id, di.id])
  Crew { lead, ann, bo, cy, di }
}

pub fn set_order(lead: TestClient, starts: Int, people: List<Text>, canceling: [Int] = []) {
  order_count: Int = lead.send(Server.orders.plan()).rotation.orders.size
  lead.send(
    Server.orders.set(
      Order { starts: march(starts), people },
      Seen.of(order_count),
      canceling.map(march),
    )
  )
}

test "the day changes at midnight in the zone that a lead picks" with scenarios, test_tabs {
  play(() => {
    Crew { lead, ann, .. } = crew()
    tab = lead.open_tab("/rotation")
    tab.type("Team time zone", "Asia/Tokyo")
    tab.click("Save time zone")
    expect tab.is_visible("Each day on call runs from midnight to midnight in Asia/Tokyo.")
    tab.close()

    scenarios.wait(5h)
    expect ann.client.send(Server.team.viewer()).today == march(1)
    scenarios.wait(1h)
    expect ann.client.send(Server.team.viewer()).today == march(2)
  })
}

test "a zone is refused if it's unknown, or would bring back a day that's over" with scenarios {
  play(() => {
    Crew { lead, ann, .. } = crew()
    expect ann.client.send(Server.team.set_zone("Asia/Tokyo")) fails e and e.kind is :forbidden
    expect lead.send(Server.team.set_zone("Mars")) fails e and e.message.contains("from the list")
    expect lead.send(Server.team.set_zone("Pacific/Honolulu")) fails e
      and e.message.contains("still yesterday")
  })
}

test "any zone will do until there's an order" with scenarios {
  play(() => {
    lead = signed_in("admin")
    lead.send(Server.team.set_zone("Pacific/Honolulu"))
    expect lead.send(Server.team.viewer()).today == march(0)
  })
}
