import calls { Seen }
import server/scenarios { TestClient }
import ../share/days { march }
import ../share/rotation { Order }
import ./account { signed_in }
import ./orders
import ./people { invited }

pub data Engineer { client: TestClient, id: Text }
pub data Crew { lead: TestClient, ann: Engineer, bo: Engineer, cy: Engineer, di: Engineer }

pub fn engineer(name: Str) -> Engineer {
  (client, id) = invited(name)
  Engineer { client, id }
}

// The team that most scenes use. Its lead isn't in the order, which gives these turns in March:
//
//     Mon     Tue     Wed     Thu     Fri     Sat     Sun
//     1 ann   2 bo    3 cy    4 di    5 ann   6 bo    7 cy
//     8 di    9 ann   10 bo   11 cy   12 di   13 ann  14 bo
pub fn crew() -> Crew {
  (ann, bo, cy, di) = (engineer("ann"), engineer("bo"), engineer("cy"), engineer("di"))
  lead = signed_in("admin")
  set_order(lead, 1, [ann.id, bo.id, cy.id, di.id])
  Crew { lead, ann, bo, cy, di }
}

pub fn set_order(lead: TestClient, starts: Int, people: List<Text>) {
  order_count: Int = lead.send(Server.orders.plan()).rotation.orders.size
  lead.send(Server.orders.set(Order { starts: march(starts), people }, Seen.of(order_count)))
}
